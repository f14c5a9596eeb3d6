import icons { Icon }
import widgets/dialog
import widgets/tabs
import widgets/toasts
import widgets/tooltips
import ./count
import ./steps { Step }
import ./views/evidence_step { EvidenceStep }
import ./views/flocks_step { FlocksStep }
import ./views/masthead { Masthead }
import ./views/parties_step { PartiesStep }
import ./views/return_step { ReturnStep }
import ./views/sightings_step { SightingsStep }
import ./views/toolbar { Notices, Toolbar }

view Page() {
  <Masthead/>
  <Notices/>

  // Coming into any box begins a new Undo, even if it's the box that was changed last.
  <main on.focusin={count.end_run()}>
    <div class="bar screen-only">
      <tabs.Tabs
        id="steps"
        aria-label="Steps"
        items={Step.all}
        selected={steps.current}
        on.select={steps.go_to(value)}
      >
        view label(step) { <StepLabel step={step}/> }
      </tabs.Tabs>
      <Toolbar/>
    </div>
    <tabs.Panel id="steps">
      match steps.current {
        :parties => <PartiesStep/>
        :sightings => <SightingsStep/>
        :flocks => <FlocksStep/>
        :evidence => <EvidenceStep/>
        :field_return => <ReturnStep/>
      }
    </tabs.Panel>
  </main>
  <dialog.ConfirmDialog/>
  <toasts.ToastList/>
  <tooltips.Tooltips/>
}

view StepLabel(step: Step) {
  waiting = steps.waiting_in(step)

  <Icon name={icon_for(step)}/>
  <span>{step.title}</span>
  if waiting > 0 { <span class="badge">"{waiting}"</span> }
}

fn icon_for(step: Step) -> icons.Drawing {
  match step {
    :parties => icons.footprints
    :sightings => icons.binoculars
    :flocks => icons.bird
    :evidence => icons.feather
    :field_return => icons.file_text
  }
}
