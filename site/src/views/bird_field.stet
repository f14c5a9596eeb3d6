import widgets/combobox { Combobox }
import ../count
import ../rules/birds { Bird }
import ../rules/naming { named, search }
import ../rules/note_draft { NoteDraft }
import ../rules/seasons { usual_most }
import ../rules/write_ins { can_write_in, likely_parent }

type Choice = known(Bird) | write_in

pub view BirdField(id: HtmlName, edit draft: NoteDraft, known: [Bird], on.pick) {
  live is_new = can_write_in(@draft.name) and named(@draft.name, known) is none
  live matches = search(@draft.name, known).map(bird => Choice.known(bird))
  live choices = if @is_new { @matches + [Choice.write_in] } else { @matches }

  fn rename(name: Str) {
    @draft.name = name
    @draft.kind_of = none
  }

  fn pick(choice: Choice) {
    match choice {
      :known(bird) => rename(bird.title())
      :write_in => @draft.kind_of = likely_parent(@draft.name, known)
    }

    on.pick()
  }

  <div class="field">
    <label for={id}>"Bird"</label>
    <Combobox
      id={id}
      popup_class="birds"
      placeholder="Mallard, HERG, or just “gull”"
      text={@draft.name}
      options={@choices}
      mode={:auto_highlight}
      on.input={rename(value)}
      on.pick={pick(value)}
    >
      view row(choice) {
        if choice is :known(bird) {
          <Option bird={bird}/>
        } else {
          <em>"Write in “{@draft.name.trim()}”"</em>
        }
      }
    </Combobox>
  </div>
  if @is_new and @draft.kind_of is some(parent) {
    <KindSelect parent={parent} known={known} on.change={@draft.kind_of = value}/>
  }
}

view Option(bird: Bird) {
  <span class="option">
    {bird.title()}
    if usual_most(bird, count.season) == 0 { <span class="badge warning">"rare"</span> }
    if bird is :species(:listed(species)) { <small class="muted">{species.code}</small> }
  </span>
}

view KindSelect(parent: Bird, known: [Bird], on.change: Bird?) {
  <label>
    "It isn't on the checklist. What is it?"
    <select
      value={parent.title()}
      on.change={on.change(known.first_where(bird => bird.title() == value))}
    >
      for bird in known key bird {
        if bird is :unidentified(group) {
          <option value={bird.title()}>"A species of {group.name}"</option>
        }
      }
      for bird in known key bird {
        if bird is :species(_) {
          <option value={bird.title()}>"A subspecies of {bird.title()}"</option>
        }
      }
    </select>
  </label>
}
