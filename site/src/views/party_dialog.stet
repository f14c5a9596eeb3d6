import widgets/dialog
import ../count
import ../rules/party_draft { PartyDraft, unsaved }
import ./route_picker { RoutePicker }

pub view PartyDialog(initial: PartyDraft, on.close) {
  var draft = initial
  var has_tried = false
  var is_gone = false
  live problem = problem_with(@draft)

  fn save() {
    @has_tried = true
    party = @draft.to_party(count.book.parties) catch _ { return }
    if @draft.id is none {
      _ = count.change(book => book.add_party(party))
    } else {
      @is_gone = not count.change(book => book.change_party(party))
    }

    if not @is_gone { on.close() }
  }

  title = if initial.id is none { "New party" } else { "Edit party" }

  <dialog.AlertDialog class="party-dialog" aria-label={title} on.close={on.close()}>
    <form on.submit={save()}>
      <h2>{title}</h2>
      <div class="halves">
        <Fields draft={edit @draft}/>
        <RoutePicker party={initial.id else unsaved} route={edit @draft.route}/>
      </div>
      if @has_tried and @problem is some(message) { <p class="danger" role="alert">{message}</p> }
      if @is_gone {
        <p class="danger" role="alert">"This party was removed in another tab."</p>
      }
      <footer>
        <button type="button" on.click={on.close()}>"Cancel"</button>
        <button class="primary">"Save party"</button>
      </footer>
    </form>
  </dialog.AlertDialog>
}

view Fields(edit draft: PartyDraft) {
  <div class="stack">
    <label>"Party name" <input autofocus value={edit @draft.name}/></label>
    <label>"Walkers" <input value={edit @draft.walkers}/></label>
    <div class="times">
      <label>"Set out" <input type="time" value={edit @draft.start}/></label>
      <label>"Finished" <input type="time" value={edit @draft.finish}/></label>
    </div>
    <label>
      "Breaks, in minutes" <input inputmode="numeric" placeholder="0" value={edit @draft.rest}/>
    </label>
  </div>
}

fn problem_with(draft: PartyDraft) -> Text? {
  _ = draft.to_party(count.book.parties) catch problem { return problem.message }
  none
}
