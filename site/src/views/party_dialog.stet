import widgets/dialog
import ../count
import ../rules/parties { Party }
import ../rules/party_draft { PartyDraft, unsaved }
import ../typing
import ./route_picker { RoutePicker }

// `was` is the party as it stood when the dialog opened, or none for a new one.
pub view PartyDialog(was: Party?, on.close) {
  var draft = first_draft(was)
  var has_tried = false
  var is_stale = false
  live problem = problem_with(@draft)

  task guard_draft {
    run while @draft != first_draft(was)

    await typing.ask_before_leaving()
  }

  fn save() {
    @has_tried = true
    party = @draft.to_party(count.book.parties) catch _ { return }
    if was is some(before) {
      @is_stale = not count.change(book => book.change_party(before, party))
    } else {
      count.add_party(party)
    }

    if not @is_stale { on.close() }
  }

  title = if was is none { "New party" } else { "Edit party" }

  <dialog.AlertDialog class="party-dialog" aria-label={title} on.close={on.close()}>
    <form on.submit={save()}>
      <h2>{title}</h2>
      <div class="halves">
        <Fields draft={edit @draft}/>
        <RoutePicker party={was?.id else unsaved} route={edit @draft.route}/>
      </div>
      if @has_tried and @problem is some(message) { <p class="danger" role="alert">{message}</p> }
      if @is_stale and was is some(party) {
        <p class="danger" role="alert">
          if count.book.party(party.id) is none {
            "This party was removed in another tab."
          } else {
            "This party was changed in another tab, so this wasn't saved. Cancel to see how it stands."
          }
        </p>
      }
      <footer>
        <button type="button" on.click={on.close()}>"Cancel"</button>
        <button class="primary">"Save party"</button>
      </footer>
    </form>
  </dialog.AlertDialog>
}

view Fields(edit draft: PartyDraft) {
  <div class="stack">
    <label>"Party name" <input autofocus value={edit @draft.name}/></label>
    <label>"Walkers" <input value={edit @draft.walkers}/></label>
    <div class="times">
      <label>"Set out" <input type="time" value={edit @draft.start}/></label>
      <label>"Finished" <input type="time" value={edit @draft.finish}/></label>
    </div>
    <label>
      "Breaks, in minutes" <input inputmode="numeric" placeholder="0" value={edit @draft.rest}/>
    </label>
  </div>
}

fn first_draft(was: Party?) -> PartyDraft {
  if was is some(party) { PartyDraft.from(party) } else { PartyDraft {} }
}

fn problem_with(draft: PartyDraft) -> Text? {
  _ = draft.to_party(count.book.parties) catch problem { return problem.message }
  none
}
