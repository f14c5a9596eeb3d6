import widgets/dialog
import ../count
import ../rules/naming { known_birds }
import ../rules/parties { Party }
import ../rules/pasted_notes { read_notes }
import ../wording
import ./standing_badge { StandingBadge }

pub view PasteDialog(party: Party, on.close) {
  var text = ""
  live known = known_birds(count.book.sightings)
  live reading = read_notes(@text, party, @known)

  // The lines that couldn't be read stay in the box.
  fn add() {
    (id, notes) = (party.id, copy @reading.notes)
    count.change(book => for note in notes { _ = book.add_sighting(id, note) })
    @text = @reading.unread.join("\n")
    if @text.is_empty() { on.close() }
  }

  <dialog.AlertDialog aria-label="Paste notes" on.close={on.close()}>
    <form on.submit={add()}>
      <h2>"Notes from {party.name}"</h2>
      <label>
        "One sighting on each line"
        <textarea
          autofocus
          placeholder="12 mallards\n40 gulls, 10:15, Town Wharf\nBCCH 6"
          value={edit @text}
        ></textarea>
      </label>
      <ul class="reading">
        for i, line in @reading.unread key i { <li class="danger">"Can't read “{line}”"</li> }
        for i, note in @reading.notes key i {
          <li>
            "{note.title()} "
            <small class="muted">"{wording.when_and_where(note)} "</small>
            <StandingBadge note={note}/>
          </li>
        }
      </ul>
      <footer>
        <button type="button" on.click={on.close()}>"Close"</button>
        <button class="primary" disabled={@reading.notes.is_empty()}>
          "Add {@reading.notes.size.with_noun("sighting", "sightings")}"
        </button>
      </footer>
    </form>
  </dialog.AlertDialog>
}
