import widgets/dialog
import ../count
import ../rules/naming { known_birds }
import ../rules/parties { Party, PartyKey }
import ../rules/pasted_notes { read_notes }
import ../typing
import ../wording
import ./standing_badge { StandingBadge }

// What's in each party's box, which waits there while she writes in a bird that couldn't be read.
var boxes = Map<PartyKey, Text>()

task guard_boxes {
  run while count.book.parties.any(
    party => @boxes.get(party.key()) is some(text) and not text.is_blank()
  )

  await typing.ask_before_leaving()
}

pub view PasteDialog(party: Party, on.close) {
  live text = @boxes.get(party.key()) else ""
  live known = known_birds(count.book.sightings)
  live reading = read_notes(@text, party, @known)

  // The lines that couldn't be read stay in the box.
  fn add() {
    count.catch_up()
    if not count.book.parties.any(other => other.key() == party.key()) { return }
    (id, notes) = (party.id, copy @reading.notes)
    count.change(book => for note in notes { _ = book.add_sighting(id, note) })
    @boxes[party.key()] = @reading.unread.join("\n")
    if @text.is_empty() { on.close() }
  }

  <dialog.AlertDialog aria-label="Paste notes" on.close={on.close()}>
    <form on.submit={add()}>
      <h2>"Notes from {party.name}"</h2>
      <label>
        "One sighting on each line"
        <textarea
          autofocus
          placeholder="12 mallards\n40 gulls, 10:15, Town Wharf\nBCCH 6"
          value={@text}
          on.input={@boxes[party.key()] = value}
        ></textarea>
      </label>
      <small class="muted">
        "Lines wait here if you close this. Delete any that you've entered by hand, so that they don't count twice."
      </small>
      <ul class="reading">
        for i, line in @reading.unread key i { <li class="danger">"Can't read “{line}”"</li> }
        for i, note in @reading.notes key i {
          <li>
            "{note.title()} "
            <small class="muted">"{wording.when_and_where(note)} "</small>
            <StandingBadge note={note}/>
          </li>
        }
      </ul>
      <footer>
        <button type="button" on.click={on.close()}>"Close"</button>
        <button class="primary" disabled={@reading.notes.is_empty()}>
          "Add {@reading.notes.size.with_noun("sighting", "sightings")}"
        </button>
      </footer>
    </form>
  </dialog.AlertDialog>
}
