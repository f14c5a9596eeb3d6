// The form for a new sighting.
import ../count
import ../rules/birds { Bird }
import ../rules/correction { Correction }
import ../rules/naming { known_birds }
import ../rules/note_draft { NoteDraft }
import ../rules/parties { Party }
import ../typing
import ./note_fields { NoteFields }
import ./party_name { PartyName }
import ./paste_dialog { PasteDialog }

// This is outside the view, so that a half-written entry outlasts a look at another step.
var entry = NoteDraft {}

task guard_entry {
  run while @entry != NoteDraft {}

  await typing.ask_before_leaving()
}

// Call this once a correction is saved, with the birds that were known before it.
pub fn update_entry(saved: Correction, known: [Bird]) { @entry.follow_correction(saved, known) }

pub view AddSighting(party: Party) {
  var has_tried = false
  var is_pasting = false
  live known = known_birds(count.book.sightings)

  fn add() {
    count.catch_up()
    @has_tried = true
    note = @entry.to_note(@known) else return
    id = party.id
    if count.change(book => book.add_sighting(id, note)) is none { return }
    @entry = NoteDraft {}
    @has_tried = false
    Window.focus("new-bird")
  }

  <form class="sheet" aria-label="New sighting" on.submit={add()}>
    <h3><PartyName party={party}/> " saw…"</h3>
    <NoteFields id="new-bird" party={party} known={@known} draft={edit @entry}/>
    if @has_tried and @entry.problem(@known) is some(message) {
      <p class="danger" role="alert">{message}</p>
    }
    <div class="row">
      <button class="primary">"Add sighting"</button>
      <button type="button" class="ghost end" on.click={@is_pasting = true}>"Paste notes…"</button>
    </div>
  </form>
  if @is_pasting {
    <PasteDialog party={party} on.close={@is_pasting = false}/>
  }
}
