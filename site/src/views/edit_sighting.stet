// The dialog in which a sighting is corrected or moved.
import widgets/dialog
import widgets/toasts
import ../count
import ../rules/birds { Bird }
import ../rules/correction { Correction }
import ../rules/flock_warning { warning_for }
import ../rules/naming { known_birds }
import ../rules/note_draft { NoteDraft }
import ../rules/notebook { Notebook }
import ../rules/parties { Party, PartyKey }
import ../rules/reach { reach_of }
import ../rules/sightings { Sighting }
import ../typing
import ./add_sighting { update_entry }
import ./forecast_notes { ForecastNotes }
import ./note_fields { NoteFields }
import ./party_select { PartySelect }

// `seen` and its `party` are as they stood when the dialog opened.
pub view EditSighting(seen: Sighting, party: Party, on.close) {
  var draft = NoteDraft.from(seen.note)
  var move_to: PartyKey? = none
  var has_tried = false
  var was_overtaken = false

  live chosen = chosen_party(count.book, party, @move_to)

  // A write-in that only this sighting has is left out, so that it can still be changed.
  live known = known_birds(count.book.sightings.filter(other => other.id != seen.id))
  live reach = reach_of(count.book, seen, @draft, @known)

  // These are in steps so that choosing a party looks no name up again, and typing a description,
  // which changes no flock, doesn't try the correction again.
  live unmoved = @draft.to_correction(seen, @known)
  live correction = @unmoved?.with_party(try @chosen?.id)
  live undescribed = @correction?.with_old_description()
  live warning = warning_for(count.book, try @undescribed)

  task guard_draft {
    run while @draft != NoteDraft.from(seen.note) or @move_to is not none

    await typing.ask_before_leaving()
  }

  // The menu of parties comes first, but most edits are to the notes.
  task focus_bird { Window.focus("edited-bird") }

  // Nothing is saved if what she was told no longer holds, after a save that this tab missed.
  fn save() {
    (told_reach, told_warning) = (copy @reach, copy @warning)
    count.catch_up()
    @has_tried = true
    @was_overtaken = @reach != told_reach or @warning != told_warning
    if @was_overtaken { return }
    if save_correction(@correction else return, @chosen else return, @known) { on.close() }
  }

  <dialog.AlertDialog aria-label="Edit sighting" on.close={on.close()}>
    <form on.submit={save()}>
      <h2>"Edit sighting"</h2>
      <PartySelect
        chosen={@chosen}
        on.change={@move_to = if value.id == seen.party { none } else { value.key() }}
      />
      <NoteFields id="edited-bird" party={@chosen else party} known={@known} draft={edit @draft}/>
      <ForecastNotes
        reach={@reach}
        warning={@warning}
        was={seen.note.bird}
        is_ticked={@draft.everywhere_tick}
        on.tick={@draft.tick_everywhere(value)}
      />
      if @has_tried {
        <WhyNotSaved seen={seen} problem={@draft.problem(@known)} was_overtaken={@was_overtaken}/>
      }
      <footer>
        <button type="button" on.click={on.close()}>"Cancel"</button>
        <button class="primary">"Save sighting"</button>
      </footer>
    </form>
  </dialog.AlertDialog>
}

// This is none if another tab has removed the party that she chose to move to.
fn chosen_party(book: Notebook, own: Party, move_to: PartyKey?) -> Party? {
  wanted = move_to else return some(book.party(own.id) else own)
  book.parties.first_where(other => other.key() == wanted)
}

// Returns false if the count refuses it.
fn save_correction(take correction: Correction, take owner: Party, take known: List<Bird>) -> Bool {
  if not count.change(book => book.correct(correction)) { return false }
  update_entry(correction, known)
  if correction.party != correction.was.party {
    toasts.show("Moved {correction.note.title()} to {owner.name}.", kind: :success)
  }

  true
}

view WhyNotSaved(seen: Sighting, problem: Text?, was_overtaken: Bool) {
  if problem is some(message) { <p class="danger" role="alert">{message}</p> }
  if not count.book.still_has(seen) {
    <p class="danger" role="alert">
      "This sighting was changed or removed in another tab, so this wasn't saved. Cancel to see how it stands."
    </p>
  } else if was_overtaken {
    <p class="danger" role="alert">
      "Another tab has changed what this would do, so it wasn't saved. Check it, and save again."
    </p>
  }
}
