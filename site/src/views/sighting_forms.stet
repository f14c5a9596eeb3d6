import widgets/dialog
import widgets/toasts
import ../count
import ../rules/birds { Bird }
import ../rules/flock_warning { FlockWarning, warning_for }
import ../rules/naming { known_birds }
import ../rules/note_draft { NoteDraft }
import ../rules/notebook { goes_everywhere }
import ../rules/parties { Party, PartyKey }
import ../rules/sightings { Sighting }
import ../typing
import ./note_fields { NoteFields }
import ./party_name { PartyName }
import ./paste_dialog { PasteDialog }
import ./question { Question }

// This is outside the view, so that a half-written entry outlasts a look at another step.
var entry = NoteDraft {}

task guard_entry {
  run while @entry != NoteDraft {}

  await typing.ask_before_leaving()
}

pub view AddSighting(party: Party) {
  var has_tried = false
  var is_pasting = false
  live known = known_birds(count.book.sightings)

  fn add() {
    count.catch_up()
    @has_tried = true
    note = @entry.to_note(@known) else return
    id = party.id
    if count.change(book => book.add_sighting(id, note)) is none { return }
    @entry = NoteDraft {}
    @has_tried = false
    Window.focus("new-bird")
  }

  <form class="sheet" aria-label="New sighting" on.submit={add()}>
    <h3><PartyName party={party}/> " saw…"</h3>
    <NoteFields id="new-bird" party={party} known={@known} draft={edit @entry}/>
    if @has_tried and @entry.problem(@known) is some(message) {
      <p class="danger" role="alert">{message}</p>
    }
    <div class="row">
      <button class="primary">"Add sighting"</button>
      <button type="button" class="ghost end" on.click={@is_pasting = true}>"Paste notes…"</button>
    </div>
  </form>
  if @is_pasting {
    <PasteDialog party={party} on.close={@is_pasting = false}/>
  }
}

// `seen` and its `party` are as they stood when the dialog opened.
pub view EditSighting(seen: Sighting, party: Party, on.close) {
  var draft = NoteDraft.from(seen.note)
  var move_to: PartyKey? = none
  var has_tried = false
  var was_overtaken = false

  // This is none if another tab has removed the party that she chose.
  live chosen = if @move_to is some(wanted) {
    count.book.parties.first_where(other => other.key() == wanted)
  } else {
    some(count.book.party(party.id) else party)
  }

  // A write-in that only this sighting has is left out, so that it can still be changed.
  live known = known_birds(count.book.sightings.filter(other => other.id != seen.id))

  live asks_everywhere = @draft.asks_everywhere(@known)
  live correction = @draft.to_correction(seen, try @chosen?.id, @known)

  // What the dialog says before a save: who else has the old name, who changes, and any flock that
  // does.
  live namesakes = count.book.sightings_of(seen.note.bird)
  live others = if @draft.offers_everywhere(@known) {
    @namesakes.count(other => other.id != seen.id)
  } else {
    0
  }

  live changed = if @draft.bird(@known) is some(bird)
      and goes_everywhere(seen.note.bird, bird, @asks_everywhere, count.book.sightings) {
    @namesakes.size
  } else {
    0
  }

  // A description changes no flock, so typing one doesn't try the correction again.
  live undescribed = @correction?.with_old_description()
  live warning = warning_for(count.book, try @undescribed)

  task guard_draft {
    run while @draft != NoteDraft.from(seen.note) or @move_to is not none

    await typing.ask_before_leaving()
  }

  // The menu of parties comes first, but most edits are to the notes.
  task focus_bird { Window.focus("edited-bird") }

  fn save() {
    told = (@others, @changed, copy @warning)
    count.catch_up()
    @has_tried = true
    @was_overtaken = told != (@others, @changed, @warning)
    if @was_overtaken { return }
    (saved, owner) = (@correction else return, @chosen else return)
    is_entrys_species = saved.asks_everywhere and @entry.kind(@known) == saved.was.note.bird
    if not count.change(book => book.correct(saved)) { return }

    // A half-written subspecies would bring the old name back, as a second species.
    if is_entrys_species {
      @entry.kind_of = if saved.note.bird is :species(_) { saved.note.bird } else { none }
    }

    if owner.id != saved.was.party {
      toasts.show("Moved {saved.note.title()} to {owner.name}.", kind: :success)
    }

    on.close()
  }

  <dialog.AlertDialog aria-label="Edit sighting" on.close={on.close()}>
    <form on.submit={save()}>
      <h2>"Edit sighting"</h2>
      <PartySelect
        chosen={@chosen}
        on.change={@move_to = if value.id == seen.party { none } else { value.key() }}
      />
      <NoteFields id="edited-bird" party={@chosen else party} known={@known} draft={edit @draft}/>
      if @others > 0 {
        <SpellingQuestion
          others={@others}
          asks_everywhere={@asks_everywhere}
          on.answer={@draft.tick_everywhere(value)}
        />
      }
      <div aria-live="polite">
        if @changed > 0 {
          <WriteInChange write_in={seen.note.bird} changed={@namesakes}/>
        }
        if @warning is some(warning) { <FlockChange warning={warning}/> }
      </div>
      if @has_tried and @draft.problem(@known) is some(message) {
        <p class="danger" role="alert">{message}</p>
      }
      if @has_tried and not count.book.still_has(seen) {
        <p class="danger" role="alert">
          "This sighting was changed or removed in another tab, so this wasn't saved. Cancel to see how it stands."
        </p>
      } else if @was_overtaken {
        <p class="danger" role="alert">
          "Another tab has changed what this would do, so it wasn't saved. Check it, and save again."
        </p>
      }
      <footer>
        <button type="button" on.click={on.close()}>"Cancel"</button>
        <button class="primary">"Save sighting"</button>
      </footer>
    </form>
  </dialog.AlertDialog>
}

view PartySelect(chosen: Party?, on.change: Party) {
  fn choose(id: Str) {
    on.change(count.book.parties.first_where(party => "{Int(party.id)}" == id) else return)
  }

  <label>
    "Party"
    <select value={chosen.map(party => "{Int(party.id)}") else ""} on.change={choose(value)}>
      if chosen is none { <option value="" disabled>"Choose…"</option> }
      if chosen is some(gone) and count.book.party(gone.id) is none {
        <option value="{Int(gone.id)}">{gone.name}</option>
      }
      for party in count.book.parties { <option value="{Int(party.id)}">{party.name}</option> }
    </select>
  </label>
  if chosen is none {
    <p class="danger" role="alert">"That party was removed in another tab. Choose another."</p>
  }
}

view SpellingQuestion(others: Int, asks_everywhere: Bool, on.answer: Bool) {
  <Question
    tick="Correct the spelling everywhere"
    is_ticked={asks_everywhere}
    on.answer={on.answer(value)}
  >
    if others == 1 {
      "1 other sighting has the old name or is its subspecies."
    } else {
      "{others.with_commas()} other sightings have the old name or are its subspecies."
    }
  </Question>
}

view WriteInChange(write_in: Bird, changed: [Sighting]) {
  own = changed.count(seen => seen.note.bird == write_in)

  <p class="warning write-in-change">
    "{changed.size.with_noun("sighting", "sightings")} will change, counting every party's"
    if own < changed.size {
      ": {own} of {write_in.title()} and {changed.size - own} of its subspecies"
    }
    "."
  </p>
}

view FlockChange(warning: FlockWarning) {
  <p class="warning flock-warning">
    if warning.is_parted {
      "A shared flock will be parted."
    } else {
      "The number of birds in a shared flock will change."
    }
    " The whole count has {warning.birds_now.with_commas()} birds now, and will have {warning.birds_after.with_commas()} after saving."
  </p>
}
