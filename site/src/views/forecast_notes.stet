// What "Edit sighting" says that a save would do.
import ../count
import ../rules/birds { Bird }
import ../rules/flock_warning { FlockWarning }
import ../rules/reach { Reach }
import ./question { Question }

// `was` is the sighting's bird as it's recorded. `on.tick` hears "Correct the spelling everywhere".
pub view ForecastNotes(
  reach: Reach,
  warning: FlockWarning?,
  was: Bird,
  is_ticked: Bool,
  on.tick: Bool,
) {
  if reach.others_with_old_name is some(others) {
    <SpellingQuestion others={others} is_ticked={is_ticked} on.answer={on.tick(value)}/>
  }
  <div aria-live="polite">
    if reach.changed_everywhere is some(changed) {
      <WriteInChange write_in={was} changed={changed}/>
    }
    if warning is some(change) { <FlockChange warning={change}/> }
  </div>
}

view SpellingQuestion(others: Int, is_ticked: Bool, on.answer: Bool) {
  <Question
    tick="Correct the spelling everywhere"
    is_ticked={is_ticked}
    on.answer={on.answer(value)}
  >
    if others == 1 {
      "1 other sighting has the old name or is its subspecies."
    } else {
      "{others.with_commas()} other sightings have the old name or are its subspecies."
    }
  </Question>
}

view WriteInChange(write_in: Bird, changed: Int) {
  own = count.book.sightings.count(seen => seen.note.bird == write_in)

  <p class="warning write-in-change">
    "{changed.with_noun("sighting", "sightings")} will change, counting every party's"
    if own < changed {
      ": {own} of {write_in.title()} and {changed - own} of its subspecies"
    }
    "."
  </p>
}

view FlockChange(warning: FlockWarning) {
  <p class="warning flock-warning">
    if warning.is_parted {
      "A shared flock will be parted."
    } else {
      "The number of birds in a shared flock will change."
    }
    " The whole count has {warning.birds_now.with_commas()} birds now, and will have {warning.birds_after.with_commas()} after saving."
  </p>
}
