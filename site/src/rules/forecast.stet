// What "Edit sighting" tells the leader before a save.
import ./birds { Bird }
import ./flock_warning { FlockWarning }
import ./note_draft { NoteDraft }
import ./notebook { Notebook, goes_everywhere }
import ./sightings { Sighting }

pub type OneOrMore = Int where it >= 1

// Each part is none if there's nothing to say. A save waits if another tab has changed any of them.
pub data Forecast {
  // The other sightings that have a write-in's old name or are its subspecies, while the dialog
  // offers to correct them too.
  others_with_old_name: OneOrMore? = none,
  // All the sightings that will change, if the correction goes everywhere.
  changed_everywhere: OneOrMore? = none,
  flock_warning: FlockWarning? = none,
}

// This goes by the draft, and not by its Correction, since the first two parts are shown even while
// the number or the party is missing. The warning is slow to work out, so the caller keeps that.
pub fn forecast_for(
  book: Notebook,
  was: Sighting,
  draft: NoteDraft,
  known: [Bird],
  flock_warning: FlockWarning?,
) -> Forecast {
  var forecast = Forecast { flock_warning }
  from = was.note.bird
  if draft.offers_everywhere(known) {
    others = book.sightings.count(seen => seen.id != was.id and from.includes(seen.note.bird))
    forecast.others_with_old_name = OneOrMore.of(others)
  }

  if draft.bird(known) is some(to)
      and goes_everywhere(from, to, draft.asks_everywhere(known), book.sightings) {
    changed = book.sightings.count(seen => from.includes(seen.note.bird))
    forecast.changed_everywhere = OneOrMore.of(changed)
  }

  forecast
}
