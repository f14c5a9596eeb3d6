// How many sightings an edit of a write-in reaches, as "Edit sighting" says before a save.
import ./birds { Bird }
import ./note_draft { NoteDraft }
import ./notebook { Notebook, goes_everywhere }
import ./sightings { Sighting }

pub type OneOrMore = Int where it >= 1

// Each number is none if there's nothing to say.
pub data Reach {
  // The other sightings that have the write-in's old name or are its subspecies, while the dialog
  // offers to correct them too.
  others_with_old_name: OneOrMore? = none,
  // All the sightings that will change, if the correction goes everywhere.
  changed_everywhere: OneOrMore? = none,
}

// This goes by the draft, and not by its Correction, since it's shown even while the number or the
// party is missing.
pub fn reach_of(book: Notebook, was: Sighting, draft: NoteDraft, known: [Bird]) -> Reach {
  var reach = Reach {}
  from = was.note.bird
  if draft.offers_everywhere(known) {
    others = book.sightings.count(seen => seen.id != was.id and from.includes(seen.note.bird))
    reach.others_with_old_name = OneOrMore.of(others)
  }

  if draft.bird(known) is some(to)
      and goes_everywhere(from, to, draft.asks_everywhere(known), book.sightings) {
    changed = book.sightings.count(seen => from.includes(seen.note.bird))
    reach.changed_everywhere = OneOrMore.of(changed)
  }

  reach
}
