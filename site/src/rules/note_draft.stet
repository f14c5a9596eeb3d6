// A sighting as it's being entered, and what stops it from being saved.
import time { TimeOfDay }
import ./area { Place }
import ./birds { Bird }
import ./naming { named }
import ./sightings { Count, Details, Note }
import ./write_ins { can_write_in, parent_of, write_in }

pub data NoteDraft {
  name: Text = "",
  // What the bird is a kind of, if its name has to be written in.
  kind_of: Bird? = none,
  count: Count? = none,
  time: TimeOfDay? = none,
  place: Place? = none,
  details: Details = Details {},
}

pub fn NoteDraft.from(note: Note) -> NoteDraft {
  NoteDraft {
    name: note.bird.title(),
    kind_of: parent_of(note.bird),
    count: note.count,
    time: note.time,
    place: note.place,
    details: note.details,
  }
}

pub fn NoteDraft.bird(self, known: [Bird]) -> Bird? {
  // The form only makes a new bird of a name that may be written in.
  claim if result is some(bird) { known.has(bird) or can_write_in(@name) }

  named(@name, known) else write_in(@name, try @kind_of)
}

pub fn NoteDraft.to_note(self, known: [Bird]) -> Note? {
  Note { bird: try @bird(known), count: try @count, time: @time, place: @place, details: @details }
}

pub fn NoteDraft.problem(self, known: [Bird]) -> Text? {
  if @name.is_blank() { return "Say which bird it was." }
  if @bird(known) is none {
    if can_write_in(@name) { return "Pick the bird from the list, or write it in." }
    return "That doesn't name one species. Pick it from the list, if only as a gull, a duck or a bird."
  }

  if @count is none { return "Say how many there were." }
  none
}
