// A sighting as it's being entered, and what stops it from being saved.
import time { TimeOfDay }
import ./area { Place }
import ./birds { Bird }
import ./naming { named }
import ./sightings { Count, Details, Note }
import ./write_ins { parent_of, write_in }

pub data NoteDraft {
  name: Text = "",
  // What the bird is a kind of, if its name has to be written in.
  kind_of: Bird? = none,
  count: Count? = none,
  time: TimeOfDay? = none,
  place: Place? = none,
  details: Details = Details {},
}

pub fn NoteDraft.from(note: Note) -> NoteDraft {
  NoteDraft {
    name: note.bird.title(),
    kind_of: parent_of(note.bird),
    count: note.count,
    time: note.time,
    place: note.place,
    details: note.details,
  }
}

pub fn NoteDraft.bird(self, known: [Bird]) -> Bird? {
  named(@name, known) else write_in(@name, try @kind_of)
}

pub fn NoteDraft.to_note(self, known: [Bird]) -> Note? {
  Note { bird: try @bird(known), count: try @count, time: @time, place: @place, details: @details }
}

pub fn NoteDraft.problem(self, known: [Bird]) -> Text? {
  if @name.is_blank() { return "Say which bird it was." }
  if @bird(known) is none { return "Pick the bird from the list, or write it in." }
  if @count is none { return "Say how many there were." }
  none
}
