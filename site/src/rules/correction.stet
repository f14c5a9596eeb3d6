// One save of "Edit sighting". The same value is tried for a warning and then saved.
import ./parties { PartyId }
import ./sightings { Note, Sighting }

pub data Correction {
  // The sighting as it stood when the dialog opened.
  was: Sighting,
  party: PartyId,
  note: Note,
  // Whether the leader asks for a write-in's new name to reach its other sightings.
  asks_everywhere: Bool = false,
}

pub fn Correction.with_party(self, party: PartyId) -> Correction { Correction { ..self, party } }

pub fn Correction.with_old_description(self) -> Correction {
  Correction { ..self, note: Note { ..@note, details: @was.note.details } }
}
