// One entry in a party's notes.
import time { TimeOfDay }
import ./area { Place }
import ./birds { Bird }
import ./parties { PartyId }

pub type SightingId = distinct Int
pub type FlockId = distinct Int
pub type Count = Int where 1 <= it <= 9_999_999, "Enter a whole number from 1 to 9,999,999."

// The description of an unusual sighting.
pub data Details { marks: Text = "", how_counted: Text = "", has_photo: Bool = false }

// What a party wrote down.
pub data Note {
  bird: Bird,
  count: Count,
  time: TimeOfDay? = none,
  place: Place? = none,
  details: Details = Details {},
}

// Sightings of the same birds have the same flock. Each starts out in a flock of its own.
pub data Sighting { key id: SightingId, party: PartyId, flock: FlockId, note: Note }

pub fn Note.title(self) -> Text { "{@count.with_commas()} {@bird.title()}" }

// Whether two sightings may have been of the same birds.
pub fn Sighting.could_be(self, other: Sighting) -> Bool {
  // A party's own two sightings are never the same birds, and nor are two different species.
  claim if result { @party != other.party }
  claim if result
      and @note.bird.known_species() is some(ours)
      and other.note.bird.known_species() is some(theirs) {
    ours == theirs
  }

  claim if result {
    @note.bird.includes(other.note.bird) or other.note.bird.includes(@note.bird)
  }

  // Two parties can always share a flock that they gave the same name.
  claim if @party != other.party and @note.bird == other.note.bird { result }

  @party != other.party and @note.bird.agrees_with(other.note.bird)
}

// What else their flocks hold doesn't matter.
pub fn Sighting.can_join(self, other: Sighting) -> Bool {
  @flock != other.flock and @could_be(other)
}
