// Everything that the area leader has entered. The return is worked out from this alone.
import time { Date }
import ./parties { Party, PartyId }
import ./seasons { Season, season_of }
import ./sightings { FlockId, Note, Sighting, SightingId }

pub type Notebook {
  pub date: Date,
  pub leader: Text = "",
  pub readonly parties: List<Party> = [],
  pub readonly sightings: List<Sighting> = [],
  next_id: Int = 1,
}
  // No id is used twice, even after its owner has been removed.
  claim every party in @parties { Int(party.id) < @next_id }
  claim every seen in @sightings { Int(seen.id) < @next_id and Int(seen.flock) < @next_id }
  claim every i, a in @parties {
    every j, b in @parties { i == j or a.id != b.id }
  }
  claim every i, a in @sightings {
    every j, b in @sightings { i == j or a.id != b.id }
  }
  // No bird is counted without the hours of the party that saw it.
  claim every seen in @sightings {
    any party in @parties { party.id == seen.party }
  }

pub fn Notebook.new(date: Date) -> Notebook { Notebook { date } }

pub fn Notebook.season(self) -> Season { season_of(@date) }

pub fn Notebook.party(self, id: PartyId) -> Party? { @parties.first_where(party => party.id == id) }

pub fn Notebook.party_of(self, seen: Sighting) -> Party {
  @party(seen.party) else panic("every sighting has a party")
}

pub fn Notebook.sighting(self, id: SightingId) -> Sighting? {
  @sightings.first_where(seen => seen.id == id)
}

// Adds the party under a new id, whichever one it came with.
pub fn Notebook.add_party(edit self, party: Party) -> PartyId {
  id = PartyId(@next_id)
  @parties.push(Party { ..party, id })
  @next_id += 1
  id
}

// Returns false if the party has been removed, as it may have been in another tab.
pub fn Notebook.change_party(edit self, party: Party) -> Bool {
  at = @parties.find_where(other => other.id == party.id) else return false
  @parties[at] = party
  true
}

pub fn Notebook.remove_party(edit self, id: PartyId) {
  claim @sightings == (old @sightings).filter(seen => seen.party != id)

  @sightings.retain(seen => seen.party != id)
  @parties.retain(party => party.id != id)
}

// Returns none if the party has been removed.
pub fn Notebook.add_sighting(edit self, party: PartyId, note: Note) -> SightingId? {
  if not @parties.any(other => other.id == party) { return none }
  id = SightingId(@next_id)
  @sightings.push(Sighting { id, party, flock: FlockId(@next_id), note })
  @next_id += 1
  id
}

// Returns false if the sighting has been removed.
pub fn Notebook.change_note(edit self, id: SightingId, note: Note) -> Bool {
  at = @sightings.find_where(seen => seen.id == id) else return false
  @sightings[at].note = note
  true
}

pub fn Notebook.remove_sighting(edit self, id: SightingId) {
  @sightings.retain(seen => seen.id != id)
}
