// Everything that the area leader has entered. The return is worked out from this alone.
import json { Json }
import time { Date }
import ./one_name { as_known, fits_among, is_well_named, names_clash }
import ./parties { Party, PartyId }
import ./seasons { Season, season_of }
import ./sightings { Details, FlockId, Note, Sighting, SightingId }

part saved_count

pub type Notebook {
  pub date: Date,
  pub leader: Text = "",
  pub is_example: Bool = false,
  pub readonly parties: List<Party> = [],
  pub readonly sightings: List<Sighting> = [],
  // Pairs of sightings that the leader has decided were different birds.
  pub readonly kept_apart: List<(SightingId, SightingId)> = [],
  next_id: Int = 1,
}
  // No id is used twice, even after its owner has been removed.
  claim every party in @parties { Int(party.id) < @next_id }
  claim every seen in @sightings { Int(seen.id) < @next_id and Int(seen.flock) < @next_id }
  // allow(slow-guard): An area has a few parties.
  claim every i, a in @parties {
    every j, b in @parties { i == j or a.id != b.id }
  }
  // allow(slow-guard): An area has some hundreds of sightings.
  claim every i, a in @sightings {
    every j, b in @sightings { i == j or a.id != b.id }
  }
  // No bird is counted without the hours of the party that saw it.
  // allow(slow-guard): An area has a few parties.
  claim every seen in @sightings {
    any party in @parties { party.id == seen.party }
  }
  // A flock is only shared by different parties, and by names that agree.
  // allow(slow-guard): An area has some hundreds of sightings.
  claim every a in @sightings {
    every b in @sightings { a.id == b.id or a.flock != b.flock or a.could_be(b) }
  }
  // No write-in has an uncertain name, the name of a bird on the checklist, or another's name.
  claim every seen in @sightings { is_well_named(seen.note.bird) }
  claim every a in @sightings {
    every b in @sightings { not names_clash(a.note.bird, b.note.bird) }
  }

pub Notebook is Json

pub fn Notebook.new(date: Date) -> Notebook { Notebook { date } }

pub fn Notebook.season(self) -> Season { season_of(@date) }

pub fn Notebook.party(self, id: PartyId) -> Party? { @parties.first_where(party => party.id == id) }

pub fn Notebook.party_of(self, seen: Sighting) -> Party {
  @party(seen.party) else panic("every sighting has a party")
}

pub fn Notebook.sighting(self, id: SightingId) -> Sighting? {
  @sightings.first_where(seen => seen.id == id)
}

// Adds the party under a new id, whichever one it came with.
pub fn Notebook.add_party(edit self, party: Party) -> PartyId {
  id = PartyId(@next_id)
  @parties.push(Party { ..party, id })
  @next_id += 1
  id
}

// Returns false if the party has been removed, as it may have been in another tab.
pub fn Notebook.change_party(edit self, party: Party) -> Bool {
  at = @parties.find_where(other => other.id == party.id) else return false
  @parties[at] = party
  true
}

pub fn Notebook.remove_party(edit self, id: PartyId) {
  claim @sightings == (old @sightings).filter(seen => seen.party != id)

  @sightings.retain(seen => seen.party != id)
  @parties.retain(party => party.id != id)
}

// Returns none if the party has been removed.
pub fn Notebook.add_sighting(edit self, party: PartyId, note: Note) -> SightingId? {
  if not @parties.any(other => other.id == party) { return none }
  id = SightingId(@next_id)
  recorded = Note { ..note, bird: as_known(note.bird, @sightings) }
  @sightings.push(Sighting { id, party, flock: FlockId(@next_id), note: recorded })
  @next_id += 1
  id
}

// A sighting that no longer fits its flock leaves it. Returns false if it has been removed.
pub fn Notebook.change_note(edit self, id: SightingId, note: Note) -> Bool {
  at = @sightings.find_where(seen => seen.id == id) else return false
  bird = as_known(note.bird, @sightings.filter(seen => seen.id != id))
  var changed = Sighting { ..@sightings[at], note: Note { ..note, bird } }
  if @sightings.any(
    seen => seen.id != id and seen.flock == changed.flock and not seen.could_be(changed)
  ) {
    changed.flock = FlockId(@next_id)
    @next_id += 1
  }

  @sightings[at] = changed
  true
}

pub fn Notebook.describe(edit self, id: SightingId, details: Details) {
  at = @sightings.find_where(seen => seen.id == id) else return
  @sightings[at].note.details = details
}

pub fn Notebook.remove_sighting(edit self, id: SightingId) {
  @sightings.retain(seen => seen.id != id)
}

pub fn Notebook.members(self, flock: FlockId) -> List<Sighting> {
  @sightings.filter(seen => seen.flock == flock)
}

// Whether all that was seen of two flocks could be the same birds.
pub fn Notebook.can_join(self, first: FlockId, second: FlockId) -> Bool {
  others = @members(second)
  @members(first).all(seen => others.all(other => seen.could_be(other)))
}

// Confirms that two sightings were of one flock, along with any that either was already joined to.
pub fn Notebook.join(edit self, first: SightingId, second: SightingId) -> Bool {
  claim result
    == (old @sighting(first) is some(a)
      and old @sighting(second) is some(b)
      and (old self).can_join(a.flock, b.flock))
  claim if result {
    every a in @sightings {
      every b in @sightings {
        if a.id == first and b.id == second { a.flock == b.flock }
      }
    }
  } else {
    identical(self, old self)
  }

  // No party's notes are touched.
  claim @sightings.size == old @sightings.size
  claim every i, seen in old @sightings {
    @sightings[i] == Sighting { ..seen, flock: @sightings[i].flock }
  }

  kept = @sighting(first)?.flock else return false
  merged = @sighting(second)?.flock else return false
  if not @can_join(kept, merged) { return false }

  @sightings = @sightings.map(seen => Sighting {
    ..seen,
    flock: if seen.flock == merged { kept } else { seen.flock },
  })

  joined = @members(kept).map(seen => seen.id)
  @kept_apart.retain(((a, b)) => not (joined.has(a) and joined.has(b)))
  true
}

pub fn Notebook.leave_flock(edit self, id: SightingId) {
  at = @sightings.find_where(seen => seen.id == id) else return
  @sightings[at].flock = FlockId(@next_id)
  @next_id += 1
}

pub fn Notebook.are_kept_apart(self, first: SightingId, second: SightingId) -> Bool {
  @kept_apart.has((first, second)) or @kept_apart.has((second, first))
}

pub fn Notebook.keep_apart(edit self, first: SightingId, second: SightingId) {
  is_one_flock = @sighting(first)?.flock == @sighting(second)?.flock
  if not is_one_flock and not @are_kept_apart(first, second) { @kept_apart.push((first, second)) }
}

pub fn Notebook.reconsider(edit self, first: SightingId, second: SightingId) {
  @kept_apart.retain(pair => pair != (first, second) and pair != (second, first))
}
