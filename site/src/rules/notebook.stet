// Everything that the area leader has entered. The return is worked out from this alone.
import json { Json }
import time { Date }
import ./birds { Bird }
import ./correction { Correction }
import ./one_name { are_namesakes, as_known, fits_among, is_well_named, names_clash }
import ./parties { Party, PartyId }
import ./seasons { Season, season_of }
import ./sightings { Details, FlockId, Note, Sighting, SightingId }
import ./species_count { without_repeats }
import ./tally { has_no_more_birds, joining_never_raises }
import ./write_ins { parent_of }

part everywhere
part saved_count
part staying

pub type Notebook {
  pub date: Date,
  pub leader: Text = "",
  pub is_example: Bool = false,
  pub readonly parties: List<Party> = [],
  pub readonly sightings: List<Sighting> = [],
  // Pairs of sightings that the leader has decided were different birds.
  pub readonly kept_apart: List<(SightingId, SightingId)> = [],
  next_id: Int = 1,
}
  // No id is used twice, even after its owner has been removed.
  claim every party in @parties { Int(party.id) < @next_id }
  claim every seen in @sightings { Int(seen.id) < @next_id and Int(seen.flock) < @next_id }
  claim every i, a in @parties {
    every j, b in @parties { i == j or a.id != b.id }
  }
  claim every i, a in @sightings {
    every j, b in @sightings { i == j or a.id != b.id }
  }
  // No bird is counted without the hours of the party that saw it.
  claim every seen in @sightings {
    any party in @parties { party.id == seen.party }
  }
  // Every sighting in a shared flock agrees with another party's sighting in it.
  claim every seen in @sightings { is_alone(seen, @sightings) or has_partner(seen, @sightings) }
  // No write-in has an uncertain name, the name of a bird on the checklist, or another's name.
  claim every seen in @sightings { is_well_named(seen.note.bird) }
  claim every a in @sightings {
    every b in @sightings { not names_clash(a.note.bird, b.note.bird) }
  }
  // A sighting is only ever lost by removing it or its party, and its party and birds only change
  // when it's corrected. These two claims also cover any method that's added later.
  claim every method except [
    remove_party,
    remove_sighting,
    correct,
    correct_one,
    correct_everywhere,
  ] { keeps_the_birds(old @sightings, @sightings) }
  // Which sightings are one flock only changes by the leader's decision, a correction or a removal.
  claim every method except [
    join,
    leave_flock,
    correct,
    correct_one,
    correct_everywhere,
    remove_party,
    remove_sighting,
  ] { keeps_the_flocks(old @sightings, @sightings) }

pub Notebook is Json

pub fn Notebook.new(date: Date) -> Notebook { Notebook { date } }

pub fn Notebook.season(self) -> Season { season_of(@date) }

// No real count uses half of all the ids, but a damaged file may say that it has.
pub fn Notebook.has_ids_to_spare(self) -> Bool { @next_id < Int.max_value() / 2 }

pub fn Notebook.party(self, id: PartyId) -> Party? { @parties.first_where(party => party.id == id) }

pub fn Notebook.party_of(self, seen: Sighting) -> Party {
  @party(seen.party) else panic("every sighting has a party")
}

pub fn Notebook.sighting(self, id: SightingId) -> Sighting? {
  @sightings.first_where(seen => seen.id == id)
}

// Whether a sighting is here as it was, though its flock may differ.
pub fn Notebook.still_has(self, was: Sighting) -> Bool {
  @sightings.any(seen => seen == Sighting { ..was, flock: seen.flock })
}

pub fn Notebook.without_stamps(self) -> Notebook {
  Notebook { ..self, parties: @parties.map(party => party.without_stamp()) }
}

// This count, as it's opened in place of another. Its parties get the new stamp, apart from any
// that the other has too, exactly alike and on the same date.
pub fn Notebook.in_place_of(self, replaced: Notebook, stamp: Int) -> Notebook {
  claim result.without_stamps() == @without_stamps()
  claim every party in result.parties {
    party.stamp == stamp or (@date == replaced.date and replaced.parties.has(party))
  }

  parties = @parties.map(
    party => replaced.parties.first_where(
      other => @date == replaced.date and other.without_stamp() == party.without_stamp()
    ) else Party { ..party, stamp }
  )
  Notebook { ..self, parties }
}

// Adds the party under a new id, whichever one it came with.
pub fn Notebook.add_party(edit self, party: Party) -> PartyId {
  claim @parties == old @parties + [Party { ..party, id: result }]
  claim @sightings == old @sightings

  id = PartyId(@next_id)
  @parties.push(Party { ..party, id })
  @next_id += 1
  id
}

// Each edit that starts in a dialog is given the record as that dialog saw it, in `was`. If another
// tab has changed or removed it since, the edit is refused, and returns false.
pub fn Notebook.change_party(edit self, was: Party, party: Party) -> Bool {
  claim result == (old @parties).has(was)
  claim @parties.size == old @parties.size
  claim every i, other in old @parties {
    @parties[i]
      == if other == was { Party { ..party, id: was.id, stamp: was.stamp } } else { other }
  }

  claim @sightings == old @sightings

  at = @parties.find(was) else return false
  @parties[at] = Party { ..party, id: was.id, stamp: was.stamp }
  true
}

pub fn Notebook.remove_party(edit self, was: Party) -> ignorable Bool {
  claim result == (old @parties).has(was)
  claim if result {
    strays_left((old @sightings).filter(seen => seen.party != was.id), @sightings)
      and @parties == (old @parties).filter(party => party.id != was.id)
  } else {
    identical(self, old self)
  }

  if not @parties.has(was) { return false }
  @sightings.retain(seen => seen.party != was.id)
  @parties.retain(party => party.id != was.id)
  release_strays(edit @sightings, edit @next_id)

  // Every bird that's left was here before, so the rules for names still hold.
  prove every now in @sightings {
    any seen in old @sightings { seen.note.bird == now.note.bird }
  }

  true
}

// The bird is recorded as `as_known` has it. Returns none if the party has been removed.
pub fn Notebook.add_sighting(edit self, party: PartyId, note: Note) -> SightingId? {
  claim (result is not none) == any other in @parties { other.id == party }
  claim only_sightings_differ(old self, self)

  // The new sighting comes after all the others, which are untouched, in a flock of its own.
  claim if result is some(id) {
    @sightings.last() is some(added)
      and @sightings == old @sightings + [added]
      and added.id == id
      and added.party == party
      and added.note == Note { ..note, bird: as_known(note.bird, old @sightings) }
      and is_alone(added, @sightings)
  } else {
    identical(self, old self)
  }

  if not @parties.any(other => other.id == party) { return none }
  id = SightingId(@next_id)
  recorded = Note { ..note, bird: as_known(note.bird, @sightings) }
  @sightings.push(Sighting { id, party, flock: FlockId(@next_id), note: recorded })
  @next_id += 1
  id
}

// Gives a sighting its new party and note, as one change. Like `change_party`, it's refused if the
// sighting isn't as it was, though its flock may differ. It's also refused if the party has gone.
pub fn Notebook.correct(edit self, correction: Correction) -> Bool {
  spec was = correction.was
  spec party = correction.party
  spec note = correction.note
  spec is_as_it_was = any seen in old @sightings { seen == Sighting { ..was, flock: seen.flock } }
  claim result == (is_as_it_was and has_party(@parties, party))
  claim only_sightings_differ(old self, self)
  claim if not result { @sightings == old @sightings }

  claim flocks_follow_edit(old @sightings, @sightings)

  // A move alone changes no note, and no other sighting's party.
  claim if result and note == was.note { is_only_moved(old self, self, was.id, party) }

  // A correction that leaves its sighting's bird alone leaves every bird alone.
  claim if note.bird == was.note.bird {
    every i, seen in old @sightings { @sightings[i].note.bird == seen.note.bird }
  }

  spec went_everywhere =
    goes_everywhere(was.note.bird, note.bird, correction.asks_everywhere, old @sightings)
  claim if result and not went_everywhere {
    is_corrected(old @sightings, @sightings, was.id, party, note)
  }

  // Another spelling or kind is for every sighting of the name. The others keep their party and all
  // else that was noted.
  claim if result and went_everywhere {
    every i, seen in old @sightings {
      now = @sightings[i]
      kept = if seen.id == was.id { Sighting { ..seen, party, note } } else { seen }
      now == Sighting { ..kept, flock: now.flock, note: Note { ..kept.note, bird: now.note.bird } }
        and follows_write_in(seen.note.bird, now.note.bird, was.note.bird, note.bird)
    }
  }

  // A spelling alone, corrected everywhere, changes nothing but that name.
  claim if result
      and went_everywhere
      and party == was.party
      and note == Note { ..was.note, bird: note.bird }
      and parent_of(note.bird) == parent_of(was.note.bird) {
    is_only_respelled(old self, self, was.note.bird, note.bird)
  }

  if not @still_has(correction.was) { return false }
  if not @parties.any(other => other.id == correction.party) { return false }
  (id, from, to) = (correction.was.id, correction.was.note.bird, correction.note.bird)
  if goes_everywhere(from, to, correction.asks_everywhere, @sightings) {
    @correct_everywhere(from, to, id, correction.party)
    at = @sightings.find_where(seen => seen.id == id) else panic("no sighting is lost")
    @sightings[at].note = correction.note
    return true
  }

  @correct_one(id, correction.party, correction.note)
}

// Gives this party and this note to one sighting and no other. Returns false if it's been removed.
fn Notebook.correct_one(edit self, id: SightingId, party: PartyId, note: Note) -> Bool {
  proved require has_party(@parties, party)
  claim result == has_id(old @sightings, id)
  claim only_sightings_differ(old self, self)
  claim is_corrected(old @sightings, @sightings, id, party, note)
  claim flocks_follow_edit(old @sightings, @sightings)
  claim every i, was in old @sightings {
    if was.id != id or was.note.bird == note.bird { @sightings[i].note.bird == was.note.bird }
  }

  at = @sightings.find_where(seen => seen.id == id) else return false
  bird = as_known(note.bird, @sightings.filter(seen => seen.id != id))
  @sightings[at] = Sighting { ..@sightings[at], party, note: Note { ..note, bird } }
  release_strays(edit @sightings, edit @next_id)
  true
}

pub fn Notebook.describe(edit self, id: SightingId, details: Details) {
  claim only_sightings_differ(old self, self) and @sightings.size == old @sightings.size
  claim every i, was in old @sightings {
    @sightings[i]
      == if was.id == id { Sighting { ..was, note: Note { ..was.note, details } } } else { was }
  }

  at = @sightings.find_where(seen => seen.id == id) else return
  @sightings[at].note.details = details
}

pub fn Notebook.remove_sighting(edit self, id: SightingId) {
  claim strays_left((old @sightings).filter(seen => seen.id != id), @sightings)
  claim only_sightings_differ(old self, self)

  @sightings.retain(seen => seen.id != id)
  release_strays(edit @sightings, edit @next_id)
}

pub fn Notebook.members(self, flock: FlockId) -> List<Sighting> {
  @sightings.filter(seen => seen.flock == flock)
}

// Whether a sighting is in a flock with any other.
pub fn Notebook.is_shared(self, seen: Sighting) -> Bool {
  @sightings.any(other => other.flock == seen.flock and other.id != seen.id)
}

// Confirms that two sightings were of one flock, along with any that either was already joined to.
pub fn Notebook.join(edit self, first: SightingId, second: SightingId) -> Bool {
  claim result
    == (old @sighting(first) is some(a)
      and old @sighting(second) is some(b)
      and a.flock != b.flock
      and a.could_be(b))
  claim if result {
    every a in @sightings {
      every b in @sightings {
        if a.id == first and b.id == second { a.flock == b.flock }
      }
    }
  } else {
    identical(self, old self)
  }

  // No party's notes are touched.
  claim has_same_heading(old self, self) and @parties == old @parties
  claim @sightings.size == old @sightings.size
  claim every i, seen in old @sightings {
    @sightings[i] == Sighting { ..seen, flock: @sightings[i].flock }
  }

  // Joining never raises the number of birds.
  claim if result { has_no_more_birds(@sightings, old @sightings) }

  // All of both flocks come along, and every other flock stays as it was.
  claim if result and old @sighting(first) is some(a) and old @sighting(second) is some(b) {
    every i, was in old @sightings {
      @sightings[i].flock == if was.flock == b.flock { a.flock } else { was.flock }
    }
  }

  // The only pairs that stop being kept apart are those that are now in the joined flock.
  claim if result and old @sighting(first) is some(a) {
    every pair: (SightingId, SightingId) {
      @kept_apart.has(pair)
        == ((old @kept_apart).has(pair)
          and not (@is_in(pair.0, a.flock) and @is_in(pair.1, a.flock)))
    }
  }

  one = @sighting(first) else return false
  other = @sighting(second) else return false
  if not one.can_join(other) { return false }

  (kept, merged) = (one.flock, other.flock)
  @sightings = @sightings.map(seen => Sighting {
    ..seen,
    flock: if seen.flock == merged { kept } else { seen.flock },
  })

  proof joining_never_raises(old @sightings, @sightings, kept, merged)
  joined = @members(kept).map(seen => seen.id)
  @kept_apart.retain(((a, b)) => not (joined.has(a) and joined.has(b)))
  true
}

pub fn Notebook.leave_flock(edit self, id: SightingId) {
  // The sighting ends up alone, and the rest of its flock stays together as far as it still can.
  claim only_sightings_differ(old self, self) and @sightings.size == old @sightings.size
  claim every i, was in old @sightings {
    now = @sightings[i]
    stays = was.id != id
      and (is_alone(was, old @sightings) or any mate in old @sightings {
        mate.id != id and mate.flock == was.flock and was.could_be(mate)
      })

    if stays {
      now == was
    } else {
      now == Sighting { ..was, flock: now.flock } and is_alone(now, @sightings)
    }
  }

  at = @sightings.find_where(seen => seen.id == id) else return
  @sightings[at].flock = FlockId(@next_id)
  @next_id += 1
  release_strays(edit @sightings, edit @next_id)
}

pub fn Notebook.are_kept_apart(self, first: SightingId, second: SightingId) -> Bool {
  @kept_apart.has((first, second)) or @kept_apart.has((second, first))
}

pub fn Notebook.keep_apart(edit self, first: SightingId, second: SightingId) {
  claim @sightings == old @sightings and @parties == old @parties
  claim if @sighting(first) is some(a) and @sighting(second) is some(b) {
    if a.flock == b.flock { identical(self, old self) } else { @are_kept_apart(first, second) }
  }

  claim @kept_apart == old @kept_apart or @kept_apart == old @kept_apart + [(first, second)]

  is_one_flock = @sighting(first)?.flock == @sighting(second)?.flock
  if not is_one_flock and not @are_kept_apart(first, second) { @kept_apart.push((first, second)) }
}

pub fn Notebook.reconsider(edit self, first: SightingId, second: SightingId) {
  claim @sightings == old @sightings and @parties == old @parties
  claim not @are_kept_apart(first, second)
  claim every pair in old @kept_apart {
    pair == (first, second) or pair == (second, first) or @kept_apart.has(pair)
  }

  @kept_apart.retain(pair => pair != (first, second) and pair != (second, first))
}

spec fn keeps_the_birds(before: [Sighting], after: [Sighting]) -> Bool {
  before.size <= after.size and every i, was in before {
    now = after[i]
    now.id == was.id
      and now.party == was.party
      and now.note.bird == was.note.bird
      and now.note.count == was.note.count
  }
}

// Only the sighting with this id has another party or another note.
spec fn is_corrected(
  before: [Sighting],
  after: [Sighting],
  id: SightingId,
  party: PartyId,
  note: Note,
) -> Bool {
  recorded = Note { ..note, bird: as_known(note.bird, before.filter(seen => seen.id != id)) }
  after.size == before.size and every i, was in before {
    after[i] == Sighting {
      ..was,
      party: if was.id == id { party } else { was.party },
      flock: after[i].flock,
      note: if was.id == id { recorded } else { was.note },
    }
  }
}

// The sighting with this id is now that party's, and apart from the flocks, all else is as it was.
pub spec fn is_only_moved(
  before: Notebook,
  after: Notebook,
  id: SightingId,
  party: PartyId,
) -> Bool {
  only_sightings_differ(before, after)
    and after.sightings.size == before.sightings.size
    and every i, was in before.sightings {
      now = after.sightings[i]
      now.id == was.id
        and now.note == was.note
        and now.party == if was.id == id { party } else { was.party }
    }
}

// Each sighting that was there before is in the flock that it was in, and a new one is alone.
spec fn keeps_the_flocks(before: [Sighting], after: [Sighting]) -> Bool {
  every now in after {
    (is_alone(now, after) and not has_id(before, now.id))
      or any was in before { was.id == now.id and was.flock == now.flock }
  }
}

spec fn has_id(sightings: [Sighting], id: SightingId) -> Bool {
  any seen in sightings { seen.id == id }
}

spec fn has_party(parties: [Party], id: PartyId) -> Bool {
  any party in parties { party.id == id }
}

spec fn Notebook.is_in(self, id: SightingId, flock: FlockId) -> Bool {
  any seen in @sightings { seen.id == id and seen.flock == flock }
}

spec fn has_same_heading(before: Notebook, after: Notebook) -> Bool {
  after.date == before.date
    and after.leader == before.leader
    and after.is_example == before.is_example
}

spec fn only_sightings_differ(before: Notebook, after: Notebook) -> Bool {
  has_same_heading(before, after)
    and after.parties == before.parties
    and after.kept_apart == before.kept_apart
}
