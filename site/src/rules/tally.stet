// How many birds each sighting adds to the return.
import ./birds { Bird }
import ./parties { PartyId }
import ./sightings { FlockId, Sighting }

pub data Tally { seen: Sighting, counted: Int }

// A flock counts as the fewest birds that account for every party's notes. The most exact names get
// their birds first, so 35 Herring Gulls shared with 40 unidentified gulls come to 35 and 5.
pub fn count_once(sightings: [Sighting]) -> List<Tally> {
  claim is_permutation(result.map(tally => tally.seen), sightings)

  // Under any name, a flock has at least the birds that any one party saw in it.
  claim accounts_for(result, sightings)

  // A name only gets birds of its own as far as some party's notes need them.
  claim has_none_to_spare(result, sightings)

  // A sighting that's in no shared flock counts in full.
  claim every tally in result {
    if sightings.count(seen => seen.flock == tally.seen.flock) == 1 {
      tally.counted == tally.seen.note.count
    }
  }

  // Nobody is credited with more birds than they wrote down.
  claim every tally in result { 0 <= tally.counted <= tally.seen.note.count }

  var tallies = List<Tally>()
  in_order = sightings.sorted_by(seen => (-seen.note.bird.exactness(), -seen.note.count))
  for seen in in_order {
    under = tallies.filter(tally => is_under(tally.seen, seen.flock, seen.note.bird))
    earlier =
      under.sum(tally => if tally.seen.party == seen.party { tally.seen.note.count } else { 0 })
    given = under.sum(tally => tally.counted)
    tallies.push(Tally { seen, counted: max(0, earlier + seen.note.count - given) })
  }

  tallies
}

pub fn birds_among(sightings: [Sighting]) -> Int {
  count_once(sightings).sum(tally => tally.counted)
}

fn is_under(seen: Sighting, flock: FlockId, name: Bird) -> Bool {
  seen.flock == flock and name.includes(seen.note.bird)
}

pub spec fn accounts_for(tallies: [Tally], sightings: [Sighting]) -> Bool {
  every flock: FlockId {
    every name: Bird {
      every party: PartyId {
        seen_under(sightings, party, flock, name) <= counted_under(tallies, flock, name)
      }
    }
  }
}

spec fn has_none_to_spare(tallies: [Tally], sightings: [Sighting]) -> Bool {
  every tally in tallies {
    (flock, name) = (tally.seen.flock, tally.seen.note.bird)
    tally.counted == 0 or any party: PartyId {
      counted_under(tallies, flock, name) == seen_under(sightings, party, flock, name)
    }
  }
}

spec fn counted_under(tallies: [Tally], flock: FlockId, name: Bird) -> Int {
  tallies.sum(tally => if tally.seen.flock == flock and name.includes(tally.seen.note.bird) {
    tally.counted
  } else {
    0
  })
}

spec fn seen_under(sightings: [Sighting], party: PartyId, flock: FlockId, name: Bird) -> Int {
  sightings.sum(
    seen => if seen.party == party and seen.flock == flock and name.includes(seen.note.bird) {
      seen.note.count
    } else {
      0
    }
  )
}
