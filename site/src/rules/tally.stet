// How many birds each sighting adds to the return.
import ./birds { Bird, names_nest, narrower_is_more_exact }
import ./parties { PartyId }
import ./sightings { FlockId, Sighting }

part tally_lemmas

pub data Tally { seen: Sighting, counted: Int }

// A flock counts as the fewest birds that account for every party's notes. The most exact names get
// their birds first, so 35 Herring Gulls shared with 40 unidentified gulls come to 35 and 5.
pub fn count_once(sightings: [Sighting]) -> List<Tally> {
  claim is_permutation(result.map(tally => tally.seen), sightings)

  // Under any name, a flock has at least the birds that any one party saw in it.
  claim accounts_for(result, sightings)

  // A name only gets birds of its own as far as some party's notes need them.
  claim has_none_to_spare(result, sightings)

  // A sighting that's in no shared flock counts in full.
  claim every tally in result {
    if sightings.count(seen => seen.flock == tally.seen.flock) == 1 {
      tally.counted == tally.seen.note.count
    }
  }

  // Nobody is credited with more birds than they wrote down.
  claim every tally in result { 0 <= tally.counted <= tally.seen.note.count }

  var tallies = List<Tally>()
  in_order = sightings.sorted_by(seen => (-seen.note.bird.exactness(), -seen.note.count))
  for at, seen in in_order {
    invariant tallies.map(tally => tally.seen) == in_order[..at]
    invariant every tally in tallies { 0 <= tally.counted <= tally.seen.note.count }

    // The rule already holds for the sightings so far, since none of them has a wider name.
    invariant accounts_for(tallies, in_order[..at]) and has_none_to_spare(tallies, in_order[..at])

    // A sighting adds what its party has now seen under its name, beyond the birds already given.
    under = tallies.filter(tally => is_under(tally.seen, seen.flock, seen.note.bird))
    earlier =
      under.sum(tally => if tally.seen.party == seen.party { tally.seen.note.count } else { 0 })
    given = under.sum(tally => tally.counted)
    prove earlier
      == seen_under(tallies.map(tally => tally.seen), seen.party, seen.flock, seen.note.bird)
    next = Tally { seen, counted: max(0, earlier + seen.note.count - given) }
    proof one_more(tallies, in_order[..at], next)
    tallies.push(next)
  }

  proof order_is_ignored(tallies, in_order, sightings)
  prove every tally in tallies {
    if sightings.count(seen => seen.flock == tally.seen.flock) == 1 {
      tally.counted == tally.seen.note.count
    }
  } by {
    alone_in_full(tallies, sightings, tally)
  }

  tallies
}

pub fn birds_among(sightings: [Sighting]) -> Int {
  count_once(sightings).sum(tally => tally.counted)
}

fn is_under(seen: Sighting, flock: FlockId, name: Bird) -> Bool {
  seen.flock == flock and name.includes(seen.note.bird)
}

// No other way of accounting for the notes has fewer birds, in all or under any name in a flock.
pub proof fn is_fewest(sightings: [Sighting], rival: [Tally], flock: FlockId, name: Bird) {
  require accounts_for(rival, sightings) and every tally in rival { tally.counted >= 0 }
  claim if count_once(sightings) returns tallies {
    total(tallies) <= total(rival)
      and counted_under(tallies, flock, name) <= counted_under(rival, flock, name)
  }

  if count_once(sightings) returns tallies {
    matched_in_total(tallies, rival)
    matched_under(tallies, rival, flock, name)
  }
}

pub proof fn joining_never_raises(
  apart: [Sighting],
  joined: [Sighting],
  kept: FlockId,
  merged: FlockId,
) {
  require kept != merged and joined == apart.map(seen => after_join(seen, merged, kept))
  claim has_no_more_birds(joined, apart)

  if count_once(apart) returns tallies {
    rival = tallies.map(tally => Tally { ..tally, seen: after_join(tally.seen, merged, kept) })
    joined_tallies_suffice(tallies, apart, kept, merged)
    is_fewest(joined, rival, kept, :unidentified(:bird))
  }
}

pub spec fn has_no_more_birds(these: [Sighting], those: [Sighting]) -> Bool {
  if count_once(these) returns ours and count_once(those) returns theirs {
    total(ours) <= total(theirs)
  }
}

// A sighting as it is once the flock `from` has been joined to the flock `to`.
spec fn after_join(seen: Sighting, from: FlockId, to: FlockId) -> Sighting {
  Sighting { ..seen, flock: if seen.flock == from { to } else { seen.flock } }
}

spec fn accounts_for(tallies: [Tally], sightings: [Sighting]) -> Bool {
  every flock: FlockId {
    every name: Bird {
      every party: PartyId {
        seen_under(sightings, party, flock, name) <= counted_under(tallies, flock, name)
      }
    }
  }
}

spec fn has_none_to_spare(tallies: [Tally], sightings: [Sighting]) -> Bool {
  every tally in tallies {
    (flock, name) = (tally.seen.flock, tally.seen.note.bird)
    tally.counted == 0 or any party: PartyId {
      counted_under(tallies, flock, name) == seen_under(sightings, party, flock, name)
    }
  }
}

spec fn counted_under(tallies: [Tally], flock: FlockId, name: Bird) -> Int {
  tallies.sum(tally => if falls_under(tally.seen, flock, name) { tally.counted } else { 0 })
}

spec fn seen_under(sightings: [Sighting], party: PartyId, flock: FlockId, name: Bird) -> Int {
  sightings.sum(seen => if seen.party == party and falls_under(seen, flock, name) {
    seen.note.count
  } else {
    0
  })
}

// The claims' own copy of `is_under`.
spec fn falls_under(seen: Sighting, flock: FlockId, name: Bird) -> Bool {
  seen.flock == flock and name.includes(seen.note.bird)
}

spec fn total(tallies: [Tally]) -> Int { tallies.sum(tally => tally.counted) }
