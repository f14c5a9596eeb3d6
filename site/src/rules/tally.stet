// How many birds each sighting adds to the return.
import ./sightings { FlockId, Sighting }

pub data Tally { seen: Sighting, counted: Int }

// A flock counts once, at the highest count that anyone made of it. The most exact name gets its
// birds first, so 35 Herring Gulls shared with 40 unidentified gulls come to 35 and 5.
pub fn count_once(sightings: [Sighting]) -> List<Tally> {
  claim is_permutation(result.map(tally => tally.seen), sightings)

  // A flock's birds add up to one party's count of it, and no party counted more.
  claim every seen in sightings { birds_in(result, seen.flock) >= seen.note.count }
  claim every seen in sightings {
    any best in sightings {
      best.flock == seen.flock and birds_in(result, seen.flock) == best.note.count
    }
  }

  // The same goes for just the names that are at least as exact as any one of them. That leaves a
  // vaguer name with only the birds that no more exact name accounts for.
  claim every seen in sightings {
    every other in sightings {
      if is_as_exact(other, seen) { birds_as_exact(result, seen) >= other.note.count }
    }
  }

  claim every seen in sightings {
    any best in sightings {
      is_as_exact(best, seen) and birds_as_exact(result, seen) == best.note.count
    }
  }

  // A sighting that's in no shared flock counts in full.
  claim every tally in result {
    if sightings.count(seen => seen.flock == tally.seen.flock) == 1 {
      tally.counted == tally.seen.note.count
    }
  }

  // Nobody is credited with more birds than they wrote down.
  claim every tally in result { 0 <= tally.counted <= tally.seen.note.count }

  var tallies = List<Tally>(), highest = Map<FlockId, Int>()
  in_order = sightings.sorted_by(seen => (-seen.note.bird.exactness(), -seen.note.count))
  for at, seen in in_order {
    invariant tallies.map(tally => tally.seen) == in_order[..at]
    invariant every flock: FlockId { birds_in(tallies, flock) == (highest.get(flock) else 0) }
    invariant every done in in_order[..at] { (highest.get(done.flock) else 0) >= done.note.count }
    invariant every flock, most in highest {
      any best in in_order[..at] { best.flock == flock and best.note.count == most }
    }

    invariant every done in in_order[..at] {
      every other in in_order[..at] {
        if is_as_exact(other, done) { birds_as_exact(tallies, done) >= other.note.count }
      }
    }

    invariant every done in in_order[..at] {
      any best in in_order[..at] {
        is_as_exact(best, done) and birds_as_exact(tallies, done) == best.note.count
      }
    }

    so_far = highest.get(seen.flock) else 0
    tallies.push(Tally { seen, counted: max(0, seen.note.count - so_far) })
    highest[seen.flock] = max(so_far, seen.note.count)
  }

  prove every seen in in_order {
    any best in sightings {
      is_as_exact(best, seen) and birds_as_exact(tallies, seen) == best.note.count
    }
  }

  tallies
}

spec fn birds_in(tallies: [Tally], flock: FlockId) -> Int {
  tallies.sum(tally => if tally.seen.flock == flock { tally.counted } else { 0 })
}

// Whether `other` is in the flock of `seen`, under a name that's at least as exact.
spec fn is_as_exact(other: Sighting, seen: Sighting) -> Bool {
  other.flock == seen.flock and other.note.bird.exactness() >= seen.note.bird.exactness()
}

spec fn birds_as_exact(tallies: [Tally], seen: Sighting) -> Int {
  tallies.sum(tally => if is_as_exact(tally.seen, seen) { tally.counted } else { 0 })
}
