// What the leader is told before a correction changes a flock that she has settled.
import ./correction { Correction }
import ./field_return { compile }
import ./notebook { Notebook }
import ./sightings { FlockId, Sighting }
import ./tally { Tally, count_once }

// If no flock is parted, some flock's number changes. The birds are those of the whole count.
pub data FlockWarning { is_parted: Bool, birds_now: Int, birds_after: Int }

// Tries the correction on a copy.
pub fn warning_for(book: Notebook, correction: Correction) -> FlockWarning? {
  spec saved = as_corrected(book, correction)
  claim if result is some(warning) {
    warning.birds_now == compile(book).birds and warning.birds_after == compile(saved).birds
  }

  // It says that a flock is parted exactly when some sighting would leave one.
  claim (result?.is_parted == true) == any i, seen in book.sightings {
    has_company(seen, book.sightings) and not has_company(saved.sightings[i], saved.sightings)
  }

  // Otherwise there's a warning exactly when some shared flock would count as another number.
  claim if result?.is_parted != true {
    (result is not none) == any seen in book.sightings {
      has_company(seen, book.sightings)
        and flock_total(seen.flock, count_once(saved.sightings))
          != flock_total(seen.flock, count_once(book.sightings))
    }
  }

  after = as_corrected(book, correction)
  (now, later) = (count_once(book.sightings), count_once(after.sightings))
  is_parted = after.sightings.map(seen => seen.flock) != book.sightings.map(seen => seen.flock)
  is_recounted = book.sightings.any(
    seen => book.is_shared(seen) and birds_in(seen.flock, later) != birds_in(seen.flock, now)
  )

  if not is_parted and not is_recounted { return none }
  FlockWarning {
    is_parted,
    birds_now: now.sum(tally => tally.counted),
    birds_after: later.sum(tally => tally.counted),
  }
}

fn as_corrected(book: Notebook, correction: Correction) -> Notebook {
  // Only a sighting that leaves a shared flock gets another.
  claim result.sightings.size == book.sightings.size
  claim every i, seen in book.sightings {
    now = result.sightings[i]
    now.id == seen.id
      and (now.flock == seen.flock
        or (has_company(seen, book.sightings) and not has_company(now, result.sightings)))
  }

  var corrected = copy book
  _ = corrected.correct(correction)
  corrected
}

fn birds_in(flock: FlockId, tallies: [Tally]) -> Int {
  tallies.sum(tally => if tally.seen.flock == flock { tally.counted } else { 0 })
}

// The claims' own copies of `Notebook.is_shared` and `birds_in`.
spec fn has_company(seen: Sighting, among: [Sighting]) -> Bool {
  any other in among { other.id != seen.id and other.flock == seen.flock }
}

spec fn flock_total(flock: FlockId, tallies: [Tally]) -> Int {
  tallies.sum(tally => if tally.seen.flock == flock { tally.counted } else { 0 })
}
