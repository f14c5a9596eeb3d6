// Finds flocks that neighboring parties may both have seen. A suggestion changes no total: only the
// leader's decision does.
import ./notebook { Notebook }
import ./parties { minutes_between }
import ./seasons { Season, usual_most }
import ./sightings { FlockId, Note, Sighting }

pub const max_minutes_apart = 30
pub const max_meters_apart = 2500
pub const smallest_flock = 5

// Notes without times are mostly a day's totals, and small ones are alike by chance.
pub const smallest_untimed_flock = 20

pub data Pair { first: Sighting, second: Sighting }

pub fn minutes_apart(first: Note, second: Note) -> Int? {
  minutes_between(try first.time, try second.time).abs()
}

// Returns the closest in time first, and at most one pair for any two flocks.
pub fn suggest(book: Notebook) -> List<Pair> {
  var asked = Set<(FlockId, FlockId)>(), pairs = List<Pair>()
  for pair in candidates(book).sorted_by(
    pair => minutes_apart(pair.first.note, pair.second.note) else max_minutes_apart + 1
  ) {
    (first, second) = (pair.first.flock, pair.second.flock)
    if not asked.has((first, second)) and not asked.has((second, first)) { pairs.push(pair) }
    asked.add((first, second))
  }

  pairs
}

fn candidates(book: Notebook) -> List<Pair> {
  var pairs = List<Pair>()
  for i, first in book.sightings {
    for second in book.sightings[i + 1..] {
      if first.could_be(second)
          and look_alike(first.note, second.note, book.season())
          and book.party_of(first).is_neighbor_of(book.party_of(second))
          and is_open_question(book, first.flock, second.flock) {
        pairs.push(Pair { first, second })
      }
    }
  }

  pairs
}

// A time or a place that wasn't noted rules nothing out.
fn look_alike(first: Note, second: Note, season: Season) -> Bool {
  fewer = min(first.count, second.count)
  if max(first.count, second.count) > 2 * fewer { return false }
  gap = minutes_apart(first, second)
  if gap is some(minutes) and minutes > max_minutes_apart { return false }
  if first.place is some(here)
      and second.place is some(there)
      and not here.is_within(max_meters_apart, there) {
    return false
  }

  is_flock = fewer >= if gap is none { smallest_untimed_flock } else { smallest_flock }
  is_flock or usual_most(first.bird, season) == 0 or usual_most(second.bird, season) == 0
}

fn is_open_question(book: Notebook, first: FlockId, second: FlockId) -> Bool {
  others = book.members(second)
  book.can_join(first, second)
    and not book.members(first)
      .any(seen => others.any(other => book.are_kept_apart(seen.id, other.id)))
}
