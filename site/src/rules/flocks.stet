// The flocks that have been settled, for showing them.
import ./notebook { Notebook }
import ./sightings { FlockId, Sighting }
import ./suggestions { Pair }
import ./tally { Tally, count_once }

pub data Flock { key id: FlockId, tallies: List<Tally> }

pub fn shared_flocks(book: Notebook) -> List<Flock> {
  groups = count_once(book.sightings).group_by(tally => tally.seen.flock)
  groups
    .map((id, tallies) => Flock { id, tallies })
    .filter(flock => flock.tallies.size > 1)
    .sorted_by(flock => Int(flock.id))
}

pub fn separate_pairs(book: Notebook) -> List<Pair> {
  book.kept_apart.filter_map(((first, second)) => Pair {
    first: try book.sighting(first),
    second: try book.sighting(second),
  })
}

// What the whole of a sighting's flock adds to the return.
pub fn flock_size(book: Notebook, seen: Sighting) -> Int {
  count_once(book.members(seen.flock)).sum(tally => tally.counted)
}

// The sightings that this one could still be joined to, however unlikely they look.
pub fn partners(book: Notebook, seen: Sighting) -> List<Sighting> {
  // Whatever is offered can be joined, and nothing that can be is left out.
  claim every other in book.sightings {
    if book.sightings.has(seen) { result.has(other) == book.can_join(seen.flock, other.flock) }
  }

  book.sightings.filter(other => seen.could_be(other) and book.can_join(seen.flock, other.flock))
}
