// The flocks that have been settled, for showing them.
import ./notebook { Notebook }
import ./sightings { FlockId, Sighting }
import ./tally { Tally, birds_among, count_once }

pub data Flock { key id: FlockId, tallies: List<Tally> }

// Two sightings that the leader has decided weren't one flock.
pub data DifferentBirds { first: Sighting, second: Sighting }

pub fn shared_flocks(book: Notebook) -> List<Flock> {
  groups = count_once(book.sightings).group_by(tally => tally.seen.flock)
  groups
    .map((id, tallies) => Flock { id, tallies })
    .filter(flock => flock.tallies.size > 1)
    .sorted_by(flock => Int(flock.id))
}

pub fn different_birds(book: Notebook) -> List<DifferentBirds> {
  book.kept_apart.filter_map(((first, second)) => DifferentBirds {
    first: try book.sighting(first),
    second: try book.sighting(second),
  })
}

// The number of birds that the members of some flocks would be as one flock.
pub fn birds_if_joined(members: [Sighting]) -> Int {
  birds_among(members.map(seen => Sighting { ..seen, flock: FlockId(0) }))
}

pub fn joining_lowers(members: [Sighting]) -> Bool {
  birds_if_joined(members) < birds_among(members)
}

// The sightings that this one could still be joined to, however unlikely they look.
pub fn partners(book: Notebook, seen: Sighting) -> List<Sighting> {
  // Whatever is offered can be joined, and nothing that can be is left out.
  claim every other in book.sightings {
    result.has(other) == (seen.flock != other.flock and seen.could_be(other))
  }

  book.sightings.filter(other => seen.can_join(other))
}
