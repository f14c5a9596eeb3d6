// A flock that two parties may both have seen, as it's put to the leader.
import ./notebook { Notebook }
import ./parties { minutes_between }
import ./sightings { FlockId, Note, Sighting }

// Asks whether `first` was the same birds as the others. There's one of those for a pair, and there
// are several for a mixed flock, which one party saw at one time and place.
pub data Card { first: Sighting, others: List<Sighting> } where others.size >= 1

pub fn Card.is_mixed(self) -> Bool { @others.size > 1 }

// The others all have one party, time and place, so this one can stand for them.
pub fn Card.second(self) -> read Sighting { @others[0] }

pub fn Card.others_count(self) -> Int { @others.sum(seen => seen.note.count) }

// The flocks that "One flock" would join, each once and in order.
pub fn Card.flocks(self) -> List<FlockId> {
  claim every flock: FlockId {
    result.has(flock) == (flock == @first.flock or any other in @others { other.flock == flock })
  }

  var flocks = (@others.map(seen => seen.flock) + [@first.flock]).sorted_by(flock => Int(flock))
  flocks.dedup()
  flocks
}

pub fn Card.members(self, book: Notebook) -> List<Sighting> {
  @flocks().flat_map(flock => book.members(flock))
}

pub fn minutes_apart(first: Note, second: Note) -> Int? {
  minutes_between(try first.time, try second.time).abs()
}
