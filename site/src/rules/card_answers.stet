// What a card's two buttons do.
import ./card { Card }
import ./notebook { Notebook }
import ./sightings { Sighting }

// "One flock"
pub fn join_all(edit book: Notebook, card: Card) {
  claim book.sightings.size == old book.sightings.size
  claim every i, seen in old book.sightings {
    book.sightings[i] == Sighting { ..seen, flock: book.sightings[i].flock }
  }

  claim every i, a in old book.sightings {
    every j, b in old book.sightings {
      if a == card.first and card.others.has(b) and a.could_be(b) {
        book.sightings[i].flock == book.sightings[j].flock
      }
    }
  }

  for at, other in card.others {
    invariant book.sightings.size == old book.sightings.size
    invariant every i, seen in old book.sightings {
      book.sightings[i] == Sighting { ..seen, flock: book.sightings[i].flock }
    }

    invariant every i, a in old book.sightings {
      every j, b in old book.sightings {
        if a == card.first and card.others[..at].has(b) and a.could_be(b) {
          book.sightings[i].flock == book.sightings[j].flock
        }
      }
    }

    _ = book.join(card.first.id, other.id)
  }
}

// "Different birds"
pub fn keep_all_apart(edit book: Notebook, card: Card) {
  claim book.sightings == old book.sightings
  claim every other in card.others {
    if book.sightings.has(card.first)
        and book.sightings.has(other)
        and card.first.flock != other.flock {
      book.are_kept_apart(card.first.id, other.id)
    }
  }

  for other in card.others { book.keep_apart(card.first.id, other.id) }
}
