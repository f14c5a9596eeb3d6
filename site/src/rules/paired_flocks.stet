// Finds two neighbors' sightings that may be the same birds, as 180 Dunlin may be 210.
part of suggestions

// Returns the closest in time first, and at most one card for any two flocks. It leaves out those
// that a mixed flock's card asks about.
fn suggest_pairs(book: Notebook, index: Index, mixed: [Card]) -> List<Card> {
  proved require is_index_of(index, book)

  // Only what's worth asking is asked, and all of that is, if only of others in the same two
  // flocks.
  claim every card in result { is_pair(book, card) }
  claim every later in 0..book.sightings.size {
    every earlier in 0..later {
      (a, b) = (book.sightings[earlier], book.sightings[later])
      if is_worth_asking(book, a, b) {
        is_asked(mixed, a.flock, b.flock) or is_asked(result, a.flock, b.flock)
      }
    }
  }

  claim every card in result { not is_asked(mixed, card.first.flock, card.second().flock) }
  claim asks_pairs_once(result)
  claim every later in 0..result.size {
    every earlier in 0..later { rank(result[earlier]) <= rank(result[later]) }
  }

  // The leader is never asked what she has already answered, or offered a join that would be
  // refused.
  claim every card in result { is_open(book, card) }

  var asked = flocks_asked(mixed), cards = List<Card>()
  in_order = pair_candidates(book, index).sorted_by(rank)
  for at, card in in_order {
    invariant every kept in cards { in_order[..at].has(kept) }
    invariant every flocks in asked {
      is_asked(mixed, flocks.0, flocks.1) or is_asked(cards, flocks.0, flocks.1)
    }

    (ours, theirs) = (card.first.flock, card.second().flock)
    if not asked.has((ours, theirs)) and not asked.has((theirs, ours)) { cards.push(card) }
    asked.add((ours, theirs))
  }

  cards
}

fn flocks_asked(cards: [Card]) -> Set<(FlockId, FlockId)> {
  claim every card in cards {
    every other in card.others { result.has((card.first.flock, other.flock)) }
  }

  claim every flocks in result { is_asked(cards, flocks.0, flocks.1) }

  var asked = Set<(FlockId, FlockId)>()
  for card in cards {
    for other in card.others { asked.add((card.first.flock, other.flock)) }
  }

  asked
}

fn pair_candidates(book: Notebook, index: Index) -> List<Card> {
  proved require is_index_of(index, book)
  claim every card in result { is_pair(book, card) }
  claim has_pairs_from(book, book.sightings.size, result)

  var pairs = List<Card>()
  for i, first in book.sightings {
    for j in i + 1..book.sightings.size {
      invariant has_pairs_from(book, i, pairs)
      invariant every later in i + 1..j { has_pair(book, i, later, pairs) }

      second = book.sightings[j]
      if is_pair_candidate(book, index, first, second) {
        pairs.push(Card { first, others: [second] })
      }
    }
  }

  pairs
}

fn is_pair_candidate(book: Notebook, index: Index, first: Sighting, second: Sighting) -> Bool {
  proved require is_index_of(index, book)
    and book.sightings.has(first)
    and book.sightings.has(second)
  claim result == is_worth_asking(book, first, second)

  proof open_is_undecided(book, first.flock, second.flock)
  first.can_join(second)
    and look_alike(first.note, second.note, book.season())
    and book.party_of(first).is_neighbor_of(book.party_of(second))
    and is_open_question(book, index[first.flock], index[second.flock])
    and are_fewer_as_one(index[first.flock], index[second.flock])
}

fn are_fewer_as_one(ours: [Sighting], theirs: [Sighting]) -> Bool { joining_lowers(ours + theirs) }

fn look_alike(first: Note, second: Note, season: Season) -> Bool {
  claim result == (are_close(first, second) and are_of_a_size(first, second, season))

  if not are_alike_in_size(first.count, second.count) or not were_near(first, second) {
    return false
  }

  is_flock(min(first.count, second.count), first.time is not none and second.time is not none)
    or usual_most(first.bird, season) == 0
    or usual_most(second.bird, season) == 0
}

// Whether `pairs` has all that's worth asking about the first `done` sightings and later ones.
spec fn has_pairs_from(book: Notebook, done: Int, pairs: [Card]) -> Bool {
  every earlier in 0..min(done, book.sightings.size) {
    every later in earlier + 1..book.sightings.size { has_pair(book, earlier, later, pairs) }
  }
}

spec fn has_pair(book: Notebook, earlier: Int, later: Int, pairs: [Card]) -> Bool {
  require 0 <= earlier < later < book.sightings.size

  (first, second) = (book.sightings[earlier], book.sightings[later])
  if is_worth_asking(book, first, second) {
    any card in pairs { card.first == first and card.second() == second }
  }
}
