// Finds an unidentified sighting that may be several of a neighbor's, as 100 gulls may be 60
// Herring and 40 Ring-billed.
part of suggestions

// Returns the closest in time first, and at most one card for the same flocks.
fn suggest_mixed(book: Notebook, index: Index) -> List<Card> {
  proved require is_index_of(index, book)
  claim every card in result { is_mixed_flock(book, card) }
  claim every card: Card {
    if is_mixed_flock(book, card) {
      any shown in result { shown.flocks() == card.flocks() }
    }
  }

  claim every later in 0..result.size {
    every earlier in 0..later { result[earlier].flocks() != result[later].flocks() }
  }

  var asked = Set<List<FlockId>>(), cards = List<Card>()
  in_order =
    book.sightings.flat_map(seen => mixed_candidates(book, index, seen)).sorted_by(card_rank)
  for card in in_order {
    if not asked.has(card.flocks()) { cards.push(card) }
    asked.add(card.flocks())
  }

  cards
}

fn mixed_candidates(book: Notebook, index: Index, first: Sighting) -> List<Card> {
  if first.note.bird is not :unidentified(_) { return [] }
  book.sightings
    .filter(seen => could_be_among(book, index, first, seen))
    .group_by(seen => (seen.party, seen.note.time, seen.note.place))
    .map((_, others) => Card { first, others })
    .filter(card => card.others.size >= 2 and add_up(card))
    .filter(card => joining_lowers(card.flocks().flat_map(flock => index[flock])))
}

fn could_be_among(book: Notebook, index: Index, first: Sighting, seen: Sighting) -> Bool {
  seen.note.time is not none
    and seen.note.place is not none
    and first.can_join(seen)
    and first.note.bird.includes(seen.note.bird)
    and were_near(first.note, seen.note)
    and book.party_of(first).is_neighbor_of(book.party_of(seen))
    and is_open_question(book, index[first.flock], index[seen.flock])
}

// A rarity is no exception here.
fn add_up(card: Card) -> Bool {
  (ours, theirs) = (card.first.note.count, card.others_count())
  are_alike_in_size(ours, theirs) and is_flock(min(ours, theirs), card.first.note.time is not none)
}

// This is the rule as README.md gives it, with its own copy of each limit.
spec fn is_mixed_flock(book: Notebook, card: Card) -> Bool {
  opaque
  first = card.first
  lead = card.others.first() else return false
  (ours, theirs) = (first.note.count, card.others.sum(seen => seen.note.count))
  least = if first.note.time is none { 20 } else { 5 }

  book.sightings.has(first)
    and first.note.bird is :unidentified(_)
    and lead.party != first.party
    and are_neighbors(book, first.party, lead.party)
    and lead.note.time is not none
    and lead.note.place is not none
    and card.others == book.sightings.filter(seen => is_set_against(book, first, lead, seen))
    and card.others.size >= 2
    and are_close(first.note, lead.note)
    and ours <= 2 * theirs
    and theirs <= 2 * ours
    and ours >= least
    and theirs >= least
    and joining_lowers(card.members(book))
}

spec fn is_set_against(book: Notebook, first: Sighting, lead: Sighting, seen: Sighting) -> Bool {
  seen.party == lead.party
    and seen.note.time == lead.note.time
    and seen.note.place == lead.note.place
    and first.note.bird.includes(seen.note.bird)
    and seen.flock != first.flock
    and is_undecided(book, first.flock, seen.flock)
}
