// Finds an unidentified sighting that may be several of a neighbor's, as 100 gulls may be 60
// Herring and 40 Ring-billed.
part of suggestions

// Returns the closest in time first, and at most one card for the same flocks.
fn suggest_mixed(book: Notebook, index: Index) -> List<Card> {
  proved require is_index_of(index, book)
  claim every card in result { is_mixed_flock(book, card) }
  claim every card: Card {
    if is_mixed_flock(book, card) {
      any shown in result { shown.flocks() == card.flocks() }
    }
  }

  claim every later in 0..result.size {
    every earlier in 0..later { result[earlier].flocks() != result[later].flocks() }
  }

  var asked = Set<List<FlockId>>(), cards = List<Card>()
  in_order = mixed_candidates(book, index).sorted_by(rank)
  for at, card in in_order {
    invariant every kept in cards { in_order[..at].has(kept) and asked.has(kept.flocks()) }
    invariant every done in in_order[..at] { asked.has(done.flocks()) }
    invariant every flocks in asked {
      any kept in cards { kept.flocks() == flocks }
    }

    if not asked.has(card.flocks()) { cards.push(card) }
    asked.add(card.flocks())
  }

  cards
}

fn mixed_candidates(book: Notebook, index: Index) -> List<Card> {
  proved require is_index_of(index, book)
  claim every card in result { is_mixed_flock(book, card) }
  claim every card: Card {
    if is_mixed_flock(book, card) { result.has(card) }
  }

  var cards = List<Card>()
  for at, first in book.sightings {
    invariant every card: Card {
      if is_mixed_flock(book, card) and book.sightings[..at].has(card.first) { cards.has(card) }
    }

    cards.append(cards_for(book, index, first))
  }

  cards
}

fn cards_for(book: Notebook, index: Index, first: Sighting) -> List<Card> {
  proved require is_index_of(index, book) and book.sightings.has(first)
  claim every card in result { is_mixed_flock(book, card) }
  claim every card: Card {
    if card.first == first and is_mixed_flock(book, card) { result.has(card) }
  }

  if first.note.bird is not :unidentified(_) { return [] }
  groups = groups_under(book, index, first)
  var cards = List<Card>()
  for at, others in groups {
    invariant every card: Card {
      if card.first == first and is_mixed_flock(book, card) and groups[..at].has(card.others) {
        cards.has(card)
      }
    }

    card = Card { first, others }
    if is_mixed_candidate(book, index, card) { cards.push(card) }
  }

  cards
}

// The neighbors' sightings that could be among these birds, by who saw them, when and where.
fn groups_under(book: Notebook, index: Index, first: Sighting) -> List<List<Sighting>> {
  proved require is_index_of(index, book) and book.sightings.has(first)
  claim every others in result { is_group(book, first, others) }
  claim every others: List<Sighting> {
    if is_group(book, first, others) { result.has(others) }
  }

  under = possible_members(book, index, first)
  groups = under.group_by(stop_of)
  prove every lead in under {
    under.filter(seen => stop_of(seen) == stop_of(lead))
      == book.sightings.filter(seen => is_set_against(book, first, lead, seen))
  } by {
    same_stop(book, first, under, lead)
  }

  prove every stop, others in groups { is_group(book, first, others) } by {
    prove under.has(others[0]) and stop_of(others[0]) == stop
  }

  prove every others: List<Sighting> {
    if is_group(book, first, others) { groups.get(stop_of(others[0])) == others }
  } by {
    same_stop(book, first, under, others[0])
    prove groups[stop_of(others[0])] == under.filter(seen => stop_of(seen) == stop_of(others[0]))
  }

  groups.values()
}

fn possible_members(book: Notebook, index: Index, first: Sighting) -> List<Sighting> {
  proved require is_index_of(index, book) and book.sightings.has(first)
  claim result == book.sightings.filter(
    seen => is_nearby(book, first, seen) and is_set_against(book, first, seen, seen)
  )

  var found = List<Sighting>()
  for seen in book.sightings {
    if could_be_among(book, index, first, seen) { found.push(seen) }
  }

  found
}

fn stop_of(seen: Sighting) -> (PartyId, TimeOfDay?, Place?) {
  (seen.party, seen.note.time, seen.note.place)
}

fn could_be_among(book: Notebook, index: Index, first: Sighting, seen: Sighting) -> Bool {
  proved require is_index_of(index, book) and book.sightings.has(first) and book.sightings.has(seen)
  claim result == (is_nearby(book, first, seen) and is_set_against(book, first, seen, seen))

  proof open_is_undecided(book, first.flock, seen.flock)
  seen.note.time is not none
    and seen.note.place is not none
    and first.can_join(seen)
    and first.note.bird.includes(seen.note.bird)
    and were_near(first.note, seen.note)
    and book.party_of(first).is_neighbor_of(book.party_of(seen))
    and is_open_question(book, index[first.flock], index[seen.flock])
}

// A rarity is no exception to the tests of size here.
fn is_mixed_candidate(book: Notebook, index: Index, card: Card) -> Bool {
  proved require is_index_of(index, book) and book.sightings.has(card.first)
  proved require card.first.note.bird is :unidentified(_)
    and is_group(book, card.first, card.others)
  claim result == is_mixed_flock(book, card)

  (ours, theirs) = (card.first.note.count, card.others_count())
  if not card.is_mixed() or not are_alike_in_size(ours, theirs) { return false }
  if not is_flock(min(ours, theirs), card.first.note.time is not none) { return false }

  members = card.flocks().flat_map(flock => index[flock])
  prove every other in card.others { book.sightings.has(other) }
  prove every flock in card.flocks() { index.get(flock) == book.members(flock) }
  prove identical(members, members_on(book, card))
  joining_lowers(members)
}

proof fn mixed_is_open(book: Notebook, card: Card) {
  require is_mixed_flock(book, card)
  claim card.is_mixed() and is_open(book, card)

  prove every other in card.others {
    book.sightings.has(other) and is_set_against(book, card.first, card.second(), other)
  }
}

proof fn same_stop(book: Notebook, first: Sighting, under: [Sighting], lead: Sighting) {
  require under == book.sightings.filter(
    seen => is_nearby(book, first, seen) and is_set_against(book, first, seen, seen)
  )
  require is_nearby(book, first, lead)
  claim under.filter(seen => stop_of(seen) == stop_of(lead))
    == book.sightings.filter(seen => is_set_against(book, first, lead, seen))

  filter_twice(
    book.sightings,
    seen => is_nearby(book, first, seen) and is_set_against(book, first, seen, seen),
    seen => stop_of(seen) == stop_of(lead),
    seen => is_set_against(book, first, lead, seen),
  )
}

proof fn filter_twice(
  all: [Sighting],
  first: fn(Sighting) -> Bool,
  second: fn(Sighting) -> Bool,
  both: fn(Sighting) -> Bool,
) {
  require every seen in all { both(seen) == (first(seen) and second(seen)) }
  claim identical(all.filter(first).filter(second), all.filter(both))

  if all.size > 0 { filter_twice(all[..all.size - 1], first, second, both) }
}
