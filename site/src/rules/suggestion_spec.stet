// Which cards there should be. The claims judge the search by these, so they keep their own copy of
// each limit, and nothing here is ever run.
part of suggestions

spec fn is_pair(book: Notebook, card: Card) -> Bool {
  not card.is_mixed()
    and book.sightings.has(card.first)
    and book.sightings.has(card.second())
    and is_worth_asking(book, card.first, card.second())
}

// The rule for a pair, as README.md gives it.
spec fn is_worth_asking(book: Notebook, a: Sighting, b: Sighting) -> Bool {
  opaque
  a.flock != b.flock
    and a.could_be(b)
    and are_neighbors(book, a.party, b.party)
    and are_close(a.note, b.note)
    and are_of_a_size(a.note, b.note, book.season())
    and is_undecided(book, a.flock, b.flock)
    and are_fewer_as_one(book.members(a.flock), book.members(b.flock))
}

// The rule for a mixed flock, as README.md gives it.
spec fn is_mixed_flock(book: Notebook, card: Card) -> Bool {
  opaque
  first = card.first
  (ours, theirs) = (first.note.count, card.others.sum(seen => seen.note.count))
  least = if first.note.time is none { 20 } else { 5 }

  book.sightings.has(first)
    and first.note.bird is :unidentified(_)
    and is_group(book, first, card.others)
    and card.others.size >= 2
    and ours <= 2 * theirs
    and theirs <= 2 * ours
    and ours >= least
    and theirs >= least
    and members_on(book, card).size <= Size.max_items()
    and joining_lowers(members_on(book, card))
}

spec fn members_on(book: Notebook, card: Card) -> [Sighting] {
  card.flocks().flat_map(flock => book.sightings.filter(seen => seen.flock == flock))
}

spec fn is_group(book: Notebook, first: Sighting, others: [Sighting]) -> Bool {
  others.size > 0
    and is_nearby(book, first, others[0])
    and others == book.sightings.filter(seen => is_set_against(book, first, others[0], seen))
}

spec fn is_nearby(book: Notebook, first: Sighting, lead: Sighting) -> Bool {
  lead.party != first.party
    and are_neighbors(book, first.party, lead.party)
    and lead.note.time is not none
    and lead.note.place is not none
    and are_close(first.note, lead.note)
}

spec fn is_set_against(book: Notebook, first: Sighting, lead: Sighting, seen: Sighting) -> Bool {
  seen.party == lead.party
    and seen.note.time == lead.note.time
    and seen.note.place == lead.note.place
    and first.note.bird.includes(seen.note.bird)
    and seen.flock != first.flock
    and is_undecided(book, first.flock, seen.flock)
}

spec fn are_neighbors(book: Notebook, first: PartyId, second: PartyId) -> Bool {
  book.party(first) is some(a) and book.party(second) is some(b) and any here in a.route {
    any there in b.route { here.is_within(1500, there) }
  }
}

spec fn are_close(a: Note, b: Note) -> Bool {
  (if a.time is some(from) and b.time is some(to) { -30 <= minutes_between(from, to) <= 30 })
    and (if a.place is some(here) and b.place is some(there) { here.is_within(2500, there) })
}

spec fn are_of_a_size(a: Note, b: Note, season: Season) -> Bool {
  least = if a.time is none or b.time is none { 20 } else { 5 }
  a.count <= 2 * b.count
    and b.count <= 2 * a.count
    and ((a.count >= least and b.count >= least)
      or usual_most(a.bird, season) == 0
      or usual_most(b.bird, season) == 0)
}

// Whether nothing in one flock was decided to be different from anything in the other.
spec fn is_undecided(book: Notebook, first: FlockId, second: FlockId) -> Bool {
  every a in book.sightings {
    every b in book.sightings {
      if a.flock == first and b.flock == second { not book.are_kept_apart(a.id, b.id) }
    }
  }
}

spec fn is_open(book: Notebook, card: Card) -> Bool {
  every other in card.others {
    card.first.can_join(other) and not book.are_kept_apart(card.first.id, other.id)
  }
}

spec fn asks_pairs_once(cards: [Card]) -> Bool {
  every i, a in cards {
    every j, b in cards {
      i == j or a.is_mixed() or b.is_mixed() or not asks_about(a, b.first.flock, b.second().flock)
    }
  }
}

spec fn is_asked(cards: [Card], a: FlockId, b: FlockId) -> Bool {
  any card in cards { asks_about(card, a, b) }
}

spec fn asks_about(card: Card, a: FlockId, b: FlockId) -> Bool {
  any other in card.others {
    (card.first.flock == a and other.flock == b) or (card.first.flock == b and other.flock == a)
  }
}
