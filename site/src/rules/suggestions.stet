// Finds flocks that neighboring parties may both have seen. A suggestion changes no total: only the
// leader's decision does.
import time { TimeOfDay }
import ./area { Place }
import ./flocks { joining_lowers }
import ./notebook { Notebook }
import ./parties { PartyId, minutes_between }
import ./seasons { Season, usual_most }
import ./sightings { FlockId, Note, Sighting }

part mixed_flocks

pub const max_minutes_apart = 30
pub const max_meters_apart = 2500
pub const smallest_flock = 5

// Notes without times are mostly a day's totals, and small ones are alike by chance.
pub const smallest_untimed_flock = 20

// Asks whether `first` was the same birds as the others. There's one of those for a pair, and there
// are several for a mixed flock, which one party saw at one time and place.
pub data Card { first: Sighting, others: List<Sighting> } where others.size >= 1

// The members of each flock. There can be many thousands of pairs to look them up for.
type Index = Map<FlockId, List<Sighting>>

pub fn Card.is_mixed(self) -> Bool { @others.size > 1 }

// The others all have one party, time and place, so this one can stand for them.
pub fn Card.second(self) -> read Sighting { @others[0] }

pub fn Card.others_count(self) -> Int { @others.sum(seen => seen.note.count) }

// The flocks that "One flock" would join, each once and in order.
pub fn Card.flocks(self) -> List<FlockId> {
  claim every flock: FlockId {
    result.has(flock) == (flock == @first.flock or any other in @others { other.flock == flock })
  }

  var flocks = (@others.map(seen => seen.flock) + [@first.flock]).sorted_by(flock => Int(flock))
  flocks.dedup()
  flocks
}

pub fn Card.members(self, book: Notebook) -> List<Sighting> {
  @flocks().flat_map(flock => book.members(flock))
}

pub fn join_all(edit book: Notebook, card: Card) {
  claim book.sightings.size == old book.sightings.size
  claim every i, seen in old book.sightings {
    book.sightings[i] == Sighting { ..seen, flock: book.sightings[i].flock }
  }

  claim every i, a in old book.sightings {
    every j, b in old book.sightings {
      if a == card.first and card.others.has(b) and a.could_be(b) {
        book.sightings[i].flock == book.sightings[j].flock
      }
    }
  }

  for at, other in card.others {
    invariant book.sightings.size == old book.sightings.size
    invariant every i, seen in old book.sightings {
      book.sightings[i] == Sighting { ..seen, flock: book.sightings[i].flock }
    }

    invariant every i, a in old book.sightings {
      every j, b in old book.sightings {
        if a == card.first and card.others[..at].has(b) and a.could_be(b) {
          book.sightings[i].flock == book.sightings[j].flock
        }
      }
    }

    _ = book.join(card.first.id, other.id)
  }
}

pub fn keep_all_apart(edit book: Notebook, card: Card) {
  claim book.sightings == old book.sightings
  claim every other in card.others {
    if book.sightings.has(card.first)
        and book.sightings.has(other)
        and card.first.flock != other.flock {
      book.are_kept_apart(card.first.id, other.id)
    }
  }

  for other in card.others { book.keep_apart(card.first.id, other.id) }
}

pub fn minutes_apart(first: Note, second: Note) -> Int? {
  minutes_between(try first.time, try second.time).abs()
}

// Returns the closest in time first. A mixed flock's card takes the place of those for its pairs.
pub fn suggest(book: Notebook) -> List<Card> {
  // Only what's worth asking is asked.
  claim every card in result {
    if card.is_mixed() { is_mixed_flock(book, card) } else { is_pair(book, card) }
  }

  // All of that is asked, if only of others in the same flocks.
  claim every card: Card {
    if is_mixed_flock(book, card) {
      any shown in result { shown.flocks() == card.flocks() }
    }
  }

  claim every later in 0..book.sightings.size {
    every earlier in 0..later {
      (a, b) = (book.sightings[earlier], book.sightings[later])
      if is_worth_asking(book, a, b) { is_asked(result, a.flock, b.flock) }
    }
  }

  claim every card in result {
    every pair in result {
      not card.is_mixed()
        or pair.is_mixed()
        or not asks_about(card, pair.first.flock, pair.second().flock)
    }
  }

  claim asks_pairs_once(result)

  claim every later in 0..result.size {
    every earlier in 0..later { rank(result[earlier]) <= rank(result[later]) }
  }

  // The leader is never asked what she has already answered, or offered a join that would be
  // refused.
  claim every card in result { is_open(book, card) }

  index = book.sightings.group_by(seen => seen.flock)
  mixed = suggest_mixed(book, index)
  pairs = suggest_pairs(book, index, mixed)
  prove every card in mixed { card.is_mixed() and is_open(book, card) } by {
    mixed_is_open(book, card)
  }

  all = mixed + pairs
  prove asks_pairs_once(all)
  all.sorted_by(rank)
}

// Returns the closest in time first, and at most one card for any two flocks. It leaves out those
// that a mixed flock's card asks about.
fn suggest_pairs(book: Notebook, index: Index, mixed: [Card]) -> List<Card> {
  proved require is_index_of(index, book)

  // Only what's worth asking is asked, and all of that is, if only of others in the same two
  // flocks.
  claim every card in result { is_pair(book, card) }
  claim every later in 0..book.sightings.size {
    every earlier in 0..later {
      (a, b) = (book.sightings[earlier], book.sightings[later])
      if is_worth_asking(book, a, b) {
        is_asked(mixed, a.flock, b.flock) or is_asked(result, a.flock, b.flock)
      }
    }
  }

  claim every card in result { not is_asked(mixed, card.first.flock, card.second().flock) }
  claim asks_pairs_once(result)
  claim every later in 0..result.size {
    every earlier in 0..later { rank(result[earlier]) <= rank(result[later]) }
  }

  // The leader is never asked what she has already answered, or offered a join that would be
  // refused.
  claim every card in result { is_open(book, card) }

  var asked = flocks_asked(mixed), cards = List<Card>()
  in_order = pair_candidates(book, index).sorted_by(rank)
  for at, card in in_order {
    invariant every kept in cards { in_order[..at].has(kept) }
    invariant every flocks in asked {
      is_asked(mixed, flocks.0, flocks.1) or is_asked(cards, flocks.0, flocks.1)
    }

    (ours, theirs) = (card.first.flock, card.second().flock)
    if not asked.has((ours, theirs)) and not asked.has((theirs, ours)) { cards.push(card) }
    asked.add((ours, theirs))
  }

  cards
}

fn flocks_asked(cards: [Card]) -> Set<(FlockId, FlockId)> {
  claim every card in cards {
    every other in card.others { result.has((card.first.flock, other.flock)) }
  }

  claim every flocks in result { is_asked(cards, flocks.0, flocks.1) }

  var asked = Set<(FlockId, FlockId)>()
  for card in cards {
    for other in card.others { asked.add((card.first.flock, other.flock)) }
  }

  asked
}

// A card that lacks a time comes after all those that have both.
fn rank(card: Card) -> Int {
  minutes_apart(card.first.note, card.second().note) else max_minutes_apart + 1
}

fn pair_candidates(book: Notebook, index: Index) -> List<Card> {
  proved require is_index_of(index, book)
  claim every card in result { is_pair(book, card) }
  claim has_pairs_from(book, book.sightings.size, result)

  var pairs = List<Card>()
  for i, first in book.sightings {
    for j in i + 1..book.sightings.size {
      invariant has_pairs_from(book, i, pairs)
      invariant every later in i + 1..j { has_pair(book, i, later, pairs) }

      second = book.sightings[j]
      if is_pair_candidate(book, index, first, second) {
        pairs.push(Card { first, others: [second] })
      }
    }
  }

  pairs
}

fn is_pair_candidate(book: Notebook, index: Index, first: Sighting, second: Sighting) -> Bool {
  proved require is_index_of(index, book)
    and book.sightings.has(first)
    and book.sightings.has(second)
  claim result == is_worth_asking(book, first, second)

  proof open_is_undecided(book, first.flock, second.flock)
  first.can_join(second)
    and look_alike(first.note, second.note, book.season())
    and book.party_of(first).is_neighbor_of(book.party_of(second))
    and is_open_question(book, index[first.flock], index[second.flock])
    and are_fewer_as_one(index[first.flock], index[second.flock])
}

fn are_fewer_as_one(ours: [Sighting], theirs: [Sighting]) -> Bool { joining_lowers(ours + theirs) }

fn look_alike(first: Note, second: Note, season: Season) -> Bool {
  claim result == (are_close(first, second) and are_of_a_size(first, second, season))

  if not are_alike_in_size(first.count, second.count) or not were_near(first, second) {
    return false
  }

  is_flock(min(first.count, second.count), first.time is not none and second.time is not none)
    or usual_most(first.bird, season) == 0
    or usual_most(second.bird, season) == 0
}

fn are_alike_in_size(first: Int, second: Int) -> Bool {
  max(first, second) <= 2 * min(first, second)
}

fn is_flock(birds: Int, is_timed: Bool) -> Bool {
  birds >= if is_timed { smallest_flock } else { smallest_untimed_flock }
}

// A time or a place that wasn't noted rules nothing out.
fn were_near(first: Note, second: Note) -> Bool {
  if minutes_apart(first, second) is some(minutes) and minutes > max_minutes_apart { return false }
  if first.place is some(here) and second.place is some(there) {
    return here.is_within(max_meters_apart, there)
  }

  true
}

fn is_open_question(book: Notebook, ours: [Sighting], theirs: [Sighting]) -> Bool {
  not ours.any(seen => theirs.any(other => book.are_kept_apart(seen.id, other.id)))
}

spec fn is_index_of(index: Index, book: Notebook) -> Bool {
  every seen in book.sightings { index.get(seen.flock) == book.members(seen.flock) }
}

// This is the rule as README.md gives it, with its own copy of each limit.
spec fn is_worth_asking(book: Notebook, a: Sighting, b: Sighting) -> Bool {
  opaque
  a.flock != b.flock
    and a.could_be(b)
    and are_neighbors(book, a.party, b.party)
    and are_close(a.note, b.note)
    and are_of_a_size(a.note, b.note, book.season())
    and is_undecided(book, a.flock, b.flock)
    and are_fewer_as_one(book.members(a.flock), book.members(b.flock))
}

spec fn are_neighbors(book: Notebook, first: PartyId, second: PartyId) -> Bool {
  book.party(first) is some(a) and book.party(second) is some(b) and any here in a.route {
    any there in b.route { here.is_within(1500, there) }
  }
}

spec fn are_close(a: Note, b: Note) -> Bool {
  (if a.time is some(from) and b.time is some(to) { -30 <= minutes_between(from, to) <= 30 })
    and (if a.place is some(here) and b.place is some(there) { here.is_within(2500, there) })
}

spec fn are_of_a_size(a: Note, b: Note, season: Season) -> Bool {
  least = if a.time is none or b.time is none { 20 } else { 5 }
  a.count <= 2 * b.count
    and b.count <= 2 * a.count
    and ((a.count >= least and b.count >= least)
      or usual_most(a.bird, season) == 0
      or usual_most(b.bird, season) == 0)
}

// Whether nothing in one flock was decided to be different from anything in the other.
spec fn is_undecided(book: Notebook, first: FlockId, second: FlockId) -> Bool {
  every a in book.sightings {
    every b in book.sightings {
      if a.flock == first and b.flock == second { not book.are_kept_apart(a.id, b.id) }
    }
  }
}

proof fn open_is_undecided(book: Notebook, first: FlockId, second: FlockId) {
  claim is_open_question(book, book.members(first), book.members(second))
    == is_undecided(book, first, second)
}

spec fn is_open(book: Notebook, card: Card) -> Bool {
  every other in card.others {
    card.first.can_join(other) and not book.are_kept_apart(card.first.id, other.id)
  }
}

spec fn is_pair(book: Notebook, card: Card) -> Bool {
  not card.is_mixed()
    and book.sightings.has(card.first)
    and book.sightings.has(card.second())
    and is_worth_asking(book, card.first, card.second())
}

spec fn asks_pairs_once(cards: [Card]) -> Bool {
  every i, a in cards {
    every j, b in cards {
      i == j or a.is_mixed() or b.is_mixed() or not asks_about(a, b.first.flock, b.second().flock)
    }
  }
}

spec fn is_asked(cards: [Card], a: FlockId, b: FlockId) -> Bool {
  any card in cards { asks_about(card, a, b) }
}

spec fn asks_about(card: Card, a: FlockId, b: FlockId) -> Bool {
  any other in card.others {
    (card.first.flock == a and other.flock == b) or (card.first.flock == b and other.flock == a)
  }
}

// Whether `pairs` has all that's worth asking about the first `done` sightings and later ones.
spec fn has_pairs_from(book: Notebook, done: Int, pairs: [Card]) -> Bool {
  every earlier in 0..min(done, book.sightings.size) {
    every later in earlier + 1..book.sightings.size { has_pair(book, earlier, later, pairs) }
  }
}

spec fn has_pair(book: Notebook, earlier: Int, later: Int, pairs: [Card]) -> Bool {
  require 0 <= earlier < later < book.sightings.size

  (first, second) = (book.sightings[earlier], book.sightings[later])
  if is_worth_asking(book, first, second) {
    any card in pairs { card.first == first and card.second() == second }
  }
}
