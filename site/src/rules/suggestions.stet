// Finds flocks that neighboring parties may both have seen. A suggestion changes no total: only the
// leader's decision does.
import time { TimeOfDay }
import ./area { Place }
import ./card { Card, minutes_apart }
import ./flocks { joining_lowers }
import ./notebook { Notebook }
import ./parties { PartyId, minutes_between }
import ./seasons { Season, usual_most }
import ./sightings { FlockId, Note, Sighting }

part mixed_flocks
part paired_flocks
part suggestion_spec

pub const max_minutes_apart = 30
pub const max_meters_apart = 2500
pub const smallest_flock = 5

// Notes without times are mostly a day's totals, and small ones are alike by chance.
pub const smallest_untimed_flock = 20

// The members of each flock. There can be many thousands of pairs to look them up for.
type Index = Map<FlockId, List<Sighting>>

// Returns the closest in time first. A mixed flock's card takes the place of those for its pairs.
pub fn suggest(book: Notebook) -> List<Card> {
  // Only what's worth asking is asked.
  claim every card in result {
    if card.is_mixed() { is_mixed_flock(book, card) } else { is_pair(book, card) }
  }

  // All of that is asked, if only of others in the same flocks.
  claim every card: Card {
    if is_mixed_flock(book, card) {
      any shown in result { shown.flocks() == card.flocks() }
    }
  }

  claim every later in 0..book.sightings.size {
    every earlier in 0..later {
      (a, b) = (book.sightings[earlier], book.sightings[later])
      if is_worth_asking(book, a, b) { is_asked(result, a.flock, b.flock) }
    }
  }

  claim every card in result {
    every pair in result {
      not card.is_mixed()
        or pair.is_mixed()
        or not asks_about(card, pair.first.flock, pair.second().flock)
    }
  }

  claim asks_pairs_once(result)

  claim every later in 0..result.size {
    every earlier in 0..later { rank(result[earlier]) <= rank(result[later]) }
  }

  // The leader is never asked what she has already answered, or offered a join that would be
  // refused.
  claim every card in result { is_open(book, card) }

  index = book.sightings.group_by(seen => seen.flock)
  mixed = suggest_mixed(book, index)
  pairs = suggest_pairs(book, index, mixed)
  prove every card in mixed { card.is_mixed() and is_open(book, card) } by {
    mixed_is_open(book, card)
  }

  all = mixed + pairs
  prove asks_pairs_once(all)
  all.sorted_by(rank)
}

// A card that lacks a time comes after all those that have both.
fn rank(card: Card) -> Int {
  minutes_apart(card.first.note, card.second().note) else max_minutes_apart + 1
}

fn are_alike_in_size(first: Int, second: Int) -> Bool {
  max(first, second) <= 2 * min(first, second)
}

fn is_flock(birds: Int, is_timed: Bool) -> Bool {
  birds >= if is_timed { smallest_flock } else { smallest_untimed_flock }
}

// A time or a place that wasn't noted rules nothing out.
fn were_near(first: Note, second: Note) -> Bool {
  if minutes_apart(first, second) is some(minutes) and minutes > max_minutes_apart { return false }
  if first.place is some(here) and second.place is some(there) {
    return here.is_within(max_meters_apart, there)
  }

  true
}

fn is_open_question(book: Notebook, ours: [Sighting], theirs: [Sighting]) -> Bool {
  not ours.any(seen => theirs.any(other => book.are_kept_apart(seen.id, other.id)))
}

spec fn is_index_of(index: Index, book: Notebook) -> Bool {
  every seen in book.sightings { index.get(seen.flock) == book.members(seen.flock) }
}

proof fn open_is_undecided(book: Notebook, first: FlockId, second: FlockId) {
  claim is_open_question(book, book.members(first), book.members(second))
    == is_undecided(book, first, second)
}
