import ./birds { Bird, listed }
import ./card_answers { join_all, keep_all_apart }
import ./field_return { compile }
import ./flocks { birds_if_joined }
import ./helpers { PartyNumber, at, count_with, see }
import ./parties { PartyId }
import ./tally { birds_among }

const dunlins = Note { bird: listed(:dunlin), count: 40, time: at(9, 0), place: :dunes }

fn is_suggested(first: Note, second: Note) -> Bool {
  var book = count_with([[:dunes], [:long_beach]])
  _ = book.add_sighting(PartyId(1), first)
  _ = book.add_sighting(PartyId(2), second)
  not suggest(book).is_empty()
}

test "for a card, the names have to agree, and neither count may be over twice the other" {
  expect is_suggested(dunlins, Note { ..dunlins, bird: :unidentified(:shorebird), count: 80 })
  expect not is_suggested(dunlins, Note { ..dunlins, count: 81 })
  expect not is_suggested(dunlins, Note { ..dunlins, count: 19 })
  expect not is_suggested(dunlins, Note { ..dunlins, bird: listed(:sanderling) })
}

test "for a card, times and places have to be close, where they were noted" {
  expect is_suggested(dunlins, Note { ..dunlins, time: at(9, 30), place: :mud_flats })
  expect is_suggested(dunlins, Note { ..dunlins, time: none, place: none })
  expect not is_suggested(dunlins, Note { ..dunlins, time: at(8, 29) })
  expect not is_suggested(dunlins, Note { ..dunlins, place: :reed_beds })
}

test "a few birds aren't a flock, unless they're rare" {
  expect is_suggested(Note { ..dunlins, count: 5 }, Note { ..dunlins, count: 5 })
  expect not is_suggested(Note { ..dunlins, count: 4 }, Note { ..dunlins, count: 5 })
  expect not is_suggested(Note { ..dunlins, count: 19, time: none }, Note { ..dunlins, count: 20 })
  owl = Note { bird: listed(:snowy_owl), count: 1 }
  expect is_suggested(owl, owl)
}

test "only neighbors are compared" {
  var book = count_with([[:dunes], [:hale_farm]])
  for party in [1, 1, 2] { see(edit book, party, 40, listed(:dunlin)) }
  expect suggest(book).is_empty()
}

test "a question is asked once for a flock, and not again after it's answered" {
  var book = count_with([[:dunes], [:dunes], [:dunes]])
  first = see(edit book, 1, 40, listed(:dunlin), at(9, 0))
  second = see(edit book, 2, 40, listed(:dunlin), at(9, 20))
  third = see(edit book, 3, 40, listed(:dunlin), at(9, 25))
  expect suggest(book).map(card => (card.first.id, card.second().id))
    == [(second, third), (first, second), (first, third)]
  expect book.join(first, second)
  expect suggest(book).size == 1
  book.keep_apart(second, third)
  expect suggest(book).is_empty()
}

const gulls = Note { bird: :unidentified(:gull), count: 100, time: at(10, 0), place: :dunes }
const herring = Note { bird: listed(:herring_gull), count: 35, time: at(10, 10), place: :dunes }
const ring_billed = Note { ..herring, bird: listed(:ring_billed_gull), count: 30 }

// Each list is the notes of one of three neighbors.
fn count_from_notes(notes: [List<Note>]) -> Notebook {
  var book = count_with(List.filled(3, [:dunes]))
  for i, theirs in notes {
    for note in theirs { _ = book.add_sighting(PartyId(i + 1), note) }
  }

  book
}

// The numbers on each card.
fn cards_in(book: Notebook) -> List<Text> {
  suggest(book).map(
    card => "{card.first.note.count}: {card.others.map(seen => "{seen.note.count}").join("+")}"
  )
}

test "a mixed flock is one neighbor's sightings under the name, at one noted time and place" {
  expect cards_in(count_from_notes([[gulls], [herring, ring_billed]])) == ["100: 35+30"]
  expect cards_in(count_from_notes([[herring, Note { ..herring, bird: gulls.bird }], [gulls]]))
    == ["100: 35+35"]
  expect cards_in(count_from_notes([[gulls], [herring], [ring_billed]])).is_empty()
  other = each(
    Note { ..ring_billed, time: at(10, 11) },
    Note { ..ring_billed, place: :long_beach },
    Note { ..ring_billed, bird: listed(:mallard) },
    Note { ..ring_billed, bird: :unidentified(:bird) },
  )
  expect cards_in(count_from_notes([[gulls], [herring, other]])).is_empty()
}

// The neighbor has 2 more birds beside the second note.
fn is_shown(first: Note, second: Note) -> Bool {
  suggest(count_from_notes([[first], [second, Note { ..second, count: 2 }]]))
    .any(card => card.is_mixed())
}

test "a mixed flock's sum passes the tests that a single sighting does" {
  most = Note { ..herring, count: 48 }
  expect is_shown(gulls, most) and not is_shown(Note { ..gulls, count: 101 }, most)
  expect is_shown(Note { ..gulls, count: 25 }, most)
    and not is_shown(Note { ..gulls, count: 24 }, most)
  expect is_shown(gulls, Note { ..most, time: at(10, 30), place: :mud_flats })
  expect not is_shown(gulls, Note { ..most, time: at(10, 31) })
  expect not is_shown(gulls, Note { ..most, place: :reed_beds })
  expect not is_shown(gulls, Note { ..most, time: none })
  expect not is_shown(gulls, Note { ..most, place: none })

  untimed = Note { ..gulls, count: 20, time: none, place: none }
  expect is_shown(untimed, Note { ..herring, count: 18 })
  expect not is_shown(untimed, Note { ..herring, count: 17 })

  rare = Note { ..herring, bird: listed(:glaucous_gull), count: 3 }
  expect is_shown(Note { ..gulls, count: 5 }, rare)
  expect not is_shown(Note { ..gulls, count: 4 }, rare)
  expect not is_shown(Note { ..gulls, count: 5 }, Note { ..rare, count: 2 })

  // The sum is more than one sighting can hold.
  expect is_shown(Note { ..gulls, count: 9_999_999 }, Note { ..herring, count: 9_999_999 })
}

test "a mixed flock leaves out what's been settled, and then needs two sightings" {
  var book = count_from_notes([
    [Note { ..gulls, count: 60 }],
    [herring, ring_billed, Note { ..herring, count: 31 }],
  ])
  ids = book.sightings.map(seen => seen.id)
  expect cards_in(book) == ["60: 35+30+31"]
  if each(true, false) { expect book.join(ids[0], ids[1]) } else { book.keep_apart(ids[1], ids[0]) }
  expect cards_in(book) == ["60: 30+31"]
  book.keep_apart(ids[0], ids[2])
  expect cards_in(book) == ["60: 31"]
}

test "a mixed flock is asked about once for a shared flock, and not after an answer for any of it" {
  var book = count_from_notes([
    [gulls],
    [herring, ring_billed],
    [Note { ..gulls, count: 60, time: at(10, 5) }],
  ])
  ids = book.sightings.map(seen => seen.id)
  expect book.join(ids[0], ids[3])
  expect cards_in(book) == ["60: 35+30"]
  keep_all_apart(edit book, suggest(book)[0])
  expect cards_in(book).is_empty()
}

test "an answer about another party's flock holds back no mixed card, and the later answer stands" {
  far = Note { ..gulls, count: 90, time: at(11, 30) }
  var book = count_from_notes([[gulls], [herring, ring_billed], [far]])
  ids = book.sightings.map(seen => seen.id)
  expect book.join(ids[3], ids[1])
  book.keep_apart(ids[3], ids[2])
  expect cards_in(book) == ["100: 35+30"]
  join_all(edit book, suggest(book)[0])
  expect birds_among(book.sightings) == 100 and book.kept_apart.is_empty()
}

const gull_names: List<Bird> = [
  :unidentified(:gull), listed(:herring_gull), listed(:ring_billed_gull), listed(:glaucous_gull),
  :unidentified(:bird), listed(:mallard),
]

type GullIndex = Int where 0 <= it < 6
type GullCount = Int where 10 <= it <= 60
data GullReport { party: PartyNumber, name: GullIndex, count: GullCount, is_late: Bool }
type GullReports = List<GullReport> where 6 <= it.size <= 12

test "whatever was answered before, each card's buttons say what they do to the return" (
  reports: GullReports,
  answers: List<(u8, Bool)>,
) {
  var book = count_with(List.filled(3, [:dunes]))
  for report in reports {
    see(
      edit book,
      report.party,
      report.count,
      gull_names[report.name],
      at(10, Int(report.is_late)),
      :dunes,
    )
  }

  for (pick, is_one_flock) in answers {
    cards = suggest(book)
    if cards.is_empty() { return }
    expect Set.of(cards.map(card => card.members(book).map(seen => Int(seen.id)).sorted())).size
      == cards.size
    for card in cards { expect_true_answers(book, card) }
    card = cards[Int(pick) % cards.size]
    if is_one_flock { join_all(edit book, card) } else { keep_all_apart(edit book, card) }
  }
}

fn expect_true_answers(book: Notebook, card: Card) {
  var joined = copy book, apart = copy book
  join_all(edit joined, card)
  keep_all_apart(edit apart, card)
  (before, after) = (compile(book), compile(joined))
  flock = joined.members(joined.sighting(card.first.id)?.flock else panic("no sighting is lost"))
  elsewhere = birds_among(book.sightings.filter(seen => not flock.any(it => it.id == seen.id)))

  expect card.others.all(seen => flock.any(it => it.id == seen.id))
  expect after.birds == elsewhere + birds_if_joined(card.members(book))
  expect before.birds == elsewhere + birds_among(card.members(book))
  expect after.birds < before.birds and after.species == before.species
  expect compile(apart) == before
  expect not suggest(apart)
    .any(it => it.first == card.first and it.others.any(seen => card.others.has(seen)))
}
