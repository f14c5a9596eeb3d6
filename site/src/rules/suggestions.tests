import ./birds { listed }
import ./helpers { at, count_with, see }
import ./parties { PartyId }

const dunlins = Note { bird: listed(:dunlin), count: 40, time: at(9, 0), place: :dunes }

fn is_suggested(first: Note, second: Note) -> Bool {
  var book = count_with([[:dunes], [:long_beach]])
  _ = book.add_sighting(PartyId(1), first)
  _ = book.add_sighting(PartyId(2), second)
  not suggest(book).is_empty()
}

test "the names have to agree, and neither count may be over twice the other" {
  expect is_suggested(dunlins, Note { ..dunlins, bird: :unidentified(:shorebird), count: 80 })
  expect not is_suggested(dunlins, Note { ..dunlins, count: 81 })
  expect not is_suggested(dunlins, Note { ..dunlins, count: 19 })
  expect not is_suggested(dunlins, Note { ..dunlins, bird: listed(:sanderling) })
}

test "times and places have to be close, where they were noted" {
  expect is_suggested(dunlins, Note { ..dunlins, time: at(9, 30), place: :mud_flats })
  expect is_suggested(dunlins, Note { ..dunlins, time: none, place: none })
  expect not is_suggested(dunlins, Note { ..dunlins, time: at(8, 29) })
  expect not is_suggested(dunlins, Note { ..dunlins, place: :reed_beds })
}

test "a few birds aren't a flock, unless they're rare" {
  expect is_suggested(Note { ..dunlins, count: 5 }, Note { ..dunlins, count: 5 })
  expect not is_suggested(Note { ..dunlins, count: 4 }, Note { ..dunlins, count: 5 })
  expect not is_suggested(Note { ..dunlins, count: 19, time: none }, Note { ..dunlins, count: 20 })
  owl = Note { bird: listed(:snowy_owl), count: 1 }
  expect is_suggested(owl, owl)
}

test "only neighbors are compared" {
  var book = count_with([[:dunes], [:hale_farm]])
  for party in [1, 1, 2] { see(edit book, party, 40, listed(:dunlin)) }
  expect suggest(book).is_empty()
}

test "a question is asked once for a flock, and not again after it's answered" {
  var book = count_with([[:dunes], [:dunes], [:dunes]])
  first = see(edit book, 1, 40, listed(:dunlin), at(9, 0))
  second = see(edit book, 2, 40, listed(:dunlin), at(9, 20))
  third = see(edit book, 3, 40, listed(:dunlin), at(9, 25))
  expect suggest(book).map(pair => (pair.first.id, pair.second.id))
    == [(second, third), (first, second), (first, third)]
  expect book.join(first, second)
  expect suggest(book).size == 1
  book.keep_apart(second, third)
  expect suggest(book).is_empty()
}
