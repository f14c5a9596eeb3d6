import ./birds { listed }
import ./helpers { count_with, see, walking }

test "a party takes its sightings with it" {
  var book = count_with([[:dunes], [:mill_pond]])
  see(edit book, 1, 4, listed(:dunlin))
  mallards = see(edit book, 2, 9, listed(:mallard))
  book.remove_party(walking(1, [:dunes]))
  expect book.sightings.map(seen => seen.id) == [mallards]
}

test "what has been removed can't be changed or added to, even once there's something new" {
  var book = count_with([[:dunes]])
  see(edit book, 1, 4, listed(:dunlin))
  dunlins = copy book.sightings[0]
  book.remove_party(walking(1, [:dunes]))
  newer = book.add_party(walking(1, [:mill_pond]))
  see(edit book, Int(newer), 9, listed(:mallard))

  before = copy book
  note = Note { bird: listed(:brant), count: 5 }
  expect not book.change_party(walking(1, [:dunes]), walking(1, [:hale_farm]))
  expect not book.correct(Correction { was: dunlins, party: newer, note })
  expect not book.correct(Correction { was: before.sightings[0], party: PartyId(1), note })
  expect book.add_sighting(PartyId(1), note) is none
  expect book == before
}

fn flock_sizes(book: Notebook) -> List<Int> {
  book.sightings.map(seen => Int(book.members(seen.flock).size))
}

test "a third party joins the flock that two already share, and can leave it again" {
  var book = count_with([[:dunes], [:long_beach], [:lighthouse]])
  first = see(edit book, 1, 40, listed(:dunlin))
  second = see(edit book, 2, 45, listed(:dunlin))
  third = see(edit book, 3, 50, :unidentified(:shorebird))
  expect book.join(first, second) and book.join(third, second)
  expect flock_sizes(book) == [3, 3, 3]
  book.leave_flock(third)
  expect flock_sizes(book) == [2, 2, 1]
}

test "two species, or two sightings of one party, only share a flock through another's sighting" {
  var book = count_with([[:dunes], [:long_beach], [:lighthouse]])
  gulls = see(edit book, 1, 40, :unidentified(:gull))
  herring = see(edit book, 2, 40, listed(:herring_gull))
  more_herring = see(edit book, 2, 40, listed(:herring_gull))
  ring_billed = see(edit book, 3, 40, listed(:ring_billed_gull))
  expect book.join(gulls, herring) and not book.join(gulls, herring)
  expect not book.join(herring, ring_billed) and not book.join(herring, more_herring)
  expect book.join(gulls, ring_billed) and book.join(gulls, more_herring)
  expect flock_sizes(book) == [4, 4, 4, 4]
}

fn correct_note(edit book: Notebook, id: SightingId, note: Note) {
  was = book.sighting(id) else panic("tests name real sightings")
  expect book.correct(Correction { was, party: was.party, note })
}

test "a corrected count stays in its flock, but a bird that no longer agrees leaves it" {
  var book = count_with([[:dunes], [:long_beach]])
  first = see(edit book, 1, 40, listed(:dunlin))
  second = see(edit book, 2, 45, listed(:dunlin))
  expect book.join(first, second)
  correct_note(edit book, first, Note { bird: listed(:dunlin), count: 60 })
  expect flock_sizes(book) == [2, 2]
  correct_note(edit book, first, Note { bird: listed(:sanderling), count: 60 })
  expect flock_sizes(book) == [1, 1]
}

test "a sighting stays in its flock while any other party's there agrees with it" {
  var book = count_with([[:dunes], [:dunes], [:dunes]])
  gulls = see(edit book, 1, 40, :unidentified(:gull))
  herring = see(edit book, 2, 30, listed(:herring_gull))
  other = see(edit book, 3, 20, listed(:herring_gull))
  expect book.join(gulls, herring) and book.join(gulls, other)
  correct_note(edit book, other, Note { bird: listed(:ring_billed_gull), count: 20 })
  expect flock_sizes(book) == [3, 3, 3]

  // Nothing else holds the two species together.
  match each(0..4) {
    0 => book.leave_flock(gulls)
    1 => book.remove_sighting(gulls)
    2 => book.remove_party(walking(1, [:dunes]))
    else => correct_note(edit book, gulls, Note { bird: listed(:mallard), count: 40 })
  }

  expect flock_sizes(book).all(size => size == 1)
}

test "a correction that changes nothing leaves the count as it was, so there's nothing to undo" {
  var book = count_with([[:dunes], [:dunes]])
  for party in [1, 2, 2] { see(edit book, party, 40, listed(:dunlin)) }
  expect book.join(book.sightings[0].id, book.sightings[1].id)
  before = copy book
  for seen in before.sightings {
    expect book.correct(Correction { was: seen, party: seen.party, note: seen.note })
  }

  expect book == before
}

test "two sightings are never both joined and kept apart" {
  var book = count_with([[:dunes], [:long_beach]])
  first = see(edit book, 1, 40, listed(:dunlin))
  second = see(edit book, 2, 45, listed(:dunlin))
  book.keep_apart(second, first)
  expect book.are_kept_apart(first, second)
  expect book.join(first, second)
  book.keep_apart(first, second)
  expect book.kept_apart.is_empty()
}

fn move(edit book: Notebook, id: SightingId, party: Int, bird: Bird? = none) {
  was = book.sighting(id) else panic("tests name real sightings")
  expect book.correct(Correction {
    was,
    party: PartyId(party),
    note: Note { ..was.note, bird: bird else was.note.bird },
  })
}

test "a move parts a flock only as far as no other party agrees any more" {
  var book = count_with(List.filled(4, [:dunes]))
  gulls = see(edit book, 1, 40, :unidentified(:gull))
  expect book.join(gulls, see(edit book, 2, 30, listed(:herring_gull)))
  expect book.join(gulls, see(edit book, 3, 20, listed(:ring_billed_gull)))
  move(edit book, gulls, 4)
  expect flock_sizes(book) == [3, 3, 3]
  move(edit book, gulls, 2)
  expect flock_sizes(book) == [2, 1, 2]
  move(edit book, gulls, 3)
  expect flock_sizes(book) == [1, 1, 1]
}

test "a move and a correction are judged together, where either alone would part the flock" {
  // The second of these is a change of kind.
  (from, to) = each(
    (listed(:herring_gull), listed(:mallard)),
    (Bird.species(:write_in("Smew", :gull)), Bird.species(:write_in("Smew", :duck))),
  )
  var book = count_with(List.filled(3, [:dunes]))
  moved = see(edit book, 1, 5, from)
  gulls = see(edit book, 2, 40, :unidentified(:gull))
  ducks = see(edit book, 1, 30, :unidentified(:duck))
  birds = see(edit book, 3, 90, :unidentified(:bird))
  expect book.join(moved, gulls) and book.join(gulls, birds) and book.join(birds, ducks)
  expect book.join(ducks, see(edit book, 2, 10, listed(:bufflehead)))
  book.remove_sighting(birds)
  expect flock_sizes(book) == [4, 4, 4, 4]

  // Only the gulls lose their partner.
  move(edit book, moved, 2, bird: to)
  expect flock_sizes(book) == [3, 1, 3, 3]
}

test "different birds stay different through a move to the other's party and back" {
  var book = count_with([[:dunes], [:dunes]])
  first = see(edit book, 1, 40, listed(:dunlin))
  book.keep_apart(first, see(edit book, 2, 45, listed(:dunlin)))
  before = copy book
  move(edit book, first, 2)
  move(edit book, first, 1)
  expect book == before
}
