import ./birds { listed }
import ./helpers { count_with, see, walking }

test "a party takes its sightings with it" {
  var book = count_with([[:dunes], [:mill_pond]])
  see(edit book, 1, 4, listed(:dunlin))
  mallards = see(edit book, 2, 9, listed(:mallard))
  book.remove_party(PartyId(1))
  expect book.sightings.map(seen => seen.id) == [mallards]
}

test "what has been removed can't be changed or added to, even once there's something new" {
  var book = count_with([[:dunes]])
  dunlins = see(edit book, 1, 4, listed(:dunlin))
  book.remove_party(PartyId(1))
  see(edit book, Int(book.add_party(walking(1, [:mill_pond]))), 9, listed(:mallard))

  before = copy book
  note = Note { bird: listed(:brant), count: 5 }
  expect not book.change_party(walking(1, [:hale_farm]))
  expect not book.change_note(dunlins, note)
  expect book.add_sighting(PartyId(1), note) is none
  expect book == before
}
