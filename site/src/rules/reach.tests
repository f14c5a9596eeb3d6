import ./birds { listed }
import ./helpers { count_with, see }
import ./naming { known_birds }

const fox = Bird.species(:write_in("Fox Sparow", :sparrow))

// The first of two Fox Sparows is retyped, beside a subspecies of theirs and a Mallard.
fn reach_after_typing(name: Str, is_ticked: Bool) -> Reach {
  var book = count_with([[:dunes]])
  red = Bird.subspecies(:write_in("Fox Sparow", :sparrow), "Red Fox Sparrow")
  for bird in [fox, fox, red, listed(:mallard)] { see(edit book, 1, 1, bird) }
  var draft = NoteDraft.from(book.sightings[0].note)
  draft.rename(name)
  draft.kind_of = Bird.unidentified(:sparrow)
  draft.tick_everywhere(is_ticked)

  // The reach doesn't need the number.
  draft.count = none
  reach_of(book, book.sightings[0], draft, known_birds(book.sightings[1..]))
}

test "a write-in that's left alone, or given another bird's name, reaches no other sighting" {
  expect reach_after_typing(each("Fox Sparow", "Mallard"), each(false, true)) == Reach {}
}

test "a new name's reach counts the others, and all that change once she ticks everywhere" {
  expect reach_after_typing("Fox Sparrow", false) == Reach { others_with_old_name: 2 }
  expect reach_after_typing("Fox Sparrow", true)
    == Reach { others_with_old_name: 2, changed_everywhere: 3 }
}

test "a write-in's own name in another spelling reaches all its sightings unasked" {
  expect reach_after_typing("fox sparows", false) == Reach { changed_everywhere: 3 }
}
