import ./birds { listed }
import ./helpers { count_with, see }
import ./naming { known_birds }

const fox = Bird.species(:write_in("Fox Sparow", :sparrow))

// The first of two Fox Sparows is retyped, beside a subspecies of theirs and a Mallard.
fn forecast_of(name: Str, is_ticked: Bool) -> Forecast {
  var book = count_with([[:dunes]])
  red = Bird.subspecies(:write_in("Fox Sparow", :sparrow), "Red Fox Sparrow")
  for bird in [fox, fox, red, listed(:mallard)] { see(edit book, 1, 1, bird) }
  var draft = NoteDraft.from(book.sightings[0].note)
  draft.rename(name)
  draft.kind_of = Bird.unidentified(:sparrow)
  draft.tick_everywhere(is_ticked)

  // No forecast needs the number.
  draft.count = none
  forecast_for(book, book.sightings[0], draft, known_birds(book.sightings[1..]), none)
}

test "there's no forecast for a write-in that's left alone, or given another bird's name" {
  expect forecast_of(each("Fox Sparow", "Mallard"), each(false, true)) == Forecast {}
}

test "a new name's forecast counts the others, and all that change once she ticks everywhere" {
  expect forecast_of("Fox Sparrow", false) == Forecast { others_with_old_name: 2 }
  expect forecast_of("Fox Sparrow", true)
    == Forecast { others_with_old_name: 2, changed_everywhere: 3 }
}

test "a write-in's own name in another spelling is forecast to go everywhere unasked" {
  expect forecast_of("fox sparows", false) == Forecast { changed_everywhere: 3 }
}
