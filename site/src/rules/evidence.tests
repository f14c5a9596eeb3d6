import time { Date }
import ./birds { form, listed }
import ./seasons { season_of }
import ./sightings { Details }

test "the seasons are three months each, and winter begins in December" {
  year = List.filled_by(12, i => season_of(Date { year: 2027, month: i + 1, day: 1 }))
  expect year.map(season => "{season.title[..2]}").join(" ")
    == "Wi Wi Sp Sp Sp Su Su Su Au Au Au Wi"
}

test "what's rare depends on the season" {
  expect surprise(listed(:osprey), 1, :winter) == some(:rare)
  expect surprise(listed(:osprey), 1, :summer) is none
}

test "a number is surprising from one above the usual most" {
  expect surprise(listed(:mallard), 200, :winter) is none
  expect surprise(listed(:mallard), 201, :winter) == some(:high_count(200))
}

test "a rare subspecies of a common bird is rare, and so is any write-in" {
  expect surprise(form(:slate_junco), 60, :winter) is none
  expect surprise(form(:slate_junco), 1, :summer) == some(:rare)
  expect surprise(form(:oregon_junco), 1, :winter) == some(:rare)
  expect surprise(:species(:write_in("Ivory Gull", :gull)), 1, :winter) == some(:rare)
  expect surprise(:subspecies(:listed(:dark_eyed_junco), "Pink-sided Junco"), 1, :winter)
    == some(:rare)
}

test "an unidentified bird is judged by its commonest kind" {
  expect surprise(:unidentified(:duck), 401, :winter) == some(:high_count(400))
  expect surprise(:unidentified(:tern), 1, :winter) == some(:rare)
}

test "only an answer to the question that was asked confirms a sighting" {
  owl = Note { bird: listed(:snowy_owl), count: 1 }
  ducks = Note { bird: listed(:mallard), count: 900 }
  (marks, method) = (Details { marks: "White." }, Details { how_counted: "In tens." })

  expect standing(Note { ..owl, details: marks }, :winter) == :described
  expect standing(Note { ..owl, details: method }, :winter) == :unconfirmed
  expect standing(Note { ..ducks, details: method }, :winter) == :described
  expect standing(Note { ..ducks, details: marks }, :winter) == :unconfirmed
  expect standing(Note { ..owl, details: Details { marks: " \n", has_photo: true } }, :winter)
    == :unconfirmed
}

test "words in any script describe a sighting, and so does a number" {
  expect has_words(each("White.", " - 10 × 40", "Белая", "真っ白", "é"))
}

test "spaces, marks and pictures don't describe a sighting" {
  expect not has_words(each("", " \n", "-", "?!", "…", "“”", "🦉", "\u{a0}\u{ad}\u{200e}\u{fe0f}"))
}
