import ./birds { listed }
import ./helpers { count_with, plural_of, see }

fn title_for(typed: Str) -> Text { named(typed, on_checklist)?.title() else "nothing" }

test "every bird on the checklist is found by each of its spellings" {
  for bird in on_checklist {
    for name in spellings(bird) { expect named(name, on_checklist) == bird }
  }
}

test "case, punctuation and plurals don't matter" {
  expect title_for(" coopers HAWK") == "Cooper's Hawk"
  expect title_for("ringbilled gulls") == "Ring-billed Gull"
  expect title_for("Canada geese") == "Canada Goose"
  expect title_for("oregon junco") == "Dark-eyed Junco (Oregon)"
  expect title_for("finches") == "Unidentified finch"
}

test "part of a name is offered, but never taken for the whole" {
  expect title_for("herring") == "nothing" and title_for("") == "nothing"
  expect search("herr g", on_checklist) == [listed(:herring_gull)]
  expect search("scaup", on_checklist)
    == [:unidentified(:scaup), listed(:greater_scaup), listed(:lesser_scaup)]
}

test "a written-in species is still known when only its subspecies is left" {
  var book = count_with([[:dunes]])
  see(edit book, 1, 1, :subspecies(:write_in("Fox Sparrow", :sparrow), "Sooty Fox Sparrow"))
  expect named("fox sparrow", known_birds(book.sightings))?.title() == "Fox Sparrow"
}

test "a bird that was written in as a plural is found by its singular" {
  (plural, singular) = each(
    ("Goshawks", "goshawk"),
    ("Barnacle Geese", "Barnacle Goose"),
    ("Glossy Ibises", "Glossy Ibis"),
    ("Dovekies", "Dovekie"),
  )
  bird = Bird.species(:write_in(plural, :bird))
  expect named(singular, on_checklist + [bird]) == bird
}

// Every mark of ASCII but the two that doubt a name, and some that come with pasted text.
const marks: Str = "!\"#$%&'()*+,-.:;<=>@[\\]^_`\{|}~“”«»•…♂\u{2014}\u{ad}\u{200b}\u{200e}\u{fe0f}"

test "no mark, wherever it's put, makes a name different" {
  smew = Bird.species(:write_in("Smew", :duck))
  known = on_checklist + [smew]
  for bird in [listed(:coopers_hawk), form(:oregon_junco), Bird.unidentified(:gull), smew] {
    title = bird.title()
    for mark in marks.chars {
      for name in [
        "{title}{mark}",
        "{mark}{title}{mark}",
        title.replace(" ", "{mark}"),
        "{mark} {title}",
      ] {
        expect named(name, known) == bird and is_same_name(name, title)
      }
    }
  }
}

test "every bird is found by its plural, and one that was written in as a plural by its singular" {
  for bird in on_checklist { expect named(plural_of(bird.title()), on_checklist) == bird }

  for name in ["Veery", "Brown Booby", "Oak Titmouse", "Ross's Goose", "Ruffed Grouse", "Sora"] {
    for (written, typed) in [("{name}", plural_of(name)), (plural_of(name), "{name}")] {
      bird = Bird.species(:write_in(written, :bird))
      expect named(typed, on_checklist + [bird]) == bird
    }
  }
}

test "a letter that begins the brackets isn't taken for a plural before them" {
  expect not is_same_name("Song Sparrow (W)", "Song Sparrow (SW)")
}

test "only the look by spelling finds a code, or a group's name with sp. after it" {
  (typed, bird) = each(("MALL", listed(:mallard)), ("gull sp.", Bird.unidentified(:gull)))
  expect find_by_spelling(typed, on_checklist) == bird and find_by_key(typed, on_checklist) is none
}

test "only the look by key finds a plural's singular, or a plural before the brackets" {
  dovekies = Bird.species(:write_in("Dovekies", :bird))
  known = on_checklist + [dovekies]
  (typed, bird) = each(("Dovekie", dovekies), ("Dark-eyed Juncos (Oregon)", form(:oregon_junco)))
  expect find_by_key(typed, known) == bird and find_by_spelling(typed, known) is none
}

test "a bird that's spelled as typed wins over one that only has the same stem" {
  malls = Bird.species(:write_in("Malls", :duck))
  known = on_checklist + [malls]
  expect find_by_key("Mall", known) == malls and named("Mall", known) == listed(:mallard)
}
