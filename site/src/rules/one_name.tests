import ./birds { form, listed, on_checklist }
import ./helpers { count_with, see }
import ./naming { words_of }
import ./note_draft { NoteDraft }
import ./notebook { Notebook }

const goshawk = Bird.species(:write_in("Goshawk", :hawk))

fn recorded_beside_goshawk(bird: Bird) -> Bird {
  var book = count_with([[:dunes]])
  see(edit book, 1, 1, goshawk)
  see(edit book, 1, 1, bird)
  book.sightings[1].note.bird
}

// The proofs can't look inside the checklist, so this tries all of it.
test "every name on the checklist is known as the checklist's, and can't be a write-in's" {
  for bird in on_checklist {
    expect bird.is_on_checklist()
    expect as_known(:species(:write_in(bird.title(), :bird)), []) == bird
  }
}

test "a write-in whose name is taken is the bird that has it" {
  (written, meant) = each(
    (Bird.species(:write_in("mallards", :duck)), listed(:mallard)),
    (Bird.species(:write_in("Oregon Junco", :sparrow)), form(:oregon_junco)),
    (Bird.species(:write_in("gull", :gull)), Bird.unidentified(:gull)),
    (Bird.species(:write_in("Goos", :bird)), Bird.unidentified(:goose)),
    (Bird.species(:write_in("Goshawk", :accipiter)), goshawk),
    (Bird.species(:write_in("GOSHAWKS", :hawk)), goshawk),
    (Bird.subspecies(:listed(:coopers_hawk), "Goshawk"), goshawk),
  )
  expect recorded_beside_goshawk(written) == meant
}

test "a subspecies goes under the bird that has its species' name" {
  expect recorded_beside_goshawk(:subspecies(:write_in("goshawk", :accipiter), "Siberian"))
    == :subspecies(:write_in("Goshawk", :hawk), "Siberian")
  expect recorded_beside_goshawk(:subspecies(:write_in("Mallard", :duck), "Greenland"))
    == :subspecies(:listed(:mallard), "Greenland")
  expect recorded_beside_goshawk(:subspecies(:write_in("Smew", :duck), "Smew"))
    == :species(:write_in("Smew", :duck))
}

test "an uncertain write-in is only what it was a kind of" {
  (written, meant) = each(
    (Bird.species(:write_in("gull species", :bird)), Bird.unidentified(:gull)),
    (Bird.species(:write_in("Smew?", :duck)), Bird.unidentified(:duck)),
    (Bird.species(:write_in("", :owl)), Bird.unidentified(:owl)),
    (Bird.subspecies(:listed(:brant), "possible Gray-bellied"), listed(:brant)),
  )
  expect recorded_beside_goshawk(written) == meant
}

const typed_names: List<Text> = [
  "Smew", "smews", "Goshawk", "Goshawks", "Vega Gull", "Mallard", "MALL", "gull species", "Smew?",
  "Mourning Dov", "Oregon Juncos", "Barnacle Geese", "barnacle goose",
]

type TypedIndex = Int where 0 <= it < 13
type Entries = List<(TypedIndex, u8)> where it.size <= 8

test "whatever the form accepts is recorded as the form showed it" (entries: Entries) {
  var book = count_with([[:dunes]])
  for (name, parent) in entries {
    known = known_birds(book.sightings)
    kind_of = known[known.size - 1 - Int(parent) % 40]
    bird = NoteDraft { name: typed_names[name], kind_of }.bird(known) else continue
    expect book.sighting(see(edit book, 1, 1, bird))?.note.bird == bird
  }
}

// The leader writes the name in if she has to, and gives her word for it.
fn expect_it_can_be_entered(edit book: Notebook, name: Str, kind_of: Bird) {
  known = known_birds(book.sightings)
  draft = NoteDraft { name, kind_of, full_name: name }
  bird = draft.bird(known) else panic("“{name}” was refused")
  expect known.has(bird) or bird.title() == name.trim()
  expect book.sighting(see(edit book, 1, 1, bird))?.note.bird == bird
}

test "a name that's made from the checklist's is recorded as its bird, or as a write-in" {
  var book = count_with([[:dunes]])
  words = words_of(on_checklist[each(0..on_checklist.size)].title())
  for first in words + [""] {
    for last in words {
      for ending in [last, "{last}e", "{last}es", last.first_bytes(last.size - 1)] {
        name = "{first} {ending}"
        if not is_uncertain(name) {
          expect_it_can_be_entered(edit book, name, :unidentified(:owl))
        }
      }
    }
  }
}

test "any text that doesn't doubt itself is recorded as a known bird, or as a write-in" (
  typed: List<Text>,
) {
  var book = count_with([[:dunes]])
  for name in typed + typed.map(it => "{it}s") {
    known = known_birds(book.sightings)
    if not is_uncertain(name) {
      expect_it_can_be_entered(edit book, name, known[known.size - 1])
    }
  }
}
