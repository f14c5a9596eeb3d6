import json
import ./birds { form, listed }
import ./checklist { Form, Listed }
import ./field_return { compile }
import ./helpers { plural_of, walking }
import ./naming { known_birds, named }
import ./pasted_notes { read_notes }

// A count as the first version of the page saved it, with its birds left to fill in. Three parties
// saw 10, 20 and 30 birds, and the first two share a flock.
const sample: Str = embed "samples/three_sightings.json"

fn saved_with(first: Str, second: Str, third: Str) -> Text {
  sample.replace(`"FIRST"`, first).replace(`"SECOND"`, second).replace(`"THIRD"`, third)
}

fn written(title: Str, group: Str) -> Text {
  `{"species":{"write_in":["TITLE","GROUP"]}}`.replace("TITLE", title).replace("GROUP", group)
}

fn opened(text: Str) -> Notebook { json.try_decode<Notebook>(text) else panic("it can be read") }

fn lines_in(book: Notebook) -> List<Text> {
  compile(book).lines.map(line => "{line.total} {line.bird.title()}")
}

const mallard = `{"species":{"listed":"mallard"}}`

test "a write-in that has a checklist name is read as that bird, and nothing else changes" {
  book = opened(saved_with(mallard, mallard, written("Mallard", "duck")))
  expect book == opened(saved_with(mallard, mallard, mallard))
  expect lines_in(book) == ["50 Mallard"] and compile(book).species == [listed(:mallard)]
  expect book.leader == "Ines" and book.are_kept_apart(SightingId(4), SightingId(6))
}

test "a saved name that differs only by a mark or a plural is mended, and keeps its birds" {
  (junk, titmice) = (written("!!!", "duck"), written("Tufted Titmice", "bird"))
  expect lines_in(opened(saved_with(mallard, mallard, written("Mallard!", "bird"))))
    == ["50 Mallard"]
  expect lines_in(opened(saved_with(junk, junk, titmice)))
    == ["20 Unidentified duck", "30 Tufted Titmouse"]
}

// Saves a count in which a write-in has the first name, and expects the second to be that bird.
fn expect_one_bird(first: Str, second: Str) {
  book = opened(saved_with(written(first, "bird"), written(first, "bird"), written(second, "owl")))
  (bird, known) = (book.sightings[0].note.bird, known_birds(book.sightings[..2]))
  expect lines_in(book) == ["50 {bird.title()}"]
  expect named(second, known) == bird
  expect read_notes("3 {second}", walking(1, [:dunes]), known).notes == [Note { bird, count: 3 }]
}

test "a plural before the brackets is the same bird, whether it's saved, typed or pasted" {
  others: List<Text> = ["Veery", "Dovekie", "Ruffed Grouse", "Glossy Ibis", "Ibis (Puna) Ibis"]
  names = Form.all.map(it => it.title())
    + (Listed.all.map(it => "{it.title}") + others).map(it => "{it} (Northern)")
  for name in names {
    for plural in [plural_of(name), plural_of(name).replace(" (", "[").replace(")", "]")] {
      expect_one_bird(name, plural)
      expect_one_bird(plural, name)
    }

    // Brackets are still only punctuation.
    for spelling in ["{name}", plural_of(name)] {
      expect_one_bird(spelling, spelling.replace(" (", ", ").replace(")", ""))
    }

    expect named(plural_of(name).replace(")", " type)"), [:species(:write_in(name, :bird))]) is none
  }
}

test "a name that was written in under two groups is read as its first" {
  (hawk, accipiter) = (written("Goshawk", "hawk"), written("Goshawk", "accipiter"))
  book = opened(saved_with(hawk, hawk, accipiter))
  expect lines_in(book) == ["50 Goshawk"]
  expect compile(book).species == [:species(:write_in("Goshawk", :hawk))]
}

test "a mended sighting stays in its flock if the names still agree" {
  (gulls, herring) = (written("gull species", "gull"), `{"species":{"listed":"herring_gull"}}`)
  book = opened(saved_with(`{"unidentified":"gull"}`, gulls, herring))
  expect lines_in(book) == ["30 Herring Gull", "20 Unidentified gull"]
  expect compile(book).species.size == 1
}

test "a mended sighting leaves its flock if the names no longer agree, so that no birds are lost" {
  book = opened(saved_with(written("Mallard", "gull"), `{"unidentified":"gull"}`, mallard))
  expect lines_in(book) == ["40 Mallard", "20 Unidentified gull"]
}

test "a mended sighting stays if it agrees with just one other party's" {
  (gulls, herring) = (`{"unidentified":"gull"}`, `{"species":{"listed":"herring_gull"}}`)
  expect lines_in(
    opened(
      saved_with(gulls, herring, written("Ring-billed Gull", "gull"))
        .replace(`"flock":6`, `"flock":4`)
    )
  ) == ["30 Ring-billed Gull", "20 Herring Gull", "0 Unidentified gull"]
}

test "whichever names are mended, a sighting stays exactly if another party's then agrees with it" {
  // Two are saved as kinds of gull, in one flock with the first party's unidentified birds.
  names = ["Herring Gull", "Mallard", "Greater Scaup", "duck species", "Ivory Gull"]
  (second, third) = (written(names[each(0..5)], "gull"), written(names[each(0..5)], "gull"))
  first = each(`{"unidentified":"gull"}`, `{"unidentified":"bird"}`)
  book = opened(saved_with(first, second, third).replace(`"flock":6`, `"flock":4`))
  for seen in book.sightings {
    stays = book.sightings.any(
      other => other.id != seen.id and other.note.bird.agrees_with(seen.note.bird)
    )
    expect (seen.flock == FlockId(4)) == stays and (book.members(seen.flock).size > 1) == stays
  }
}

test "a saved count that breaks a rule about ids, parties or flocks is refused" {
  text = saved_with(mallard, mallard, written("Mallard", "duck"))
  expect json.try_decode<Notebook>(text) is not none
  expect json.try_decode<Notebook>(
    each(
      text.replace(`"next_id":7`, `"next_id":6`),
      text.replace(`"id":5,`, `"id":4,`),
      text.replace(`"party":3,`, `"party":9,`),
      text.replace(`"party":2,`, `"party":1,`),
      saved_with(mallard, `{"unidentified":"gull"}`, mallard),
    )
  ) is none
}
