import json
import ./birds { on_checklist }
import ./field_return { compile, species_without_doubt }
import ./helpers { SparrowReports, count_of_sparrows, count_with, respellings, see }
import ./naming { known_birds }
import ./notebook { Notebook }

const fox = Bird.species(:write_in("Fox Sparrow", :sparrow))
const sooty = Bird.subspecies(:write_in("Fox Sparrow", :sparrow), "Sooty Fox Sparrow")

// Five parties share a flock, as far as the names agree. Each sighting's number is its party's.
fn count_with_shared_flock(birds: [Bird]) -> Notebook {
  var book = count_with(List.filled(5, [:dunes]))
  for i, bird in birds {
    id = see(edit book, i + 1, i + 1, bird)
    _ = book.join(book.sightings[0].id, id)
  }

  book
}

// Does what the dialog does, for the sighting at this position.
fn choose(edit book: Notebook, at: Int, kind_of: Bird) {
  was = copy book.sightings[at]
  draft = NoteDraft { ..NoteDraft.from(was.note), kind_of }
  correction = draft.to_correction(was, known_beside(book, at))
  expect book.correct(correction else panic("it was refused"))
}

fn known_beside(book: Notebook, at: Int) -> List<Bird> {
  known_birds(book.sightings.filter(other => other.id != book.sightings[at].id))
}

test "each kind that the menu offers becomes the kind of every sighting of that name" {
  smew = Bird.species(:write_in("Smew", :duck))
  before =
    count_with_shared_flock(each([fox], [sooty], [fox, fox, smew], [fox, sooty, sooty, smew]))
  for at, seen in before.sightings {
    (bird, known) = (seen.note.bird, known_beside(before, at))
    draft = NoteDraft.from(seen.note)
    expect draft.offers_kinds(known) and draft.kind(known) == parent_of(bird)

    // That's every written-in species, and a sample of the checklist.
    for i, kind in draft.kinds(known) {
      if kind is :subspecies(_, _) or (i < on_checklist.size and i % 9 != 0) { continue }
      var book = copy before
      choose(edit book, at, kind)
      for j, now in book.sightings {
        was = before.sightings[j].note
        expect now.note.title() == was.title()
        if was.bird == bird { expect parent_of(now.note.bird) == kind }
        if counted_as(was.bird) == bird {
          expect counted_as(now.note.bird) == counted_as(book.sightings[at].note.bird)
        }
      }

      expect json.try_decode<Notebook>(json.encode(book)) == book
    }
  }
}

test "a flock comes apart only as far as its names no longer agree" {
  (kind, flocks) = each(
    (Bird.unidentified(:sparrow), "11111"),
    (Bird.unidentified(:finch), "11115"),
    // As two subspecies they can't be the same birds, but either could be the unidentified ones.
    (Bird.species(:listed(:song_sparrow)), "11111"),
    (Bird.species(:listed(:house_finch)), "11115"),
  )
  var book = count_with_shared_flock([fox, fox, sooty, sooty, :unidentified(:sparrow)])
  choose(edit book, 1, kind)
  expect book.sightings.map(seen => "{book.members(seen.flock)[0].note.count}").join("") == flocks
}

// The species, those without the unconfirmed rarities, the birds and the unconfirmed sightings.
fn figures(book: Notebook) -> List<Int> {
  sheet = compile(book)
  marks = sheet.lines.sum(line => line.unconfirmed)
  [sheet.species.size, species_without_doubt(book).size, sheet.birds, marks]
}

test "whatever the count, a spelling that's corrected everywhere changes only that name" (
  reports: SparrowReports,
  spelling: u8,
) {
  before = count_of_sparrows(reports)
  at = before.sightings.find_where(seen => not seen.note.bird.is_on_checklist()) else return
  (seen, known) = (before.sightings[at], known_beside(before, at))
  was = seen.note.bird.title()
  name = respellings(was)[spelling % 4]
  var draft = NoteDraft.from(seen.note)
  draft.rename(name)
  if name == "Zonotrichia" {
    draft.kind_of = parent_of(seen.note.bird)
    draft.tick_everywhere(true)
  }

  var book = copy before
  expect book.correct(draft.to_correction(seen, known) else panic("it was refused"))
  expect json.encode(book) == json.encode(before).replace("\"{was}\"", "\"{name}\"")
  expect figures(book) == figures(before)
}

test "a typed name is told apart as the sighting's own, a name akin to it, or another" {
  mallard = Bird.species(:listed(:mallard))
  (recorded_as, name, own) = each(
    (mallard, "Mallard", OwnName.listed(mallard)),
    (mallard, "MALL", OwnName.akin(mallard)),
    (mallard, "Brant", OwnName.other),
    (fox, "Fox Sparrow", OwnName.write_in(fox)),
    (fox, "fox sparrows", OwnName.write_in(fox)),
    (fox, "Fox Sparrow?", OwnName.other),
    (fox, "Sooty Fox Sparrow", OwnName.other),
    (sooty, "Fox Sparrow", OwnName.akin(fox)),
  )
  expect NoteDraft { name, recorded_as }.own_name() == own
  expect NoteDraft { name }.own_name() == :other
}
