import ./birds { form, listed }
import ./helpers { PartyNumber, count_with, see }
import ./sightings { Count, Details }

test "an empty count has no lines and no rate" {
  expect compile(count_with([]))
    == FieldReturn { lines: [], species: [], birds: 0, minutes: 0, birds_per_hour: none }
}

test "a shared flock is counted once, and another of the same species is added to it" {
  var book = count_with([[:dunes], [:long_beach]])
  first = see(edit book, 1, 40, listed(:dunlin))
  second = see(edit book, 2, 45, listed(:dunlin))
  see(edit book, 2, 7, listed(:dunlin))
  expect book.join(first, second)

  sheet = compile(book)
  expect sheet.lines.map(line => (line.reported(), line.total)) == [(92, 52)]
  expect sheet.minutes == 480 and sheet.birds_per_hour == some(6.50)
}

test "unconfirmed sightings stay in, and only a rarity puts its species in doubt" {
  var book = count_with([[:dunes]])
  see(edit book, 1, 1, listed(:snowy_owl))
  see(edit book, 1, 900, listed(:mallard))
  see(edit book, 1, 9, listed(:mallard))
  see(edit book, 1, 2, listed(:blue_jay))

  sheet = compile(book)
  expect sheet.lines.map(line => (line.total, line.unconfirmed)) == [(909, 1), (1, 1), (2, 0)]
  expect sheet.birds == 912 and sheet.species.size == 3
  expect species_without_doubt(book) == [listed(:mallard), listed(:blue_jay)]
}

test "a rarity that's turned down gives its place back to an unidentified bird" {
  var book = count_with([[:dunes], [:long_beach]])
  see(edit book, 1, 5, :unidentified(:gull))
  see(edit book, 1, 1, listed(:glaucous_gull))
  second = see(edit book, 2, 1, listed(:glaucous_gull))
  see(edit book, 2, 1, form(:oregon_junco))
  see(edit book, 2, 8, form(:slate_junco))
  expect species_without_doubt(book) == [:unidentified(:gull), listed(:dark_eyed_junco)]

  book.describe(second, Details { marks: "White wingtips." })
  expect species_without_doubt(book) == [listed(:glaucous_gull), listed(:dark_eyed_junco)]
}

test "the lines are in the order of a field guide" {
  in_order = [
    listed(:brant), form(:black_brant), listed(:lesser_scaup), :unidentified(:scaup),
    listed(:bufflehead), :species(:write_in("Smew", :duck)), :unidentified(:duck),
    listed(:northern_cardinal), :unidentified(:bird),
  ]
  var book = count_with([[:dunes]])
  for bird in reverse in_order { see(edit book, 1, 1, bird) }
  expect compile(book).lines.map(line => line.bird) == in_order
}

test "subspecies are in the checklist's order, whichever was entered first or has more birds" {
  var book = count_with([[:dunes]])
  see(edit book, 1, each(1, 2), form(:thayers_gull))
  see(edit book, 1, 1, form(:kumliens_gull))
  expect compile(book).lines.map(line => line.bird) == [form(:kumliens_gull), form(:thayers_gull)]
}

// The model knows a name only as the set of species that it might be, with one letter for each.
const lettered_names: List<(Bird, Text)> = [
  (listed(:herring_gull), "h"), (listed(:iceland_gull), "i"), (form(:kumliens_gull), "i"),
  (form(:thayers_gull), "i"), (:unidentified(:gull), "hir"), (listed(:mallard), "m"),
  (listed(:lesser_scaup), "l"), (:unidentified(:scaup), "lg"), (:unidentified(:duck), "mlg"),
  (:unidentified(:bird), "hirmlg"),
]

type LetteredIndex = Int where 0 <= it < 10
data JoiningReport { party: PartyNumber, name: LetteredIndex, count: Count, joins: u8 }

// The flocks here are those that could be saved before mixed ones: each sighting agrees with all
// the rest, and is by another party.
test "a count without mixed flocks has each at its highest count" (reports: List<JoiningReport>) {
  var book = count_with([[:dunes], [:dunes], [:dunes]])
  var flock_of = List<Int>()
  var largest = List<Int>()
  for i, report in reports {
    id = see(edit book, report.party, report.count, lettered_names[report.name].0)
    other = Int(report.joins) % (i + 1)
    is_plain =
      book.members(book.sightings[other].flock).all(mate => mate.could_be(book.sightings[i]))
    if is_plain { expect book.join(id, book.sightings[other].id) }
    flock = if is_plain { flock_of[other] } else { i }
    flock_of.push(flock)
    largest.push(0)
    largest[flock] = max(largest[flock], report.count)
  }

  possible = Set.of(reports.map(report => lettered_names[report.name].1))
  fewest =
    possible.count(wide => not possible.any(narrow => narrow != wide and wide.contains(narrow)))
  sheet = compile(book)
  expect sheet.birds == largest.sum() and sheet.species.size == fewest
  expect sheet.lines.sum(line => line.reported()) == reports.sum(report => report.count)
}
