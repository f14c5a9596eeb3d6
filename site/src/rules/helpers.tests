import time { Date, TimeOfDay }
import ./area { Place }
import ./birds { Bird, listed }
import ./flocks { shared_flocks }
import ./notebook { Notebook }
import ./parties { Party, PartyId }
import ./sightings { Count, Details, Note, SightingId }

pub fn at(hour: Int, minute: Int) -> TimeOfDay {
  TimeOfDay.of(hour, minute, 0) else panic("tests give real times")
}

// A party that was out from eight until noon.
pub fn walking(id: Int, route: [Place]) -> Party {
  Party {
    id: PartyId(id),
    name: "Party {id}",
    route: copy route,
    start: at(8, 0),
    finish: at(12, 0),
  }
}

// The id of a party in a count of three.
pub type PartyNumber = Int where 1 <= it <= 3

// A winter count with a party on each route. Their ids count from 1.
pub fn count_with(routes: [List<Place>]) -> Notebook {
  var book = Notebook(Date { year: 2027, month: 1, day: 2 })
  for i, route in routes { _ = book.add_party(walking(i + 1, route)) }
  book
}

pub fn see(
  edit book: Notebook,
  party: Int,
  count: Count,
  bird: Bird,
  when: TimeOfDay? = none,
  place: Place? = none,
) -> ignorable SightingId {
  book.add_sighting(PartyId(party), Note { bird, count, time: when, place })
    else panic("tests name real parties")
}

// This follows the grammar books, and shares nothing with name_key.
pub fn plural_of(name: Str) -> Text {
  if name.cut_text(" (") is (start, some(rest)) { return "{plural_of(start)} ({rest}" }
  for (one, many) in [("oose", "eese"), ("mouse", "mice")] {
    if name.strip_suffix(one) is some(start) { return "{start}{many}" }
  }

  if name.strip_suffix("y") is some(start) and not "aeiou".has(start[start.size - 1]) {
    return "{start}ies"
  }

  if ["s", "x", "ch", "sh"].any(end => name.ends_with(end)) { "{name}es" } else { "{name}s" }
}

// Few enough names that two sightings often agree, with each sort of write-in among them.
pub const sparrows: List<Bird> = [
  :species(:write_in("Fox Sparow", :sparrow)),
  :subspecies(:write_in("Fox Sparow", :sparrow), "Red Fox"),
  :subspecies(:write_in("Fox Sparow", :sparrow), "Fox Sparow (Sooty)"),
  :subspecies(:listed(:song_sparrow), "Atlantic Song"),
  :species(:write_in("Mall", :sparrow)),
  :subspecies(:write_in("Mall", :sparrow), "Greenland Mall"),
  listed(:song_sparrow),
  :unidentified(:sparrow),
]

pub type Sparrow = Int where 0 <= it < 8
pub type Few = Int where 1 <= it <= 9
pub data SparrowReport { party: PartyNumber, count: Few, bird: Sparrow, is_apart: Bool }
pub type SparrowReports = List<SparrowReport> where 2 <= it.size <= 7

// Each report that isn't apart is joined to the first sighting that it can be.
pub fn count_of_sparrows(reports: [SparrowReport]) -> Notebook {
  var book = count_with(List.filled(3, [:dunes]))
  for report in reports {
    id = see(edit book, report.party, report.count, sparrows[report.bird])
    if report.count % 2 == 0 { book.describe(id, Details { marks: "Streaked" }) }
    if report.is_apart { continue }
    for other in copy book.sightings {
      if book.join(other.id, id) { break }
    }
  }

  book
}

// The same name in three other spellings, and a name that no bird has.
pub fn respellings(name: Str) -> List<Text> {
  [name.lower_ascii(), "{name}.", plural_of(name), "Zonotrichia"]
}

// Whether the Flocks step would list other sightings as shared, or another number for some flock.
pub fn flocks_differ(before: Notebook, after: Notebook) -> Bool {
  settled(before) != settled(after)
}

fn settled(book: Notebook) -> List<(List<Int>, Int)> {
  shared_flocks(book).map(
    flock => (
      flock.tallies.map(it => Int(it.seen.id)).sorted(),
      flock.tallies.sum(it => it.counted),
    )
  )
}
