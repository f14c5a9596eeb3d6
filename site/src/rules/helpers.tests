import time { Date, TimeOfDay }
import ./area { Place }
import ./birds { Bird }
import ./notebook { Notebook }
import ./parties { Party, PartyId }
import ./sightings { Count, Note, SightingId }

pub fn at(hour: Int, minute: Int) -> TimeOfDay {
  TimeOfDay.of(hour, minute, 0) else panic("tests give real times")
}

// A party that was out from eight until noon.
pub fn walking(id: Int, route: [Place]) -> Party {
  Party {
    id: PartyId(id),
    name: "Party {id}",
    route: copy route,
    start: at(8, 0),
    finish: at(12, 0),
  }
}

// A winter count with a party on each route. Their ids count from 1.
pub fn count_with(routes: [List<Place>]) -> Notebook {
  var book = Notebook(Date { year: 2027, month: 1, day: 2 })
  for i, route in routes { _ = book.add_party(walking(i + 1, route)) }
  book
}

pub fn see(
  edit book: Notebook,
  party: Int,
  count: Count,
  bird: Bird,
  when: TimeOfDay? = none,
  place: Place? = none,
) -> ignorable SightingId {
  book.add_sighting(PartyId(party), Note { bird, count, time: when, place })
    else panic("tests name real parties")
}

// This follows the grammar books, and shares nothing with name_key.
pub fn plural_of(name: Str) -> Text {
  for (one, many) in [("oose", "eese"), ("mouse", "mice")] {
    if name.strip_suffix(one) is some(start) { return "{start}{many}" }
  }

  if name.strip_suffix("y") is some(start) and not "aeiou".has(start[start.size - 1]) {
    return "{start}ies"
  }

  if ["s", "x", "ch", "sh"].any(end => name.ends_with(end)) { "{name}es" } else { "{name}s" }
}
