// The count that a first visit opens with. It has one of everything that the form can settle.
import time { Date, TimeOfDay }
import ./rules/area { Place }
import ./rules/birds { Bird, form, listed }
import ./rules/notebook { Notebook }
import ./rules/parties { Party, PartyId }
import ./rules/sightings { Count, Details, Note }

pub fn winter_count() -> Notebook {
  var book = Notebook(Date { year: 2027, month: 1, day: 2 })
  book.leader = "Marian Holt"
  book.is_example = true
  add_ridge_party(edit book)
  add_marsh_party(edit book)
  add_village_party(edit book)
  add_beach_party(edit book)

  geese = book.sightings.filter(seen => seen.note.bird == listed(:canada_goose))
  _ = book.join(geese[0].id, geese[1].id)
  book
}

fn add_ridge_party(edit book: Notebook) {
  party = Party {
    id: PartyId(0),
    name: "Ridge party",
    walkers: "Ana Reyes, Tom Okafor",
    route: [:cedar_ridge, :hemlock_woods, :mill_pond],
    start: at("07:00"),
    finish: at("11:30"),
    rest: 30,
  }

  add(edit book, party, [
    saw(1, listed(:great_horned_owl), "07:05", :cedar_ridge),
    saw(18, listed(:black_capped_chickadee), "07:40", :cedar_ridge),
    saw(22, form(:slate_junco), "08:15", :hemlock_woods),
    saw(1, form(:oregon_junco), "08:15", :hemlock_woods),
    saw(24, listed(:cedar_waxwing), "08:35", :hemlock_woods),
    saw(1, :unidentified(:accipiter), "09:10", :hemlock_woods),
    saw(85, listed(:canada_goose), "09:50", :mill_pond),
    saw(46, listed(:mallard), "10:30", :mill_pond),
  ])
}

fn add_marsh_party(edit book: Notebook) {
  party = Party {
    id: PartyId(0),
    name: "Marsh party",
    walkers: "Priya Nair, Joe and Edie Lind",
    route: [:hale_farm, :old_orchard, :reed_beds, :salt_marsh, :mud_flats],
    start: at("07:15"),
    finish: at("12:45"),
    rest: 30,
  }

  add(edit book, party, [
    saw(35, listed(:horned_lark), "07:30", :hale_farm),
    saw(420, listed(:american_robin), "08:20", :old_orchard),
    saw(90, listed(:canada_goose), "09:55", :reed_beds),
    saw(12, :unidentified(:duck), "10:05", :reed_beds),
    saw(2, listed(:northern_harrier), "10:50", :salt_marsh),
    saw(64, listed(:american_black_duck), "11:10", :salt_marsh),
    saw(180, listed(:dunlin), "11:50", :mud_flats),
  ])
}

fn add_village_party(edit book: Notebook) {
  party = Party {
    id: PartyId(0),
    name: "Village party",
    walkers: "Walter Chen",
    route: [:village_green, :town_wharf],
    start: at("08:00"),
    finish: at("11:00"),
  }

  add(edit book, party, [
    saw(9, listed(:dark_eyed_junco), "08:10", :village_green),
    saw(6, listed(:northern_cardinal), "08:30", :village_green),
    saw(31, listed(:cedar_waxwing), "08:55", :village_green),
    saw(11, listed(:black_capped_chickadee), "09:20", :village_green),
    saw(60, :unidentified(:gull), "10:20", :town_wharf),
    saw(14, listed(:bufflehead), "10:45", :town_wharf),
  ])
}

fn add_beach_party(edit book: Notebook) {
  party = Party {
    id: PartyId(0),
    name: "Beach party",
    walkers: "Marian Holt, Sam Duarte",
    route: [:beach_road, :dunes, :long_beach, :lighthouse],
    start: at("07:30"),
    finish: at("12:15"),
    rest: 15,
  }

  owl = Details {
    marks: "Large and white with dark bars, a round head and yellow eyes. It sat on a dune for 20 minutes, 80 m away. The face was not heart-shaped like a Barn Owl's.",
    has_photo: true,
  }

  add(edit book, party, [
    saw(7, form(:myrtle_warbler), "07:50", :beach_road),
    Note { ..saw(1, listed(:snowy_owl), "08:45", :dunes), details: owl },
    saw(40, listed(:snow_bunting), "09:15", :dunes),
    saw(48, listed(:herring_gull), "10:05", :long_beach),
    saw(150, :unidentified(:scaup), "11:15", :lighthouse),
    saw(3, listed(:common_loon), "11:25", :lighthouse),
    saw(210, listed(:dunlin), "11:40", :lighthouse),
  ])
}

fn add(edit book: Notebook, party: Party, notes: [Note]) {
  id = book.add_party(party)
  for note in notes { _ = book.add_sighting(id, note) }
}

fn saw(count: Count, bird: Bird, clock: Str, place: Place) -> Note {
  Note { bird, count, time: at(clock), place }
}

fn at(clock: Str) -> TimeOfDay {
  TimeOfDay.parse(clock) else panic("the example's times are real")
}
