import json
import test_tabs { css, open_tab }
import ../rules/area { Place }
import ../rules/birds { listed }
import ../rules/helpers as rule_helpers { count_with }
import ./helpers { add_sighting, at_the_wharf, go_to, open_flocks, open_step }

with test_tabs

test "the return accounts for its unusual sightings, its shared flocks and its effort" {
  tab = open_step("Return")
  expect tab.is_visible("January 2, 2027 · Area leader: Marian Holt")
  expect tab.texts(css(".return dd")) == ["20", "1,506", "16 h 30 min", "91.27"]
  expect tab.texts(css(".accounts li"))[..2] == [
    "1 Dark-eyed Junco (Oregon) Unconfirmed Rare here in winter. Ridge party, 8:15 AM, Hemlock Woods.",
    "420 American Robin Unconfirmed A high count for winter, when up to 150 is usual. Marsh party, 8:20 AM, Old Orchard.",
  ]
  expect tab.has_text(css("blockquote"), "Large and white with dark bars")
  expect tab.texts(css(".shared li"))
    == ["90 Canada Goose Marsh party saw 90 Canada Goose. Ridge party saw 85 Canada Goose."]
  expect tab.texts(css(".effort tbody tr"))[2]
    == "Village party Walter Chen Village Green → Town Wharf 8:00 AM to 11:00 AM 1.0 km 3 h"
}

test "a mixed flock is given name by name, with what each party saw" {
  (herring, ring_billed) = (listed(:herring_gull), listed(:ring_billed_gull))
  var book = at_the_wharf([
    (1, 100, :unidentified(:gull), none), (2, 30, herring, none), (2, 20, herring, none),
    (2, 15, ring_billed, none), (3, 40, herring, none),
  ])
  for i in 1..5 { expect book.join(book.sightings[0].id, book.sightings[i].id) }
  counted = "50 Herring Gull, 15 Ring-billed Gull, and 35 Unidentified gull"

  tab = open_flocks(book)
  expect tab.texts(css(".decision h4")) == ["One flock: {counted}"]
  expect tab.texts(css(".member .muted")) == [
    "Party 3, 40 Herring Gull", "Party 2, 30 Herring Gull", "Party 2, 20 Herring Gull",
    "Party 2, 15 Ring-billed Gull", "Party 1, 100 Unidentified gull",
  ]
  go_to(tab, "Return")
  expect tab.texts(css(".shared strong")) == [counted]
  expect tab.texts(css(".shared small")) == [
    "Party 3 saw 40 Herring Gull. Party 2 saw 30 Herring Gull, 20 Herring Gull, and 15 Ring-billed Gull. Party 1 saw 100 Unidentified gull.",
  ]
}

test "the return says what's still in doubt" {
  tab = open_step("Sightings")
  add_sighting(tab, "1", "King Eider")
  go_to(tab, "Return")
  expect tab.texts(css(".caveats")) == [
    "The totals include 3 unconfirmed sightings. Without the unconfirmed rarities there would be 20 species. 3 pairs of sightings may still be counted twice.",
  ]
  tab.click("Describe 3 sightings")
  expect tab.count(css(".evidence")) == 4
}

test "a line says how many of its sightings are unconfirmed" {
  tab = open_step("Sightings")
  add_sighting(tab, "284", "Mallard")
  go_to(tab, "Return")
  expect tab.texts(css(".species tbody tr"))[1]
    == "2 Mallard Unconfirmed: 1 of 2 sightings 330 330 20.00"
}

test "an empty return says that it's empty" {
  tab = open_tab("/")
  tab.click("start your own")
  go_to(tab, "Return")
  expect tab.is_visible("No birds have been entered yet.")
    and tab.is_visible("No parties have been entered yet.")
}

test "the return lists every party, since paper has no second page to turn to" {
  parties = each(25, 26, 120)
  tab = open_step("Return")
  book = count_with(List.filled_by(parties, _ => List.filled(1, Place.dunes)))
  tab.store(:unsent, "bird-count", json.encode(book))
  expect tab.count(css(".effort tbody tr")) == parties
}
