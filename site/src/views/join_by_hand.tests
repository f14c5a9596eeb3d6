import test_tabs { BrowserTab, css }
import ../rules/birds { form, listed }
import ./helpers { at_the_wharf, go_to, open_flocks, open_step, totals }

with test_tabs

const ducks = "12 Unidentified duck (10:05 AM, Reed Beds)"

test "a flock that wasn't suggested can be joined" {
  tab = open_step("Flocks")
  tab.type("This sighting", ducks)
  tab.type("was the same flock as", "46 Mallard (10:30 AM, Mill Pond)")
  tab.click("Count them once")
  expect totals(tab)[1] == "1,494" and tab.is_visible("One flock: 46 Mallard")
}

test "a partner that was chosen for another sighting isn't joined" {
  tab = open_step("Flocks")
  tab.type("This sighting", ducks)
  tab.type("was the same flock as", "46 Mallard (10:30 AM, Mill Pond)")
  tab.type("This sighting", "180 Dunlin (11:50 AM, Mud Flats)")
  expect tab.is_disabled("Count them once")
  tab.type("This sighting", "1 Snowy Owl (8:45 AM, The Dunes)")
  expect tab.has_text(css("form"), "No other party has a sighting")
}

// These sightings are all at Town Wharf, with no time.
fn join_by_hand(tab: BrowserTab, first: Str, second: Str) {
  tab.type("This sighting", "{first} (Town Wharf)")
  tab.type("was the same flock as", "{second} (Town Wharf)")
  tab.click("Count them once")
}

fn offered_for(tab: BrowserTab, first: Str) -> List<Text> {
  tab.type("This sighting", "{first} (Town Wharf)")
  tab.texts(css("label + label optgroup option")).map(it => it.replace(" (Town Wharf)", ""))
}

// Each line of the return, as its name and its total.
fn line_totals(tab: BrowserTab) -> List<Text> {
  go_to(tab, "Return")
  (names, birds) = (tab.texts(css(".species .title")), tab.texts(css(".species tbody strong")))
  List.filled_by(names.size, i => "{birds[i]} {names[i]}")
}

test "a flock with two species and two sightings by one party is the same in any order of joins" {
  tab = open_flocks(at_the_wharf([
    (1, 30, listed(:herring_gull), none), (1, 50, :unidentified(:gull), none),
    (2, 60, listed(:herring_gull), none), (3, 10, listed(:ring_billed_gull), none),
  ]))
  expect offered_for(tab, "30 Herring Gull") == ["60 Herring Gull"]
  expect offered_for(tab, "50 Unidentified gull") == ["60 Herring Gull", "10 Ring-billed Gull"]
  expect offered_for(tab, "60 Herring Gull") == ["30 Herring Gull", "50 Unidentified gull"]

  var joins: List<(Text, Text)> = [
    ("30 Herring Gull", "60 Herring Gull"),
    ("50 Unidentified gull", "60 Herring Gull"),
    ("50 Unidentified gull", "10 Ring-billed Gull"),
  ]
  for pick in [each(0..3), each(0..2), 0] {
    (first, second) = joins.remove(pick)
    join_by_hand(tab, first, second)
  }

  expect totals(tab)[..2] == ["2", "80"]
  expect line_totals(tab) == ["10 Ring-billed Gull", "60 Herring Gull", "10 Unidentified gull"]
}

test "a flock of ducks gives each group what its kinds leave over" {
  tab = open_flocks(at_the_wharf([
    (1, 110, :unidentified(:duck), none), (2, 70, :unidentified(:scaup), none),
    (2, 20, listed(:mallard), none), (3, 50, listed(:greater_scaup), none),
    (3, 30, listed(:lesser_scaup), none),
  ]))
  for other in ["70 Unidentified scaup", "20 Mallard", "50 Greater Scaup", "30 Lesser Scaup"] {
    join_by_hand(tab, "110 Unidentified duck", other)
  }

  expect totals(tab)[..2] == ["3", "110"]
  expect line_totals(tab) == [
    "20 Mallard",
    "50 Greater Scaup",
    "30 Lesser Scaup",
    "0 Unidentified scaup",
    "10 Unidentified duck",
  ]
}

test "two subspecies in one flock are one species, and the rare one is still unconfirmed" {
  tab = open_flocks(at_the_wharf([
    (1, 20, listed(:dark_eyed_junco), none), (2, 15, form(:slate_junco), none),
    (2, 1, form(:oregon_junco), none),
  ]))
  join_by_hand(tab, "20 Dark-eyed Junco", "15 Dark-eyed Junco (Slate-colored)")
  join_by_hand(tab, "20 Dark-eyed Junco", "1 Dark-eyed Junco (Oregon)")
  expect totals(tab)[..2] == ["1", "20"]
  expect line_totals(tab)
    == ["4 Dark-eyed Junco", "15 Dark-eyed Junco (Slate-colored)", "1 Dark-eyed Junco (Oregon)"]
  expect tab.has_text(css(".species tr", showing: "(Oregon)"), "Unconfirmed")
}
