// Moving a sighting from one party's list to another's.
import test_tabs { BrowserTab, css }
import ./helpers { add_sighting, go_to, kind, newest_sighting, open_step, totals, write_in }

with test_tabs

const example_totals: List<Text> = ["20", "1,506", "16 h 30 min", "91.27"]
const outside_hours = "That's outside the party's hours."
const party_menu = "dialog form > label:first-of-type select"

fn move(tab: BrowserTab, sighting: Str, from: Str, to: Str) {
  go_to(tab, "Sightings")
  tab.click(from)
  tab.click("Edit {sighting}")
  tab.type("Party", to)
  tab.click("Save sighting")
}

// The option that one of the dialog's menus is set to.
fn shown_in(tab: BrowserTab, menu: Str) -> List<Text> { tab.texts(css("{menu} option:checked")) }

fn list_sizes(tab: BrowserTab) -> List<Text> { tab.texts(css(".chooser small")) }

fn rows_of(tab: BrowserTab, party: Str, bird: Str) -> List<Text> {
  tab.click(party)
  tab.texts(css(".sightings tbody tr")).filter(row => row.contains(bird))
}

fn csv_lines(tab: BrowserTab) -> List<Text> {
  go_to(tab, "Return")
  tab.click("Download CSV")
  tab.downloads()[0].text().lines().map(line => "{line}")
}

test "a sighting goes to the chosen party, and the list stays where it was" {
  tab = open_step("Sightings")
  tab.click("Edit 46 Mallard")
  expect tab.texts(css("{party_menu} option"))
    == ["Ridge party", "Marsh party", "Village party", "Beach party"]
  expect shown_in(tab, party_menu) == ["Ridge party"] and tab.is_focused(css("#edited-bird"))
  tab.type("Party", "Marsh party")
  tab.click("Save sighting")
  expect tab.is_visible("Moved 46 Mallard to Marsh party.") and tab.count(css("dialog")) == 0
  expect tab.attribute("Ridge party", "aria-pressed") == "true"
  expect tab.count(css(".sightings tbody tr")) == 7

  if each(true, false) {
    tab.reload()
    go_to(tab, "Sightings")
  }

  expect list_sizes(tab) == ["7", "8", "6", "7"]
  expect rows_of(tab, "Marsh party", "Mallard") == ["Mallard 46 10:30 AM Mill Pond"]
  expect totals(tab) == example_totals and tab.is_visible("Flocks 3")
}

test "a moved sighting keeps its evidence or its mark, under its new party's name" {
  tab = open_step("Sightings")
  move(tab, "1 Snowy Owl", "Beach party", "Village party")
  move(tab, "420 American Robin", "Marsh party", "Ridge party")
  go_to(tab, "Evidence")
  (owl, robins) = ("[aria-label='1 Snowy Owl']", "[aria-label='420 American Robin']")
  expect tab.texts(css("{owl} header"))
    == ["Described 1 Snowy Owl Village party · 8:45 AM, The Dunes"]
  expect tab.texts(css("{robins} header"))
    == ["Unconfirmed 420 American Robin Ridge party · 8:20 AM, Old Orchard"]
  words = "Large and white with dark bars, a round head and yellow eyes. It sat on a dune for 20 minutes, 80 m away. The face was not heart-shaped like a Barn Owl's."
  expect tab.value(css("{owl} textarea")) == words and tab.is_checked(css("{owl} [type=checkbox]"))

  lines = csv_lines(tab)
  expect lines.has("1 Snowy Owl,Village party,Rare here in winter,described,yes,\"{words}\"")
  expect lines.any(
    line => line.starts_with("420 American Robin,Ridge party,") and line.contains(",unconfirmed,")
  )
  expect tab.has_text(css(".accounts li", showing: "Snowy Owl"), "Village party, 8:45 AM")
  expect tab.has_text(css(".accounts li", showing: "American Robin"), "Ridge party, 8:20 AM")
  expect totals(tab) == example_totals
}

test "the route and the hours follow the chosen party, and don't stop the move" {
  tab = open_step("Sightings")
  tab.click("Beach party")
  tab.click("Edit 3 Common Loon")
  expect shown_in(tab, party_menu) == ["Beach party"] and not tab.is_visible(outside_hours)
  tab.type("Party", "Village party")
  expect tab.is_visible(outside_hours) and shown_in(tab, "dialog .place") == ["Lighthouse"]
  expect tab.texts(css("dialog [label='On the route'] option")) == ["Village Green", "Town Wharf"]
  tab.type("Party", "Marsh party")
  expect not tab.is_visible(outside_hours) and shown_in(tab, "dialog .place") == ["Lighthouse"]
  tab.type("Party", "Beach party")
  expect shown_in(tab, "dialog .place") == ["Lighthouse"]
  tab.type("Party", "Marsh party")
  tab.click("Cancel")
  expect newest_sighting(tab) == "Dunlin 210 11:40 AM Lighthouse" and tab.is_disabled("Undo")
  expect rows_of(tab, "Beach party", "Loon") == ["Common Loon 3 11:25 AM Lighthouse"]

  move(tab, "3 Common Loon", "Beach party", "Village party")
  expect rows_of(tab, "Village party", "Loon") == ["Common Loon 3 11:25 AM Lighthouse"]
}

test "a move and a correction take one Undo" {
  tab = open_step("Sightings")
  tab.click("Edit 46 Mallard")
  tab.type("Party", "Village party")
  tab.type(css("#edited-bird-count"), "40")
  tab.click("Save sighting")
  expect totals(tab) == ["20", "1,500", "16 h 30 min", "90.91"]
  expect rows_of(tab, "Village party", "Mallard") == ["Mallard 40 10:30 AM Mill Pond"]
  tab.click("Undo")
  expect rows_of(tab, "Ridge party", "Mallard") == ["Mallard 46 10:30 AM Mill Pond"]
  expect totals(tab) == example_totals and tab.is_disabled("Undo")
}

test "a card goes when its sighting moves to a party that's no neighbor" {
  tab = open_step("Sightings")
  move(tab, "60 Unidentified gull", "Village party", "Ridge party")
  go_to(tab, "Flocks")
  expect tab.is_visible("Flocks 2") and not tab.is_visible("One flock: count 60")
  expect totals(tab) == example_totals
  tab.click("Undo")
  expect tab.is_visible("Flocks 3") and tab.is_visible("One flock: count 60")
}

test "both kinds of answer go with a sighting" {
  tab = open_step("Flocks")
  tab.click("Different birds: count 55")
  move(tab, "24 Cedar Waxwing", "Ridge party", "Beach party")
  go_to(tab, "Flocks")
  expect tab.is_visible("Flocks 2")
  expect tab.texts(css(".decision .muted", showing: "Waxwing"))
    == ["Beach party, 24 Cedar Waxwing", "Village party, 31 Cedar Waxwing"]

  move(tab, "85 Canada Goose", "Ridge party", "Village party")
  expect totals(tab) == example_totals
  lines = csv_lines(tab)
  expect lines[lines.size - 3..] == [
    "Flock,Party,Bird,Reported,Flock total",
    "1,Village party,Canada Goose,85,90",
    "1,Marsh party,Canada Goose,90,90",
  ]
}

// What the dialog says that a party's Smew are a kind of.
fn kind_of_smew(tab: BrowserTab, party: Str, number: Int) -> Text {
  tab.click(party)
  tab.click("Edit {number} Smew")
  found = tab.value(kind)
  tab.click("Cancel")
  found
}

test "a write-in's kind changes for every sighting of the name, but only one moves" {
  tab = open_step("Sightings")
  write_in(tab, "1", "Smew", "A species of duck")
  tab.click("Marsh party")
  add_sighting(tab, "2", "Smew")
  tab.click("Ridge party")
  tab.click("Edit 1 Smew")
  tab.type("Party", "Beach party")
  tab.type(kind, "A species of goose")
  tab.click("Save sighting")
  expect list_sizes(tab) == ["8", "8", "6", "8"]
  expect kind_of_smew(tab, "Beach party", 1) == "Unidentified goose"
  expect kind_of_smew(tab, "Marsh party", 2) == "Unidentified goose"
  tab.click("Undo")
  expect list_sizes(tab) == ["9", "8", "6", "7"]
  expect kind_of_smew(tab, "Ridge party", 1) == "Unidentified duck"
  expect kind_of_smew(tab, "Marsh party", 2) == "Unidentified duck"
}
