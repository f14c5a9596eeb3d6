// Moving a sighting from one party's list to another's.
import json
import test_tabs { BrowserTab, css }
import ../rules/birds { Bird, listed }
import ../rules/helpers as rule_helpers { count_with, see, walking }
import ../rules/notebook { Notebook }
import ../rules/parties { Party }
import ../rules/sightings { Sighting }
import ./helpers {
  add_sighting, csv_lines, go_to, kind, newest_sighting, not_saved, open_count, open_step, totals,
  write_in,
}

with test_tabs

const example_totals: List<Text> = ["20", "1,506", "16 h 30 min", "91.27"]
const outside_hours = "That's outside the party's hours."
const party_menu = "dialog form > label:first-of-type select"

fn move(tab: BrowserTab, sighting: Str, from: Str, to: Str) {
  go_to(tab, "Sightings")
  tab.click(from)
  tab.click("Edit {sighting}")
  tab.type("Party", to)
  tab.click("Save sighting")
}

// The option that one of the dialog's menus is set to.
fn shown_in(tab: BrowserTab, menu: Str) -> List<Text> { tab.texts(css("{menu} option:checked")) }

fn list_sizes(tab: BrowserTab) -> List<Text> { tab.texts(css(".chooser small")) }

fn rows_of(tab: BrowserTab, party: Str, bird: Str) -> List<Text> {
  tab.click(party)
  tab.texts(css(".sightings tbody tr")).filter(row => row.contains(bird))
}

test "a sighting goes to the chosen party, and the list stays where it was" {
  tab = open_step("Sightings")
  tab.click("Edit 46 Mallard")
  expect tab.texts(css("{party_menu} option"))
    == ["Ridge party", "Marsh party", "Village party", "Beach party"]
  expect shown_in(tab, party_menu) == ["Ridge party"] and tab.is_focused(css("#edited-bird"))
  tab.type("Party", "Marsh party")
  tab.click("Save sighting")
  expect tab.is_visible("Moved 46 Mallard to Marsh party.") and tab.count(css("dialog")) == 0
  expect tab.attribute("Ridge party", "aria-pressed") == "true"
  expect tab.count(css(".sightings tbody tr")) == 7

  if each(true, false) {
    tab.reload()
    go_to(tab, "Sightings")
  }

  expect list_sizes(tab) == ["7", "8", "6", "7"]
  expect rows_of(tab, "Marsh party", "Mallard") == ["Mallard 46 10:30 AM Mill Pond"]
  expect totals(tab) == example_totals and tab.is_visible("Flocks 3")
}

test "a moved sighting keeps its evidence or its mark, under its new party's name" {
  tab = open_step("Sightings")
  move(tab, "1 Snowy Owl", "Beach party", "Village party")
  move(tab, "420 American Robin", "Marsh party", "Ridge party")
  go_to(tab, "Evidence")
  (owl, robins) = ("[aria-label='1 Snowy Owl']", "[aria-label='420 American Robin']")
  expect tab.texts(css("{owl} header"))
    == ["Described 1 Snowy Owl Village party · 8:45 AM, The Dunes"]
  expect tab.texts(css("{robins} header"))
    == ["Unconfirmed 420 American Robin Ridge party · 8:20 AM, Old Orchard"]
  words = "Large and white with dark bars, a round head and yellow eyes. It sat on a dune for 20 minutes, 80 m away. The face was not heart-shaped like a Barn Owl's."
  expect tab.value(css("{owl} textarea")) == words and tab.is_checked(css("{owl} [type=checkbox]"))

  lines = csv_lines(tab)
  expect lines.has("1 Snowy Owl,Village party,Rare here in winter,described,yes,\"{words}\"")
  expect lines.any(
    line => line.starts_with("420 American Robin,Ridge party,") and line.contains(",unconfirmed,")
  )
  expect tab.has_text(css(".accounts li", showing: "Snowy Owl"), "Village party, 8:45 AM")
  expect tab.has_text(css(".accounts li", showing: "American Robin"), "Ridge party, 8:20 AM")
  expect totals(tab) == example_totals
}

test "the route and the hours follow the chosen party, and don't stop the move" {
  tab = open_step("Sightings")
  tab.click("Beach party")
  tab.click("Edit 3 Common Loon")
  expect shown_in(tab, party_menu) == ["Beach party"] and not tab.is_visible(outside_hours)
  tab.type("Party", "Village party")
  expect tab.is_visible(outside_hours) and shown_in(tab, "dialog .place") == ["Lighthouse"]
  expect tab.texts(css("dialog [label='On the route'] option")) == ["Village Green", "Town Wharf"]
  tab.type("Party", "Marsh party")
  expect not tab.is_visible(outside_hours) and shown_in(tab, "dialog .place") == ["Lighthouse"]
  tab.type("Party", "Beach party")
  expect shown_in(tab, "dialog .place") == ["Lighthouse"]
  tab.type("Party", "Marsh party")
  tab.click("Cancel")
  expect newest_sighting(tab) == "Dunlin 210 11:40 AM Lighthouse" and tab.is_disabled("Undo")
  expect rows_of(tab, "Beach party", "Loon") == ["Common Loon 3 11:25 AM Lighthouse"]

  move(tab, "3 Common Loon", "Beach party", "Village party")
  expect rows_of(tab, "Village party", "Loon") == ["Common Loon 3 11:25 AM Lighthouse"]
}

test "a move and a correction take one Undo" {
  tab = open_step("Sightings")
  tab.click("Edit 46 Mallard")
  tab.type("Party", "Village party")
  tab.type(css("#edited-bird-count"), "40")
  tab.click("Save sighting")
  expect totals(tab) == ["20", "1,500", "16 h 30 min", "90.91"]
  expect rows_of(tab, "Village party", "Mallard") == ["Mallard 40 10:30 AM Mill Pond"]
  tab.click("Undo")
  expect rows_of(tab, "Ridge party", "Mallard") == ["Mallard 46 10:30 AM Mill Pond"]
  expect totals(tab) == example_totals and tab.is_disabled("Undo")
}

test "a card goes when its sighting moves to a party that's no neighbor" {
  tab = open_step("Sightings")
  move(tab, "60 Unidentified gull", "Village party", "Ridge party")
  go_to(tab, "Flocks")
  expect tab.is_visible("Flocks 2") and not tab.is_visible("One flock: count 60")
  expect totals(tab) == example_totals
  tab.click("Undo")
  expect tab.is_visible("Flocks 3") and tab.is_visible("One flock: count 60")
}

test "both kinds of answer about its flock go with a sighting that's moved" {
  tab = open_step("Flocks")
  tab.click("Different birds: count 55")
  move(tab, "24 Cedar Waxwing", "Ridge party", "Beach party")
  go_to(tab, "Flocks")
  expect tab.is_visible("Flocks 2")
  expect tab.texts(css(".decision .muted", showing: "Waxwing"))
    == ["Beach party, 24 Cedar Waxwing", "Village party, 31 Cedar Waxwing"]

  move(tab, "85 Canada Goose", "Ridge party", "Village party")
  expect totals(tab) == example_totals
  lines = csv_lines(tab)
  expect lines[lines.size - 3..] == [
    "Flock,Party,Bird,Reported,Flock total",
    "1,Village party,Canada Goose,85,90",
    "1,Marsh party,Canada Goose,90,90",
  ]
}

// What the dialog says that a party's Smew are a kind of.
fn kind_of_smew(tab: BrowserTab, party: Str, number: Int) -> Text {
  tab.click(party)
  tab.click("Edit {number} Smew")
  found = tab.value(kind)
  tab.click("Cancel")
  found
}

test "a write-in's kind changes for every sighting of the name, but only one moves" {
  tab = open_step("Sightings")
  write_in(tab, "1", "Smew", "A species of duck")
  tab.click("Marsh party")
  add_sighting(tab, "2", "Smew")
  tab.click("Ridge party")
  tab.click("Edit 1 Smew")
  tab.type("Party", "Beach party")
  tab.type(kind, "A species of goose")
  tab.click("Save sighting")
  expect list_sizes(tab) == ["8", "8", "6", "8"]
  expect kind_of_smew(tab, "Beach party", 1) == "Unidentified goose"
  expect kind_of_smew(tab, "Marsh party", 2) == "Unidentified goose"
  tab.click("Undo")
  expect list_sizes(tab) == ["9", "8", "6", "7"]
  expect kind_of_smew(tab, "Ridge party", 1) == "Unidentified duck"
  expect kind_of_smew(tab, "Marsh party", 2) == "Unidentified duck"
}

test "geese that are moved to the party they were shared with are different birds, until Undo" {
  tab = open_step("Sightings")
  move(tab, "85 Canada Goose", "Ridge party", "Marsh party")
  expect rows_of(tab, "Marsh party", "Goose")
    == ["Canada Goose 90 9:55 AM Reed Beds", "Canada Goose 85 9:50 AM Mill Pond"]
  expect totals(tab)[..2] == ["20", "1,591"]
  tab.click("Undo")
  expect rows_of(tab, "Marsh party", "Goose") == ["Canada Goose Shared 90 9:55 AM Reed Beds"]
  expect totals(tab) == example_totals
}

test "choosing a sighting's own party again is no move" {
  tab = open_step("Sightings")
  tab.click("Edit 46 Mallard")
  for party in ["Marsh party", "Ridge party"] { tab.type("Party", party) }
  tab.click("Save sighting")
  expect tab.count(css("dialog")) == 0 and tab.is_disabled("Undo")
  expect not tab.screen().contains("Moved")
}

test "a reload asks first exactly while another party is chosen" {
  tab = open_step("Sightings")
  last = each("Village party", "Ridge party")
  tab.click("Edit 46 Mallard")
  for party in ["Marsh party", last] { tab.type("Party", party) }
  tab.reload()
  expect tab.browser_messages().has("Leave site?") == (last == "Village party")
}

test "an edit doesn't bring back a sighting that another tab has moved" {
  (first, second) = (open_step("Sightings"), open_step("Sightings"))
  first.click("Edit 46 Mallard")
  first.type("Party", each("Ridge party", "Beach party"))
  move(second, "46 Mallard", "Ridge party", "Marsh party")
  first.click("Save sighting")
  expect first.has_text(not_saved, "changed or removed in another tab")
  expect list_sizes(second) == ["7", "8", "6", "7"]
}

test "nothing moves to a party that another tab has removed, or to a new one with its id" {
  var book = count_with([[:dunes], [:dunes]])
  see(edit book, 1, 46, listed(:mallard))
  var without = copy book
  _ = book.add_party(Party { ..walking(3, [:dunes]), stamp: 1 })
  if each(true, false) {
    _ = without.add_party(Party { ..walking(4, [:dunes]), stamp: 2 })
  }

  tab = open_count(book)
  tab.click("Edit 46 Mallard")
  tab.type("Party", "Party 3")
  tab.store(:unsent, "bird-count", json.encode(without), is_heard: each(true, false))
  tab.click("Save sighting")
  expect tab.is_visible("That party was removed in another tab. Choose another.")
  expect shown_in(tab, party_menu) == ["Choose…"] and list_sizes(tab)[0] == "1"

  tab.type("Party", "Party 2")
  tab.click("Save sighting")
  expect list_sizes(tab)[..2] == ["0", "1"]
}

test "a move is saved if another tab only renamed the chosen party" {
  (first, second) = (open_step("Sightings"), open_step("Parties"))
  first.click("Edit 46 Mallard")
  first.type("Party", "Marsh party")
  second.click("Edit Marsh party")
  second.type("Party name", "Fen party")
  second.click("Save party")
  first.click("Save sighting")
  expect first.is_visible("Moved 46 Mallard to Fen party.")
  expect list_sizes(first) == ["7", "8", "6", "7"]
}

// A file can hold these, though the form would read the first as a Mallard's code.
test "a move alone keeps a write-in whose name would be read otherwise if it were typed" {
  name = each("Mall", "Smew ")
  bird = Bird.species(:write_in(name, :duck))
  var book = count_with([[:dunes], [:dunes]])
  see(edit book, 1, 46, listed(:mallard))
  see(edit book, 1, 1, bird)
  tab = open_count(book)
  move(tab, "1 {name.trim()}", "Party 1", "Party 2")
  expect totals(tab)[0] == "2" and tab.is_visible("Evidence 1")
  saved = json.decode<Notebook>(tab.stored(:unsent, "bird-count") else "")
  expect saved.sightings[1] == Sighting { ..book.sightings[1], party: book.parties[1].id }
}
