// Correcting one sighting's notes. The other edit_sighting_*.tests have moves, write-ins that are
// corrected everywhere, and the warning about a shared flock.
import json
import test_tabs { BrowserTab, css }
import ../example
import ../rules/helpers as rule_helpers { see }
import ./helpers {
  full_name, go_to, kind, lines_for, newest_sighting, not_saved, open_step, open_text, problem,
  saved_text, totals, write_in,
}

with test_tabs

test "a sighting that's saved untouched loses nothing" {
  tab = open_step("Sightings")
  tab.click("Beach party")
  tab.click("Edit 1 Snowy Owl")
  tab.click("Save sighting")
  expect tab.count(css("dialog")) == 0 and tab.is_disabled("Undo")
}

test "a shared flock follows a corrected count, and comes apart at a corrected name" {
  tab = open_step("Sightings")
  tab.click("Edit 85 Canada Goose")
  tab.type(css("#edited-bird-count"), "100")
  tab.click("Save sighting")
  expect totals(tab)[1] == "1,516" and tab.is_visible("Shared")
  tab.click("Edit 100 Canada Goose")
  tab.type(css("#edited-bird"), "Brant")
  tab.press("enter")
  tab.click("Save sighting")
  expect totals(tab)[1] == "1,606" and not tab.is_visible("Shared")
}

test "a correction to a vague name waits for the leader's word" {
  tab = open_step("Sightings")
  tab.click("Edit 46 Mallard")
  tab.type(css("#edited-bird"), "Black Scoter")
  tab.click("Write in “Black Scoter”")
  tab.type(kind, "A species of duck")
  tab.click("Save sighting")
  expect tab.has_text(problem, "That may not name one species.")
  expect newest_sighting(tab) == "Mallard 46 10:30 AM Mill Pond"

  tab.click(full_name)
  tab.click("Save sighting")
  expect totals(tab)[..2] == ["20", "1,506"]
  expect lines_for(tab, "Black Scoter") == [
    "5 Black Scoter Unconfirmed 46 46 2.79",
    "– Unidentified duck Adds no species: may be Black Scoter 12 12 0.73",
  ]
  expect not tab.texts(css(".species tbody tr")).any(line => line.contains("Mallard"))
}

test "correcting the only sighting of a name questions any vague name but that one" {
  tab = open_step("Sightings")
  write_in(tab, "3", "black scoters", "A species of duck")
  tab.click("Edit 3 black scoters")
  expect not tab.is_visible(full_name)
  tab.type(css("#edited-bird"), "Common Scoter")
  expect not tab.is_checked(full_name)
  tab.type(css("#edited-bird"), "Black Scoter")
  tab.click("Write in “Black Scoter”")
  expect not tab.is_visible(full_name) and tab.value(kind) == "Unidentified duck"
  tab.click("Save sighting")
  expect newest_sighting(tab) == "Black Scoter Unconfirmed 3"
}

// A file can hold this write-in, though a name that's typed so is read as the Mallard's code.
fn open_with_mall() -> BrowserTab {
  var book = example.winter_count()
  see(edit book, 1, 1, :species(:write_in("Mall", :duck)))
  tab = open_step("Parties")
  open_text(tab, json.encode(book))
  go_to(tab, "Sightings")
  tab
}

test "a write-in called Mall keeps its name when only its number is changed" {
  tab = open_with_mall()
  expect totals(tab)[..2] == ["21", "1,507"]
  tab.click("Edit 1 Mall")
  tab.type(css("#edited-bird-count"), "2")
  tab.click("Save sighting")
  expect totals(tab)[..2] == ["21", "1,508"]
  expect lines_for(tab, "Mall")[..2] == ["2 Mallard 46 46 2.79", "6 Mall Unconfirmed 2 2 0.12"]
}

test "a write-in called Mall keeps its name when it's retyped, or given a time or a description" {
  (field, typed, row) = each(
    (css("dialog [type=time]"), "08:30", "Mall Unconfirmed 1 8:30 AM"),
    (css("dialog textarea"), "A white crest", "Mall Described 1"),
    (css("#edited-bird"), "Mall", "Mall Unconfirmed 1"),
  )
  tab = open_with_mall()
  tab.click("Edit 1 Mall")
  tab.type(field, typed)
  tab.click("Save sighting")
  expect totals(tab)[..2] == ["21", "1,507"] and newest_sighting(tab) == row
}

test "a write-in called Mall can be given another kind or a subspecies, and is still no Mallard" {
  tab = open_with_mall()
  tab.click("Edit 1 Mall")
  tab.type(kind, "A species of goose")
  tab.click("Save sighting")
  write_in(tab, "2", "Greenland Mall", "A subspecies of Mall")
  expect totals(tab)[..2] == ["21", "1,509"]
  expect lines_for(tab, "Greenland") == ["2 Greenland Mall Unconfirmed Counts as Mall 2 2 0.12"]
}

test "a correction doesn't erase a description that another tab wrote meanwhile" {
  (first, second) = (open_step("Sightings"), open_step("Evidence"))
  description = css(".evidence:first-child textarea")
  first.click("Edit 1 Dark-eyed Junco (Oregon)")
  second.type(description, "A black hood.")
  first.type(css("#edited-bird-count"), "2")
  first.click("Save sighting")
  expect second.value(description) == "A black hood."
  expect first.has_text(not_saved, "another tab") and first.value(css("#edited-bird-count")) == "2"
}

test "what's typed in a correction stays in sight if another tab removes the sighting" {
  (first, second) = (open_step("Sightings"), open_step("Sightings"))
  first.click("Edit 1 Dark-eyed Junco (Oregon)")
  first.type("What was seen", "A black hood.")
  second.click("Remove 1 Dark-eyed Junco (Oregon)")
  first.click("Save sighting")
  expect first.has_text(not_saved, "another tab")
    and first.value("What was seen") == "A black hood."
  expect totals(second)[1] == "1,505"
}

type Removal = of_the_party | of_the_count | after_a_move

test "what's typed in a correction stays in sight if another tab removes its party or the count" {
  (removal, left) = each(
    (Removal.of_the_party, "17 1,393"),
    (Removal.of_the_count, "0 0"),
    (Removal.after_a_move, "17 1,394"),
  )
  (first, second) = (open_step("Sightings"), open_step("Sightings"))
  first.click("Edit 1 Dark-eyed Junco (Oregon)")
  first.type("What was seen", "Black hood")
  if removal == :after_a_move {
    second.click("Edit 1 Dark-eyed Junco (Oregon)")
    second.type("Party", "Marsh party")
    second.click("Save sighting")
  }

  if removal == :of_the_count {
    second.click("start your own")
  } else {
    go_to(second, "Parties")
    second.click("Remove Ridge party")
    second.click("Remove")
  }

  before = saved_text(second)
  expect first.count(css("dialog")) == 1 and first.value("What was seen") == "Black hood"
  first.click("Save sighting")
  expect first.texts(not_saved) is [reason] and reason.contains("changed or removed in another tab")
  expect first.value("What was seen") == "Black hood"
  expect totals(first)[..2].join(" ") == left and saved_text(first) == before
}

test "a correction is saved if another tab only changed its flock, or another sighting" {
  (first, second) = (open_step("Sightings"), open_step("Flocks"))
  first.click("Edit 85 Canada Goose")
  second.click("Split off 85 Canada Goose, Ridge party")
  second.click("One flock: count 210")
  first.type(css("#edited-bird-count"), "100")
  first.click("Save sighting")
  expect totals(second)[1] == "1,426" and first.count(css("dialog")) == 0
}
