import json
import test_tabs { css, open_tab }
import ../example
import ../rules/birds { listed }
import ../rules/helpers as rule_helpers { Report, count_of, flocks_differ, see }
import ../rules/notebook { Notebook }
import ./helpers {
  add_sighting, edit_sighting, go_to, kind, newest_sighting, open_count, open_step, saved_text,
  totals,
}

with test_tabs

test "a sighting can be entered from the keyboard, for the party that's chosen" {
  tab = open_step("Sightings")
  tab.click("Village party")
  tab.type("Bird", "ring")
  tab.press("enter")
  expect tab.value("Bird") == "Ring-billed Gull" and tab.is_focused("How many")
  tab.type("Time", "10:25")
  tab.type("Place", "Town Wharf")
  tab.type("How many", "144")
  tab.press("enter")
  expect newest_sighting(tab) == "Ring-billed Gull 144 10:25 AM Town Wharf"
  expect tab.texts(css(".chooser small")) == ["8", "7", "7", "7"]
  expect totals(tab) == ["21", "1,650", "16 h 30 min", "100.00"]
  expect tab.is_focused("Bird") and tab.value("Bird") == ""
}

test "the unidentified gulls become a species when the only identified one is removed" {
  tab = open_step("Sightings")
  tab.click("Beach party")
  tab.click("Remove 48 Herring Gull")
  expect totals(tab)[..2] == ["20", "1,458"]
  tab.click("Village party")
  tab.click("Remove 60 Unidentified gull")
  expect totals(tab)[..2] == ["19", "1,398"]
}

test "nothing is added without a bird and a sensible number, or by a second press" {
  tab = open_step("Sightings")
  add_sighting(tab, "3", "mal")
  expect tab.has_text(css("form [role=alert]"), "Pick the bird from the list")
  add_sighting(tab, "", "mallard")
  expect tab.is_visible("Say how many there were.")
  for number in ["0", "-4", "2.5", "some"] { add_sighting(tab, number, "mallard") }
  expect totals(tab)[1] == "1,506"
  add_sighting(tab, "3", "mallard")
  tab.click("Add sighting")
  expect totals(tab)[1] == "1,509" and tab.is_visible("Say which bird it was.")
}

test "a half-written entry outlasts a look at another step" {
  tab = open_step("Sightings")
  tab.type("Bird", "Blue Jay")
  tab.type("Time", "19:05")
  go_to(tab, "Parties")
  go_to(tab, "Sightings")
  expect tab.value("Bird") == "Blue Jay" and tab.is_visible("That's outside the party's hours.")
}

test "a half-written description isn't lost to a reload without a question" {
  tab = open_step("Sightings")
  tab.type("Bird", "King Eider")
  tab.type("What was seen", "An orange shield above a red bill.")
  go_to(tab, "Return")
  tab.reload()
  expect tab.browser_messages() == ["Leave site?"]
}

test "a shared flock follows a corrected count, and comes apart at a corrected name" {
  tab = open_step("Sightings")
  tab.click("Edit 85 Canada Goose")
  tab.type(css("#edited-bird-count"), "100")
  tab.click("Save sighting")
  expect totals(tab)[1] == "1,516" and tab.is_visible("Shared")
  tab.click("Edit 100 Canada Goose")
  tab.type(css("#edited-bird"), "Brant")
  tab.press("enter")
  tab.click("Save sighting")
  expect totals(tab)[1] == "1,606" and not tab.is_visible("Shared")
}

test "with no parties, the step says where to begin" {
  tab = open_tab("/")
  tab.click("start your own")
  go_to(tab, "Sightings")
  tab.click("Go to the parties")
  expect tab.is_visible("No parties yet")
}

test "a sighting that's saved untouched loses nothing" {
  tab = open_step("Sightings")
  tab.click("Beach party")
  tab.click("Edit 1 Snowy Owl")
  tab.click("Save sighting")
  expect tab.count(css("dialog")) == 0 and tab.is_disabled("Undo")
}

const not_saved = css("dialog [role=alert]")

test "a correction doesn't erase a description that another tab wrote meanwhile" {
  (first, second) = (open_step("Sightings"), open_step("Evidence"))
  description = css(".evidence:first-child textarea")
  first.click("Edit 1 Dark-eyed Junco (Oregon)")
  second.type(description, "A black hood.")
  first.type(css("#edited-bird-count"), "2")
  first.click("Save sighting")
  expect second.value(description) == "A black hood."
  expect first.has_text(not_saved, "another tab") and first.value(css("#edited-bird-count")) == "2"
}

test "what's typed in a correction stays in sight if another tab removes the sighting" {
  (first, second) = (open_step("Sightings"), open_step("Sightings"))
  first.click("Edit 1 Dark-eyed Junco (Oregon)")
  first.type("What was seen", "A black hood.")
  second.click("Remove 1 Dark-eyed Junco (Oregon)")
  first.click("Save sighting")
  expect first.has_text(not_saved, "another tab")
    and first.value("What was seen") == "A black hood."
  expect totals(second)[1] == "1,505"
}

type Removal = of_the_party | of_the_count | after_a_move

test "and if it removes the party, the whole count, or the party that the sighting has left" {
  (removal, left) = each(
    (Removal.of_the_party, "17 1,393"),
    (Removal.of_the_count, "0 0"),
    (Removal.after_a_move, "17 1,394"),
  )
  (first, second) = (open_step("Sightings"), open_step("Sightings"))
  first.click("Edit 1 Dark-eyed Junco (Oregon)")
  first.type("What was seen", "Black hood")
  if removal == :after_a_move {
    second.click("Edit 1 Dark-eyed Junco (Oregon)")
    second.type("Party", "Marsh party")
    second.click("Save sighting")
  }

  if removal == :of_the_count {
    second.click("start your own")
  } else {
    go_to(second, "Parties")
    second.click("Remove Ridge party")
    second.click("Remove")
  }

  before = saved_text(second)
  expect first.count(css("dialog")) == 1 and first.value("What was seen") == "Black hood"
  first.click("Save sighting")
  expect first.texts(not_saved) is [reason] and reason.contains("changed or removed in another tab")
  expect first.value("What was seen") == "Black hood"
  expect totals(first)[..2].join(" ") == left and saved_text(first) == before
}

test "a correction is saved if another tab only changed its flock, or another sighting" {
  (first, second) = (open_step("Sightings"), open_step("Flocks"))
  first.click("Edit 85 Canada Goose")
  second.click("Split off 85 Canada Goose, Ridge party")
  second.click("One flock: count 210")
  first.type(css("#edited-bird-count"), "100")
  first.click("Save sighting")
  expect totals(second)[1] == "1,426" and first.count(css("dialog")) == 0
}

const flock_warning = css("dialog .flock-warning")
const parted = "A shared flock will be parted."
const recounted = "The number of birds in a shared flock will change."

fn foretold(now: Str, after: Str) -> Text {
  "The whole count has {now} birds now, and will have {after} after saving."
}

test "the dialog says first when a save would part a shared flock or change its number" {
  set_time_limit(120s)
  tab = open_step("Sightings")
  tab.click("Edit 85 Canada Goose")
  expect tab.count(flock_warning) == 0
  tab.type("Party", "Marsh party")
  expect tab.texts(flock_warning) == ["{parted} {foretold("1,506", "1,591")}"]
  tab.type("Party", "Village party")
  expect tab.count(flock_warning) == 0
  tab.type("Party", "Ridge party")
  tab.type(css("#edited-bird"), "Brant")
  expect tab.texts(flock_warning) == ["{parted} {foretold("1,506", "1,591")}"]
  tab.type(css("#edited-bird"), "Canada Goose")
  tab.type(css("#edited-bird-count"), "95")
  expect tab.texts(flock_warning) == ["{recounted} {foretold("1,506", "1,511")}"]
  tab.type(css("#edited-bird-count"), "80")
  expect tab.count(flock_warning) == 0
  tab.click("Cancel")

  tab.click("Village party")
  add_sighting(tab, "80", "Canada Goose")
  go_to(tab, "Flocks")
  tab.type("This sighting", "80 Canada Goose (no time or place)")
  tab.type("was the same flock as", "90 Canada Goose (9:55 AM, Reed Beds)")
  tab.click("Count them once")
  go_to(tab, "Sightings")
  tab.click("Ridge party")
  tab.click("Edit 85 Canada Goose")
  tab.type("Party", "Marsh party")
  expect tab.texts(flock_warning) == ["{recounted} {foretold("1,506", "1,591")}"]
  tab.click("Save sighting")
  go_to(tab, "Flocks")
  expect totals(tab)[1] == "1,591" and tab.is_visible("One flock: 175 Canada Goose")
}

test "whatever is edited, the dialog foretells the birds exactly when a shared flock changes" {
  set_time_limit(120s)

  // One flock has two parties' Fox Sparows, a subspecies and some sparrows. The last are alone.
  book = count_of(
    [(1, 4, 0), (2, 6, 0), (1, 3, 2), (3, 2, 7), (3, 5, 0)].map(((party, count, bird)) => Report {
      party,
      count,
      bird,
      is_apart: count == 5,
    })
  )
  seen = book.sightings[each(0, 1, 2, 4)]
  (field, typed) = each(
    ("Party", "Party 1"),
    ("Party", "Party 2"),
    (css("#edited-bird-count"), "1"),
    (css("#edited-bird-count"), "9"),
    (css("#edited-bird"), "Mallard"),
    (css("#edited-bird"), "Song Sparrow"),
    (kind, "A species of duck"),
  )
  tab = open_count(book)
  now = totals(tab)[1]
  edit_sighting(tab, book, seen)
  tab.type(field, typed)
  tab.focus(css("#edited-bird-count"))
  said = tab.texts(flock_warning)
  tab.click("Save sighting")
  expect tab.count(css("dialog")) == 0
  if flocks_differ(book, json.decode<Notebook>(saved_text(tab))) {
    expect said is [warning] and warning.ends_with(foretold(now, totals(tab)[1]))
  } else {
    expect said.is_empty()
  }
}

test "the warning follows another tab, and a save that the tab missed is shown before it's used" {
  var book = example.winter_count()
  see(edit book, 1, 100, listed(:brant))
  is_heard = each(true, false)
  tab = open_step("Sightings")
  tab.click("Edit 85 Canada Goose")
  tab.type("Party", "Marsh party")
  tab.store(:unsent, "bird-count", json.encode(book), is_heard: is_heard)
  if not is_heard {
    tab.click("Save sighting")
    expect tab.has_text(not_saved, "Check it, and save again.") and totals(tab)[1] == "1,606"
  }

  expect tab.texts(flock_warning) == ["{parted} {foretold("1,606", "1,691")}"]
  tab.click("Save sighting")
  expect totals(tab)[1] == "1,691"
}
