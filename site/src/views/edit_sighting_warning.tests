// What "Edit sighting" says before a save changes a shared flock.
import json
import test_tabs { css }
import ../example
import ../rules/birds { listed }
import ../rules/helpers as rule_helpers { SparrowReport, count_of_sparrows, flocks_differ, see }
import ../rules/notebook { Notebook }
import ./helpers {
  add_sighting, edit_sighting, flock_warning, go_to, kind, not_saved, open_count, open_step,
  saved_text, totals,
}

with test_tabs

const parted = "A shared flock will be parted."
const recounted = "The number of birds in a shared flock will change."

fn foretold(now: Str, after: Str) -> Text {
  "The whole count has {now} birds now, and will have {after} after saving."
}

test "the dialog says first when a save would part a shared flock or change its number" {
  set_time_limit(120s)
  tab = open_step("Sightings")
  tab.click("Edit 85 Canada Goose")
  expect tab.count(flock_warning) == 0
  tab.type("Party", "Marsh party")
  expect tab.texts(flock_warning) == ["{parted} {foretold("1,506", "1,591")}"]
  tab.type("Party", "Village party")
  expect tab.count(flock_warning) == 0
  tab.type("Party", "Ridge party")
  tab.type(css("#edited-bird"), "Brant")
  expect tab.texts(flock_warning) == ["{parted} {foretold("1,506", "1,591")}"]
  tab.type(css("#edited-bird"), "Canada Goose")
  tab.type(css("#edited-bird-count"), "95")
  expect tab.texts(flock_warning) == ["{recounted} {foretold("1,506", "1,511")}"]
  tab.type(css("#edited-bird-count"), "80")
  expect tab.count(flock_warning) == 0
  tab.click("Cancel")

  tab.click("Village party")
  add_sighting(tab, "80", "Canada Goose")
  go_to(tab, "Flocks")
  tab.type("This sighting", "80 Canada Goose (no time or place)")
  tab.type("was the same flock as", "90 Canada Goose (9:55 AM, Reed Beds)")
  tab.click("Count them once")
  go_to(tab, "Sightings")
  tab.click("Ridge party")
  tab.click("Edit 85 Canada Goose")
  tab.type("Party", "Marsh party")
  expect tab.texts(flock_warning) == ["{recounted} {foretold("1,506", "1,591")}"]
  tab.click("Save sighting")
  go_to(tab, "Flocks")
  expect totals(tab)[1] == "1,591" and tab.is_visible("One flock: 175 Canada Goose")
}

test "whatever is edited, the dialog foretells the birds exactly when a shared flock changes" {
  set_time_limit(120s)

  // One flock has two parties' Fox Sparows, a subspecies and some sparrows. The last are alone.
  book = count_of_sparrows(
    [(1, 4, 0), (2, 6, 0), (1, 3, 2), (3, 2, 7), (3, 5, 0)].map(
      ((party, count, bird)) => SparrowReport { party, count, bird, is_apart: count == 5 }
    )
  )
  seen = book.sightings[each(0, 1, 2, 4)]
  (field, typed) = each(
    ("Party", "Party 1"),
    ("Party", "Party 2"),
    (css("#edited-bird-count"), "1"),
    (css("#edited-bird-count"), "9"),
    (css("#edited-bird"), "Mallard"),
    (css("#edited-bird"), "Song Sparrow"),
    (kind, "A species of duck"),
  )
  tab = open_count(book)
  now = totals(tab)[1]
  edit_sighting(tab, book, seen)
  tab.type(field, typed)
  tab.focus(css("#edited-bird-count"))
  said = tab.texts(flock_warning)
  tab.click("Save sighting")
  expect tab.count(css("dialog")) == 0
  if flocks_differ(book, json.decode<Notebook>(saved_text(tab))) {
    expect said is [warning] and warning.ends_with(foretold(now, totals(tab)[1]))
  } else {
    expect said.is_empty()
  }
}

test "the flock warning follows another tab, and a missed save is shown before it's used" {
  var book = example.winter_count()
  see(edit book, 1, 100, listed(:brant))
  is_heard = each(true, false)
  tab = open_step("Sightings")
  tab.click("Edit 85 Canada Goose")
  tab.type("Party", "Marsh party")
  tab.store(:unsent, "bird-count", json.encode(book), is_heard: is_heard)
  if not is_heard {
    tab.click("Save sighting")
    expect tab.has_text(not_saved, "Check it, and save again.") and totals(tab)[1] == "1,606"
  }

  expect tab.texts(flock_warning) == ["{parted} {foretold("1,606", "1,691")}"]
  tab.click("Save sighting")
  expect totals(tab)[1] == "1,691"
}
