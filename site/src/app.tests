import json
import test_tabs { css, open_tab }
import time { Date }
import ./example
import ./rules/area { Place }
import ./rules/birds { listed }
import ./rules/checklist { Listed }
import ./rules/helpers { at, count_with, see }
import ./rules/notebook { Notebook }
import ./views/helpers as page_helpers { go_to, open_count, open_step, saved_text, totals }

with test_tabs

test "the example's totals show at once" {
  tab = open_tab("/")
  expect tab.texts(css(".masthead dd")) == ["20", "1,506", "16 h 30 min", "91.27"]
}

// README.md gives these steps as its example.
test "the example is settled and described, and comes to its return" {
  tab = open_step("Flocks")
  for birds in [210, 60, 31] { tab.click("One flock: count {birds}") }
  go_to(tab, "Return")
  figures: List<Text> = ["20", "1,254", "16 h 30 min", "76.00"]
  expect tab.texts(css(".return dd")) == figures
  expect tab.has_text(css(".caveats"), "The totals include 2 unconfirmed sightings.")

  go_to(tab, "Evidence")
  tab.type(css("[aria-label='1 Dark-eyed Junco (Oregon)'] textarea"), "Black hood")
  tab.type("How they were counted", "In tens")
  go_to(tab, "Return")
  expect tab.texts(css(".return dd")) == figures
  expect not tab.screen().lower_ascii().contains("unconfirmed")
}

test "every step fits a phone, even with a long name" {
  tab = open_tab("/")
  tab.resize(360, 740)
  tab.click("Edit Ridge party")
  tab.type("Party name", "Llanfairpwllgwyngyllgogerychwyrndrobwll Bird Club")
  expect not tab.overflows_horizontally(css("dialog"))
  tab.click("Save party")
  for step in Step.all {
    go_to(tab, step.title)
    expect not tab.overflows_horizontally(css("html"))
    expect not tab.overflows_horizontally(css("[role=tablist]"))
  }

  go_to(tab, "Sightings")
  tab.click("Edit 46 Mallard")
  expect not tab.overflows_horizontally(css("dialog"))
}

test "random use doesn't break the page" {
  set_time_limit(120s)
  open_step(Step.all[each(0..Step.all.size)].title).run_random_steps(30)
}

test "a large count of 12 parties and 600 sightings can be worked on" {
  set_time_limit(120s)
  var book = count_with(List.filled_by(12, i => List.filled(1, Place.all[i])))
  for i in 0..600 { see(edit book, i / 50 + 1, 20, listed(Listed.all[i % 90])) }
  tab = open_tab("/")
  tab.store(:unsent, "bird-count", json.encode(book))
  expect totals(tab) == ["90", "12,000", "48 h", "250.00"]

  for typed in ["I", "In", "Ine", "Ines"] { tab.type("Area leader", typed) }
  go_to(tab, "Flocks")
  expect tab.count(css(".suggestion")) == 12
  tab.click(css(".suggestion:first-child .primary"))
  go_to(tab, "Return")
  expect tab.count(css(".species tbody tr")) == 90 and totals(tab)[1] == "11,980"
}

test "a sighting is moved within a flock of 600, and counts with its new party's" {
  set_time_limit(120s)
  var book = count_with(List.filled(12, [:dunes]))
  for i in 0..600 {
    id = see(edit book, i % 12 + 1, i + 1, listed(:dunlin))
    if i > 0 { expect book.join(book.sightings[i - 1].id, id) }
  }

  // Party 12 saw the most, with 12, 24 and so on up to 600.
  tab = open_count(book)
  expect totals(tab)[1] == "15,300"
  tab.click("Edit 589 Dunlin")
  tab.type("Party", "Party 12")
  expect tab.has_text(css(".flock-warning"), "15,300 birds now, and will have 15,889 after")
  tab.click("Save sighting")
  expect totals(tab)[1] == "15,889"
}

test "600 sightings can be one mixed flock, and come apart again" {
  set_time_limit(120s)
  var book = count_with(List.filled(12, [:dunes]))
  see(edit book, 1, 9_999_999, :unidentified(:bird))
  for i in 0..599 {
    see(edit book, 2, 20_000, listed(Listed.all[i % 90]), at(9, 0), :dunes)
  }

  tab = open_step("Flocks")
  tab.store(:unsent, "bird-count", json.encode(book))
  expect tab.count(css(".report")) == 600 and tab.is_visible("Different birds: count 21,979,999")
  tab.click("One flock: count 11,980,000")
  expect totals(tab)[..2] == ["90", "11,980,000"]
  tab.click("Split off 9,999,999 Unidentified bird, Party 1")
  expect totals(tab)[1] == "21,979,999" and tab.count(css(".decision")) == 0
}

// Each form, with its step, the button that opens it, and one of its fields.
const forms: List<(Text, Text, Text)> = [
  ("Parties", "Add a party", "Walkers"),
  ("Parties", "Edit Ridge party", "Walkers"),
  ("Sightings", "Marsh party", "Bird"),
  ("Sightings", "Paste notes…", "One sighting on each line"),
  ("Sightings", "Edit 1 Dark-eyed Junco (Oregon)", "What was seen"),
]

test "a reload asks first exactly when some form has typing that isn't saved" {
  (step, button, field) = forms[each(0..forms.size)]
  has_typed = each(true, false)
  tab = open_step(step)
  tab.click(button)
  if has_typed { tab.type(field, "Some words") }
  tab.reload()
  expect tab.browser_messages().has("Leave site?") == has_typed
}

// Each dialog that saves typing: its step, its button, what's typed in it, and what saves it.
const dialogs: List<(Text, Text, List<(Text, Text)>, Text)> = [
  ("Parties", "Edit Ridge party", [("Walkers", "Some words")], "Save party"),
  (
    "Sightings",
    "Edit 1 Dark-eyed Junco (Oregon)",
    [("What was seen", "Some words")],
    "Save sighting",
  ),
  (
    "Sightings",
    "Edit 46 Mallard",
    [(css("#edited-bird-count"), "220"), ("How they were counted", "Some words")],
    "Save sighting",
  ),
  (
    "Sightings",
    "Edit 46 Mallard",
    [(css("#edited-bird"), "Smew"), ("What was seen", "Some words")],
    "Save sighting",
  ),
]

type Elsewhere =
  | remove_party
  | remove_sightings
  | remove_smew
  | change_season
  | start_blank
  | open_another

fn changed_elsewhere(take book: Notebook, what: Elsewhere) -> Notebook {
  match what {
    :remove_party => book.remove_party(copy book.parties[0])
    :remove_sightings => for seen in copy book.sightings { book.remove_sighting(seen.id) }
    :remove_smew => book.remove_sighting(book.sightings[book.sightings.size - 1].id)
    :change_season => book.date = Date { year: 2026, month: 10, day: 3 }
    :start_blank => return count_with([])
    :open_another => return count_with([[:dunes], [:dunes]]).in_place_of(book, 7)
  }

  book
}

test "whatever another tab does, a dialog keeps its typing, and saves it or says why not" {
  set_time_limit(120s)
  (step, opens, typing, saves) = dialogs[each(0..dialogs.size)]
  var book = example.winter_count()
  see(edit book, Int(book.parties[1].id), 1, :species(:write_in("Smew", :duck)))
  tab = open_count(book)
  go_to(tab, step)
  tab.click(opens)
  for (field, typed) in typing { tab.type(field, typed) }

  theirs = json.encode(changed_elsewhere(book, Elsewhere.all[each(0..Elsewhere.all.size)]))
  tab.store(:unsent, "bird-count", theirs, is_heard: each(true, false))
  for (field, typed) in typing { expect tab.value(field) == typed }
  tab.click(saves)
  if saved_text(tab) == theirs {
    for (field, typed) in typing { expect tab.value(field) == typed }
    expect tab.count(css("dialog [role=alert]")) > 0
  } else {
    expect saved_text(tab).contains("Some words") and tab.count(css("dialog")) == 0
  }
}
