import json
import test_tabs { BrowserTab, css, open_tab }
import ../example
import ../rules/birds { listed }
import ../rules/helpers as rule_helpers { see }
import ./helpers { go_to, saved_text, totals }

with test_tabs

test "a blank count has nothing to divide, and is still there after a reload" {
  tab = open_tab("/")
  tab.click("start your own")
  tab.type("Area leader", "Ines")
  tab.reload()
  expect totals(tab) == ["0", "0", "0 h", "–"]
  expect tab.value("Area leader") == "Ines" and not tab.is_visible("start your own")
}

test "work is only replaced after a question, and Undo brings it back" {
  tab = open_tab("/")
  tab.type("Area leader", "Ines")
  tab.click("start your own")
  tab.click("Cancel")
  expect totals(tab)[1] == "1,506"
  tab.click("New")
  tab.click("Blank count")
  tab.click("Replace")
  expect totals(tab)[1] == "0"
  tab.click("Undo")
  expect totals(tab)[1] == "1,506" and tab.value("Area leader") == "Ines"
}

test "Undo can't take back Replace once another tab has changed the count" {
  (first, second) = (open_tab("/"), open_tab("/"))
  first.type("Area leader", "Ines")
  first.click("start your own")
  first.click("Replace")
  expect not first.is_disabled("Undo")
  second.type("Area leader", "T")
  expect totals(first)[1] == "0" and first.is_disabled("Undo")
}

test "typing in one field is one step" {
  tab = open_tab("/")
  for typed in ["I", "In", "Ines"] { tab.type("Area leader", typed) }
  tab.type("Date", "2027-06-05")
  tab.focus("Area leader")
  expect tab.texts(css(".season")) == ["· summer count"]
  tab.click("Undo")
  expect tab.value("Date") == "2027-01-02" and tab.value("Area leader") == "Ines"
  tab.click("Undo")
  expect tab.value("Area leader") == "Marian Holt" and tab.is_disabled("Undo")
  tab.click("Redo")
  expect tab.value("Area leader") == "Ines"
}

test "a date that's typed key by key is one step, though the keys go through its parts" {
  tab = open_tab("/")
  tab.focus("Date")
  for digit in "06052026".chars { tab.press("{digit}") }
  tab.focus("Area leader")
  expect tab.value("Date") == "2026-06-05"
  tab.click("Undo")
  expect tab.value("Date") == "2027-01-02" and tab.is_disabled("Undo")
}

// Each control that changes the count as it's used, with its step and four things to type in it.
const controls: List<(Text, Text, List<Text>)> = [
  ("Parties", "Area leader", ["I", "Ines", "T", "Tom"]),
  ("Parties", "Date", ["2027-01-03", "2027-01-04", "2027-01-05", "2027-01-06"]),
  ("Evidence", css(".evidence:first-child textarea"), ["B", "Black hood", "I", "In tens"]),
  ("Evidence", "How they were counted", ["I", "In tens", "B", "By fives"]),
  ("Evidence", css(".evidence:first-child input"), []),
]

type Leaving = to_another_step | to_a_button

test "whichever two controls are used in turn, each visit to a box and each tick is one Undo" {
  set_time_limit(120s)
  leaving = Leaving.all[each(0..Leaving.all.size)]
  tab = open_tab("/")
  tab.store(:unsent, "bird-count", json.encode(example.winter_count()))
  var versions = List<Text>()
  for visit in 0..2 {
    versions.push(saved_text(tab))
    (step, control, typing) = controls[each(0..controls.size)]
    if not tab.has_text(css("[aria-selected=true]"), step) { go_to(tab, step) }
    if typing.is_empty() { tab.click(control) }
    for typed in typing.chunks(2).list().get(visit) else [] {
      tab.type(control, typed)
      if control == "Date" { tab.press("enter") }
    }

    // She needn't leave a tick box for the next tick to be a change of its own.
    if typing.is_empty() { continue }
    if leaving == :to_another_step { go_to(tab, "Return") } else { tab.focus("Save to a file") }
  }

  for version in reverse versions {
    tab.click("Undo")
    expect saved_text(tab) == version
  }

  expect tab.is_disabled("Undo")
}

test "Undo can't erase what another tab did" {
  (first, second) = (open_tab("/"), open_tab("/"))
  first.type("Area leader", "Ines")
  second.type("Date", "2027-06-05")
  second.focus("Area leader")
  expect first.value("Date") == "2027-06-05" and second.value("Area leader") == "Ines"
  expect first.is_disabled("Undo")
}

// A tab that's frozen in the background doesn't hear that another has added 1,000 birds.
fn miss_a_save(tab: BrowserTab) {
  var book = example.winter_count()
  see(edit book, 1, 1000, listed(:brant))
  tab.store(:unsent, "bird-count", json.encode(book), is_heard: false)
}

test "Undo can't erase another tab's save that this tab missed" {
  tab = open_tab("/")
  tab.type("Area leader", "Ines")
  miss_a_save(tab)
  tab.click("Undo")
  expect totals(tab)[1] == "2,506" and tab.is_disabled("Undo")
}

test "nothing on the toolbar loses a save that the tab missed, without asking" {
  tab = open_tab("/")
  tab.type("Area leader", "Ines")
  if each(true, false) { tab.click("Undo") }
  miss_a_save(tab)
  for label in each(
    ["Undo", "Undo"],
    ["Redo", "Undo"],
    ["New", "Blank count"],
    ["New", "Example count"],
  ) {
    if not tab.is_disabled(label) { tab.click(label) }
  }

  tab.reload()
  expect totals(tab)[1] == "2,506"
}

test "a saved count that can't be read is reported" {
  tab = open_tab("/")
  tab.store(:unsent, "bird-count", "not a count")
  expect tab.has_text(css(".notice[role=alert]"), "couldn't be read")
}
