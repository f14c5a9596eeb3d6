import json
import test_tabs { BrowserTab, css, open_tab, role }
import ../example
import ../rules/helpers as rule_helpers { count_with }
import ./helpers { go_to, open_step, open_text, totals }

with test_tabs

const box = "One sighting on each line"

test "pasted lines are added once, and one that can't be read stays to be mended" {
  tab = open_step("Sightings")
  tab.click("Marsh party")
  tab.click("Paste notes…")
  tab.type(box, "12 mallards 9:05 reed beds\n\n5 blu jay\n1 osprey")
  expect tab.texts(css(".reading li")) == [
    "Can't read “5 blu jay”",
    "12 Mallard 9:05 AM, Reed Beds",
    "1 Osprey no time or place Unconfirmed",
  ]
  tab.click("Add 2 sightings")
  expect tab.value(box) == "5 blu jay" and tab.is_disabled("Add 0 sightings")
  tab.type(box, "5 blue jay")
  tab.click("Add 1 sighting")
  expect not tab.is_visible(box) and totals(tab)[..2] == ["22", "1,524"]
  expect tab.texts(css(".chooser small")) == ["8", "10", "6", "7"]
  tab.reload()
  expect tab.browser_messages().is_empty()
}

test "the lines that are left wait for their party, while she writes in the bird of one" {
  tab = open_step("Sightings")
  tab.click("Paste notes…")
  tab.type(box, "12 mallards\n1 Smew\n5 blu jay")
  tab.click("Add 1 sighting")
  tab.click("Close")
  tab.click("Paste notes…")
  expect tab.value(box) == "1 Smew\n5 blu jay"
}

test "however the paste dialog is left, its lines are there for that party and no other" {
  tab = open_step("Sightings")
  tab.click("Paste notes…")
  tab.type(box, "1 Smew")
  if each(true, false) { tab.click("Close") } else { tab.press("escape") }
  tab.click("Marsh party")
  tab.click("Paste notes…")
  expect tab.value(box) == ""
  tab.click("Close")
  go_to(tab, "Return")
  go_to(tab, "Sightings")
  tab.click("Ridge party")
  tab.click("Paste notes…")
  expect tab.value(box) == "1 Smew"
}

test "a code's plural and a number that begins with 0 are handed back" {
  tab = open_step("Sightings")
  tab.click("Paste notes…")
  tab.type(box, "200 snows\nmallard 0840\n1 SNOW\n6 bcch\n12 mallards 08:40")
  expect tab.texts(css(".reading li")) == [
    "Can't read “200 snows”",
    "Can't read “mallard 0840”",
    "1 Snowy Owl no time or place Unconfirmed",
    "6 Black-capped Chickadee no time or place",
    "12 Mallard 8:40 AM",
  ]
}

fn leave_lines(tab: BrowserTab, party: Str, lines: Str) {
  go_to(tab, "Sightings")
  tab.click(party)
  tab.click("Paste notes…")
  tab.type(box, lines)
  tab.click("Close")
}

fn lines_waiting(tab: BrowserTab, party: Str) -> Text {
  go_to(tab, "Sightings")
  tab.click(party)
  tab.click("Paste notes…")
  lines = tab.value(box)
  tab.click("Close")
  lines
}

fn rename(tab: BrowserTab, from: Str, to: Str) {
  go_to(tab, "Parties")
  tab.click("Edit {from}")
  tab.type("Party name", to)
  tab.click("Save party")
}

test "lines stay with a party that's renamed, and don't go to the next to have its name" {
  tab = open_step("Sightings")
  leave_lines(tab, "Marsh party", "5 blu jay")
  rename(tab, "Marsh party", "Reeds party")
  rename(tab, "Village party", "Marsh party")
  expect lines_waiting(tab, "Reeds party") == "5 blu jay"
  expect lines_waiting(tab, "Marsh party") == ""
}

// What can become of a count's first party. Whatever is added or opened looks just like it.
type Move = rename | remove | add | undo | start_blank | open_last_years

// A party as the test knows it.
data Walkers { name: Text, lines: Text = "" }

fn add_party(tab: BrowserTab, name: Str) {
  tab.click("Add a party")
  tab.type("Party name", name)
  tab.type("Set out", "08:00")
  tab.type("Finished", "10:00")
  tab.click(role(:checkbox, "Lighthouse"))
  tab.click("Save party")
}

// Returns the parties that the count has afterward, or none if the move can't be made.
fn make(move: Move, tab: BrowserTab, parties: [Walkers], file: Str) -> List<Walkers>? {
  var after: List<Walkers> = copy parties
  go_to(tab, "Parties")
  match move {
    :rename => {
      name = (try parties.first()).name
      after[0].name = "{name} II"
      rename(tab, name, after[0].name)
    }
    :remove => {
      tab.click("Remove {(try parties.first()).name}")
      _ = after.remove(0)
    }
    :add => {
      after.push(Walkers { name: "Marsh party" })
      if parties.any(party => party.name == "Marsh party") { return none }
      add_party(tab, "Marsh party")
    }
    :start_blank => {
      if parties.is_empty() { return none }
      tab.click("New")
      tab.click("Blank count")
      tab.click("Replace")
      after = []
    }
    :open_last_years => {
      if tab.value("Date") == "2026-01-03" { return none }
      open_text(tab, file)
      if not parties.is_empty() { tab.click("Replace") }
      after = [Walkers { name: "Marsh party" }]
    }
    :undo => panic("the test keeps the earlier versions")
  }

  after
}

test "whatever this tab or another does to the count, lines are there for just their own party" {
  set_time_limit(120s)
  tab = open_tab("/")
  editor = if each(true, false) { tab } else { open_tab("/") }
  editor.click("start your own")
  date = editor.value("Date")
  add_party(editor, "Marsh party")
  editor.click("Save to a file")
  file = editor.downloads()[0].text().replace(date, "2026-01-03")
  leave_lines(tab, "Marsh party", "5 blu jay")

  var versions: List<List<Walkers>> = [[], [Walkers { name: "Marsh party", lines: "5 blu jay" }]]
  for move in [Move.all[each(0..Move.all.size)], Move.all[each(0..Move.all.size)]] {
    if move != :undo {
      versions.push(make(move, editor, versions[versions.size - 1], file) else return)
    } else if versions.size > 1 {
      editor.click("Undo")
      _ = versions.pop()
    }

    for party in versions[versions.size - 1] {
      expect lines_waiting(tab, party.name) == party.lines
    }
  }
}

test "opening the same count again keeps its lines, and a file is saved as it was opened" {
  tab = open_tab("/")
  file = json.encode(example.winter_count()).replace("Marian Holt", "Ines")
  open_text(tab, file)
  leave_lines(tab, "Marsh party", "5 blu jay")
  tab.click("Remove 180 Dunlin")
  open_text(tab, file)
  tab.click("Replace")
  expect totals(tab)[1] == "1,506" and lines_waiting(tab, "Marsh party") == "5 blu jay"
  tab.click("Save to a file")
  expect tab.downloads()[0].text() == file
}

test "an example that's opened afresh is still no work to ask about" {
  tab = open_tab("/")
  tab.click("start your own")
  tab.click("New")
  tab.click("Example count")
  tab.click("start your own")
  expect totals(tab)[1] == "0"
}

test "lines aren't added to the party of a count that was opened in a save that the tab missed" {
  tab = open_step("Sightings")
  tab.click("Paste notes…")
  tab.type(box, "12 mallards")
  other = count_with([[:dunes]]).in_place_of(example.winter_count(), 7)
  tab.store(:unsent, "bird-count", json.encode(other), is_heard: false)
  tab.click("Add 1 sighting")
  expect totals(tab)[1] == "0" and tab.value(box) == ""
}
