import test_tabs { BrowserTab, css }
import ./helpers { go_to, open_step, totals }

with test_tabs

const box = "One sighting on each line"

test "pasted lines are added once, and one that can't be read stays to be mended" {
  tab = open_step("Sightings")
  tab.click("Marsh party")
  tab.click("Paste notes…")
  tab.type(box, "12 mallards 9:05 reed beds\n\n5 blu jay\n1 osprey")
  expect tab.texts(css(".reading li")) == [
    "Can't read “5 blu jay”",
    "12 Mallard 9:05 AM, Reed Beds",
    "1 Osprey no time or place Unconfirmed",
  ]
  tab.click("Add 2 sightings")
  expect tab.value(box) == "5 blu jay" and tab.is_disabled("Add 0 sightings")
  tab.type(box, "5 blue jay")
  tab.click("Add 1 sighting")
  expect not tab.is_visible(box) and totals(tab)[..2] == ["22", "1,524"]
  expect tab.texts(css(".chooser small")) == ["8", "10", "6", "7"]
  tab.reload()
  expect tab.browser_messages().is_empty()
}

test "the lines that are left wait for their party, while she writes in the bird of one" {
  tab = open_step("Sightings")
  tab.click("Paste notes…")
  tab.type(box, "12 mallards\n1 Smew\n5 blu jay")
  tab.click("Add 1 sighting")
  tab.click("Close")
  tab.click("Paste notes…")
  expect tab.value(box) == "1 Smew\n5 blu jay"
}

test "however the dialog is left, its lines are there for that party and no other" {
  tab = open_step("Sightings")
  tab.click("Paste notes…")
  tab.type(box, "1 Smew")
  if each(true, false) { tab.click("Close") } else { tab.press("escape") }
  tab.click("Marsh party")
  tab.click("Paste notes…")
  expect tab.value(box) == ""
  tab.click("Close")
  go_to(tab, "Return")
  go_to(tab, "Sightings")
  tab.click("Ridge party")
  tab.click("Paste notes…")
  expect tab.value(box) == "1 Smew"
}

test "a code's plural and a number that begins with 0 are handed back" {
  tab = open_step("Sightings")
  tab.click("Paste notes…")
  tab.type(box, "200 snows\nmallard 0840\n1 SNOW\n6 bcch\n12 mallards 08:40")
  expect tab.texts(css(".reading li")) == [
    "Can't read “200 snows”",
    "Can't read “mallard 0840”",
    "1 Snowy Owl no time or place Unconfirmed",
    "6 Black-capped Chickadee no time or place",
    "12 Mallard 8:40 AM",
  ]
}

fn leave_lines(tab: BrowserTab, party: Str, lines: Str) {
  go_to(tab, "Sightings")
  tab.click(party)
  tab.click("Paste notes…")
  tab.type(box, lines)
  tab.click("Close")
}

fn lines_waiting(tab: BrowserTab, party: Str) -> Text {
  go_to(tab, "Sightings")
  tab.click(party)
  tab.click("Paste notes…")
  lines = tab.value(box)
  tab.click("Close")
  lines
}

fn rename(tab: BrowserTab, from: Str, to: Str) {
  go_to(tab, "Parties")
  tab.click("Edit {from}")
  tab.type("Party name", to)
  tab.click("Save party")
}

test "lines stay with a party that's renamed, and don't go to the next to have its name" {
  tab = open_step("Sightings")
  leave_lines(tab, "Marsh party", "5 blu jay")
  rename(tab, "Marsh party", "Reeds party")
  rename(tab, "Village party", "Marsh party")
  expect lines_waiting(tab, "Reeds party") == "5 blu jay"
  expect lines_waiting(tab, "Marsh party") == ""
}
