import json
import test_tabs { css, open_tab, role }
import ../rules/helpers as rule_helpers { count_with }
import ./helpers { totals }

with test_tabs

test "each party shows its route, its effort and its neighbors" {
  tab = open_tab("/")
  expect tab.texts(css(".party strong")) == ["4 h", "5 h", "3 h", "4 h 30 min"]
  expect tab.texts(css(".party:first-child p")) == [
    "Cedar Ridge → Hemlock Woods → Mill Pond",
    "4 h · 7:00 AM to 11:30 AM, less 30 min · 2.2 km",
    "Next to Marsh party and Village party",
  ]
}

test "the map draws each route from stop to stop" {
  tab = open_tab("/")
  expect tab.count(css(".route line")) == 2 + 4 + 1 + 3
  leg = css(".route.party-2 line")
  expect ["x1", "y1", "x2", "y2"].map(name => tab.attribute(leg, name) else "")
    == ["280", "80", "345", "160"]
}

test "a new party adds its hours, less its breaks" {
  tab = open_tab("/")
  tab.click("Add a party")
  tab.type("Party name", " Owlers ")
  tab.type("Set out", "04:00")
  tab.type("Finished", "05:45")
  tab.type("Breaks, in minutes", "15")
  for stop in ["Hale Farm", "Lighthouse", "Old Orchard", "Lighthouse"] {
    tab.click(role(:checkbox, stop))
  }

  tab.click("Save party")
  expect tab.texts(css(".party:last-child p"))[0] == "Hale Farm → Old Orchard"
  expect totals(tab) == ["20", "1,506", "18 h", "83.67"]
}

test "the party's form says what's wrong, and saves nothing until that's mended" {
  tab = open_tab("/")
  problem = css("dialog [role=alert]")
  tab.click("Add a party")
  tab.click("Save party")
  expect tab.texts(problem) == ["Give the party a name."]
  tab.type("Party name", "ridge PARTY")
  expect tab.texts(problem) == ["Another party has that name."]
  tab.type("Party name", "Owlers")
  expect tab.texts(problem) == ["Say when the party set out and finished."]
  tab.type("Set out", "09:00")
  tab.type("Finished", "09:00")
  expect tab.texts(problem) == ["The party has to finish after it set out, on the same day."]
  tab.type("Finished", "10:00")
  tab.type("Breaks, in minutes", "60")
  expect tab.texts(problem) == ["The breaks leave no time for counting."]
  tab.type("Breaks, in minutes", "")
  tab.click("Save party")
  expect tab.texts(problem) == ["Pick at least one stop on the map."]
  tab.click("Cancel")
  expect tab.count(css(".party")) == 4
}

test "a name that was pasted with a no-break space is still another party's" {
  tab = open_tab("/")
  tab.click("Edit Marsh party")
  tab.type("Party name", "Ridge party\u{a0}")
  tab.click("Save party")
  expect tab.texts(css("dialog [role=alert]")) == ["Another party has that name."]
}

test "an edit that's canceled changes nothing, and one that's saved keeps the sightings" {
  tab = open_tab("/")
  tab.click("Edit Village party")
  tab.type("Set out", "06:00")
  tab.press("escape")
  tab.click("Edit Village party")
  tab.type("Finished", "11:30")
  tab.click("Save party")
  expect totals(tab) == ["20", "1,506", "17 h", "88.59"]
}

test "when a party goes, a flock that it shared falls back to the other party's count" {
  tab = open_tab("/")
  tab.click("Remove Marsh party")
  expect tab.is_visible("Its 7 sightings will be removed too.")
  tab.click("Remove")

  // Nobody else saw a Horned Lark, a robin, a harrier or a Black Duck.
  expect totals(tab) == ["16", "788", "11 h 30 min", "68.52"]
}

test "a party that another tab removed isn't brought back" {
  (first, second) = (open_tab("/"), open_tab("/"))
  first.click("Edit Village party")
  second.click("Remove Village party")
  second.click("Remove")
  first.click("Save party")
  expect first.is_visible("This party was removed in another tab.")
  expect second.count(css(".party")) == 3
}

test "an edit doesn't undo the hours that another tab gave the party meanwhile" {
  (first, second) = (open_tab("/"), open_tab("/"))
  first.click("Edit Village party")
  second.click("Edit Village party")
  second.type("Finished", "12:00")
  second.click("Save party")
  first.type("Walkers", "Walter and May Chen")
  first.click("Save party")
  expect totals(second)[2] == "17 h 30 min"
  expect first.has_text(css("dialog [role=alert]"), "another tab")
}

test "agreeing to remove a party doesn't remove one of a count that another tab has opened" {
  tab = open_tab("/")
  tab.click("Remove Ridge party")
  tab.store(:unsent, "bird-count", json.encode(count_with([[:dunes]])))
  tab.click("Remove")
  expect tab.texts(css(".party h3")) == ["Party 1"]
  expect tab.is_visible("That party was changed in another tab, so nothing was removed.")
}

test "a route's stops can be put in another order" {
  tab = open_tab("/")
  tab.click("Edit Village party")
  tab.focus(css(".stops li:first-child button"))
  for key in ["space", "right", "space"] { tab.press(key) }
  tab.click("Save party")
  expect tab.is_visible("Town Wharf → Village Green")
}

test "a party that's saved untouched loses nothing" {
  tab = open_tab("/")
  tab.click("Edit Marsh party")
  tab.click("Save party")
  expect tab.count(css("dialog")) == 0 and tab.is_disabled("Undo")
}
