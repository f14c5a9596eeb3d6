import test_tabs { css }
import ./helpers { add_sighting, go_to, newest_sighting, open_step, problem, totals }

with test_tabs

test "a sighting can be entered from the keyboard, for the party that's chosen" {
  tab = open_step("Sightings")
  tab.click("Village party")
  tab.type("Bird", "ring")
  tab.press("enter")
  expect tab.value("Bird") == "Ring-billed Gull" and tab.is_focused("How many")
  tab.type("Time", "10:25")
  tab.type("Place", "Town Wharf")
  tab.type("How many", "144")
  tab.press("enter")
  expect newest_sighting(tab) == "Ring-billed Gull 144 10:25 AM Town Wharf"
  expect tab.texts(css(".chooser small")) == ["8", "7", "7", "7"]
  expect totals(tab) == ["21", "1,650", "16 h 30 min", "100.00"]
  expect tab.is_focused("Bird") and tab.value("Bird") == ""
}

test "nothing is added without a bird and a sensible number, or by a second press" {
  tab = open_step("Sightings")
  add_sighting(tab, "3", "mal")
  expect tab.has_text(problem, "Pick the bird from the list")
  add_sighting(tab, "", "mallard")
  expect tab.is_visible("Say how many there were.")
  for number in ["0", "-4", "2.5", "some"] { add_sighting(tab, number, "mallard") }
  expect totals(tab)[1] == "1,506"
  add_sighting(tab, "3", "mallard")
  tab.click("Add sighting")
  expect totals(tab)[1] == "1,509" and tab.is_visible("Say which bird it was.")
}

test "a half-written entry outlasts a look at another step" {
  tab = open_step("Sightings")
  tab.type("Bird", "Blue Jay")
  tab.type("Time", "19:05")
  go_to(tab, "Parties")
  go_to(tab, "Sightings")
  expect tab.value("Bird") == "Blue Jay" and tab.is_visible("That's outside the party's hours.")
}

test "a half-written description isn't lost to a reload without a question" {
  tab = open_step("Sightings")
  tab.type("Bird", "King Eider")
  tab.type("What was seen", "An orange shield above a red bill.")
  go_to(tab, "Return")
  tab.reload()
  expect tab.browser_messages() == ["Leave site?"]
}
