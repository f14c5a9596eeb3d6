import test_tabs { css }
import ./helpers { open_step, totals }

with test_tabs

const ducks = "12 Unidentified duck (10:05 AM, Reed Beds)"

test "a flock that wasn't suggested can be joined" {
  tab = open_step("Flocks")
  tab.type("This sighting", ducks)
  tab.type("was the same flock as", "46 Mallard (10:30 AM, Mill Pond)")
  tab.click("Count them once")
  expect totals(tab)[1] == "1,494" and tab.is_visible("One flock: 46 Mallard")
}

test "a partner that was chosen for another sighting isn't joined" {
  tab = open_step("Flocks")
  tab.type("This sighting", ducks)
  tab.type("was the same flock as", "46 Mallard (10:30 AM, Mill Pond)")
  tab.type("This sighting", "180 Dunlin (11:50 AM, Mud Flats)")
  expect tab.is_disabled("Count them once")
  tab.type("This sighting", "1 Snowy Owl (8:45 AM, The Dunes)")
  expect tab.has_text(css("form"), "No other party has a sighting")
}
