import test_tabs { css }
import ./helpers { add_sighting, newest_sighting, open_step, totals }

with test_tabs

const reason = css(".unusual h4")

test "the description section opens above the usual number, and closes again" {
  tab = open_step("Sightings")
  tab.type("Bird", "Mallard")
  tab.type("How many", "201")
  expect tab.texts(reason) == ["A high count for winter, when up to 200 is usual"]
  expect tab.is_visible("How they were counted")
  tab.type("How many", "200")
  expect tab.texts(reason).is_empty()
}

test "a section that she has typed in still closes when she changes the number or the name" {
  tab = open_step("Sightings")
  tab.type("Bird", "Mallard")
  tab.type("How many", "201")
  tab.type("How they were counted", "In tens")
  (field, typed) = each(("How many", "200"), ("Bird", "Dunlin"))
  tab.type(field, typed)
  expect tab.texts(reason).is_empty()
}

test "a rare bird counts with or without its description, which isn't passed on to the next" {
  tab = open_step("Sightings")
  tab.type("Bird", "Osprey")
  expect tab.texts(reason) == ["Rare here in winter"]
  tab.type("What was seen", "Crooked wings and a dark mask.")
  add_sighting(tab, "1", "Osprey")
  expect newest_sighting(tab) == "Osprey Described 1"
  add_sighting(tab, "2", "King Eider")
  expect newest_sighting(tab) == "King Eider Unconfirmed 2"
  expect totals(tab)[..2] == ["22", "1,509"]
}

test "the chart draws each season's usual number against the number seen" {
  tab = open_step("Sightings")
  tab.type("Bird", "Dunlin")
  tab.type("How many", "150")
  expect tab.texts(css(".seasons dd")) == ["400", "300", "rare", "600"]
  expect tab.texts(css(".seasons .now dt")) == ["Winter"]
  expect (tab.attribute(css(".column.now"), "style") else "").contains("66%")
  expect (tab.attribute(css(".level"), "style") else "").contains("25%")
}
