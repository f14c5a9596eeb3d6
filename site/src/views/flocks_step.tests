import test_tabs { css }
import ../rules/birds { listed }
import ./helpers { add_sighting, answers, at_the_wharf, go_to, open_flocks, open_step, totals }

with test_tabs

test "each suggestion shows both sightings, how close they were, and what each answer counts" {
  tab = open_step("Flocks")
  expect tab.texts(css(".suggestion:first-child .report"))
    == ["Marsh party 180 Dunlin 11:50 AM, Mud Flats", "Beach party 210 Dunlin 11:40 AM, Lighthouse"]
  expect tab.texts(css(".closeness")) == [
    "Seen within 10 minutes, 1.3 km apart.",
    "Seen within 15 minutes, 1.7 km apart.",
    "Seen within 20 minutes, 1.1 km apart.",
  ]
  expect tab.texts(css(".suggestion:first-child button"))
    == ["One flock: count 210", "Different birds: count 390"]
  expect tab.texts(css(".pin")) == ["180", "210", "60", "48", "24", "31"]
  expect tab.attribute(css(".pin.party-1 circle"), "cx") == "335"
  expect tab.texts(css("[aria-selected=true] .badge")) == ["3"]
}

test "a confirmed flock counts once, and different birds count twice" {
  tab = open_step("Flocks")
  tab.click("One flock: count 210")
  tab.click("One flock: count 60")
  tab.click("Different birds: count 55")
  expect tab.is_visible("No flocks to settle")
  expect tab.texts(css(".decision h4")) == [
    "One flock: 90 Canada Goose",
    "One flock: 210 Dunlin",
    "One flock: 48 Herring Gull and 12 Unidentified gull",
    "Different birds",
  ]

  tab.reload()
  go_to(tab, "Return")
  expect totals(tab) == ["20", "1,278", "16 h 30 min", "77.45"]
  expect tab.texts(css(".species tr", showing: "Herring Gull")) == [
    "7 Herring Gull 48 48 2.91",
    "– Unidentified gull Adds no species: may be Herring Gull 60 −48 12 0.73",
  ]
}

test "either decision can be taken back, which asks the question again" {
  tab = open_step("Flocks")
  tab.click("Split off 85 Canada Goose, Ridge party")
  expect totals(tab)[1] == "1,591" and tab.is_visible("One flock: count 90")
  tab.click("Different birds: count 175")
  tab.click("Reconsider 85 Canada Goose and 90 Canada Goose")
  expect tab.is_visible("One flock: count 90") and tab.count(css(".decision")) == 0
}

test "a double click doesn't settle the next flock too" {
  tab = open_step("Flocks")
  pressed = tab.bounding_box("One flock: count 210")
  tab.double_click("One flock: count 210")
  expect tab.bounding_box("One flock: count 60").overlaps(pressed)
  expect tab.count(css(".suggestion")) == 2
}

test "two tabs can each settle a flock" {
  (first, second) = (open_step("Flocks"), open_step("Flocks"))
  first.click("One flock: count 210")
  second.click("One flock: count 31")
  expect totals(first)[1] == "1,302" and totals(second)[1] == "1,302"
}

test "a third party's sighting is weighed against the whole of a shared flock" {
  tab = open_step("Sightings")
  tab.click("Village party")
  add_sighting(tab, "70", "Canada Goose")
  go_to(tab, "Flocks")
  expect tab.is_visible("Different birds: count 160")
  tab.click("One flock: count 90")
  expect totals(tab)[1] == "1,506"
}

test "a party's second sighting is weighed against the flock that has its first" {
  dunlin = listed(:dunlin)
  tab = open_flocks(at_the_wharf([(1, 40, dunlin, 60), (1, 60, dunlin, 65), (2, 70, dunlin, 70)]))
  expect tab.count(css(".suggestion")) == 2
  tab.click(css("[aria-label='60 Dunlin and 70 Dunlin'] .primary"))
  expect totals(tab)[1] == "110"
  expect answers(tab) == ["One flock: count 100", "Different birds: count 110"]
  tab.click("One flock: count 100")
  expect totals(tab)[1] == "100"
}

test "there's no card if joining would lower nothing" {
  dunlin = listed(:dunlin)
  tab = open_flocks(at_the_wharf([(1, 40, dunlin, 60), (1, 60, dunlin, 65), (2, 55, dunlin, 70)]))
  tab.click("One flock: count 60")
  expect totals(tab)[1] == "100" and tab.is_visible("No flocks to settle")
}
