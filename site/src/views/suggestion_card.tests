// The card for a mixed flock, and what becomes of that flock.
import test_tabs { BrowserTab, css, open_tab }
import ../rules/birds { listed }
import ../rules/notebook { Notebook }
import ../rules/sightings { Count }
import ./helpers {
  add_sighting, answers, at_the_wharf, go_to, lines_for, open_flocks, open_step, open_text, totals,
}

with test_tabs

const gull_card = "[aria-label='60 Unidentified gull, 48 Herring Gull, and 15 Ring-billed Gull']"

fn add_ring_billed_gulls() -> BrowserTab {
  tab = open_step("Sightings")
  tab.click("Beach party")
  tab.type("Time", "10:05")
  tab.type("Place", "Long Beach")
  add_sighting(tab, "15", "Ring-billed Gull")
  go_to(tab, "Flocks")
  tab
}

test "a mixed flock has one card, which shows every sighting and is one flock to settle" {
  tab = add_ring_billed_gulls()
  expect totals(tab)[..2] == ["21", "1,521"] and tab.is_visible("Flocks 3")
  expect tab.texts(css("{gull_card} .report")) == [
    "Village party 60 Unidentified gull 10:20 AM, Town Wharf",
    "Beach party 48 Herring Gull 10:05 AM, Long Beach",
    "Beach party 15 Ring-billed Gull 10:05 AM, Long Beach",
  ]
  expect tab.texts(css("{gull_card} .pin")) == ["60", "63"]
  expect answers(tab)[2..4] == ["One flock: count 63", "Different birds: count 123"]
  go_to(tab, "Return")
  expect tab.has_text(css(".caveats"), "3 flocks may still be counted twice.")
}

test "either answer settles all of a mixed flock, and takes one Undo" {
  tab = add_ring_billed_gulls()
  tab.click("Different birds: count 123")
  expect totals(tab)[1] == "1,521" and tab.count(css(".suggestion")) == 2
  expect tab.count(css(".decision", showing: "Different birds")) == 2
  tab.click("Undo")

  tab.click("One flock: count 63")
  expect totals(tab)[..2] == ["21", "1,461"] and tab.count(css(".suggestion")) == 2
  go_to(tab, "Return")
  expect tab.texts(css(".species tbody tr"))[7..10] == [
    "7 Ring-billed Gull 15 15 0.91",
    "8 Herring Gull 48 48 2.91",
    "– Unidentified gull Adds no species: may be Herring Gull 60 −60 0 0.00",
  ]

  tab.click("Undo")
  go_to(tab, "Flocks")
  expect totals(tab)[1] == "1,521" and tab.count(css(gull_card)) == 1
}

fn join_the_gulls() -> BrowserTab {
  tab = add_ring_billed_gulls()
  tab.click("One flock: count 63")
  tab
}

fn settled(tab: BrowserTab) -> List<Text> {
  go_to(tab, "Flocks")
  tab.texts(css(".decision h4"))
}

const geese = "One flock: 90 Canada Goose"
const mixed_gulls = "One flock: 48 Herring Gull and 15 Ring-billed Gull"

test "a mixed flock is in the CSV file, and in a count that's saved and opened again" {
  tab = join_the_gulls()
  go_to(tab, "Return")
  tab.click("Download CSV")
  lines = tab.downloads()[0].text().lines().map(line => "{line}")
  expect lines[lines.size - 6..] == [
    "Flock,Party,Bird,Reported,Flock total",
    "1,Ridge party,Canada Goose,85,90",
    "1,Marsh party,Canada Goose,90,90",
    "2,Village party,Unidentified gull,60,63",
    "2,Beach party,Herring Gull,48,63",
    "2,Beach party,Ring-billed Gull,15,63",
  ]

  tab.click("Save to a file")
  other = open_tab("/", browser: "laptop")
  open_text(other, tab.downloads().last()?.text() else "")
  expect totals(other)[1] == "1,461" and settled(other) == [geese, mixed_gulls]
}

test "splitting off one kind leaves the rest together, but nothing holds two kinds by themselves" {
  tab = join_the_gulls()
  tab.click("Split off 15 Ring-billed Gull, Beach party")
  expect totals(tab)[1] == "1,473"
  expect settled(tab) == [geese, "One flock: 48 Herring Gull and 12 Unidentified gull"]
  tab.click("Undo")
  tab.click("Split off 60 Unidentified gull, Village party")
  expect totals(tab)[1] == "1,521" and settled(tab) == [geese]
  tab.click("Undo")
  expect settled(tab) == [geese, mixed_gulls]
}

test "a mixed flock comes apart when its unidentified birds are removed" {
  tab = join_the_gulls()
  go_to(tab, "Sightings")
  tab.click("Village party")
  tab.click("Remove 60 Unidentified gull")
  expect totals(tab)[1] == "1,461" and settled(tab) == [geese]
  tab.click("Undo")
  expect settled(tab) == [geese, mixed_gulls]
}

test "correcting the unidentified birds to one kind leaves the other kind on its own" {
  tab = join_the_gulls()
  go_to(tab, "Sightings")
  tab.click("Village party")
  tab.click("Edit 60 Unidentified gull")
  tab.type(css("#edited-bird"), "Herring Gull")
  tab.press("enter")
  tab.click("Save sighting")
  expect totals(tab)[1] == "1,473" and settled(tab) == [geese, "One flock: 60 Herring Gull"]
  expect lines_for(tab, " Gull")
    == ["7 Ring-billed Gull 15 15 0.91", "8 Herring Gull 108 −48 60 3.64"]
  tab.click("Undo")
  expect settled(tab) == [geese, mixed_gulls] and tab.count(css(".member")) == 5
}

fn gulls_and_mallards(gulls: Count, minute: Int?) -> Notebook {
  at_the_wharf([
    (1, gulls, :unidentified(:gull), 0),
    (2, 35, listed(:herring_gull), minute),
    (2, 35, listed(:ring_billed_gull), minute),
    (2, 30, listed(:great_black_backed_gull), minute),
    (2, 12, listed(:mallard), minute),
  ])
}

test "three kinds of gull are set against 100 gulls, though none would be by itself" {
  tab = open_flocks(gulls_and_mallards(100, 10))
  expect answers(tab) == ["One flock: count 100", "Different birds: count 200"]
  expect tab.texts(css(".report h3")) == [
    "100 Unidentified gull",
    "35 Herring Gull",
    "35 Ring-billed Gull",
    "30 Great Black-backed Gull",
  ]
  tab.click("One flock: count 100")
  expect totals(tab)[..2] == ["4", "112"]
}

test "the unidentified birds may be twice the others, and no more" {
  expect answers(open_flocks(gulls_and_mallards(200, 10)))
    == ["One flock: count 200", "Different birds: count 300"]
  expect answers(open_flocks(gulls_and_mallards(201, 10))).is_empty()
}

test "sightings with no time get no card, and can be joined by hand" {
  tab = open_flocks(gulls_and_mallards(100, none))
  expect answers(tab).is_empty()
  for other in ["35 Herring Gull", "35 Ring-billed Gull", "30 Great Black-backed Gull"] {
    tab.type("This sighting", "100 Unidentified gull (10:00 AM, Town Wharf)")
    tab.type("was the same flock as", "{other} (Town Wharf)")
    tab.click("Count them once")
  }

  expect totals(tab)[..2] == ["4", "112"]
}

test "cards are in order of time, with a mixed flock's first in a tie and one with no time last" {
  tab = add_ring_billed_gulls()
  expect one_flock_counts(tab) == "210, 63, 31"
  for (time, order) in [("11:55", "63, 210, 31"), ("", "63, 31, 210")] {
    go_to(tab, "Sightings")
    tab.click("Marsh party")
    tab.click("Edit 180 Dunlin")
    tab.type(css("dialog [type=time]"), time)
    tab.click("Save sighting")
    go_to(tab, "Flocks")
    expect one_flock_counts(tab) == order
  }
}

fn one_flock_counts(tab: BrowserTab) -> Text {
  tab.texts(css(".suggestion .primary"))
    .map(label => label.replace("One flock: count ", ""))
    .join(", ")
}
