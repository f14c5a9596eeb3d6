import test_tabs { open_tab }
import ./helpers { add_sighting, go_to, open_step }

with test_tabs

test "the download has the totals, the marks and the effort, and runs no formula" {
  tab = open_tab("/")
  tab.type("Area leader", "=1+1")
  go_to(tab, "Return")
  tab.click("Download CSV")
  [file] = tab.downloads() else panic("one file is downloaded")
  expect file.name == "bird-count-2027-01-02.csv"
  lines = file.text().lines().map(line => "{line}")
  for wanted in [
    `"Area leader","'=1+1"`,
    "Species,20",
    "Birds,1506",
    "Effort,16 h 30 min",
    "Birds per hour,91.27",
    "Flocks still to settle,3",
    "Canada Goose,1,175,85,90,5.45,,",
    "Unidentified duck,,12,0,12,0.73,,Adds no species: may be Mallard",
    "American Robin,15,420,0,420,25.45,Unconfirmed,",
    "1 Dark-eyed Junco (Oregon),Ridge party,Rare here in winter,unconfirmed,no,",
    "Village party,Walter Chen,Village Green → Town Wharf,8:00 AM to 11:00 AM,180",
  ] {
    expect lines.has(wanted)
  }
}

test "the download says how many species there are without the unconfirmed rarities" {
  tab = open_step("Sightings")
  add_sighting(tab, "1", "King Eider")
  go_to(tab, "Return")
  tab.click("Download CSV")
  lines = tab.downloads()[0].text().lines().map(line => "{line}")
  expect lines.has("Species,21") and lines.has("Species without unconfirmed rarities,20")
}

test "with no shared flock, the download ends with just the headings of that table" {
  tab = open_step("Flocks")
  tab.click("Split off 85 Canada Goose, Ridge party")
  go_to(tab, "Return")
  tab.click("Download CSV")
  expect tab.downloads()[0].text().lines().last() == "Flock,Party,Bird,Reported,Flock total"
}
