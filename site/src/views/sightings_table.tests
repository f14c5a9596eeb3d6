import test_tabs
import ./helpers { open_step, totals }

with test_tabs

test "the unidentified gulls become a species when the only identified one is removed" {
  tab = open_step("Sightings")
  tab.click("Beach party")
  tab.click("Remove 48 Herring Gull")
  expect totals(tab)[..2] == ["20", "1,458"]
  tab.click("Village party")
  tab.click("Remove 60 Unidentified gull")
  expect totals(tab)[..2] == ["19", "1,398"]
}
