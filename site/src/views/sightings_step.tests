import test_tabs { open_tab }
import ./helpers { go_to }

with test_tabs

test "with no parties, the step says where to begin" {
  tab = open_tab("/")
  tab.click("start your own")
  go_to(tab, "Sightings")
  tab.click("Go to the parties")
  expect tab.is_visible("No parties yet")
}
