import test_tabs { BrowserTab, css }
import ../rules/birds { on_checklist }
import ../rules/naming { named }
import ./helpers { add_sighting, go_to, newest_sighting, open_step, totals }

with test_tabs

const kind = "It isn't on the checklist. What is it?"

fn write_in(tab: BrowserTab, count: Str, name: Str, what: Str) {
  tab.type("Bird", name)
  tab.click("Write in “{name}”")
  tab.type(kind, what)
  tab.type("How many", count)
  tab.click("Add sighting")
}

fn lines_for(tab: BrowserTab, name: Str) -> List<Text> {
  go_to(tab, "Return")
  tab.texts(css(".species tbody tr")).filter(line => line.contains(name))
}

test "a write-in is rare, and is one species however it's spelled the next time" {
  tab = open_step("Sightings")
  write_in(tab, "1", "Ivory Gull", "A species of gull")
  add_sighting(tab, "2", "ivory gulls")
  expect newest_sighting(tab) == "Ivory Gull Unconfirmed 2"
  expect totals(tab)[..2] == ["21", "1,509"]
}

test "a write-in is one species, even if its plural came first" {
  tab = open_step("Sightings")
  write_in(tab, "1", "Dovekies", "A species of bird")
  tab.type("Bird", "Dovekie")
  expect not tab.is_visible("Write in “Dovekie”")
  add_sighting(tab, "1", "Dovekie")
  expect totals(tab)[..2] == ["21", "1,508"]
}

test "a write-in takes the place of an unidentified bird of its group" {
  tab = open_step("Sightings")
  write_in(tab, "1", "Goshawk", "A species of accipiter")
  expect totals(tab)[..2] == ["20", "1,507"]
}

test "a write-in that was taken for a species can be corrected to a subspecies" {
  tab = open_step("Sightings")
  write_in(tab, "1", "Pink-sided Junco", "A species of sparrow")
  expect totals(tab)[0] == "21"
  tab.click("Edit 1 Pink-sided Junco")
  tab.type(kind, "A subspecies of Dark-eyed Junco")
  tab.click("Save sighting")
  expect totals(tab)[0] == "20"
}

test "a name is only written in on request, and typing takes the request back" {
  tab = open_step("Sightings")
  tab.type("Bird", "Dovekie")
  tab.press("enter")
  expect tab.is_visible(kind)
  add_sighting(tab, "1", "Malard")
  expect not tab.is_visible(kind) and totals(tab)[1] == "1,506"
}

test "“gull species” is an unidentified gull, and adds no species beside Herring Gulls" {
  tab = open_step("Sightings")
  tab.type("Bird", "gull species")
  expect not tab.is_visible("Write in “gull species”")
  add_sighting(tab, "2", "gull species")
  expect newest_sighting(tab) == "Unidentified gull 2"
  expect totals(tab)[..2] == ["20", "1,508"]
}

test "a vague name can't be written in, and the form says what to do" {
  tab = open_step("Sightings")
  tab.type("Bird", "large gull")
  expect not tab.is_visible("Write in “large gull”")
  add_sighting(tab, "2", "large gull")
  expect tab.has_text(css("form [role=alert]"), "That doesn't name one species.")
  expect totals(tab)[..2] == ["20", "1,506"]
}

test "a real bird whose name looks vague is written in, and is unconfirmed until it's described" {
  tab = open_step("Sightings")
  write_in(tab, "3", "Black Scoter", "A species of duck")
  expect totals(tab) == ["21", "1,509", "16 h 30 min", "91.45"]
  expect lines_for(tab, "Scoter") == ["6 Black Scoter Unconfirmed 3 3 0.18"]

  go_to(tab, "Sightings")
  tab.click("Edit 3 Black Scoter")
  tab.type("What was seen", "All black, with an orange knob on the bill.")
  tab.click("Save sighting")
  expect lines_for(tab, "Scoter") == ["6 Black Scoter 3 3 0.18"]
}

test "so are other real birds, each as a species of its own" {
  tab = open_step("Sightings")
  write_in(tab, "1", "Least Sandpiper", "A species of shorebird")
  write_in(tab, "1", "Snowy Plover", "A species of shorebird")
  write_in(tab, "1", "Long-tailed Jaeger", "A species of bird")
  write_in(tab, "1", "Hen Harrier", "A species of hawk")
  expect totals(tab) == ["24", "1,510", "16 h 30 min", "91.52"]
}

table NameWord | text: Str {
  black        | "Black"
  herring      | "Herring"
  large        | "large"
  female       | "female"
  gull         | "Gull"
  mallard      | "Mallard"
  plover       | "Plover"
  smew         | "Smew"
}

test "any name that doesn't doubt itself can be entered" (first: NameWord?, last: NameWord) {
  name = if first is some(word) { "{word.text} {last.text}" } else { "{last.text}" }
  owner = named(name, on_checklist)
  tab = open_step("Sightings")
  if owner is none {
    write_in(tab, "3", name, "A species of bird")
  } else {
    add_sighting(tab, "3", name)
  }

  expect newest_sighting(tab).starts_with(owner?.title() else name) and totals(tab)[1] == "1,509"
}
