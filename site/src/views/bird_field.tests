import json
import test_tabs { css, open_tab, role }
import ../rules/birds { listed, on_checklist }
import ../rules/helpers as rule_helpers { count_with, see }
import ../rules/naming { named }
import ../rules/notebook { Notebook }
import ./helpers {
  add_sighting, full_name, go_to, kind, lines_for, newest_sighting, no_kind, open_count, open_step,
  problem, totals, write_in,
}

with test_tabs

const asked = css(".question p")

test "a write-in is rare, and is one species however it's spelled the next time" {
  tab = open_step("Sightings")
  write_in(tab, "1", "Ivory Gull", "A species of gull")
  add_sighting(tab, "2", "ivory gulls")
  expect newest_sighting(tab) == "Ivory Gull Unconfirmed 2"
  expect totals(tab)[..2] == ["21", "1,509"]
}

test "a write-in is one species, even if its plural came first" {
  tab = open_step("Sightings")
  write_in(tab, "1", "Dovekies", "A species of bird")
  tab.type("Bird", "Dovekie")
  expect not tab.is_visible("Write in “Dovekie”")
  add_sighting(tab, "1", "Dovekie")
  expect totals(tab)[..2] == ["21", "1,508"]
}

test "a write-in takes the place of an unidentified bird of its group" {
  tab = open_step("Sightings")
  write_in(tab, "1", "Goshawk", "A species of accipiter")
  expect totals(tab)[..2] == ["20", "1,507"]
}

test "a name is only written in on request, and typing takes the request back" {
  tab = open_step("Sightings")
  tab.type("Bird", "Dovekie")
  tab.press("enter")
  expect tab.is_visible(kind)
  add_sighting(tab, "1", "Malard")
  expect not tab.is_visible(kind) and totals(tab)[1] == "1,506"
}

test "Enter in the Bird field takes the list's first choice" {
  (typed, taken) = each(("eider", "King Eider"), ("snows", "Snowy Owl"))
  tab = open_step("Sightings")
  tab.type("Bird", typed)
  tab.press("enter")
  expect tab.value("Bird") == taken
}

test "“gull species” is an unidentified gull, and adds no species beside Herring Gulls" {
  tab = open_step("Sightings")
  tab.type("Bird", "gull species")
  expect not tab.is_visible("Write in “gull species”")
  add_sighting(tab, "2", "gull species")
  expect newest_sighting(tab) == "Unidentified gull 2"
  expect totals(tab)[..2] == ["20", "1,508"]
}

test "a vague name is questioned, and asking twice doesn't add it" {
  tab = open_step("Sightings")
  add_sighting(tab, "3", "large gull")
  tab.click("Add sighting")
  expect tab.has_text(asked, "“large gull” may not name one species.")
  expect tab.has_text(problem, "That may not name one species. Pick it from the list")
  expect totals(tab)[..2] == ["20", "1,506"]

  add_sighting(tab, "3", "gull species")
  expect totals(tab)[..2] == ["20", "1,509"]
  expect lines_for(tab, "Unidentified gull")
    == ["– Unidentified gull Adds no species: may be Herring Gull 63 63 3.82"]
}

test "the leader's word is for one name, and retyping takes it back" {
  tab = open_step("Sightings")
  tab.type("Bird", "large gull")
  tab.click(full_name)
  tab.type("Bird", "female Mallard")
  name = each("female Mallard", "large gull")
  add_sighting(tab, "3", name)
  expect tab.has_text(asked, "“{name}” may not name one species.")
  expect not tab.is_checked(full_name) and totals(tab)[1] == "1,506"
}

test "a name that doubts itself is refused, with no offer to take the leader's word" {
  name = each("alcid sp.", "Smew?", "Iceland/Glaucous Gull")
  tab = open_step("Sightings")
  tab.type("Bird", name)
  expect not tab.is_visible("Write in “{name}”")
  add_sighting(tab, "2", name)
  expect tab.has_text(problem, "That doesn't name one species.")
  expect not tab.is_visible(full_name) and totals(tab)[..2] == ["20", "1,506"]
}

test "a real bird whose name looks vague is written in, and is unconfirmed until it's described" {
  tab = open_step("Sightings")
  write_in(tab, "3", "Black Scoter", "A species of duck")
  expect totals(tab) == ["21", "1,509", "16 h 30 min", "91.45"]
  expect lines_for(tab, "Scoter") == ["6 Black Scoter Unconfirmed 3 3 0.18"]

  go_to(tab, "Sightings")
  tab.click("Edit 3 Black Scoter")
  tab.type("What was seen", "All black, with an orange knob on the bill.")
  tab.click("Save sighting")
  expect lines_for(tab, "Scoter") == ["6 Black Scoter 3 3 0.18"]
}

test "real birds with vague words in their names are each written in as a species of its own" {
  tab = open_step("Sightings")
  write_in(tab, "1", "Least Sandpiper", "A species of shorebird")
  write_in(tab, "1", "Snowy Plover", "A species of shorebird")
  write_in(tab, "1", "Long-tailed Jaeger", "A species of bird")
  write_in(tab, "1", "Hen Harrier", "A species of hawk")
  expect totals(tab) == ["24", "1,510", "16 h 30 min", "91.52"]
}

test "a name that's in the count isn't questioned again, even after a reload" {
  tab = open_step("Sightings")
  write_in(tab, "3", "Black Scoter", "A species of duck")
  tab.reload()
  go_to(tab, "Sightings")
  tab.click("Beach party")
  tab.type("Bird", "black scoters")
  expect not tab.is_visible(full_name)
  add_sighting(tab, "2", "black scoters")
  expect totals(tab) == ["21", "1,511", "16 h 30 min", "91.58"]
  expect lines_for(tab, "Scoter") == ["6 Black Scoter Unconfirmed 5 5 0.30"]
}

test "a name that has left the count is questioned afresh" {
  tab = open_step("Sightings")
  write_in(tab, "3", "Black Scoter", "A species of duck")
  tab.click("Remove 3 Black Scoter")
  add_sighting(tab, "3", "Black Scoter")
  expect not tab.is_checked(full_name) and totals(tab)[..2] == ["20", "1,506"]
}

test "a bird that the leader vouched for takes the place of its unidentified group" {
  tab = open_tab("/")
  tab.click("start your own")
  tab.click("Add a party")
  tab.type("Party name", "Seawatchers")
  tab.type("Set out", "08:00")
  tab.type("Finished", "10:00")
  tab.click(role(:checkbox, "Lighthouse"))
  tab.click("Save party")
  go_to(tab, "Sightings")
  add_sighting(tab, "10", "duck")
  write_in(tab, "3", "Black Scoter", "A species of duck")
  expect totals(tab) == ["1", "13", "2 h", "6.50"]
}

test "Enter never gives the leader's word, and nor does a tick that she took off" {
  tab = open_step("Sightings")
  tab.type("Bird", "large gull")
  tab.press("enter")
  tab.type("How many", "3")
  tab.press("enter")
  tab.press("enter")
  expect tab.has_text(problem, "That may not name one species.") and totals(tab)[1] == "1,506"

  tab.type(kind, "A species of gull")
  tab.click(full_name)
  tab.click(full_name)
  tab.click("Add sighting")
  expect totals(tab)[1] == "1,506"
  tab.click(full_name)
  tab.click("Add sighting")
  expect newest_sighting(tab) == "large gull Unconfirmed 3"
}

test "a vague name that matches birds on the list is questioned once she goes on with it" {
  tab = open_step("Sightings")
  tab.type("Bird", "merganser")
  expect not tab.is_visible(full_name)
  add_sighting(tab, "3", "merganser")
  expect tab.has_text(problem, "That may not name one species.") and totals(tab)[1] == "1,506"
  write_in(tab, "3", "merganser", "A species of duck")
  expect totals(tab)[..2] == ["21", "1,509"]
}

const words: List<Text> = [
  "Black", "Herring", "large", "female", "Gull", "Mallard", "Plover", "Smew",
]

test "any name that doesn't doubt itself can be entered" {
  set_time_limit(120s)
  first = words.get(each(0..=words.size))
  tab = open_step("Sightings")
  for entered, last in words {
    name = if first is some(word) { "{word} {last}" } else { last }
    owner = named(name, on_checklist)
    if owner is none {
      write_in(tab, "3", name, "A species of bird")
    } else {
      add_sighting(tab, "3", name)
    }

    expect newest_sighting(tab).starts_with(owner?.title() else name)
    expect totals(tab)[1] == (1509 + 3 * entered).with_commas()
  }
}

test "a short name is its bird's, even with the last letter left off" {
  tab = open_step("Sightings")
  tab.type("Bird", "Goos")
  expect not tab.is_visible("Write in “Goos”")
  add_sighting(tab, "3", "Goos")
  expect newest_sighting(tab) == "Unidentified goose 3"
}

test "punctuation doesn't make a second species of a bird that's in the count" {
  tab = open_step("Sightings")
  tab.type("Bird", each("Snowy Owl!", "“Snowy Owl”", "Snowy Owl\u{200b}"))
  tab.press("enter")
  tab.type("How many", "2")
  tab.click("Add sighting")
  expect totals(tab)[..2] == ["20", "1,508"]
  expect newest_sighting(tab) == "Snowy Owl Unconfirmed 2"
}

test "an irregular plural doesn't make a second species" {
  tab = open_step("Sightings")
  add_sighting(tab, "1", "Tufted Titmouse")
  tab.type("Bird", "Tufted Titmice")
  tab.press("enter")
  tab.type("How many", "4")
  tab.click("Add sighting")
  expect totals(tab)[..2] == ["21", "1,511"] and newest_sighting(tab) == "Tufted Titmouse 4"
}

test "a plural before the brackets is the checklist's bird, so its flock can be counted once" {
  tab = open_step("Sightings")
  tab.click("Village party")
  add_sighting(tab, "22", "Dark-eyed Juncos (Slate-colored)")
  expect newest_sighting(tab) == "Dark-eyed Junco (Slate-colored) 22"
  expect totals(tab)[..2] == ["20", "1,528"] and tab.is_visible("Flocks 4")
  go_to(tab, "Flocks")
  tab.click("One flock: count 22")
  expect totals(tab)[..2] == ["20", "1,506"]
}

test "a write-in with a plural before its brackets is the one that's already in the count" {
  tab = open_step("Sightings")
  write_in(tab, "1", "Fox Sparrow (Red)", "A species of sparrow")
  add_sighting(tab, "2", "Fox Sparrows (Red)")
  expect totals(tab)[..2] == ["21", "1,509"]
  expect lines_for(tab, "Fox") == ["19 Fox Sparrow (Red) Unconfirmed 3 3 0.18"]
}

test "a plural before brackets is found even if only one of the two spellings has them" {
  tab = open_step("Sightings")
  add_sighting(tab, "2", "Dark-eyed Juncos Oregon")
  expect newest_sighting(tab) == "Dark-eyed Junco (Oregon) Unconfirmed 2"
  expect totals(tab)[..2] == ["20", "1,508"]
  write_in(tab, "1", "Fox Sparrow, Red", "A species of sparrow")
  add_sighting(tab, "2", "Fox Sparrows (Red)")
  expect totals(tab)[..2] == ["21", "1,511"]
  expect lines_for(tab, "Fox") == ["19 Fox Sparrow, Red Unconfirmed 3 3 0.18"]
}

test "the menu still shows the chosen species once that has left the count" {
  tab = open_step("Sightings")
  write_in(tab, "1", "Fox Sparrow", "A species of sparrow")
  tab.type("Bird", "Sooty Fox Sparrow")
  tab.click("Write in “Sooty Fox Sparrow”")
  tab.type(kind, "A subspecies of Fox Sparrow")
  tab.click("Remove 1 Fox Sparrow")
  expect tab.value(kind) == "Fox Sparrow"
}

test "a Smew isn't added until the leader says what it is, and the next needs no choice" {
  var book = count_with([[:dunes]])
  see(edit book, 1, 5, :unidentified(:duck))
  tab = open_count(book)
  tab.type("Bird", "Smew")
  tab.click("Write in “Smew”")
  tab.type("How many", "1")
  tab.click("Add sighting")
  expect totals(tab)[..2] == ["1", "5"] and tab.texts(problem) == [no_kind]

  tab.type(kind, "A species of duck")
  tab.click("Add sighting")
  expect totals(tab)[..2] == ["1", "6"]
  add_sighting(tab, "2", "Smew")
  expect totals(tab)[..2] == ["1", "8"]
}

test "a Lesser Snow Goose adds no species beside a Snow Goose" {
  tab = open_step("Sightings")
  add_sighting(tab, "1", "Snow Goose")
  for name in ["12 Mallards", "Lesser Snow Goose"] {
    tab.type("Bird", name)
    tab.click("Write in “{name}”")
    tab.type("How many", "1")
    tab.click("Add sighting")
    expect totals(tab)[..2] == ["21", "1,507"] and tab.texts(problem) == [no_kind]
  }

  write_in(tab, "1", "Lesser Snow Goose", "A subspecies of Snow Goose")
  expect totals(tab)[..2] == ["21", "1,508"]
}

// Each form, with the button that opens it, its bird's field, and the button that ends it.
const forms: List<(Text, Text, Text)> = [
  ("Party 1", "new-bird", "Add sighting"),
  ("Edit 5 Mallard", "edited-bird", "Save sighting"),
]

test "whatever the name, the form and the way in, a write-in is only the kind that was chosen" {
  set_time_limit(120s)
  (opens, field, ends) = forms[each(0..forms.size)]
  (name, is_by_tick) = each(
    ("Smew", false),
    ("Ivory Gull", false),
    ("Herring Gulls (Vega)", false),
    ("Black Scoter", false),
    ("Black Scoter", true),
  )
  var book = count_with([[:dunes]])
  see(edit book, 1, 5, listed(:mallard))
  tab = open_count(book)
  tab.click(opens)
  tab.type(css("#{field}-count"), "1")

  // The second time, she has chosen a kind and then retyped the name.
  for choice in ["A species of tern", "A species of owl"] {
    tab.type(css("#{field}"), name)
    if not is_by_tick { tab.click("Write in “{name}”") }
    if tab.is_visible(full_name) { tab.click(full_name) }
    tab.click(ends)
    expect totals(tab)[1] == "5" and tab.texts(problem) == [no_kind] and tab.value(kind) == ""
    tab.type(kind, choice)
  }

  tab.click(ends)
  saved = json.decode<Notebook>(tab.stored(:unsent, "bird-count") else panic("it was saved"))
  expect saved.sightings.last()?.note.bird == Bird.species(:write_in(name, :owl))
}
