// Correcting a write-in's spelling or kind in "Edit sighting", for one sighting or everywhere.
import json
import test_tabs { BrowserTab, css }
import ../rules/birds { Bird, Species }
import ../rules/helpers as rule_helpers {
  SparrowReport, count_of_sparrows, count_with, respellings, see,
}
import ../rules/notebook { Notebook }
import ../rules/sightings { Details }
import ./helpers {
  add_sighting, csv_lines, edit_sighting, flock_warning, go_to, kind, lines_for, newest_sighting,
  no_kind, not_saved, open_count, open_step, problem, saved_text, totals, write_in,
}

with test_tabs

const notice = css("dialog .write-in-change")
const kind_in_dialog = css("dialog select:has(option[disabled])")

// The Fox Sparrow, which has a subspecies, was written in as a species of bird and not of sparrow.
fn open_with_wrong_kind() -> BrowserTab {
  var book = count_with([[:dunes]])
  see(edit book, 1, 4, :unidentified(:sparrow))
  see(edit book, 1, 1, :species(:write_in("Fox Sparrow", :bird)))
  see(edit book, 1, 2, :subspecies(:write_in("Fox Sparrow", :bird), "Sooty Fox Sparrow"))
  open_count(book)
}

test "a write-in that was taken for a species can be corrected to a subspecies" {
  tab = open_step("Sightings")
  write_in(tab, "1", "Pink-sided Junco", "A species of sparrow")
  expect totals(tab)[0] == "21"
  tab.click("Edit 1 Pink-sided Junco")
  tab.type(kind, "A subspecies of Dark-eyed Junco")
  tab.click("Save sighting")
  expect totals(tab)[0] == "20"
}

test "the only sighting of a written-in species' subspecies can be corrected, and stay one" {
  tab = open_step("Sightings")
  write_in(tab, "1", "Fox Sparrow", "A species of sparrow")
  write_in(tab, "2", "Soty Fox Sparrow", "A subspecies of Fox Sparrow")
  tab.click("Remove 1 Fox Sparrow")
  tab.click("Edit 2 Soty Fox Sparrow")
  expect tab.value(kind) == "Fox Sparrow"

  tab.type(css("#edited-bird"), "Sooty Fox Sparrow")
  tab.click("Write in “Sooty Fox Sparrow”")
  tab.type(kind, "A subspecies of Fox Sparrow")
  tab.click("Save sighting")
  add_sighting(tab, "1", "Fox Sparrow")
  expect totals(tab)[..2] == ["21", "1,509"]
}

test "a write-in that two parties saw is corrected for both, and one Undo takes it back" {
  tab = open_step("Sightings")
  tab.type("Bird", "Pink-sided Junco")
  tab.click("Write in “Pink-sided Junco”")
  tab.type(kind, "A species of sparrow")
  tab.type("What was seen", "Pink flanks")
  tab.type("How many", "1")
  tab.click("Add sighting")
  tab.click("Village party")
  add_sighting(tab, "2", "Pink-sided Junco")
  expect totals(tab)[..2] == ["21", "1,509"]

  tab.click("Edit 2 Pink-sided Junco")
  expect tab.value(kind) == "Unidentified sparrow" and tab.count(notice) == 0
  tab.type(kind, "A subspecies of Dark-eyed Junco")
  expect tab.texts(notice) == ["2 sightings will change, counting every party's."]
  tab.click("Save sighting")
  expect totals(tab)[..2] == ["20", "1,509"]
  expect newest_sighting(tab) == "Pink-sided Junco Unconfirmed 2"
  tab.click("Ridge party")
  expect newest_sighting(tab) == "Pink-sided Junco Described 1"
  tab.click("Undo")
  expect totals(tab)[..2] == ["21", "1,509"]
}

test "Smew that turn out to be ducks leave a flock of gulls together" {
  smew = Bird.species(:write_in("Smew", :gull))
  var book = count_with([[:dunes], [:dunes], [:dunes]])
  (six, eight) = (see(edit book, 1, 6, smew), see(edit book, 2, 8, smew))
  gulls = see(edit book, 3, 10, :unidentified(:gull))
  expect book.join(six, eight) and book.join(six, gulls)
  tab = open_count(book)
  expect totals(tab)[..2] == ["1", "10"]

  tab.click("Edit 6 Smew")
  tab.type(kind, "A species of duck")
  tab.click("Save sighting")
  expect totals(tab)[..2] == ["2", "18"] and tab.is_visible("Shared")
  tab.click("Party 3")
  expect not tab.is_visible("Shared")
  expect lines_for(tab, "Smew") == ["1 Smew Unconfirmed 14 −6 8 0.67"]
}

test "two write-ins that become different subspecies both stay with the unidentified sparrows" {
  fox = Species.write_in("Fox Sparrow", :sparrow)
  var book = count_with([[:town_wharf], [:town_wharf], [:town_wharf]])
  plain = see(edit book, 1, 3, :species(fox))
  sooty = see(edit book, 2, 2, :subspecies(fox, "Sooty Fox Sparrow"))
  expect book.join(plain, sooty)
    and book.join(plain, see(edit book, 3, 10, :unidentified(:sparrow)))
  tab = open_count(book)
  expect totals(tab)[..2] == ["1", "10"]
  go_to(tab, "Return")
  expect tab.texts(css(".shared strong"))
    == ["2 Sooty Fox Sparrow, 1 Fox Sparrow, and 7 Unidentified sparrow"]

  go_to(tab, "Sightings")
  tab.click("Edit 3 Fox Sparrow")
  tab.type(kind, "A subspecies of Song Sparrow")
  tab.click("Save sighting")
  expect totals(tab)[..2] == ["1", "10"]
  go_to(tab, "Return")
  expect tab.texts(css(".shared strong"))
    == ["3 Fox Sparrow, 2 Sooty Fox Sparrow, and 5 Unidentified sparrow"]
}

test "a written-in species takes its subspecies with it, and can't be one of itself" {
  tab = open_with_wrong_kind()
  expect totals(tab)[..2] == ["2", "7"]
  tab.click("Edit 1 Fox Sparrow")
  offered = tab.texts(css("dialog option"))
  expect offered.has("A subspecies of Song Sparrow")
    and not offered.has("A subspecies of Fox Sparrow")

  tab.type(kind, "A species of sparrow")
  expect tab.texts(notice) == [
    "2 sightings will change, counting every party's: 1 of Fox Sparrow and 1 of its subspecies.",
  ]
  tab.click("Save sighting")
  expect totals(tab)[..2] == ["1", "7"]
  expect lines_for(tab, "Sooty")[0].contains("Counts as Fox Sparrow")
}

test "typing another name corrects that sighting alone, and its own name brings the menu back" {
  tab = open_with_wrong_kind()
  add_sighting(tab, "3", "Fox Sparrow")
  tab.click("Edit 1 Fox Sparrow")
  tab.type(kind, "A species of sparrow")
  tab.type(css("#edited-bird"), "fox sparrows")
  expect tab.value(kind) == "Unidentified bird"
    and tab.texts(notice) == [
      "3 sightings will change, counting every party's: 2 of Fox Sparrow and 1 of its subspecies.",
    ]
  tab.type(css("#edited-bird"), "Mallard")
  expect not tab.is_visible(kind) and tab.count(notice) == 0
  tab.press("enter")
  tab.click("Save sighting")
  expect totals(tab)[..2] == ["3", "10"] and newest_sighting(tab) == "Fox Sparrow Unconfirmed 3"
}

fn start_a_red_fox_sparrow(tab: BrowserTab) {
  tab.type("Bird", "Red Fox Sparrow")
  tab.click("Write in “Red Fox Sparrow”")
  tab.type(kind, "A subspecies of Fox Sparrow")
  tab.type("How many", "5")
}

fn correct_kind(tab: BrowserTab, what: Str) {
  tab.click("Edit 1 Fox Sparrow")
  tab.type(kind_in_dialog, what)
  tab.click("Save sighting")
}

test "a half-written subspecies follows its species to another group" {
  tab = open_with_wrong_kind()
  start_a_red_fox_sparrow(tab)
  correct_kind(tab, "A species of sparrow")
  expect tab.value(kind) == "Fox Sparrow"
  expect tab.texts(css("option")).count(it => it == "A subspecies of Fox Sparrow") == 1
  tab.click("Add sighting")
  expect totals(tab)[..2] == ["1", "12"] and newest_sighting(tab) == "Red Fox Sparrow Unconfirmed 5"
}

test "a half-written subspecies needs a new choice if its species stops being one, in any tab" {
  tab = open_with_wrong_kind()
  start_a_red_fox_sparrow(tab)
  if each(true, false) {
    correct_kind(tab, "A subspecies of Song Sparrow")
  } else {
    var book = count_with([[:dunes]])
    see(edit book, 1, 7, :subspecies(:listed(:song_sparrow), "Fox Sparrow"))
    tab.store(:unsent, "bird-count", json.encode(book), is_heard: false)
  }

  tab.click("Add sighting")
  expect totals(tab)[..2] == ["1", "7"] and tab.value(kind) == ""
}

test "a kind and a spelling are corrected in a count of 600 sightings, half of which are that bird" {
  set_time_limit(120s)
  smew = Bird.species(:write_in("Smew", :gull))
  var book = count_with(List.filled(12, [:dunes]))
  for i in 0..300 {
    ours = see(edit book, i % 6 + 1, i + 1, smew)
    expect book.join(ours, see(edit book, i % 6 + 7, 1, :unidentified(:gull)))
  }

  tab = open_count(book)
  expect totals(tab)[..2] == ["1", "45,150"]
  tab.click("Edit 1 Smew")
  tab.type(kind, "A species of duck")
  expect tab.texts(notice) == ["300 sightings will change, counting every party's."]
  tab.click("Save sighting")
  expect totals(tab)[..2] == ["2", "45,450"]

  tab.click("Edit 1 Smew")
  tab.type(css("#edited-bird"), "smews")
  tab.click("Save sighting")
  expect totals(tab)[..2] == ["2", "45,450"] and newest_sighting(tab) == "smews Unconfirmed 295"
}

const everywhere = "Correct the spelling everywhere"
const old_name = css("dialog .question p")

// The example, with a "Fox Sparow" that lacks an r, and a subspecies of it.
fn open_with_misspelling() -> BrowserTab {
  tab = open_step("Sightings")
  write_in(tab, "3", "Fox Sparow", "A species of sparrow")
  write_in(tab, "2", "Red Fox Sparrow", "A subspecies of Fox Sparow")
  expect totals(tab)[..2] == ["21", "1,511"]
  tab
}

fn retype_misspelling(tab: BrowserTab, name: Str) {
  tab.click("Edit 3 Fox Sparow")
  tab.type(css("#edited-bird"), name)
  tab.click("Write in “{name}”")
  tab.type(kind_in_dialog, "A species of sparrow")
}

test "a spelling that's corrected everywhere adds no species, and one Undo takes it back" {
  set_time_limit(120s)
  tab = open_with_misspelling()
  retype_misspelling(tab, "Fox Sparrow")
  expect tab.texts(old_name) == ["1 other sighting has the old name or is its subspecies."]
  expect not tab.is_checked(everywhere)
  tab.click(everywhere)
  tab.click("Save sighting")
  expect totals(tab)[..2] == ["21", "1,511"]
  corrected: List<Text> = [
    "19 Fox Sparrow Unconfirmed 3 3 0.18",
    "19 Red Fox Sparrow Unconfirmed Counts as Fox Sparrow 2 2 0.12",
  ]
  expect lines_for(tab, "Fox") == corrected and not tab.screen().contains("Sparow")
  expect not csv_lines(tab).any(line => line.contains("Sparow"))

  tab.click("Undo")
  expect lines_for(tab, "Fox") == [
    "19 Fox Sparow Unconfirmed 3 3 0.18",
    "19 Red Fox Sparrow Unconfirmed Counts as Fox Sparow 2 2 0.12",
  ]
  tab.click("Redo")
  tab.reload()
  expect lines_for(tab, "Fox") == corrected
}

test "a write-in's new name is for that sighting alone, unless she ticks everywhere" {
  tab = open_with_misspelling()
  retype_misspelling(tab, "Lincoln's Sparrow")
  tab.click("Save sighting")
  expect totals(tab)[..2] == ["22", "1,511"]
  expect lines_for(tab, "Fox") == ["19 Red Fox Sparrow Unconfirmed Counts as Fox Sparow 2 2 0.12"]
}

test "a write-in's own name in another spelling is for every sighting of it" {
  tab = open_step("Sightings")
  write_in(tab, "1", "smews", "A species of duck")
  tab.click("Marsh party")
  add_sighting(tab, "2", "smews")
  go_to(tab, "Flocks")
  tab.click("One flock: count 2")
  before = totals(tab)
  expect before[..2] == ["21", "1,508"]

  go_to(tab, "Sightings")
  tab.click("Edit 2 smews")
  tab.type(css("#edited-bird"), "Smew")

  // Enter picks the first bird on the list, which mustn't be the old spelling.
  if each(false, true) { tab.press("enter") }
  expect tab.texts(notice) == ["2 sightings will change, counting every party's."]
  expect not tab.is_visible(everywhere)
  tab.click("Save sighting")
  expect newest_sighting(tab) == "Smew Unconfirmed Shared 2" and totals(tab) == before
  expect lines_for(tab, "mew") == ["6 Smew Unconfirmed 3 −1 2 0.12"]
}

test "everywhere is only offered for a write-in's new name, and retyping takes its tick back" {
  tab = open_with_misspelling()
  retype_misspelling(tab, "Fox Sparrow")
  tab.click(everywhere)
  for name in ["Song Sparrow", "Red Fox Sparrow", "fox sparows", "Fox Sparow?"] {
    tab.type(css("#edited-bird"), name)
    expect not tab.is_visible(everywhere)
  }

  tab.type(css("#edited-bird"), "Fox Sparrow")
  expect not tab.is_checked(everywhere)
  tab.click("Cancel")

  // No other sighting has the first name, and the second is the checklist's.
  add_sighting(tab, "4", "Mallard")
  for sighting in ["2 Red Fox Sparrow", "4 Mallard"] {
    tab.click("Edit {sighting}")
    tab.type(css("#edited-bird"), "Smew")
    expect not tab.is_visible(everywhere)
    tab.click("Cancel")
  }
}

test "a new name and a new kind reach the others together, but not as a subspecies of the old name" {
  tab = open_with_misspelling()
  add_sighting(tab, "4", "Fox Sparow")
  retype_misspelling(tab, "Fox Sparrow")
  expect tab.texts(old_name) == ["2 other sightings have the old name or are its subspecies."]
  tab.type(kind, "A subspecies of Fox Sparow")
  tab.click(everywhere)
  tab.click("Save sighting")
  expect tab.value(kind) == "" and not tab.texts(css("option")).has("A subspecies of Fox Sparow")

  tab.type(kind, "A subspecies of Dark-eyed Junco")
  tab.click("Save sighting")
  expect totals(tab)[..2] == ["20", "1,515"]
    and lines_for(tab, "Fox") == [
      "18 Fox Sparrow Unconfirmed Counts as Dark-eyed Junco 7 7 0.42",
      "18 Red Fox Sparrow Unconfirmed Counts as Dark-eyed Junco 2 2 0.12",
    ]
}

fn start_a_sooty_fox_sparrow(tab: BrowserTab) {
  tab.type("Bird", "Sooty Fox Sparrow")
  tab.click("Write in “Sooty Fox Sparrow”")
  tab.type(kind, "A subspecies of Fox Sparow")
  tab.type("How many", "5")
}

test "a half-written subspecies follows its species to a new spelling" {
  tab = open_with_misspelling()
  start_a_sooty_fox_sparrow(tab)
  retype_misspelling(tab, "Fox Sparrow")
  tab.click(everywhere)
  tab.click("Save sighting")
  tab.click("Add sighting")
  expect totals(tab)[..2] == ["21", "1,516"]
}

test "a half-written subspecies needs a new choice if its species is renamed as a subspecies" {
  tab = open_with_misspelling()
  start_a_sooty_fox_sparrow(tab)
  retype_misspelling(tab, "Fox Sparrow")
  tab.type(kind_in_dialog, "A subspecies of Dark-eyed Junco")
  tab.click(everywhere)
  tab.click("Save sighting")
  expect totals(tab)[..2] == ["20", "1,511"]
  expect tab.value("Bird") == "Sooty Fox Sparrow" and tab.value(kind) == ""
  tab.click("Add sighting")
  expect totals(tab)[..2] == ["20", "1,511"] and tab.texts(problem) == [no_kind]
}

test "each sort of write-in takes each sort of new spelling, and nothing else changes" {
  set_time_limit(120s)
  book = count_of_sparrows(List.filled_by(16, i => SparrowReport {
    party: i % 3 + 1,
    count: i % 9 + 1,
    bird: i % 8,
    is_apart: false,
  }))

  seen = book.sightings[each(0, 2, 3, 4, 5)]
  was = seen.note.bird.title()
  name = respellings(was)[each(0..4)]
  tab = open_count(book)
  figures = (totals(tab), tab.texts(css("[role=tab]")))
  edit_sighting(tab, book, seen)
  its_kind = tab.texts(css("dialog select:has(option[disabled]) option:checked"))[0]
  tab.type(css("#edited-bird"), name)
  tab.press("enter")
  if tab.is_visible(everywhere) {
    tab.type(kind, its_kind)
    tab.click(everywhere)
  }

  tab.click("Save sighting")
  expect saved_text(tab) == json.encode(book).replace("\"{was}\"", "\"{name}\"")
  expect (totals(tab), tab.texts(css("[role=tab]"))) == figures
}

test "a new spelling, a move and a new number are foretold together, and take one Undo" {
  tab = open_step("Sightings")
  write_in(tab, "3", "Fox Sparow", "A species of sparrow")
  tab.click("Marsh party")
  add_sighting(tab, "4", "Fox Sparow")
  go_to(tab, "Flocks")
  tab.click("One flock: count 4")
  expect totals(tab)[..2] == ["21", "1,510"]

  go_to(tab, "Sightings")
  tab.click("Ridge party")
  retype_misspelling(tab, "Fox Sparrow")
  tab.click(everywhere)
  tab.type("Party", "Marsh party")
  tab.type(css("#edited-bird-count"), "5")
  expect tab.texts(old_name) == ["1 other sighting has the old name or is its subspecies."]
  expect tab.texts(notice) == ["2 sightings will change, counting every party's."]
  expect tab.texts(flock_warning) == [
    "A shared flock will be parted. The whole count has 1,510 birds now, and will have 1,515 after saving.",
  ]

  tab.click("Save sighting")
  expect totals(tab)[..2] == ["21", "1,515"]
  expect lines_for(tab, "Fox") == ["19 Fox Sparrow Unconfirmed 9 9 0.55"]
  tab.click("Undo")
  expect totals(tab)[1] == "1,510"
  expect lines_for(tab, "Fox") == ["19 Fox Sparow Unconfirmed 7 −3 4 0.24"]
}

fn retype_smews() -> BrowserTab {
  tab = open_step("Sightings")
  write_in(tab, "1", "smews", "A species of duck")
  tab.click("Marsh party")
  add_sighting(tab, "2", "smews")
  tab.click("Edit 2 smews")
  tab.type(css("#edited-bird"), "Smew")
  expect tab.texts(notice) == ["2 sightings will change, counting every party's."]
  tab
}

test "a new spelling also reaches a sighting that another tab adds while the dialog is open" {
  tab = retype_smews()
  other = open_step("Sightings")
  other.click("Village party")
  add_sighting(other, "4", "smews")
  expect tab.texts(notice) == ["3 sightings will change, counting every party's."]
  tab.click("Save sighting")
  expect totals(tab)[..2] == ["21", "1,513"]
  expect lines_for(tab, "mew") == ["6 Smew Unconfirmed 7 7 0.42"]
}

test "a save that the tab missed only holds up a new spelling if more sightings would change" {
  tab = retype_smews()
  var book = json.decode<Notebook>(saved_text(tab))
  first = copy book.sightings[book.sightings.size - 2]
  is_added = each(true, false)
  if is_added {
    see(edit book, Int(first.party), 4, first.note.bird)
  } else {
    book.describe(first.id, Details { marks: "A white crest" })
  }

  tab.store(:unsent, "bird-count", json.encode(book), is_heard: false)
  tab.click("Save sighting")
  if is_added {
    expect tab.has_text(not_saved, "Check it, and save again.")
    expect tab.texts(notice) == ["3 sightings will change, counting every party's."]
    tab.click("Save sighting")
  }

  expect tab.count(css("dialog")) == 0 and not saved_text(tab).contains("smews")
}
