import test_tabs { open_tab }
import ./rules/helpers as rule_helpers { see }
import ./views/helpers { lines_for, open_step, open_text, totals }

with test_tabs

test "a saved file opens in another browser, with its decisions" {
  tab = open_step("Flocks")
  tab.click("One flock: count 210")
  tab.click("Different birds: count 55")
  tab.click("Save to a file")

  other = open_tab("/", browser: "laptop")
  open_text(other, tab.downloads()[0].text())
  expect totals(other)[1] == "1,326" and other.is_visible("Flocks 1")
}

test "a count with two birds of one name has one species of it, from a file or from the browser" {
  saved = json.encode(example.winter_count())
    .replace(`{"listed":"bufflehead"}`, `{"write_in":["Mallard","duck"]}`)
  tab = open_tab("/")
  if each(true, false) { open_text(tab, saved) } else { tab.store(:unsent, "bird-count", saved) }
  expect totals(tab)[..2] == ["19", "1,506"]
}

test "a saved write-in that's a checklist name with a plural before its brackets joins that line" {
  var book = example.winter_count()
  see(edit book, Int(book.parties[2].id), 22, :subspecies(:listed(:dark_eyed_junco), "PLURAL"))
  tab = open_step("Sightings")
  tab.store(
    :unsent,
    "bird-count",
    json.encode(book).replace("PLURAL", "Dark-eyed Juncos (Slate-colored)"),
  )
  expect lines_for(tab, "Slate")
    == ["18 Dark-eyed Junco (Slate-colored) Counts as Dark-eyed Junco 44 44 2.67"]
}

test "a file that's damaged, or that breaks a rule, is refused" {
  saved = json.encode(example.winter_count())
  tab = open_tab("/")
  open_text(
    tab,
    each(
      "{saved.first_bytes(200)}",
      saved.replace(`"count":46`, `"count":-46`),
      saved.replace(`"party":1,`, `"party":2,`),
      saved.replace(`"flock":3,`, `"flock":2,`),
      saved.replace(`"next_id":33`, `"next_id":9223372036854775807`),
    ),
  )
  expect tab.is_visible("That file isn't a count that this page can read.")
  expect tab.is_disabled("Undo")
}

test "a file that has a date but isn't a count is refused, and a blank count opens" {
  tab = open_tab("/")
  open_text(tab, `{"date":"2027-01-02","total":12}`)
  expect totals(tab)[..2] == ["20", "1,506"]
  expect tab.is_visible("That file isn't a count that this page can read.")

  other = open_tab("/", browser: "laptop")
  other.click("start your own")
  other.click("Save to a file")
  open_text(tab, other.downloads()[0].text())
  expect totals(tab) == ["0", "0", "0 h", "–"]
}

test "a file opens exactly when it has a date, a list of parties and a list of sightings" {
  date = each(`"date":"2027-01-02",`, "")
  (parties, sightings) = (each("[]", "", "null", "12"), each("[]", "", "null", "\{}"))
  var members: Text = date
  for (name, value) in [("parties", parties), ("sightings", sightings)] {
    if value != "" { members += "\"{name}\":{value}," }
  }

  tab = open_tab("/")
  open_text(tab, "\{{members}\"leader\":\"Ines\"}")
  is_count = date != "" and parties == "[]" and sightings == "[]"
  expect totals(tab)[1] == if is_count { "0" } else { "1,506" }
  expect tab.is_visible("That file isn't a count that this page can read.") == not is_count
}
