import json
import test_tabs { BrowserTab, css, open_tab }
import ../rules/birds { Bird }
import ../rules/helpers as rule_helpers { at, count_with, see }
import ../rules/notebook { Notebook }
import ../rules/sightings { Count, Sighting }

// The species, the birds, the effort and the birds per hour.
pub fn totals(tab: BrowserTab) -> List<Text> { tab.texts(css(".masthead dd")) }

pub fn open_step(title: Str) -> BrowserTab {
  tab = open_tab("/")
  go_to(tab, title)
  tab
}

pub fn go_to(tab: BrowserTab, title: Str) { tab.click(css("[role=tab]", showing: title)) }

pub fn add_sighting(tab: BrowserTab, count: Str, bird: Str) {
  tab.type("Bird", bird)
  tab.type("How many", count)
  tab.click("Add sighting")
}

pub fn newest_sighting(tab: BrowserTab) -> Text { tab.texts(css(".sightings tbody tr"))[0] }

// Opens the sightings of this count.
pub fn open_count(book: Notebook) -> BrowserTab {
  tab = open_step("Sightings")
  tab.store(:unsent, "bird-count", json.encode(book))
  tab
}

// Three parties stop at Town Wharf. Each report is a party, a number and a name, with any minutes
// past ten that it was seen there.
pub fn at_the_wharf(reports: [(Int, Count, Bird, Int?)]) -> Notebook {
  var book = count_with(List.filled(3, [:town_wharf]))
  for (party, count, bird, minute) in reports {
    see(edit book, party, count, bird, minute.map(it => at(10 + it / 60, it % 60)), :town_wharf)
  }

  book
}

pub fn open_flocks(book: Notebook) -> BrowserTab {
  tab = open_count(book)
  go_to(tab, "Flocks")
  tab
}

// The buttons of all the cards.
pub fn answers(tab: BrowserTab) -> List<Text> { tab.texts(css(".suggestion button")) }

// Why a form didn't add or save what was entered.
pub const problem = css("form [role=alert]")
pub const not_saved = css("dialog [role=alert]")
pub const no_kind = "Say what it is, in the menu under its name."

pub const flock_warning = css("dialog .flock-warning")

pub const kind = "It isn't on the checklist. What is it?"
pub const full_name = "It's the bird's full name"

pub fn write_in(tab: BrowserTab, count: Str, name: Str, what: Str) {
  tab.type("Bird", name)
  tab.click("Write in “{name}”")
  if tab.is_visible(full_name) { tab.click(full_name) }
  tab.type(kind, what)
  tab.type("How many", count)
  tab.click("Add sighting")
}

pub fn lines_for(tab: BrowserTab, name: Str) -> List<Text> {
  go_to(tab, "Return")
  tab.texts(css(".species tbody tr")).filter(line => line.contains(name))
}

pub fn open_text(tab: BrowserTab, text: Str) {
  tab.add_file("count.json", "application/json", text.bytes)
  tab.type(css("input[type=file]"), "count.json")
}

pub fn csv_lines(tab: BrowserTab) -> List<Text> {
  go_to(tab, "Return")
  tab.click("Download CSV")
  tab.downloads()[0].text().lines().map(line => "{line}")
}

pub fn saved_text(tab: BrowserTab) -> Text {
  tab.stored(:unsent, "bird-count") else panic("a count was saved")
}

// Opens the dialog for one sighting of this count, though others may have its name and number.
pub fn edit_sighting(tab: BrowserTab, book: Notebook, seen: Sighting) {
  tab.click(book.party_of(seen).name)
  newer = book.sightings.count(other => other.party == seen.party and Int(other.id) > Int(seen.id))
  tab.click(css(".sightings tbody tr:nth-child({newer + 1}) [data-tip=Edit]"))
}
