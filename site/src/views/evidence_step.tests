import test_tabs { css, open_tab }
import ./helpers { go_to, open_step, totals }

with test_tabs

const standings = css(".evidence .badge")

test "a description takes the mark off a sighting, and changes no total" {
  tab = open_step("Evidence")
  expect tab.texts(css(".evidence h3"))
    == ["1 Dark-eyed Junco (Oregon)", "420 American Robin", "1 Snowy Owl"]
  tab.type("How they were counted", "   ")
  expect tab.texts(standings) == ["Unconfirmed", "Unconfirmed", "Described"]
  tab.type("How they were counted", "In tens, leaving the roost.")
  expect tab.texts(standings) == ["Unconfirmed", "Described", "Described"]
  expect tab.texts(css("[aria-selected=true] .badge")) == ["1"]

  tab.reload()
  go_to(tab, "Return")
  expect tab.texts(css(".species tr", showing: "Robin")) == ["15 American Robin 420 420 25.45"]
  expect totals(tab)[..2] == ["20", "1,506"]
}

test "a dash or a question mark in the box confirms nothing" {
  tab = open_step("Evidence")
  tab.type(css(".evidence:first-child textarea"), each("-", "?", "…", "\u{200e}"))
  expect tab.texts(standings) == ["Unconfirmed", "Unconfirmed", "Described"]
}

test "another date changes what's unusual, and loses no description" {
  tab = open_tab("/")
  tab.type("Date", "2027-07-04")
  go_to(tab, "Evidence")
  expect tab.texts(css(".evidence[aria-label='14 Bufflehead'] h4")) == ["Rare here in summer"]
  expect tab.texts(standings).count(badge => badge == "Described") == 1
}

test "a count with nothing unusual says so" {
  tab = open_tab("/")
  tab.click("start your own")
  go_to(tab, "Evidence")
  expect tab.is_visible("Nothing out of the ordinary")
}

test "a description and its photo reach the return, and each sighting's is undone by itself" {
  tab = open_step("Evidence")
  tab.type("How they were counted", "In tens.")
  tab.click(css(".evidence:nth-child(2) input"))
  tab.type(css(".evidence:first-child textarea"), "A black hood.")
  tab.click("Undo")
  go_to(tab, "Return")
  accounts = tab.texts(css(".accounts li"))
  expect accounts[0].ends_with("Hemlock Woods.")
  expect accounts[1].ends_with("Old Orchard. There's a photo or a recording. In tens.")
}

const junco = css(".evidence:first-child textarea")
const juncos_photo = css(".evidence:first-child input")

test "Undo brings back a finished description that was overwritten on a later visit" {
  tab = open_step("Evidence")
  words = "Black hood"
  for size in 1..=words.size { tab.type(junco, words[..size]) }
  go_to(tab, "Return")
  go_to(tab, "Evidence")
  tab.type(junco, "In tens")
  for (button, left) in [("Undo", words), ("Undo", ""), ("Redo", words), ("Redo", "In tens")] {
    tab.click(button)
    expect tab.value(junco) == left
  }

  tab.click(juncos_photo)
  tab.click("Undo")
  expect not tab.is_checked(juncos_photo) and tab.value(junco) == "In tens"
}
