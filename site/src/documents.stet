// Starting a count, and carrying one to or from a file.
import browser
import json { Json }
import locale
import time
import widgets/dialog
import widgets/toasts
import ./count
import ./example
import ./rules/notebook { Notebook }
import ./steps

pub action start_blank() {
  skip if running

  now = Clock.now()
  await replace_count(Notebook(locale.local_date(now) else time.date(now)))
}

pub action start_example() {
  skip if running

  await replace_count(example.winter_count())
}

pub fn save_file() {
  text = json.encode(count.book.without_stamps())
  Files.download(File([text], "bird-count-{count.book.date}.json"))
}

// A Notebook reads a missing list as an empty one, so any file with a date would pass for a count.
data RequiredLists is Json { parties: List<Unread>, sightings: List<Unread> }
data Unread {}

pub action open_file(file: File) {
  skip if running

  if await Files.read_text(file) is some(text)
      and json.try_decode<RequiredLists>(text) is not none
      and json.try_decode<Notebook>(text) is some(book)
      and book.has_ids_to_spare() {
    await replace_count(book)
  } else {
    toasts.show("That file isn't a count that this page can read.", kind: :error)
  }
}

fn replace_count(book: Notebook) {
  count.catch_up()
  has_work =
    not count.book.parties.is_empty() and count.book.without_stamps() != example.winter_count()
  if has_work and not await agrees_to_replace() { return }
  count.open(book)
  steps.go_to(:parties)
}

fn agrees_to_replace() -> Bool {
  detail = "Undo can bring it back until you close or reload this page."
  await dialog.confirm(
    "Replace the count that's open?",
    detail: detail,
    accept: "Replace",
    is_destructive: true,
  )
}
