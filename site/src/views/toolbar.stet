// What can be done with the count as a whole.
import icons { Icon }
import locale
import time
import widgets/dialog
import widgets/menus
import ../count
import ../example
import ../rules/notebook { Notebook }
import ../steps

pub view Toolbar() {
  <div class="row toolbar">
    <button
      class="ghost icon"
      aria-label="Undo"
      data-tip="Undo"
      disabled={not count.can_undo}
      on.click={count.step_back()}
    >
      <Icon name={icons.undo_2}/>
    </button>
    <button
      class="ghost icon"
      aria-label="Redo"
      data-tip="Redo"
      disabled={not count.can_redo}
      on.click={count.step_forward()}
    >
      <Icon name={icons.redo_2}/>
    </button>
    <menus.Menu class="ghost">
      view label() { "New" <Icon name={icons.chevron_down}/> }
      <menus.MenuItem on.click={start_blank()}>"Blank count"</menus.MenuItem>
      <menus.MenuItem on.click={replace_count(example.winter_count())}>
        "Example count"
      </menus.MenuItem>
    </menus.Menu>
  </div>
}

pub view Notices() {
  if count.is_unreadable {
    <p class="notice screen-only" role="alert">
      "The count that was saved in this browser couldn't be read."
    </p>
  }
  if count.book.is_example {
    <p class="notice screen-only">
      "This is an example count. Try anything you like, or "
      <button class="link" on.click={start_blank()}>"start your own"</button>
      "."
    </p>
  }
}

fn start_blank() {
  now = Clock.now()
  replace_count(Notebook(locale.local_date(now) else time.date(now)))
}

action replace_count(book: Notebook) {
  skip if running

  has_work = not count.book.parties.is_empty() and count.book != example.winter_count()
  detail = "Undo can bring it back until you close or reload this page."
  if has_work
      and not await dialog.confirm(
        "Replace the count that's open?",
        detail: detail,
        accept: "Replace",
        is_destructive: true,
      ) {
    return
  }

  count.open(book)
  steps.go_to(:parties)
}
