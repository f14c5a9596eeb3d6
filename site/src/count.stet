// The count that's open, and what follows from it. Every change is saved, and can be undone.
import storage
import extra/undo
import ./example
import ./rules/evidence { unusual_among }
import ./rules/field_return { compile }
import ./rules/flocks { shared_flocks }
import ./rules/notebook { Notebook }
import ./rules/parties { Party, PartyId }
import ./rules/suggestions { suggest }

const party_colors = 8

var history = undo.History<Notebook>.new(max_steps: 100)
var last_field: Text? = none

// Undo would erase another tab's work, so it starts afresh when one saves.
live saved = storage.slot(
  "bird-count",
  example.winter_count(),
  area: :unsent,
  on.outside_change: forget_history(),
)

pub live book = @saved.value
pub live is_unreadable = @saved.is_unreadable
pub live season = @book.season()
pub live sheet = compile(@book)
pub live suggestions = suggest(@book)
pub live shared = shared_flocks(@book)
pub live unusual = unusual_among(@book.sightings, @season)
pub live unconfirmed = @sheet.lines.sum(line => line.unconfirmed)
pub live can_undo = @history.can_undo()
pub live can_redo = @history.can_redo()

// A tab that was frozen may have missed another's saves, so call this before deciding on a change.
pub fn catch_up() { @saved.read_again() }

// A run of changes that name the same `field` is undone as one, until `end_run` is called.
pub fn change<R: Owned>(make_change: pure fn(edit Notebook) -> R, field: Text? = none) -> R {
  catch_up()
  before = copy @book
  outcome = @saved.change(make_change)
  if @book != before {
    if field is none or field != @last_field { @history.record(before) }
    @last_field = field
  }

  outcome
}

pub fn end_run() { @last_field = none }

pub fn open(book: Notebook) {
  stamp = new_stamp()
  change(it => it = book.in_place_of(it, stamp))
}

pub fn add_party(party: Party) {
  stamped = Party { ..party, stamp: new_stamp() }
  _ = change(book => book.add_party(stamped))
}

fn new_stamp() -> Int { Random.below(1 << 48) }

pub fn step_back() {
  catch_up()
  var earlier = copy @book
  if @history.undo(edit earlier) { @saved.set(earlier) }
  @last_field = none
}

pub fn step_forward() {
  catch_up()
  var later = copy @book
  if @history.redo(edit later) { @saved.set(later) }
  @last_field = none
}

fn forget_history() {
  @history.clear()
  @last_field = none
}

// Which of style.css's party colors a party has. One that isn't saved yet gets the next.
pub fn color_of(id: PartyId) -> Int {
  (@book.parties.find_where(party => party.id == id) else @book.parties.size) % party_colors
}
