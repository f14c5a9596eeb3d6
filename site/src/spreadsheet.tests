// Works on a count at random beside a plain model, and reads the CSV file back.
import json
import messages
import ./rules/birds { Bird, form, listed }
import ./rules/correction { Correction }
import ./rules/helpers { PartyNumber, count_with }
import ./rules/parties { PartyId }
import ./rules/sightings { Details, Note, SightingId }

with Intl = messages.English {}

// The model knows a name as the kinds that it might be, with one letter for each. The capitals are
// species that nobody here names. `usual` is the most that one sighting holds in winter.
table Name | title: Str                 | kinds: Str  | species: Str | usual: Int {
  mallard  | "Mallard"                  | "m"         | "m"          | 200
  scaup    | "Unidentified scaup"       | "S"         | "S"          | 400
  as_duck  | "Ivory Gull"               | "e"         | "e"          | 0
  duck     | "Unidentified duck"        | "mSeD"      | "mSeD"       | 400
  herring  | "Herring Gull"             | "h"         | "h"          | 500
  iceland  | "Iceland Gull"             | "kt"        | "i"          | 3
  kumliens | "Iceland Gull (Kumlien's)" | "k"         | "i"          | 3
  thayers  | "Iceland Gull (Thayer's)"  | "t"         | "i"          | 0
  ivory    | "Ivory Gull"               | "v"         | "v"          | 0
  gull     | "Unidentified gull"        | "hktvG"     | "hivG"       | 500
  bird     | "Unidentified bird"        | "mSeDhktvG" | "mSeDhivG"   | 1000
}

table bird_of(name: Name) -> Bird {
  :mallard  => listed(:mallard)
  :scaup    => :unidentified(:scaup)
  :as_duck  => :species(:write_in("Ivory Gull", :duck))
  :duck     => :unidentified(:duck)
  :herring  => listed(:herring_gull)
  :iceland  => listed(:iceland_gull)
  :kumliens => form(:kumliens_gull)
  :thayers  => form(:thayers_gull)
  :ivory    => :species(:write_in("Ivory Gull", :gull))
  :gull     => :unidentified(:gull)
  :bird     => :unidentified(:bird)
}

type Birds = Int where 1 <= it <= 600
type Pick = Int where 0 <= it < 8
data Written { party: PartyNumber, name: Name, count: Birds }

type Edit =
  | add(Written)
  | correct(Pick, Name, Birds, move_to: PartyNumber?)
  | change_kind(Pick, move_to: PartyNumber?)
  | move(Pick, PartyNumber)
  | describe(Pick)
  | remove(Pick)
  | join(Pick, Pick)
  | split(Pick)

data Entry {
  id: SightingId,
  party: Int,
  name: Name,
  count: Int,
  flock: Int,
  is_described: Bool = false,
}

fn can_share(a: Entry, b: Entry) -> Bool {
  a.party != b.party
    and (a.name.kinds.contains(b.name.kinds) or b.name.kinds.contains(a.name.kinds))
}

fn is_unconfirmed(entry: Entry) -> Bool {
  entry.count > entry.name.usual and not entry.is_described
}

// A name that's already in the count is the bird that has it.
fn name_beside(name: Name, others: [Entry]) -> Name {
  others.first_where(other => other.name.title == name.title)?.name else name
}

fn change_all(edit model: List<Entry>, from: Name, to: Name) {
  for edit entry in model {
    if entry.name == from { entry.name = to }
  }
}

// A sighting is on its own unless another party has one in its flock whose name agrees with it.
fn part_flocks(edit model: List<Entry>, fresh: Int) {
  for i in 0..model.size {
    if not model.any(mate => mate.flock == model[i].flock and can_share(mate, model[i])) {
      model[i].flock = -(fresh * 1000 + i + 1)
    }
  }
}

// Makes the edit in both. `fresh` is a flock that the model hasn't used.
fn apply(change: Edit, edit book: Notebook, edit model: List<Entry>, fresh: Int) {
  if change is :add(Written { party, name, count }) {
    id = book.add_sighting(PartyId(party), Note { bird: bird_of(name), count })
      else panic("the party is there")
    model.push(Entry { id, party, name: name_beside(name, model), count, flock: fresh })
  }

  size = model.size
  if size == 0 { return }
  match change {
    :add(_) => {}
    :correct(pick, name, count, move_to) => {
      before = copy model[pick % size]
      if name != before.name and name.title == before.name.title {
        change_all(edit model, before.name, name)
      }

      others = model.filter(other => other.id != before.id)
      now = Entry {
        ..model[pick % size],
        party: move_to else before.party,
        name: name_beside(name, others),
        count,
        is_described: false,
      }

      was = book.sighting(now.id) else panic("the model has the same sightings")
      expect book.correct(Correction {
        was,
        party: PartyId(now.party),
        note: Note { bird: bird_of(name), count },
      })

      model[pick % size] = now
    }
    :change_kind(pick, move_to) => {
      written = model.filter(entry => entry.name is :ivory | :as_duck)
      if written.is_empty() { return }
      entry = written[pick % written.size]
      name = if entry.name == :ivory { Name.as_duck } else { Name.ivory }
      was = book.sighting(entry.id) else panic("the model has the same sightings")
      party = move_to else entry.party
      expect book.correct(Correction {
        was,
        party: PartyId(party),
        note: Note { ..was.note, bird: bird_of(name) },
      })

      change_all(edit model, entry.name, name)
      for edit other in model {
        if other.id == entry.id { other.party = party }
      }
    }
    :move(pick, party) => {
      was = book.sighting(model[pick % size].id) else panic("the model has the same sightings")
      expect book.correct(Correction { was, party: PartyId(party), note: was.note })
      model[pick % size].party = party
    }
    :describe(pick) => {
      book.describe(model[pick % size].id, Details {
        marks: "Seen, \"well\".",
        how_counted: "In tens.",
      })

      model[pick % size].is_described = true
    }
    :remove(pick) => book.remove_sighting(model.remove(pick % size).id)
    :join(first, second) => {
      (a, b) = (copy model[first % size], copy model[second % size])
      is_allowed = a.flock != b.flock and can_share(a, b)
      expect book.join(a.id, b.id) == is_allowed
      for edit entry in model {
        if is_allowed and entry.flock == b.flock { entry.flock = a.flock }
      }
    }
    :split(pick) => {
      book.leave_flock(model[pick % size].id)
      model[pick % size].flock = fresh
    }
  }

  part_flocks(edit model, fresh)
  expect book.sightings.map(seen => Int(seen.party)) == model.map(entry => entry.party)
  expect book.sightings.map(seen => book.members(seen.flock)[0].id)
    == model.map(entry => model.filter(mate => mate.flock == entry.flock)[0].id)
}

// The species that need a bird of their own: those that no other name in the count lies within.
fn species_in(entries: [Entry]) -> Set<Text> {
  all = entries.map(entry => "{entry.name.species}")
  Set.of(all.filter(wide => not all.any(narrow => narrow != wide and wide.contains(narrow))))
}

// The birds that a flock has under a name: the most that one party saw, or what the names just
// under it have, if that's more.
fn birds_under(name: Name, flock: [Entry]) -> Int {
  within = flock.filter(entry => name.kinds.contains(entry.name.kinds))
  seen =
    [1, 2, 3].map(party => within.filter(entry => entry.party == party).sum(entry => entry.count))
  max(seen.max() else 0, birds_below(name, within))
}

fn birds_below(name: Name, flock: [Entry]) -> Int {
  Name.all
    .filter(below => is_narrower(below, name))
    .filter(
      below => not Name.all.any(
        between => is_narrower(below, between) and is_narrower(between, name)
      )
    )
    .sum(below => birds_under(below, flock))
}

fn is_narrower(name: Name, than: Name) -> Bool { name != than and than.kinds.contains(name.kinds) }

fn total_for(name: Name, model: [Entry]) -> Int {
  var total = 0
  for _, flock in model.group_by(entry => entry.flock) {
    total += birds_under(name, flock) - birds_below(name, flock)
  }

  total
}

// A row's first seven cells. Each of the three parties was out for four hours.
fn row_for(name: Name, number: Int?, model: [Entry]) -> List<Text> {
  own = model.filter(entry => entry.name == name)
  (reported, total, marked) =
    (own.sum(entry => entry.count), total_for(name, model), own.count(is_unconfirmed))
  mark = if marked == 0 {
    ""
  } else if marked == own.size {
    "Unconfirmed"
  } else {
    "Unconfirmed: {marked} of {own.size} sightings"
  }

  [
    name.title,
    number.map(it => "{it}") else "",
    "{reported}",
    "{reported - total}",
    "{total}",
    (F64(total) / 12.0).to_fixed(2),
    mark,
  ]
}

fn rows_under(heading: Str, file: [List<Text>]) -> List<List<Text>> {
  start = file.find_where(row => row[0] == heading) else panic("the file has each table")
  rest = file[start + 1..]
  copy rest[..rest.find_where(row => row[0].is_empty()) else rest.size]
}

test "after any edits, the CSV file says what a plain model does" (
  first: List<Written>,
  edits: List<Edit>,
) {
  var book = count_with([[:dunes], [:dunes], [:dunes]]), model = List<Entry>()

  // Random joins are mostly refused, so each sighting is first offered to those before it.
  var script = first.map(written => Edit.add(written))
  for later in 1..min(first.size, 8) {
    for earlier in 0..later { script.push(:join(later, earlier)) }
  }

  for step, change in script + edits { apply(change, edit book, edit model, step) }

  species = species_in(model)
  var numbered = List<Text>(), expected = List<List<Text>>()
  for name in Name.all {
    if not model.any(entry => entry.name == name) { continue }
    if species.has(name.species) and not numbered.has(name.species) { numbered.push(name.species) }
    expected.push(row_for(name, numbered.find(name.species).map(at => at + 1), model))
  }

  file = csv.rows(return_as_csv(book), ',')
  expect file[2] == ["Species", "{species.size}"]
  expect file[3] == ["Birds", "{Name.all.sum(name => total_for(name, model))}"]
  expect rows_under("Bird", file).map(row => row[..7].join("|"))
    == expected.map(row => row.join("|"))
  expect rows_under("Unusual sighting", file).map(row => "{row[0]}|{row[1]}|{row[3]}|{row[5]}")
    == model.filter(entry => entry.count > entry.name.usual).map(account_of)
  expect_flocks(rows_under("Flock", file), model)

  accepted = model.filter(entry => entry.name.usual > 0 or entry.is_described)
  expect species_without_doubt(book).size == species_in(accepted).size <= species.size
  expect file.has(["Species without unconfirmed rarities", "{species_in(accepted).size}"])
  expect json.try_decode<Notebook>(json.encode(book)) == book
}

// The flocks may come in any order, but are numbered from 1 with each one's rows together.
fn expect_flocks(rows: [List<Text>], model: [Entry]) {
  expected = model
    .group_by(entry => entry.flock)
    .values()
    .filter(flock => flock.size > 1)
    .map(
      flock => flock.map(
        entry => "Party {entry.party}|{entry.name.title}|{entry.count}|{birds_under(:bird, flock)}"
      )
    )

  var flocks = List<List<Text>>()
  for row in rows {
    if row[0] != "{flocks.size}" { flocks.push([]) }
    expect row[0] == "{flocks.size}"
    flocks[flocks.size - 1].push(row[1..].join("|"))
  }

  expect flocks.sorted() == expected.sorted()
}

fn account_of(entry: Entry) -> Text {
  words = if entry.name.usual == 0 { "Seen, \"well\"." } else { "In tens." }
  status = if entry.is_described { "described|{words}" } else { "unconfirmed|" }
  "{entry.count} {entry.name.title}|Party {entry.party}|{status}"
}
