import ./birds { form, listed }
import ./helpers { PartyNumber, count_with, see }
import ./sightings { Count, Note, SightingId }

// Has a different party report each of these, joins them all, and says what's counted.
fn counted_when_joined(reports: [(Count, Bird)]) -> List<Text> {
  var book = count_with([[:dunes], [:long_beach], [:lighthouse]])
  for i, (count, bird) in reports {
    id = see(edit book, i + 1, count, bird)
    if i > 0 { expect book.join(book.sightings[0].id, id) }
  }

  count_once(book.sightings).map(tally => "{tally.counted} {tally.seen.note.bird.title()}")
}

test "a flock that three parties saw counts once, at its highest count" {
  dunlin = listed(:dunlin)
  expect counted_when_joined([(40, dunlin), (50, dunlin), (50, dunlin)])
    == ["50 Dunlin", "0 Dunlin", "0 Dunlin"]
}

test "the birds that nobody identified stay unidentified" {
  (gull, herring) = (Bird.unidentified(:gull), listed(:herring_gull))
  expect counted_when_joined([(40, gull), (35, herring)])
    == ["35 Herring Gull", "5 Unidentified gull"]
  expect counted_when_joined([(30, gull), (35, herring)])
    == ["35 Herring Gull", "0 Unidentified gull"]
}

test "each name gets its birds before any vaguer one" {
  expect counted_when_joined([
    (9, :unidentified(:bird)), (7, :unidentified(:duck)), (4, :unidentified(:scaup)),
  ]) == ["4 Unidentified scaup", "3 Unidentified duck", "2 Unidentified bird"]
  expect counted_when_joined([(80, listed(:brant)), (1, form(:black_brant))])
    == ["1 Brant (Black)", "79 Brant"]
}

// Each report is a party, a number and a name.
fn members_from(reports: [(Int, Count, Bird)]) -> List<Sighting> {
  var members = List<Sighting>()
  for i, (party, count, bird) in reports {
    members.push(Sighting {
      id: SightingId(i),
      party: PartyId(party),
      flock: FlockId(0),
      note: Note { bird, count },
    })
  }

  members
}

// What each report's name gets on its own line.
fn line_totals_of(reports: [(Int, Count, Bird)]) -> List<Int> {
  tallies = count_once(members_from(reports))
  reports.map(
    ((_, _, bird)) => tallies
      .filter(tally => tally.seen.note.bird == bird)
      .sum(tally => tally.counted)
  )
}

test "a mixed flock's species are added up before its unidentified birds get any" {
  expect line_totals_of([
    (1, 110, :unidentified(:duck)), (2, 70, :unidentified(:scaup)), (2, 20, listed(:mallard)),
    (3, 50, listed(:greater_scaup)), (3, 30, listed(:lesser_scaup)),
  ]) == [10, 0, 20, 50, 30]
  expect line_totals_of([
    (1, 20, listed(:dark_eyed_junco)), (2, 15, form(:slate_junco)), (2, 1, form(:oregon_junco)),
  ]) == [4, 15, 1]
}

test "a party's own sightings in a flock are different birds" {
  (dunlin, herring) = (listed(:dunlin), listed(:herring_gull))
  expect line_totals_of([(1, 40, dunlin), (1, 60, dunlin), (2, 70, dunlin)]) == [100, 100, 100]
  expect line_totals_of([
    (1, 30, herring),
    (1, 50, :unidentified(:gull)),
    (2, 60, herring),
    (3, 10, listed(:ring_billed_gull)),
  ]) == [60, 10, 60, 10]
}

// The model has the names as a tree. Each row gives the position of the name just above it.
const tree: List<(Bird, Int?)> = [
  (:unidentified(:bird), none), (:unidentified(:duck), 0), (:unidentified(:scaup), 1),
  (listed(:greater_scaup), 2), (listed(:lesser_scaup), 2), (listed(:green_winged_teal), 1),
  (form(:american_teal), 5), (form(:eurasian_teal), 5), (listed(:blue_jay), 0),
]

type Branch = Int where 0 <= it < 9
data TreeReport { party: PartyNumber, name: Branch, count: Count }

fn names_below(name: Int) -> List<Int> {
  List.filled_by(tree.size, i => i).filter(i => tree[i].1 == name)
}

fn saw(party: Int, name: Int, reports: [TreeReport]) -> Int {
  reports
      .filter(report => report.party == party and report.name == name)
      .sum(report => report.count)
    + names_below(name).sum(below => saw(party, below, reports))
}

fn given_to(name: Int, reports: [TreeReport]) -> Int {
  most = [1, 2, 3].map(party => saw(party, name, reports)).max() else 0
  max(most, given_below(name, reports))
}

fn given_below(name: Int, reports: [TreeReport]) -> Int {
  names_below(name).sum(below => given_to(below, reports))
}

test "any flock comes to what the rule says, worked from the most exact names outward" (
  reports: List<TreeReport>,
) {
  expect line_totals_of(
    reports.map(report => (Int(report.party), report.count, tree[report.name].0))
  ) == reports.map(report => given_to(report.name, reports) - given_below(report.name, reports))
}
