import ./helpers {
  PartyNumber, SparrowReport, SparrowReports, count_of_sparrows, flocks_differ, sparrows,
}
import ./write_ins { as_kind_of }

// A write-in becomes a duck under its own name or a new one, or else the sighting is reported anew.
type SparrowEdit = report(SparrowReport) | make_duck(is_renamed: Bool, party: PartyNumber)

test "without a warning, the birds only change by the number of a sighting that's on its own" (
  reports: SparrowReports,
  change: SparrowEdit,
  asks_everywhere: Bool,
) {
  before = count_of_sparrows(reports)
  for was in before.sightings {
    (party, note) = match change {
      :report(it) => (PartyId(it.party), Note { bird: sparrows[it.bird], count: it.count })
      :make_duck(is_renamed, number) => {
        name: Text = if is_renamed { "Smew" } else { was.note.bird.title() }
        (PartyId(number), Note { ..was.note, bird: as_kind_of(name, :unidentified(:duck)) })
      }
    }

    warning = warning_for(before, was, party, note, asks_everywhere)
    var book = copy before
    expect book.correct(was, party, note, asks_everywhere: asks_everywhere)
    expect (warning is not none) == flocks_differ(before, book)
    rise = if before.members(was.flock).size == 1 { note.count - was.note.count } else { 0 }
    expect compile(book).birds == (warning?.birds_after else (compile(before).birds + rise))
  }
}
