import ./helpers {
  PartyNumber, SparrowReport, SparrowReports, count_of_sparrows, flocks_differ, sparrows,
}
import ./parties { PartyId }
import ./sightings { Details, Note }
import ./write_ins { as_kind_of }

// A write-in becomes a duck under its own name or a new one, or else the sighting is reported anew.
type SparrowEdit = report(SparrowReport) | make_duck(is_renamed: Bool, party: PartyNumber)

fn correction_for(was: Sighting, change: SparrowEdit, asks_everywhere: Bool) -> Correction {
  (party, note) = match change {
    :report(it) => (PartyId(it.party), Note { bird: sparrows[it.bird], count: it.count })
    :make_duck(is_renamed, number) => {
      name: Text = if is_renamed { "Smew" } else { was.note.bird.title() }
      (PartyId(number), Note { ..was.note, bird: as_kind_of(name, :unidentified(:duck)) })
    }
  }

  Correction { was, party, note, asks_everywhere }
}

test "without a warning, the birds only change by the number of a sighting that's on its own" (
  reports: SparrowReports,
  change: SparrowEdit,
  asks_everywhere: Bool,
) {
  before = count_of_sparrows(reports)
  for was in before.sightings {
    correction = correction_for(was, change, asks_everywhere)
    warning = warning_for(before, correction)
    var book = copy before
    expect book.correct(correction)
    expect (warning is not none) == flocks_differ(before, book)
    rise = if before.members(was.flock).size == 1 {
      correction.note.count - was.note.count
    } else {
      0
    }

    expect compile(book).birds == (warning?.birds_after else (compile(before).birds + rise))
  }
}

// The dialog relies on this, so as not to try the correction again for each key of a description.
test "a new description makes no difference to the flock warning" (
  reports: SparrowReports,
  change: SparrowEdit,
  asks_everywhere: Bool,
  details: Details,
) {
  book = count_of_sparrows(reports)
  for was in book.sightings {
    var correction = correction_for(was, change, asks_everywhere)
    correction.note.details = details
    expect warning_for(book, correction.with_old_description()) == warning_for(book, correction)
  }
}
