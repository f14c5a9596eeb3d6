// The return as a CSV file, for whoever compiles the whole count.
import csv
import ./return_rows { rows_of }
import ./rules/evidence { standing, unusual_among }
import ./rules/field_return { FieldReturn, compile, species_without_doubt }
import ./rules/flocks { shared_flocks }
import ./rules/notebook { Notebook }
import ./rules/suggestions { suggest }
import ./wording

pub fn return_as_csv(book: Notebook) -> Text {
  sheet = compile(book)
  var out = csv.Writer.for_people(',')
  write_totals(edit out, book, sheet)
  write_species(edit out, sheet)
  write_unusual(edit out, book)
  write_effort(edit out, book)
  write_flocks(edit out, book)

  // Excel needs this mark to read the file as UTF-8.
  "\u{feff}{out.take_text()}"
}

fn write_totals(edit out: csv.Writer, book: Notebook, sheet: FieldReturn) {
  out.write_row(["Tern Hollow bird count", "{book.date}"])
  out.write_row(["Area leader", book.leader])
  out.write_row(["Species", "{sheet.species.size}"])
  out.write_row(["Birds", "{sheet.birds}"])
  out.write_row(["Effort", wording.hours(sheet.minutes)])
  out.write_row(["Birds per hour", wording.rate(sheet.birds_per_hour)])
  out.write_row(["Flocks still to settle", "{suggest(book).size}"])
  out.write_row(["Species without unconfirmed rarities", "{species_without_doubt(book).size}"])
}

fn write_species(edit out: csv.Writer, sheet: FieldReturn) {
  begin_table(edit out, [
    "Bird", "Species number", "Reported", "Seen twice", "Total", "Per hour", "Status", "Remark",
  ])
  for row in rows_of(sheet) {
    number = row.number.map(it => "{it}") else ""
    out.write_row([
      row.name,
      number,
      "{row.reported}",
      "{row.shared}",
      "{row.total}",
      wording.rate(row.per_hour),
      row.mark,
      row.remark,
    ])
  }
}

fn write_unusual(edit out: csv.Writer, book: Notebook) {
  begin_table(edit out, [
    "Unusual sighting", "Party", "Why", "Status", "Photo or recording", "Description",
  ])
  for unusual in unusual_among(book.sightings, book.season()) {
    note = unusual.seen.note
    out.write_row([
      note.title(),
      book.party_of(unusual.seen).name,
      wording.why_unusual(unusual.surprise, book.season()),
      standing(note, book.season()).name,
      if note.details.has_photo { "yes" } else { "no" },
      unusual.description(),
    ])
  }
}

fn write_effort(edit out: csv.Writer, book: Notebook) {
  begin_table(edit out, ["Party", "Walkers", "Route", "Times", "Minutes"])
  for party in book.parties {
    out.write_row([
      party.name,
      party.walkers,
      wording.route(party),
      wording.day_out(party),
      "{party.minutes()}",
    ])
  }
}

fn write_flocks(edit out: csv.Writer, book: Notebook) {
  begin_table(edit out, ["Flock", "Party", "Bird", "Reported", "Flock total"])
  for position, flock in shared_flocks(book) {
    total = flock.tallies.sum(tally => tally.counted)
    for seen in book.members(flock.id) {
      out.write_row([
        "{position + 1}",
        book.party_of(seen).name,
        seen.note.bird.title(),
        "{seen.note.count}",
        "{total}",
      ])
    }
  }
}

fn begin_table(edit out: csv.Writer, headings: [Text]) {
  out.write_row(["", ""])
  out.write_row(headings)
}
