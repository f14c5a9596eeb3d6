// The return's lines, as a table has them.
import fields
import ./rules/birds { Bird }
import ./rules/field_return { FieldReturn, Line }
import ./rules/parties { Rate, per_hour }
import ./rules/species_count { counted_as, without_repeats }
import ./wording

// Lines that count as one species have the same `number`, and one that adds no species has none.
pub data ReturnRow {
  position: Int,
  number: Int?,
  name: Text,
  remark: Text,
  mark: Text,
  reported: Int,
  shared: Int,
  total: Int,
  per_hour: Rate?,
}

pub ReturnRow is fields.Fields

pub fn rows_of(sheet: FieldReturn) -> List<ReturnRow> {
  // Each line has a row with its own name, figures and mark, and the rows add up to the total.
  claim result.size == sheet.lines.size
  claim every i, line in sheet.lines { shows(result[i], line, sheet) }
  claim result.sum(row => row.total) == sheet.birds

  // A row has a number exactly when it counts as a species, and shares it with that species' rows.
  claim every i, line in sheet.lines {
    (result[i].number is not none) == sheet.species.has(counted_as(line.bird))
  }

  claim every i, a in sheet.lines {
    every j, b in sheet.lines {
      result[i].number is none
        or (result[i].number == result[j].number) == (counted_as(a.bird) == counted_as(b.bird))
    }
  }

  // The numbers run from 1 to the number of species, with none left out.
  claim every row in result {
    if row.number is some(number) { 1 <= number <= sheet.species.size }
  }

  claim every number in 1..=sheet.species.size {
    any row in result { row.number == number }
  }

  numbered = species_in_order(sheet)
  var rows = List<ReturnRow>()
  for position, line in sheet.lines {
    rows.push(ReturnRow {
      position,
      number: numbered.find(counted_as(line.bird)).map(at => at + 1),
      name: line.bird.title(),
      remark: wording.species_remark(line.bird, sheet),
      mark: wording.unconfirmed_mark(line),
      reported: line.reported(),
      shared: line.reported() - line.total,
      total: line.total,
      per_hour: per_hour(line.total, sheet.minutes),
    })
  }

  prove every i, line in sheet.lines {
    rows[i].number == numbered.find(counted_as(line.bird)).map(at => at + 1)
  }

  prove every number in 1..=sheet.species.size {
    any row in rows { row.number == number }
  } by {
    prove sheet.species.has(numbered[number - 1])
  }

  rows
}

fn species_in_order(sheet: FieldReturn) -> List<Bird> {
  claim result.size == sheet.species.size
  claim every bird: Bird { result.has(bird) == sheet.species.has(bird) }
  claim every i, a in result {
    every j, b in result { i == j or a != b }
  }

  ordered = without_repeats(sheet.lines.map(line => counted_as(line.bird)))
    .filter(bird => sheet.species.has(bird))
  proof pigeonhole(ordered, bird => bird, sheet.species)
  proof pigeonhole(sheet.species, bird => bird, ordered)
  ordered
}

spec fn shows(row: ReturnRow, line: Line, sheet: FieldReturn) -> Bool {
  row.name == line.bird.title()
    and row.total == line.total
    and row.reported == line.tallies.sum(tally => tally.seen.note.count)
    and row.shared == row.reported - row.total
    and row.per_hour == per_hour(line.total, sheet.minutes)
    and row.mark == wording.unconfirmed_mark(line)
    and row.remark == wording.species_remark(line.bird, sheet)
}
