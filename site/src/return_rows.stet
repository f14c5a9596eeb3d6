// The return's lines, as a table has them.
import fields
import ./rules/field_return { FieldReturn }
import ./rules/parties { Rate, per_hour }
import ./rules/species_count { counted_as, without_repeats }
import ./wording

// Lines that count as one species have the same `number`, and one that adds no species has none.
pub data ReturnRow {
  position: Int,
  number: Int?,
  name: Text,
  remark: Text,
  mark: Text,
  reported: Int,
  shared: Int,
  total: Int,
  per_hour: Rate?,
}

pub ReturnRow is fields.Fields

pub fn rows_of(sheet: FieldReturn) -> List<ReturnRow> {
  numbered = without_repeats(sheet.lines.map(line => counted_as(line.bird)))
    .filter(bird => sheet.species.has(bird))
  var rows = List<ReturnRow>()
  for position, line in sheet.lines {
    rows.push(ReturnRow {
      position,
      number: numbered.find(counted_as(line.bird)).map(at => at + 1),
      name: line.bird.title(),
      remark: wording.species_remark(line.bird, sheet),
      mark: wording.unconfirmed_mark(line),
      reported: line.reported(),
      shared: line.reported() - line.total,
      total: line.total,
      per_hour: per_hour(line.total, sheet.minutes),
    })
  }

  rows
}
