import extra/data_table { column }
import ../count
import ../return_rows { ReturnRow, rows_of }
import ../wording
import ./one_page { one_page }

const columns = [
  column("name", "Species", cell_class: "wrap"),
  column("reported", "Reported"),
  column("shared", "Seen twice"),
  column("total", "Total", cell_class: "card-top"),
  column("per_hour", "Per hour"),
]

pub view SpeciesTable() {
  var query = one_page
  live table = data_table.table(
    rows_of(count.sheet),
    row => "{row.position}",
    columns,
    @query,
    on.query: @query = value,
  )

  <data_table.Table
    class="species"
    table={@table}
    label="Species"
    empty="No birds have been entered yet."
  >
    view cell(row, field) {
      match field {
        "name" => <Name row={row}/>
        "reported" => "{row.reported.with_commas()}"
        "shared" => if row.shared > 0 { "−{row.shared.with_commas()}" }
        "total" => <strong>{row.total.with_commas()}</strong>
        else => "{wording.rate(row.per_hour)}"
      }
    }
  </data_table.Table>
}

view Name(row: ReturnRow) {
  <div class="name">
    <span class="ordinal">
      if row.number is some(number) { "{number}" } else { "–" }
    </span>
    <div>
      <span class="title">{row.name}</span>
      if not row.mark.is_empty() { " " <span class="badge warning">{row.mark}</span> }
      if not row.remark.is_empty() { <small class="muted">{row.remark}</small> }
    </div>
  </div>
}
