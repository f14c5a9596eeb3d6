import fields
import locale
import time { TimeOfDay }
import extra/data_table { column }
import ../count
import ../rules/parties { Party }
import ../rules/sightings { Sighting, SightingId }
import ./row_buttons { RowButtons }
import ./standing_badge { StandingBadge }

// What the table sorts by.
data Row { id: Int, bird: Text, count: Int, time: TimeOfDay?, place: Text }
Row is fields.Fields

const columns = [
  column("bird", "Species", cell_class: "wrap"),
  column("count", "Birds"),
  column("time", "When"),
  column("place", "Where"),
  data_table.actions_column("Actions", width: 72),
]

fn row_for(seen: Sighting) -> Row {
  note = seen.note
  Row {
    id: Int(seen.id),
    bird: note.bird.title(),
    count: note.count,
    time: note.time,
    place: note.place?.title else "",
  }
}

// The newest entry is at the top, beside the form.
pub view SightingsTable(party: Party, on.edit: Sighting) {
  var query = data_table.Query { page_size: 100 }
  live rows = count.book.sightings.filter(seen => seen.party == party.id).reversed().map(row_for)
  live table = data_table.table(@rows, row => "{row.id}", columns, @query, on.query: @query = value)

  <data_table.Table
    class="sightings"
    table={@table}
    label="Sightings of {party.name}"
    empty="Nothing has been entered for this party yet."
  >
    view cell(row, field) {
      seen = count.book.sighting(SightingId(row.id)) else return
      <Cell seen={seen} field={field} on.edit={on.edit(seen)}/>
    }
  </data_table.Table>
  if @table.page_count > 1 { <data_table.Footer table={@table}/> }
}

view Cell(seen: Sighting, field: Str, on.edit) {
  match field {
    "bird" => {
      <span>"{seen.note.bird.title()} "</span>
      <StandingBadge note={seen.note}/>
      if count.book.is_shared(seen) { " " <span class="badge">"Shared"</span> }
    }
    "count" => "{seen.note.count.with_commas()}"
    "time" => if seen.note.time is some(moment) { "{locale.time(moment)}" }
    "place" => if seen.note.place is some(place) { "{place.title}" }
    else => <RowButtons
      name={seen.note.title()}
      on.edit={on.edit()}
      on.remove={count.change(book => book.remove_sighting(seen.id))}
    />
  }
}
