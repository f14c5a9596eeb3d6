import fields
import extra/data_table { column }
import ../count
import ../rules/area
import ../rules/parties { Party, PartyId }
import ../wording
import ./one_page { one_page }
import ./party_name { PartyName }

data Row { id: Int, name: Text, route: Text, kilometers: F64, minutes: Int }
Row is fields.Fields

const columns = [
  column("name", "Party", cell_class: "wrap"),
  column("route", "Route", cell_class: "wrap"),
  column("kilometers", "Distance"),
  column("minutes", "Hours"),
]

fn row_for(party: Party) -> Row {
  Row {
    id: Int(party.id),
    name: party.name,
    route: wording.route(party),
    kilometers: area.kilometers(party.route),
    minutes: party.minutes(),
  }
}

pub view EffortTable() {
  var query = one_page
  live table = data_table.table(
    count.book.parties.map(row_for),
    row => "{row.id}",
    columns,
    @query,
    on.query: @query = value,
  )

  <data_table.Table
    class="effort"
    table={@table}
    label="Effort"
    empty="No parties have been entered yet."
  >
    view cell(row, field) {
      party = count.book.party(PartyId(row.id)) else return
      match field {
        "name" => <div>
          <PartyName party={party}/><br/><small class="muted">{party.walkers}</small>
        </div>
        "route" => <div>{row.route}<br/><small class="muted">{wording.day_out(party)}</small></div>
        "kilometers" => "{row.kilometers.to_fixed(1)} km"
        else => "{wording.hours(row.minutes)}"
      }
    }
  </data_table.Table>
}
