// Who is at each shelter, and who has been moved.
import fields
import extra/data_table { DataTable }
import ../desk
import ../rules/places { Shelter }
import ../rules/transfers { Transfer }
import ./shell { Shell }
import ./valley_map { ValleyMap }

view Shelters() at "/shelters" in Shell {
  live moves = transfers.all(desk.register)

  <title>"Shelters"</title>
  <header>
    <hgroup>
      <h1>"Shelters"</h1>
      <p>
        "For staff only. A dot is an adult, a ring may be a child, and an arrow counts transfers."
      </p>
    </hgroup>
  </header>
  <div class="map-frame" tabindex="0" role="group" aria-label="Map">
    <ValleyMap routes={transfers.routes(@moves)}/>
  </div>
  <div class="rosters">
    for shelter in Shelter.all { <Roster shelter={shelter}/> }
  </div>
  <h2>"Transfers"</h2>
  <TransferTable moves={@moves}/>
}

view Roster(shelter: Shelter) {
  <div class="roster">
    <h2>{shelter.label}</h2>
    <p class="muted">{desk.register.headcount(shelter).with_noun("person", "people")}</p>
    <ul>
      for person in desk.people if person.stay.shelter == shelter {
        <li><a href="/arrivals/{Int(person.id)}">{person.details.name()}</a></li>
      }
    </ul>
  </div>
}

data Row { number: Int, person_id: Int, name: Text, from: Text, to: Text, at: Moment }
Row is fields.Fields

fn row_of(number: Int, move: Transfer) -> Row {
  Row {
    number,
    person_id: Int(move.person.id),
    name: move.person.details.name(),
    from: move.from.label,
    to: move.to.label,
    at: move.at,
  }
}

view TransferTable(moves: List<Transfer>) {
  live columns = [
    data_table.column("name", "Name"),
    data_table.column("from", "From"),
    data_table.column("to", "To", filter: true),
    data_table.column("at", "When", searchable: false),
  ]
  live rows = List.filled_by(moves.size, i => row_of(i, moves[i]))
  live table = data_table.table(@rows, row => "{row.number}", @columns, default_sort: "-at")

  <DataTable
    table={@table}
    label="Transfers"
    empty="Nobody has been moved. Transfers are recorded on a person's record."
  >
    view cell(row, field) {
      match field {
        "name" => <a class="row-link" href="/arrivals/{row.person_id}">{row.name}</a>
        else => "{@table.cell_text(row, field)}"
      }
    }
  </DataTable>
}
