// Everyone who has registered at a shelter.
import fields
import icons { Icon }
import extra/data_table { DataTable }
import widgets/relative_time { RelativeTime }
import ../desk
import ../duplicates/notices { PairList }
import ../forms/arrival_form { NewArrival }
import ../parts/badges { ChildBadge }
import ../rules/arrival { Arrival, PersonId }
import ./shell { Shell }

data Row {
  id: Int,
  reference: Text,
  name: Text,
  age: Int?,
  home: Text,
  shelter: Text,
  arrived: Moment,
}

Row is fields.Fields { writes_null = true }

fn row_of(person: Arrival) -> Row {
  Row {
    id: Int(person.id),
    reference: person.reference(),
    name: person.details.name(),
    age: person.details.age?.years,
    home: person.details.home?.label else "",
    shelter: person.stay.shelter.label,
    arrived: person.arrived_at(),
  }
}

view Arrivals() at "/arrivals" in Shell {
  var is_registering = false

  live columns = [
    data_table.column("name", "Name"),
    data_table.column("reference", "Number"),
    data_table.column("age", "Age"),
    data_table.column("home", "From", filter: true),
    data_table.column("shelter", "Shelter", filter: true),
    data_table.column("arrived", "Arrived", searchable: false),
  ]
  live rows = desk.people.map(row_of)
  live table = data_table.table(@rows, row => row.reference, @columns, default_sort: "-arrived")

  <title>"Arrivals"</title>
  <header>
    <hgroup>
      <h1>"Arrivals"</h1>
      <p>"For staff only. Never read a shelter out to an inquirer."</p>
    </hgroup>
    <button class="primary" on.click={@is_registering = true}>
      <Icon name={icons.user_plus}/>"Register an arrival"
    </button>
  </header>
  if @is_registering { <NewArrival on.close={@is_registering = false}/> }
  <PairList pairs={desk.possible_duplicates}/>
  <DataTable table={@table} label="Arrivals" empty="Nobody has registered yet.">
    view cell(row, field) {
      person = desk.register.arrivals.get(PersonId(row.id)) else return
      match field {
        "name" => {
          <a class="row-link" href="/arrivals/{row.id}">{row.name}</a>
          " "
          <ChildBadge person={person}/>
        }
        "age" => "{person.details.age?.label() else ""}"
        "arrived" => <RelativeTime at={row.arrived} is_past={true}/>
        else => "{@table.cell_text(row, field)}"
      }
    }
  </DataTable>
}
