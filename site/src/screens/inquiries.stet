// Every inquiry, whatever it's waiting for.
import fields
import icons { Icon }
import extra/data_table { DataTable }
import widgets/relative_time { RelativeTime }
import ../desk
import ../forms/inquiry_form { NewInquiry }
import ../parts/badges { ChildsCaseBadge, StageBadge }
import ../rules/progress { Case }
import ./shell { Shell }

data Row { id: Int, reference: Text, sought: Text, inquirer: Text, status: Text, opened: Moment }
Row is fields.Fields

fn row_of(case: Case) -> Row {
  asked = case.inquiry
  Row {
    id: Int(asked.id),
    reference: asked.reference(),
    sought: asked.sought.name(),
    inquirer: asked.inquirer.label(),
    status: case.stage.label,
    opened: asked.opened_at,
  }
}

view Inquiries() at "/inquiries" in Shell {
  var is_taking = false

  live columns = [
    data_table.column("sought", "Looking for"),
    data_table.column("reference", "Number"),
    data_table.column("inquirer", "Asked by"),
    data_table.column("status", "Status", filter: true),
    data_table.column("opened", "Opened", searchable: false),
  ]
  live rows = desk.cases.map(row_of)
  live table = data_table.table(@rows, row => row.reference, @columns, default_sort: "-opened")

  <title>"Inquiries"</title>
  <header>
    <hgroup>
      <h1>"Inquiries"</h1>
      <p>"Someone who comes back with a slip can be found by its number."</p>
    </hgroup>
    <button class="primary" on.click={@is_taking = true}>
      <Icon name={icons.plus}/>"Take an inquiry"
    </button>
  </header>
  if @is_taking { <NewInquiry on.close={@is_taking = false}/> }
  <DataTable table={@table} label="Inquiries" empty="Nobody has asked yet.">
    view cell(row, field) {
      case = desk.cases.first_where(it => Int(it.inquiry.id) == row.id) else return
      match field {
        "sought" => {
          <a class="row-link" href="/inquiries/{row.id}">{row.sought}</a>
          " "
          <ChildsCaseBadge case={case}/>
        }
        "status" => <StageBadge stage={case.stage}/>
        "opened" => <RelativeTime at={row.opened} is_past={true}/>
        else => "{@table.cell_text(row, field)}"
      }
    }
  </DataTable>
}
