// Every sheet, newest first. The filters are kept in the address, so other screens link to them.
import fields
import locale
import extra/data_table { DataTable, FilterOption, Query }
import ../../share/status { Status }
import ../../src/account
import ../../src/register { Line, Listed }
import ./labels { CrewBadge, StatusMark, meters, status_label }
import ./layout { Shell }

// The search only reads a row's fields, so the words that its cells show have to be among them.
data Row {
  sheet: Listed,
  earned: Int?,
  repeated: Int?,
  name: Text,
  markers: Text,
  standing: Text,
  part: Text,
}

Row is fields.Fields

fn row_of(line: Line) -> Row {
  Line { sheet, earned, repeated } = line
  Row {
    sheet,
    earned,
    repeated,
    name: "Sheet {sheet.number}",
    markers: sheet.stretch.label(),
    standing: status_label(sheet),
    part: sheet.part?.label() else "",
  }
}

view RegisterScreen(
  edit search: Text = "",
  edit filter: Text = "",
  edit sort: Text = "",
  edit page: Int = 1,
  edit page_size: Int = 25,
) at "/sheets" in Shell {
  live sheets = await Server.register.list()
  live me = await Server.account.me()
  live rows = @sheets.map(row_of)
  live statuses = Status.all.map(it => FilterOption { value: it.name, label: it.label })
  live columns = [
    data_table.column("sheet.number", "Sheet", width: 90, also_shows: ["name"]),
    data_table.column("sheet.date", "Date"),
    data_table.column("sheet.crew.name", "Crew", filter: true),
    data_table.column("markers", "Stretch", sortable: false),
    data_table.column("sheet.status", "Status", options: @statuses, also_shows: [
      "standing", "part",
    ]),
    data_table.column("earned", "Earned", cell_class: "earned"),
    data_table.column("repeated", "Repeated", cell_class: "repeated"),
  ]
  live query = Query {
    search: @search,
    filter: @filter,
    sort: @sort,
    page: @page,
    page_size: @page_size,
  }

  live table = data_table.table(
    @rows,
    line => "{line.sheet.number}",
    @columns,
    @query,
    default_sort: "-sheet.number",
    on.query: (@search, @filter, @sort, @page, @page_size) = value.parts(),
  )

  <title>"Sheets"</title>
  <header>
    <hgroup>
      <h1>"Sheets"</h1>
      <p>"They're numbered in the order that they were handed in."</p>
    </hgroup>
    if @me.crew is not none {
      <a class="button primary" href="/hand-in">"Hand in a sheet"</a>
    }
  </header>
  <DataTable table={@table} label="Sheets" empty="No sheets have been handed in yet.">
    view cell(line, field) {
      sheet = line.sheet
      match field {
        "sheet.number" => <a class="row-link" href="/sheets/{sheet.number}">{line.name}</a>
        "sheet.date" => "{locale.date(sheet.date)}"
        "sheet.crew.name" => <CrewBadge crew={sheet.crew}/>
        "markers" => "{line.markers}"
        "earned" => if line.earned is some(earned) { "{meters(earned)}" }
        "repeated" => if line.repeated is some(repeated) and repeated > 0 { "{meters(repeated)}" }
        else => <div>
          <StatusMark sheet={sheet}/>
          if line.part != "" { <div class="muted">{line.part}</div> }
        </div>
      }
    }
  </DataTable>
}
