// Every sheet, newest first. The filters are kept in the address, so other screens link to them.
import locale
import extra/data_table { DataTable, FilterOption, Query }
import ../../share/status { Status }
import ../../src/account
import ../../src/register
import ./layout { Shell }
import ./parts { CrewBadge, StatusMark, meters }

view RegisterScreen(
  edit search: Text = "",
  edit filter: Text = "",
  edit sort: Text = "",
  edit page: Int = 1,
  edit page_size: Int = 25,
) at "/sheets" in Shell {
  live sheets = await Server.register.list()
  live me = await Server.account.me()
  live statuses = Status.all.map(it => FilterOption { value: it.name, label: it.label })
  live columns = [
    data_table.column("sheet.number", "Sheet", width: 90),
    data_table.column("sheet.date", "Date"),
    data_table.column("sheet.crew.name", "Crew", filter: true),
    data_table.column("stretch", "Stretch", has_data: false),
    data_table.column("sheet.status", "Status", options: @statuses),
    data_table.column("earned", "Earned", cell_class: "earned"),
    data_table.column("repeated", "Repeated", cell_class: "repeated"),
  ]
  live query = Query {
    search: @search,
    filter: @filter,
    sort: @sort,
    page: @page,
    page_size: @page_size,
  }

  live table = data_table.table(
    @sheets,
    line => "{line.sheet.number}",
    @columns,
    @query,
    default_sort: "-sheet.number",
    on.query: (@search, @filter, @sort, @page, @page_size) = value.parts(),
  )

  <title>"Sheets"</title>
  <header>
    <hgroup>
      <h1>"Sheets"</h1>
      <p>"They're numbered in the order that they were handed in."</p>
    </hgroup>
    if @me.crew is not none {
      <a class="button primary" href="/hand-in">"Hand in a sheet"</a>
    }
  </header>
  <DataTable table={@table} label="Sheets" empty="No sheets have been handed in yet.">
    view cell(line, field) {
      sheet = line.sheet
      match field {
        "sheet.number" => <a class="row-link" href="/sheets/{sheet.number}">
          "Sheet {sheet.number}"
        </a>
        "sheet.date" => "{locale.date(sheet.date)}"
        "sheet.crew.name" => <CrewBadge crew={sheet.crew}/>
        "stretch" => "{sheet.stretch.label()}"
        "earned" => if line.earned is some(earned) { "{meters(earned)}" }
        "repeated" => if line.repeated is some(repeated) and repeated > 0 { "{meters(repeated)}" }
        else => <div>
          <StatusMark sheet={sheet}/>
          if sheet.part is some(part) { <div class="muted">{part.label()}</div> }
        </div>
      }
    }
  </DataTable>
}
