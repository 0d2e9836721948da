// Every sheet, newest first. The filters are kept in the address, so other screens link to them.
import locale
import extra/data_table { DataTable, FilterOption, Query }
import ../../share/status { Status }
import ../../src/account
import ../../src/register
import ./layout { Shell }
import ./parts { CrewBadge, StatusMark }

view RegisterScreen(
  edit search: Text = "",
  edit filter: Text = "",
  edit sort: Text = "",
  edit page: Int = 1,
  edit page_size: Int = 25,
) at "/sheets" in Shell {
  live sheets = await Server.register.list()
  live me = await Server.account.me()
  live statuses = Status.all.map(it => FilterOption { value: it.name, label: it.label })
  live columns = [
    data_table.column("number", "Sheet", cell_class: "words"),
    data_table.column("date", "Date"),
    data_table.column("crew.name", "Crew", filter: true),
    data_table.column("stretch.from", "Stretch", cell_class: "words"),
    data_table.column("status", "Status", options: @statuses),
  ]
  live query = Query {
    search: @search,
    filter: @filter,
    sort: @sort,
    page: @page,
    page_size: @page_size,
  }

  live table = data_table.table(
    @sheets,
    sheet => "{sheet.number}",
    @columns,
    @query,
    default_sort: "-number",
    on.query: (@search, @filter, @sort, @page, @page_size) = value.parts(),
  )

  <title>"Sheets"</title>
  <header>
    <hgroup>
      <h1>"Sheets"</h1>
      <p>"They're numbered in the order that they were handed in."</p>
    </hgroup>
    if @me.crew is not none {
      <a class="button primary" href="/hand-in">"Hand in a sheet"</a>
    }
  </header>
  <DataTable table={@table} label="Sheets" empty="No sheets have been handed in yet.">
    view cell(sheet, field) {
      match field {
        "number" => <a class="row-link" href="/sheets/{sheet.number}">"Sheet {sheet.number}"</a>
        "date" => "{locale.date(sheet.date)}"
        "crew.name" => <CrewBadge crew={sheet.crew}/>
        "stretch.from" => "{sheet.stretch.label()}"
        else => <StatusMark status={sheet.status}/>
      }
    }
  </DataTable>
}
