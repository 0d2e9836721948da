// The list of closed statements, and each one's own page.
import browser
import icons { Icon }
import locale
import extra/data_table
import ../../src/account
import ../../src/statements { Listed }
import ./figures_view { FiguresView, days_label }
import ./layout { Shell }
import ./parts { meters }

view StatementsScreen() at "/statements" in Shell {
  live closed = await Server.statements.list()
  live me = await Server.account.me()

  <title>"Statements"</title>
  <header>
    <hgroup>
      <h1>"Statements"</h1>
      <p>"A closed statement never changes. Later changes are carried forward to the next."</p>
    </hgroup>
    if @me.is_engineer {
      <a class="button primary" href="/statements/close">"Close a period"</a>
    }
  </header>
  <StatementTable closed={@closed}/>
}

view StatementTable(closed: List<Listed>) {
  live columns = [
    data_table.column("number", "Statement", width: 130),
    data_table.column("through", "Days"),
    data_table.column("closed_by", "Closed by"),
    data_table.column("closed_at", "Closed on"),
    data_table.column("all.due", "Due to all crews"),
  ]
  live table = data_table.table(closed, it => "{it.number}", @columns, default_sort: "-number")

  <data_table.Table
    table={@table}
    label="Statements"
    empty="No period has been closed yet."
    class="closed"
  >
    view cell(it, field) {
      match field {
        "number" => <a class="row-link" href="/statements/{it.number}">"Statement {it.number}"</a>
        "through" => "{days_label(it.from, it.through)}"
        "closed_by" => "{it.closed_by}"
        "closed_at" => "{locale.date_time(it.closed_at)}"
        else => "{meters(it.all.due)}"
      }
    }
  </data_table.Table>
  if @table.page_count > 1 { <data_table.Footer table={@table}/> }
}

view StatementScreen(number: Int) at "/statements/{number}" in Shell {
  live page = await Server.statements.one(number)
  live heading = @page.heading

  fn download() {
    rows = await Server.statements.download(number)
    Files.download(File([rows], "statement-{number}.csv"))
  }

  <title>"Statement {number}"</title>
  <header>
    <hgroup>
      <h1>"Statement {number}"</h1>
      <p>
        "{days_label(@heading.from, @heading.through)}. "
        "Closed by {@heading.closed_by} on {locale.date_time(@heading.closed_at)}."
      </p>
    </hgroup>
    <button on.click={await download()}><Icon name={icons.download}/>"Download"</button>
  </header>
  <FiguresView figures={@page.figures}/>
}
