// The closed statements with the adjustments to come, and each statement's own page.
import browser
import icons { Icon }
import locale
import extra/data_table
import ../../src/account
import ../../src/payroll { Figures }
import ../../src/statements { Listed }
import ./figures_view { FiguresView, LineTable, days_label }
import ./labels { CrewBadge, meters, signed_meters }
import ./layout { Shell }

view StatementsScreen() at "/statements" in Shell {
  live closed = await Server.statements.list()
  live to_come = await Server.statements.to_come()
  live me = await Server.account.me()

  <title>"Statements"</title>
  <header>
    <hgroup>
      <h1>"Statements"</h1>
      <p>"A closed statement never changes. Later changes are carried forward to the next."</p>
    </hgroup>
    if @me.is_engineer {
      <a class="button primary" href="/statements/close">"Close a period"</a>
    }
  </header>
  <StatementTable closed={@closed}/>
  if @to_come is some(figures) { <AdjustmentsToCome figures={figures}/> }
}

view AdjustmentsToCome(figures: Figures) {
  <section class="stack to-come">
    <hgroup>
      <h2>"Adjustments to come"</h2>
      <p>"The next statement would carry these, as things stand."</p>
    </hgroup>
    <dl class="stats">
      for it in figures.crews key it.crew.number {
        <div><dt><CrewBadge crew={it.crew}/></dt><dd>{signed_meters(it.sums.adjustments)}</dd></div>
      }
    </dl>
    <LineTable figures={figures} kind={:adjustment} empty="No adjustment is to come."/>
  </section>
}

view StatementTable(closed: List<Listed>) {
  live columns = [
    data_table.column("number", "Statement", width: 130),
    data_table.column("through", "Days"),
    data_table.column("closed_by", "Closed by"),
    data_table.column("closed_at", "Closed on"),
    data_table.column("all.due", "Due to all crews"),
  ]
  live table = data_table.table(closed, it => "{it.number}", @columns, default_sort: "-number")

  <data_table.Table
    table={@table}
    label="Statements"
    empty="No period has been closed yet."
    class="closed"
  >
    view cell(it, field) {
      match field {
        "number" => <a class="row-link" href="/statements/{it.number}">"Statement {it.number}"</a>
        "through" => "{days_label(it.from, it.through)}"
        "closed_by" => "{it.closed_by}"
        "closed_at" => "{locale.date_time(it.closed_at)}"
        else => "{meters(it.all.due)}"
      }
    }
  </data_table.Table>
  if @table.page_count > 1 { <data_table.Footer table={@table}/> }
}

view StatementScreen(number: Int) at "/statements/{number}" in Shell {
  live page = await Server.statements.one(number)
  live heading = @page.heading

  fn download() {
    rows = await Server.statements.download(number)
    Files.download(File([rows], "statement-{number}.csv"))
  }

  <title>"Statement {number}"</title>
  <header>
    <hgroup>
      <h1>"Statement {number}"</h1>
      <p>
        "{days_label(@heading.from, @heading.through)}. "
        "Closed by {@heading.closed_by} on {locale.date_time(@heading.closed_at)}."
      </p>
    </hgroup>
    <button on.click={await download()}><Icon name={icons.download}/>"Download"</button>
  </header>
  <FiguresView figures={@page.figures}/>
}
