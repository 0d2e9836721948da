// A statement's figures, whether it's closed or only proposed.
import locale
import time
import extra/data_table
import ../../share/why { why_adjusted }
import ../../src/payroll { CrewSums, Figures, LineKind }
import ./labels { CrewBadge, meters, signed_meters }

pub fn days_label(from: time.Date, through: time.Date) -> Text {
  if from == through { locale.date(from) } else { "{locale.date(from)} to {locale.date(through)}" }
}

pub view FiguresView(figures: Figures) {
  <dl class="stats">
    <div><dt>"Work"</dt><dd>{meters(figures.all.work)}</dd></div>
    <div><dt>"Adjustments"</dt><dd>{signed_meters(figures.all.adjustments)}</dd></div>
    <div><dt>"Due to all crews"</dt><dd>{meters(figures.all.due)}</dd></div>
  </dl>
  <section class="stack due">
    <h2>"Due to each crew"</h2>
    <DueTable crews={figures.crews}/>
  </section>
  <section class="stack work">
    <h2>"Work"</h2>
    <LineTable figures={figures} kind={:work} empty="No accepted sheet is dated in this period."/>
  </section>
  <section class="stack adjustments">
    <h2>"Adjustments to earlier periods"</h2>
    <LineTable figures={figures} kind={:adjustment} empty="There are no adjustments."/>
  </section>
}

view DueTable(crews: List<CrewSums>) {
  live columns = [
    data_table.column("crew.name", "Crew"),
    data_table.column("sums.work", "Work"),
    data_table.column("sums.adjustments", "Adjustments"),
    data_table.column("sums.due", "Due"),
  ]
  live table = data_table.table(crews, it => "{it.crew.number}", @columns)

  <data_table.Table table={@table} label="Due to each crew" empty="There are no crews on it.">
    view cell(line, field) {
      match field {
        "crew.name" => <CrewBadge crew={line.crew}/>
        "sums.work" => "{meters(line.sums.work)}"
        "sums.adjustments" => "{signed_meters(line.sums.adjustments)}"
        else => <strong>{meters(line.sums.due)}</strong>
      }
    }
  </data_table.Table>
  if @table.page_count > 1 { <data_table.Footer table={@table}/> }
}

pub view LineTable(figures: Figures, kind: LineKind, empty: Str) {
  live is_work = kind is :work
  live lines = figures.lines.filter(line => line.kind == kind)
  live columns = [
    data_table.column("sheet", "Sheet", width: 110),
    data_table.column("crew.name", "Crew"),
    data_table.column("date", "Date"),
    data_table.column("markers", "Stretch", has_data: false),
    data_table.column("meters", if @is_work { "Credit" } else { "Difference" }),
    data_table.column("why", "Why", hidden: @is_work, cell_class: "wrap", has_data: false),
  ]
  live table = data_table.table(@lines, line => "{line.sheet}", @columns)

  <data_table.Table
    table={@table}
    label={if @is_work { "Work" } else { "Adjustments" }}
    empty={empty}
  >
    view cell(line, field) {
      match field {
        "sheet" => <a class="row-link" href="/sheets/{line.sheet}">"Sheet {line.sheet}"</a>
        "crew.name" => <CrewBadge crew={line.crew}/>
        "date" => "{locale.date(line.date)}"
        "markers" => "{line.stretch.label()}"
        "meters" => if @is_work { "{meters(line.meters)}" } else { "{signed_meters(line.meters)}" }
        else => "{why_adjusted(figures.changes, line.sheet, line.date, line.stretch)}"
      }
    }
  </data_table.Table>
  if @table.page_count > 1 { <data_table.Footer table={@table}/> }
}
