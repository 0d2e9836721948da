// The closed statements and the adjustments to come, which everyone on the job can read.
import csv
import fields
import time
import server/backend { User }
import ../share/stretch { kilometers }
import ../share/why { Change, why_adjusted }
import ./access
import ./changes
import ./payroll { Figures, Line, LineKind, Statement, Sums }
import ./periods
import ./spreadsheet
import ./state { Closing, State }

pub data Listed {
  key number: Int,
  from: time.Date,
  through: time.Date,
  closed_by: Text,
  closed_at: Moment,
  all: Sums,
}

pub Listed is fields.Fields

pub data StatementPage { heading: Listed, figures: Figures }

// `statement` is none for an adjustment that's still to come.
pub data SheetLine { statement: Int?, kind: LineKind, meters: Int, why: Text }

fn listed(closing: Closing) -> Listed {
  Statement { number, from, through, figures } = closing.statement
  Listed {
    number,
    from,
    through,
    closed_by: closing.by_name,
    closed_at: closing.at,
    all: figures.all,
  }
}

export query list(user: User, db: State) -> List<Listed> {
  _ = access.pass(db, access.viewer(db, user))
  db.closings.all().map(row => listed(row.value()))
}

export query one(user: User, db: State, number: Int) -> StatementPage {
  closing = access.closing(db, access.viewer(db, user), number)
  StatementPage { heading: listed(closing), figures: closing.statement.figures }
}

// The adjustments that the next statement would carry. It's none until a period has been closed.
export query to_come(user: User, db: State) -> Figures? {
  _ = access.viewer(db, user)
  payroll.figures(db, try periods.last_day_closed(db))
}

export query of_sheet(user: User, db: State, number: Int) -> List<SheetLine> {
  sheet = access.sheet(db, access.viewer(db, user), number)
  var found = List<SheetLine>()
  for row in db.closings.all() {
    figures = row.value().statement.figures
    if figures.lines.first_where(it => it.sheet == number) is some(line) {
      found.push(sheet_line(row.key(), line, figures.changes))
    }
  }

  if payroll.adjustment_to_come(db, number, sheet) is some(line) {
    found.push(sheet_line(none, line, changes.since_last_closing(db)))
  }

  found
}

fn sheet_line(number: Int?, line: Line, changed: [Change]) -> SheetLine {
  SheetLine { statement: number, kind: line.kind, meters: line.meters, why: why_of(line, changed) }
}

fn why_of(line: Line, changed: [Change]) -> Text {
  if line.kind is :work { "" } else { why_adjusted(changed, line.sheet, line.date, line.stretch) }
}

// The statement as CSV, with a row for each line.
export query download(user: User, db: State, number: Int) -> Text {
  as_csv(access.closing(db, access.viewer(db, user), number).statement)
}

fn as_csv(closed: Statement) -> Text {
  var table = csv.Writer.for_people(',', [:general, :general, :general, :general, :words])
  table.write_row([
    "Statement", "Kind", "Sheet", "Date", "Crew", "From (km)", "To (km)", "Due (m)", "Why",
  ])
  for line in closed.figures.lines {
    Line { sheet, kind, crew, date, stretch, meters } = line
    table.write_row([
      "{closed.number}",
      if kind is :work { "Work" } else { "Adjustment" },
      "{sheet}",
      "{date}",
      crew.name,
      kilometers(stretch.from),
      kilometers(stretch.to),
      "{meters}",
      why_of(line, closed.figures.changes),
    ])
  }

  spreadsheet.file_text(table)
}
