// The closed statements, which everyone on the job can read.
import csv
import fields
import time
import server/backend { User }
import ../share/stretch { kilometers }
import ../share/why { why_adjusted }
import ./access
import ./state { Closing, State }
import ./statement { Figures, Line, Statement, Sums }

pub data Listed {
  key number: Int,
  from: time.Date,
  through: time.Date,
  closed_by: Text,
  closed_at: Moment,
  all: Sums,
}

pub Listed is fields.Fields

pub data StatementPage { heading: Listed, figures: Figures }

fn listed(closing: Closing) -> Listed {
  Statement { number, from, through, figures } = closing.statement
  Listed {
    number,
    from,
    through,
    closed_by: closing.by_name,
    closed_at: closing.at,
    all: figures.all,
  }
}

export query list(user: User, db: State) -> List<Listed> {
  _ = access.pass(db, access.viewer(db, user))
  db.closings.all().map(row => listed(row.value()))
}

export query one(user: User, db: State, number: Int) -> StatementPage {
  closing = access.closing(db, access.viewer(db, user), number)
  StatementPage { heading: listed(closing), figures: closing.statement.figures }
}

// The statement as CSV, with a row for each line.
export query download(user: User, db: State, number: Int) -> Text {
  as_csv(access.closing(db, access.viewer(db, user), number).statement)
}

fn as_csv(closed: Statement) -> Text {
  var table = csv.Writer.for_people(',', [:general, :general, :general, :general, :words])
  table.write_row([
    "Statement", "Kind", "Sheet", "Date", "Crew", "From (km)", "To (km)", "Due (m)", "Why",
  ])
  for line in closed.figures.lines {
    Line { sheet, kind, crew, date, stretch, meters } = line
    table.write_row([
      "{closed.number}",
      if kind is :work { "Work" } else { "Adjustment" },
      "{sheet}",
      "{date}",
      crew.name,
      kilometers(stretch.from),
      kilometers(stretch.to),
      "{meters}",
      if kind is :work { "" } else { why_adjusted(closed.figures.changes, sheet, date, stretch) },
    ])
  }

  "\u{feff}{table.take_text()}"  // Excel needs this mark to read names in other scripts.
}
