// What a statement holds, and how the next one is worked out. closing.stet saves it, and
// statements.stet shows the saved ones.
import fields
import json { Json }
import time
import ../share/geography { Pass }
import ../share/stretch { Stretch }
import ../share/why { Change }
import ./changes
import ./crews { Crew }
import ./ledger
import ./periods
import ./replay { Timeline }
import ./state { Sheet, State }
import ./statement_rules {
  are_due, has_true_sums, is_line_for, is_sum_of, needed_lines_are_due, on_sheet, paid_on,
  was_closed,
}

pub type LineKind = work | adjustment

pub data Line {
  key sheet: Int,
  kind: LineKind,
  crew: Crew,
  date: time.Date,
  stretch: Stretch,
  meters: Int,
}

pub Line is fields.Fields

// In meters. `due` is the sum of the other two.
pub data Sums { work: Int, adjustments: Int, due: Int }

pub data CrewSums { crew: Crew, sums: Sums }

pub CrewSums is fields.Fields

// `changes` has just those that one of the adjustments names.
pub data Figures { lines: List<Line>, changes: List<Change>, crews: List<CrewSums>, all: Sums }

// It has its own copy of all that it shows, so nothing that happens later can change it.
pub data Statement { number: Int, from: time.Date, through: time.Date, figures: Figures }

// It's saved as it is, and everyone on the job may see all of it.
pub Statement is Json

// The statement that closing through this day would make.
pub fn next_statement(db: State, pass: Pass, through: time.Date) -> Statement {
  from = match periods.last_day_closed(db) {
    some(last) => last.plus_days(1) else panic("a day is only closed once the next has begun")
    none => pass.first_day
  }

  Statement { number: db.closings.size() + 1, from, through, figures: figures(db, through) }
}

pub fn figures(db: State, through: time.Date) -> Figures {
  claim are_due(result.lines, db, ledger.timeline(db).events, through)
  claim has_true_sums(result, db)

  lines = lines_through(db, through)
  by_crew = crews.all(db).map(crew => {
    CrewSums { crew, sums: add_up(lines.filter(line => line.crew.number == crew.number)) }
  })

  Figures { lines, changes: changes_behind(db, lines), crews: by_crew, all: add_up(lines) }
}

// The sheet's adjustment that the next statement would carry, if it has one.
pub fn adjustment_to_come(db: State, number: Int, sheet: Sheet) -> Line? {
  line = Books(db).line(db, number, sheet)
  if line.kind is :adjustment and is_listed(db, line) { line } else { none }
}

fn changes_behind(db: State, lines: [Line]) -> List<Change> {
  adjustments = lines.filter(line => line.kind is :adjustment)
  changes.since_last_closing(db).filter(change => {
    adjustments.any(line => change.explains(line.sheet, line.date, line.stretch))
  })
}

fn lines_through(db: State, through: time.Date) -> List<Line> {
  claim are_due(result, db, ledger.timeline(db).events, through)

  (books, rows) = (Books(db), db.sheets.all().to_list())
  spec events = books.timeline.events
  lines = rows.filter(row => row.1.date <= through).map(row => books.line(db, row.0, row.1))
  prove lines.all_distinct(line => line.sheet)
  prove every line in lines {
    db.sheets.row(line.sheet) is some(sheet)
      and sheet.date <= through
      and is_line_for(line, db, events, line.sheet, sheet)
  }

  prove every (number, sheet) in rows {
    if sheet.date <= through {
      any line in lines { line.sheet == number }
    }
  }

  proof needed_lines_are_due(lines, db, events, through, line => is_listed(db, line))
  lines.filter(line => is_listed(db, line))
}

// Work is listed even if it earned nothing, and an adjustment only if it makes a difference.
fn is_listed(db: State, line: Line) -> Bool {
  if line.kind is :work { db.sheets.get(line.sheet)?.status == :accepted } else { line.meters != 0 }
}

// What each sheet's line is worked out from. `paid` adds up its lines so far, by its number.
data Books { timeline: Timeline, last_closed: time.Date?, paid: Map<Int, Int> }

fn Books.new(db: State) -> Books {
  Books {
    timeline: ledger.timeline(db),
    last_closed: periods.last_day_closed(db),
    paid: paid_by_sheet(db),
  }
}

fn Books.line(self, db: State, number: Int, sheet: Sheet) -> Line {
  proved require was_closed(db, sheet.date) == (@last_closed is some(last) and sheet.date <= last)
  proved require (@paid.get(number) else 0) == paid_on(db, number)
  claim is_line_for(result, db, @timeline.events, number, sheet)

  Sheet { date, status, .. } = sheet
  credit = if status is :accepted {
    @timeline.earned_by(ledger.sheet_event(number, sheet))
  } else {
    0
  }

  (kind, meters) = if @last_closed is some(last) and date <= last {
    (LineKind.adjustment, credit - (@paid.get(number) else 0))
  } else {
    (LineKind.work, credit)
  }

  Line {
    sheet: number,
    kind,
    crew: crews.crew(db, sheet.crew),
    date,
    stretch: sheet.counted(),
    meters,
  }
}

fn paid_by_sheet(db: State) -> Map<Int, Int> {
  claim every number: Int { (result.get(number) else 0) == paid_on(db, number) }

  rows = db.closings.all().to_list()
  var paid = Map<Int, Int>()
  for done, row in rows {
    invariant every number: Int {
      (paid.get(number) else 0)
        == rows[..done].sum(it => on_sheet(it.1.statement.figures.lines, number))
    }

    add_lines(edit paid, row.1.statement.figures.lines)
  }

  paid
}

fn add_lines(edit paid: Map<Int, Int>, lines: [Line]) {
  claim every number: Int {
    (paid.get(number) else 0) == ((old paid).get(number) else 0) + on_sheet(lines, number)
  }

  for done, line in lines {
    invariant every number: Int {
      (paid.get(number) else 0) == ((old paid).get(number) else 0) + on_sheet(lines[..done], number)
    }

    paid.get_or_insert(line.sheet, 0) += line.meters
  }
}

fn add_up(lines: [Line]) -> Sums {
  claim is_sum_of(result, lines)

  work = lines.sum(line => if line.kind is :work { line.meters } else { 0 })
  adjustments = lines.sum(line => if line.kind is :adjustment { line.meters } else { 0 })
  Sums { work, adjustments, due: work + adjustments }
}
