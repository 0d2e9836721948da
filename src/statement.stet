// What a statement holds, and how the next one is worked out.
import fields
import json { Json }
import time
import ../share/geography { Pass }
import ../share/stretch { Stretch }
import ../share/why { Change }
import ./changes
import ./crews { Crew }
import ./ledger
import ./replay { Timeline }
import ./state { Sheet, State }

pub type LineKind = work | adjustment

pub data Line {
  key sheet: Int,
  kind: LineKind,
  crew: Crew,
  date: time.Date,
  stretch: Stretch,
  meters: Int,
}

pub Line is fields.Fields

// In meters. `due` is the sum of the other two.
pub data Sums { work: Int, adjustments: Int, due: Int }

pub data CrewSums { crew: Crew, sums: Sums }

pub CrewSums is fields.Fields

// `changes` has just those that one of the adjustments names.
pub data Figures { lines: List<Line>, changes: List<Change>, crews: List<CrewSums>, all: Sums }

// It has its own copy of all that it shows, so nothing that happens later can change it.
pub data Statement { number: Int, from: time.Date, through: time.Date, figures: Figures }

// It's saved as it is, and everyone on the job may see all of it.
pub Statement is Json

pub fn last_day_closed(db: State) -> time.Date? {
  db.closings.all().map(row => row.value().statement.through).max()
}

pub fn is_closed(db: State, date: time.Date) -> Bool {
  last_day_closed(db) is some(last) and date <= last
}

// The statement that closing through this day would make.
pub fn next(db: State, pass: Pass, through: time.Date) -> Statement {
  from = match last_day_closed(db) {
    some(last) => last.plus_days(1) else panic("a day is only closed once the next has begun")
    none => pass.first_day
  }

  Statement { number: db.closings.size() + 1, from, through, figures: figures(db, through) }
}

pub fn figures(db: State, through: time.Date) -> Figures {
  lines = lines_through(db, through)
  by_crew = crews.all(db).map(crew => {
    CrewSums { crew, sums: add_up(lines.filter(line => line.crew.number == crew.number)) }
  })

  Figures { lines, changes: changes_behind(db, lines), crews: by_crew, all: add_up(lines) }
}

// The sheet's adjustment that the next statement would carry, if it has one.
pub fn adjustment_to_come(db: State, number: Int, sheet: Sheet) -> Line? {
  line = try Books(db).line(db, number, sheet)
  if line.kind is :adjustment { line } else { none }
}

fn changes_behind(db: State, lines: [Line]) -> List<Change> {
  adjustments = lines.filter(line => line.kind is :adjustment)
  changes.since_last_closing(db).filter(change => {
    adjustments.any(line => change.explains(line.sheet, line.date, line.stretch))
  })
}

fn lines_through(db: State, through: time.Date) -> List<Line> {
  books = Books(db)
  db.sheets.all().to_list().filter_map(((number, sheet)) => {
    if sheet.date <= through { books.line(db, number, sheet) } else { none }
  })
}

// What each sheet's line is worked out from. `paid` adds up its lines so far, by its number.
data Books { timeline: Timeline, last_closed: time.Date?, paid: Map<Int, Int> }

fn Books.new(db: State) -> Books {
  Books { timeline: ledger.timeline(db), last_closed: last_day_closed(db), paid: paid_by_sheet(db) }
}

fn Books.line(self, db: State, number: Int, sheet: Sheet) -> Line? {
  Sheet { date, stretch, .. } = sheet
  is_accepted = sheet.status is :accepted
  credit = if is_accepted { @timeline.earned_by(ledger.sheet_event(number, sheet)) } else { 0 }
  crew = crews.crew(db, sheet.crew)
  work = Line { sheet: number, kind: :work, crew, date, stretch, meters: credit }
  if @last_closed is some(last) and date <= last {
    meters = credit - (@paid.get(number) else 0)
    return if meters != 0 { Line { ..work, kind: :adjustment, meters } } else { none }
  }

  if is_accepted { work } else { none }
}

fn paid_by_sheet(db: State) -> Map<Int, Int> {
  var paid = Map<Int, Int>()
  for row in db.closings.all() {
    for line in row.value().statement.figures.lines {
      paid.get_or_insert(line.sheet, 0) += line.meters
    }
  }

  paid
}

fn add_up(lines: [Line]) -> Sums {
  work = lines.sum(line => if line.kind is :work { line.meters } else { 0 })
  adjustments = lines.sum(line => if line.kind is :adjustment { line.meters } else { 0 })
  Sums { work, adjustments, due: work + adjustments }
}
