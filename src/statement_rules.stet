// What a statement has to hold. None of this runs: payroll.stet and closing.stet are proved to
// agree with it. `events` are the records that count.
import time
import ./credit_rules { meters_earned }
import ./payroll { Figures, Line, Sums }
import ./replay { Event }
import ./state { Sheet, State }
import ./validity { has_valid_closings }

pub spec fn was_closed(db: State, date: time.Date) -> Bool {
  any (_, closing) in db.closings.entries() { date <= closing.statement.through }
}

pub spec fn may_close(db: State, through: time.Date, now: Moment) -> Bool {
  db.pass is some(pass)
    and pass.first_day <= through < pass.date_at(now)
    and not was_closed(db, through)
}

pub spec fn credit_of(events: [Event], number: Int, sheet: Sheet) -> Int {
  if sheet.status is not :accepted { return 0 }
  stretch = sheet.part else sheet.stretch
  meters_earned(events, Event { kind: :sheet, number, date: sheet.date, stretch })
}

pub spec fn on_sheet(lines: [Line], number: Int) -> Int {
  lines.sum(line => if line.sheet == number { line.meters } else { 0 })
}

// The sum of a sheet's lines, over all statements.
pub spec fn paid_on(db: State, number: Int) -> Int {
  db.closings.entries().sum(row => on_sheet(row.1.statement.figures.lines, number))
}

pub spec fn needs_line(db: State, events: [Event], number: Int, sheet: Sheet) -> Bool {
  if was_closed(db, sheet.date) {
    credit_of(events, number, sheet) != paid_on(db, number)
  } else {
    sheet.status is :accepted
  }
}

pub spec fn is_line_for(line: Line, db: State, events: [Event], number: Int, sheet: Sheet) -> Bool {
  is_late = was_closed(db, sheet.date)
  (line.sheet, line.crew.number, line.date, line.stretch)
      == (number, sheet.crew, sheet.date, sheet.part else sheet.stretch)
    and db.crews.row(sheet.crew) == line.crew.name
    and (line.kind is :adjustment) == is_late
    and line.meters
      == credit_of(events, number, sheet) - (if is_late { paid_on(db, number) } else { 0 })
}

// Whether each sheet through that day that needs a line has just one, and there's no other.
pub spec fn are_due(lines: [Line], db: State, events: [Event], through: time.Date) -> Bool {
  lines.all_distinct(line => line.sheet)
    and (every line in lines {
      db.sheets.row(line.sheet) is some(sheet)
        and sheet.date <= through
        and needs_line(db, events, line.sheet, sheet)
        and is_line_for(line, db, events, line.sheet, sheet)
    })
    and every (number, sheet) in db.sheets.entries() {
      if sheet.date <= through and needs_line(db, events, number, sheet) {
        any line in lines { line.sheet == number }
      }
    }
}

pub spec fn is_sum_of(sums: Sums, lines: [Line]) -> Bool {
  sums.work == lines.filter(line => line.kind is :work).sum(line => line.meters)
    and sums.adjustments == lines.filter(line => line.kind is :adjustment).sum(line => line.meters)
    and sums.due == lines.sum(line => line.meters)
}

// Whether every crew is listed, with the sums of just its own lines.
pub spec fn has_true_sums(figures: Figures, db: State) -> Bool {
  is_sum_of(figures.all, figures.lines)
    and figures.crews.map(it => (it.crew.number, it.crew.name)) == db.crews.entries()
    and every it in figures.crews {
      is_sum_of(it.sums, figures.lines.filter(line => line.crew.number == it.crew.number))
    }
}

// Given a line for each sheet through that day, it's enough to keep those that are needed.
pub proof fn needed_lines_are_due(
  lines: [Line],
  db: State,
  events: [Event],
  through: time.Date,
  is_kept: fn(Line) -> Bool,
) {
  require lines.all_distinct(line => line.sheet)
  require every line in lines {
    db.sheets.row(line.sheet) is some(sheet)
      and sheet.date <= through
      and is_line_for(line, db, events, line.sheet, sheet)
      and is_kept(line) == needs_line(db, events, line.sheet, sheet)
  }

  require every (number, sheet) in db.sheets.entries() {
    if sheet.date <= through {
      any line in lines { line.sheet == number }
    }
  }

  claim are_due(lines.filter(is_kept), db, events, through)
}

// The lines that are due bring a sheet up to exactly its credit.
pub proof fn lines_settle(
  lines: [Line],
  db: State,
  events: [Event],
  through: time.Date,
  number: Int,
  sheet: Sheet,
) {
  require has_valid_closings(db) and are_due(lines, db, events, through)
  require db.sheets.row(number) == sheet
  claim paid_on(db, number) + on_sheet(lines, number)
    == if sheet.date <= through { credit_of(events, number, sheet) } else { paid_on(db, number) }

  prove if not was_closed(db, sheet.date) { paid_on(db, number) == 0 }

  has_one_line(lines, number)
}

proof fn has_one_line(lines: [Line], number: Int) {
  require lines.all_distinct(line => line.sheet)
  claim every line in lines {
    if line.sheet == number { on_sheet(lines, number) == line.meters }
  }

  claim on_sheet(lines, number) == 0 or any line in lines { line.sheet == number }

  if lines.size > 0 { has_one_line(lines[..lines.size - 1], number) }
}
