// Each crew's credit. The whole season is always replayed, and a period only chooses which sheets
// are added up, so the periods of a season add up to its total.
import csv
import fields
import time
import server/backend { User }
import ../share/stretch { kilometers }
import ./access
import ./crews { Crew }
import ./ledger
import ./replay { Event, Timeline }
import ./spreadsheet
import ./state { State }
import ./tally_rules {
  Column, adds_up, columns_follow, meters_in, figure, has_own_figures, is_in_period, sheets_of,
}

// In meters. `credited` is `winter` plus `buried`, and with `repeated` makes up what was claimed.
// `could_move` is the part of it that would be lost if every waiting sheet were accepted.
pub data Tally {
  credited: Int = 0,
  winter: Int = 0,
  buried: Int = 0,
  repeated: Int = 0,
  could_move: Int = 0,
}

pub data CrewCredit { crew: Crew, sheets: Int, tally: Tally }

pub CrewCredit is fields.Fields

pub data Totals { crews: List<CrewCredit>, all: Tally }

data SheetCredit { sheet: Event, crew: Int, tally: Tally }

export query totals(user: User, db: State, from: time.Date?, through: time.Date?) -> Totals {
  spec events = ledger.timeline(db).events
  spec waiting = ledger.waiting(db)
  spec chosen = events.filter(event => is_in_period(event, from, through))
  claim succeeds == (access.is_on_job(db, user) and db.pass is not none)
  claim if succeeds { adds_up(result.all, events, waiting, chosen) }

  // Each crew has one line, for just its own sheets.
  claim if succeeds {
    result.crews.map(line => (line.crew.number, line.crew.name)) == db.crews.entries()
  }

  claim if succeeds {
    every line in result.crews { has_own_figures(line, db, events, waiting, chosen) }
  }

  _ = access.pass(db, access.viewer(db, user))
  sheets = sheet_credits(db, from, through)
  by_crew = crews.all(db).map(crew => crew_credit(crew, sheets))
  prove every line in by_crew { has_own_figures(line, db, events, waiting, chosen) } by {
    own_lines_add_up(line, db, events, waiting, sheets)
  }

  Totals { crews: by_crew, all: add_up(sheets) }
}

// Credit's download, which is CSV with a row for each accepted sheet. It has nothing to do with a
// closed statement. An export's name is its address, so renaming it would break pages that are
// open.
export query statement(user: User, db: State, from: time.Date?, through: time.Date?) -> Text {
  claim succeeds == (access.is_on_job(db, user) and db.pass is not none)
  claim if succeeds { result == as_csv(db, sheet_credits(db, from, through)) }

  _ = access.pass(db, access.viewer(db, user))
  as_csv(db, sheet_credits(db, from, through))
}

fn as_csv(db: State, lines: [SheetCredit]) -> Text {
  var table = csv.Writer.for_people(',', [:general, :general, :words])
  table.write_row([
    "Sheet",
    "Date",
    "Crew",
    "From (km)",
    "To (km)",
    "Credited (m)",
    "Winter snow (m)",
    "Buried again (m)",
    "Repeated (m)",
    "Could still move (m)",
  ])
  for line in lines {
    SheetCredit { sheet, crew, tally } = line
    for cell in [
      "{sheet.number}",
      "{sheet.date}",
      crews.crew(db, crew).name,
      kilometers(sheet.stretch.from),
      kilometers(sheet.stretch.to),
    ] {
      table.write_cell(cell)
    }

    for meters in [tally.credited, tally.winter, tally.buried, tally.repeated, tally.could_move] {
      table.write_cell("{meters}")
    }

    table.end_row()
  }

  spreadsheet.file_text(table)
}

// Each accepted sheet in the period, once, with its crew and its figures.
fn sheet_credits(db: State, from: time.Date?, through: time.Date?) -> List<SheetCredit> {
  spec events = ledger.timeline(db).events
  spec undecided = ledger.waiting(db)
  claim result.map(line => line.sheet) == events.filter(event => is_in_period(event, from, through))
  claim every line in result { db.sheets.row(line.sheet.number)?.crew == line.crew }
  claim every line in result {
    every column: Column {
      figure(line.tally, column) == meters_in(column, events, undecided, line.sheet)
    }
  }

  (timeline, waiting) = (ledger.timeline(db), ledger.waiting(db))
  with_waiting = timeline.plus(waiting)
  in_period = timeline.events.filter(event => {
    event.kind is :sheet and (from else event.date) <= event.date <= (through else event.date)
  })

  in_period.map(sheet => SheetCredit {
    sheet,
    crew: ledger.sheet(db, sheet.number).crew,
    tally: tally_of(sheet, timeline, with_waiting, waiting),
  })
}

fn tally_of(sheet: Event, timeline: Timeline, with_waiting: Timeline, waiting: [Event]) -> Tally {
  require sheet.kind is :sheet
  proved require every other in waiting { other.kind is :sheet }
  proved require is_permutation(with_waiting.events, timeline.events + waiting)
  claim every column: Column {
    figure(result, column) == meters_in(column, timeline.events, waiting, sheet)
  }

  proof columns_follow(timeline.events, waiting, with_waiting.events, sheet)
  found = timeline.found_by(sheet)
  (credited, buried) = (found.blocked_meters(), found.buried_meters())
  Tally {
    credited,
    winter: credited - buried,
    buried,
    repeated: sheet.stretch.length() - credited,
    could_move: credited - with_waiting.earned_by(sheet),
  }
}

fn crew_credit(crew: Crew, sheets: [SheetCredit]) -> CrewCredit {
  claim result.crew == crew and is_share(result, sheets)

  own = sheets.filter(it => it.crew == crew.number)
  CrewCredit { crew, sheets: own.size, tally: add_up(own) }
}

fn add_up(sheets: [SheetCredit]) -> Tally {
  claim every column: Column {
    figure(result, column) == sheets.sum(it => figure(it.tally, column))
  }

  Tally {
    credited: sheets.sum(it => it.tally.credited),
    winter: sheets.sum(it => it.tally.winter),
    buried: sheets.sum(it => it.tally.buried),
    repeated: sheets.sum(it => it.tally.repeated),
    could_move: sheets.sum(it => it.tally.could_move),
  }
}

// ## For the proof of `totals`

spec fn is_share(line: CrewCredit, sheets: [SheetCredit]) -> Bool {
  own = sheets.filter(it => it.crew == line.crew.number)
  line.sheets == own.size and every column: Column {
    figure(line.tally, column) == own.sum(it => figure(it.tally, column))
  }
}

proof fn own_lines_add_up(
  line: CrewCredit,
  db: State,
  events: [Event],
  waiting: [Event],
  sheets: [SheetCredit],
) {
  require is_share(line, sheets)
  require every it in sheets { db.sheets.row(it.sheet.number)?.crew == it.crew }
  require every it in sheets {
    every column: Column {
      figure(it.tally, column) == meters_in(column, events, waiting, it.sheet)
    }
  }

  claim has_own_figures(line, db, events, waiting, sheets.map(it => it.sheet))

  own = sheets.filter(it => it.crew == line.crew.number)
  prove own.map(it => it.sheet) == sheets_of(db, line.crew.number, sheets.map(it => it.sheet))
  prove every column: Column {
    own.sum(it => figure(it.tally, column))
      == own.map(it => it.sheet).sum(sheet => meters_in(column, events, waiting, sheet))
  }
}
