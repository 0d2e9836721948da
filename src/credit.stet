// Each crew's credit. The whole season is always replayed, and a period only chooses which sheets
// are added up, so the periods of a season add up to its total.
import calls
import csv
import fields
import time
import server/backend { User }
import ../share/stretch { kilometers }
import ./access
import ./crews { Crew }
import ./ledger
import ./replay { Event }
import ./state { State }

// In meters. `credited` is `winter` plus `buried`, and with `repeated` makes up what was claimed.
// `could_move` is the part of it that would be lost if every waiting sheet were accepted.
pub data Tally {
  credited: Int = 0,
  winter: Int = 0,
  buried: Int = 0,
  repeated: Int = 0,
  could_move: Int = 0,
}

pub data CrewCredit { crew: Crew, sheets: Int, tally: Tally }

pub CrewCredit is fields.Fields

pub data Totals { crews: List<CrewCredit>, all: Tally }

data SheetCredit { sheet: Event, crew: Int, tally: Tally }

export query totals(user: User, db: State, from: time.Date?, through: time.Date?) -> Totals {
  _ = access.pass(db, access.viewer(db, user))
  sheets = sheet_credits(db, from, through)
  by_crew = crews.all(db).map(crew => {
    own = sheets.filter(it => it.crew == crew.number)
    CrewCredit { crew, sheets: own.size, tally: add_up(own) }
  })

  Totals { crews: by_crew, all: add_up(sheets) }
}

// The same credit as CSV, with a row for each accepted sheet.
export query statement(user: User, db: State, from: time.Date?, through: time.Date?) -> Text {
  _ = access.pass(db, access.viewer(db, user))
  var table = csv.Writer.for_people(',', [:general, :general, :words])
  table.write_row([
    "Sheet",
    "Date",
    "Crew",
    "From (km)",
    "To (km)",
    "Credited (m)",
    "Winter snow (m)",
    "Buried again (m)",
    "Repeated (m)",
    "Could still move (m)",
  ])
  for line in sheet_credits(db, from, through) {
    SheetCredit { sheet, crew, tally } = line
    for cell in [
      "{sheet.number}",
      "{sheet.date}",
      crews.crew(db, crew).name,
      kilometers(sheet.stretch.from),
      kilometers(sheet.stretch.to),
    ] {
      table.write_cell(cell)
    }

    for meters in [tally.credited, tally.winter, tally.buried, tally.repeated, tally.could_move] {
      table.write_cell("{meters}")
    }

    table.end_row()
  }

  "\u{feff}{table.take_text()}"  // Excel needs this mark to read names in other scripts.
}

fn sheet_credits(db: State, from: time.Date?, through: time.Date?) -> List<SheetCredit> {
  timeline = ledger.timeline(db)
  with_waiting = timeline.plus(ledger.waiting(db))
  in_period = timeline.events.filter(event => {
    event.kind is :sheet and (from else event.date) <= event.date <= (through else event.date)
  })

  in_period.map(sheet => {
    found = timeline.found_by(sheet)
    (credited, buried) = (found.blocked_meters(), found.buried_meters())
    tally = Tally {
      credited,
      winter: credited - buried,
      buried,
      repeated: sheet.stretch.length() - credited,
      could_move: credited - with_waiting.earned_by(sheet),
    }

    SheetCredit { sheet, crew: ledger.sheet(db, sheet.number).crew, tally }
  })
}

fn add_up(sheets: [SheetCredit]) -> Tally {
  Tally {
    credited: sheets.sum(it => it.tally.credited),
    winter: sheets.sum(it => it.tally.winter),
    buried: sheets.sum(it => it.tally.buried),
    repeated: sheets.sum(it => it.tally.repeated),
    could_move: sheets.sum(it => it.tally.could_move),
  }
}
