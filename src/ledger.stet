// Turns the saved sheets and blockages into a timeline to replay.
import ../share/status { Status }
import ../share/stretch { Stretch }
import ./replay { Event, Timeline }
import ./state { Blockage, Sheet, State }

pub fn sheet_event(number: Int, saved: Sheet) -> Event {
  part_event(number, saved, saved.counted())
}

// The sheet in its own place in line, as if it had been handed in for just this stretch.
pub fn part_event(number: Int, saved: Sheet, stretch: Stretch) -> Event {
  Event { kind: :sheet, number, date: saved.date, stretch }
}

fn blockage_event(number: Int, saved: Blockage) -> Event {
  Event { kind: :blockage, number, date: saved.date, stretch: saved.stretch }
}

// The sheet that an event or a Cover names.
pub fn sheet(db: State, number: Int) -> Sheet {
  db.sheets.get(number) else panic("sheets are never deleted")
}

// What counts: the accepted sheets or their parts, and the blockages that haven't been struck out.
pub fn timeline(db: State) -> Timeline {
  claim every event: Event {
    result.events.has(event) == (is_sheet(db, event, :accepted) or is_blockage(db, event))
  }

  // Each is there once, or a sheet would be credited twice.
  claim result.events.all_distinct(event => (event.kind, event.number))

  Timeline(sheets(db, :accepted) + blockages(db))
}

// The sheets that haven't been decided on, in the order that they'd be replayed.
pub fn waiting(db: State) -> List<Event> {
  claim every event: Event { result.has(event) == is_sheet(db, event, :waiting) }
  claim result.all_distinct(event => event.number)

  copy Timeline(sheets(db, :waiting)).events
}

spec fn is_sheet(db: State, event: Event, status: Status) -> Bool {
  event.kind is :sheet
    and db.sheets.row(event.number) is some(saved)
    and (saved.status, saved.date) == (status, event.date)
    and event.stretch == (saved.part else saved.stretch)
}

spec fn is_blockage(db: State, event: Event) -> Bool {
  event.kind is :blockage
    and db.blockages.row(event.number) is some(saved)
    and saved.struck is none
    and (saved.date, saved.stretch) == (event.date, event.stretch)
}

fn sheets(db: State, status: Status) -> List<Event> {
  claim every event in result { is_sheet(db, event, status) }
  claim every event: Event {
    if is_sheet(db, event, status) { result.has(event) }
  }

  claim result.all_distinct(event => event.number)

  rows = db.sheets.all().to_list()
  rows.filter(row => row.1.status == status).map(row => sheet_event(row.0, row.1))
}

fn blockages(db: State) -> List<Event> {
  claim every event in result { is_blockage(db, event) }
  claim every event: Event {
    if is_blockage(db, event) { result.has(event) }
  }

  claim result.all_distinct(event => event.number)

  rows = db.blockages.all().to_list()
  rows.filter(row => row.1.struck is none).map(row => blockage_event(row.0, row.1))
}
