// Turns the saved sheets and blockages into a timeline to replay.
import ./replay { Event, Timeline }
import ./state { Blockage, Sheet, State }

pub fn sheet_event(number: Int, saved: Sheet) -> Event {
  Event { kind: :sheet, number, date: saved.date, stretch: saved.stretch }
}

fn blockage_event(number: Int, blockage: Blockage) -> Event {
  Event { kind: :blockage, number, date: blockage.date, stretch: blockage.stretch }
}

// The sheet that an event or a Cover names.
pub fn sheet(db: State, number: Int) -> Sheet {
  db.sheets.get(number) else panic("sheets are never deleted")
}

// What counts: the accepted sheets, and the blockages that haven't been struck out.
pub fn timeline(db: State) -> Timeline {
  sheets = db.sheets.all().to_list().filter(row => row.1.status is :accepted)
  blockages = db.blockages.all().to_list().filter(row => row.1.struck is none)
  Timeline(
    sheets.map(row => sheet_event(row.0, row.1))
      + blockages.map(row => blockage_event(row.0, row.1))
  )
}

// The sheets that haven't been decided on, in the order that they'd be replayed.
pub fn waiting(db: State) -> List<Event> {
  sheets = db.sheets.all().to_list().filter(row => row.1.status is :waiting)
  copy Timeline(sheets.map(row => sheet_event(row.0, row.1))).events
}
