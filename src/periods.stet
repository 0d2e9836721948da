// Which days are closed. A change of credit on one of them is carried to the next statement.
import time
import ./ledger
import ./state { State }
import ./statement_rules { was_closed }

pub fn last_day_closed(db: State) -> time.Date? {
  claim every date: time.Date {
    was_closed(db, date) == (result is some(last) and date <= last)
  }

  db.closings.all().to_list().map(row => row.1.statement.through).max()
}

pub fn is_closed(db: State, date: time.Date) -> Bool {
  last_day_closed(db) is some(last) and date <= last
}

// Those of the sheets that are dated in a closed period.
pub fn closed_among(db: State, sheets: [Int]) -> List<Int> {
  last = last_day_closed(db) else return []
  sheets.filter(number => ledger.sheet(db, number).date <= last)
}
