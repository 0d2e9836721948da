// What a record would change, so that a slip with a marker is noticed before it's saved.
import time
import server/backend { Staff, User }
import ../share/stretch { Stretch }
import ./access
import ./ledger
import ./outcome { Outcome, Stake }
import ./replay { Event }
import ./state { State }

pub data SheetPreview { stretch: Stretch, outcome: Outcome }

// It's none if the sheet would be off the road. A correction isn't weighed against the sheet that
// it `replaces`.
export query sheet(
  user: User,
  db: State,
  date: time.Date,
  stretch: Stretch,
  replaces: Int?,
) -> SheetPreview? {
  if not access.pass(db, access.viewer(db, user)).fits(date, stretch) { return none }
  event = Event { kind: :sheet, number: db.sheets.size() + 1, date, stretch }
  waiting = ledger.waiting(db).filter(other => other.number != replaces)
  SheetPreview { stretch, outcome: outcome.of(db, ledger.timeline(db), waiting, event) }
}

// The accepted sheets that earn more because of a blockage, which is a new one if it has no number.
export query blockage(
  _: Staff,
  db: State,
  date: time.Date,
  stretch: Stretch,
  number: Int?,
) -> List<Stake> {
  event = Event { kind: :blockage, number: number else db.blockages.size() + 1, date, stretch }
  outcome.stakes(db, ledger.timeline(db), event)
}
