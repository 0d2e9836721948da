// An engineer closes a period, which saves its statement for good.
import calls { Seen }
import codec
import json
import sha256
import time
import server/backend { Staff, Tx, User }
import ../share/geography { Pass }
import ./access
import ./account
import ./changes
import ./ledger
import ./state { Closing, State }
import ./statement { Statement }

// Stands for the statement that was shown, which may be too long to send back.
pub data Shown { through: time.Date, digest: Text }

// `waiting` counts the sheets that are dated through its last day, and haven't been decided on.
pub data Proposal { statement: Statement, shown: Shown, waiting: Int }

pub type Preview = ready(Proposal) | refused(Text)

export query last_day(_: Staff, db: State) -> time.Date? { statement.last_day_closed(db) }

// The page says what day it is, since a query that takes the time is run again every few seconds.
// `close` goes by the server's clock.
export query preview(staff: Staff, db: State, through: time.Date, today: time.Date) -> Preview {
  pass = access.pass(db, access.viewer(db, User.of_staff(staff)))
  if refusal(db, pass, through, today) is some(reason) { return :refused(reason) }
  next = statement.next(db, pass, through)
  waiting = ledger.waiting(db).count(sheet => sheet.date <= through)
  :ready(Proposal { shown: as_shown(next), statement: next, waiting })
}

// Returns the statement's number.
export mutation close(_: Staff, edit db: State, edit tx: Tx, seen: Seen<Shown>) -> Int {
  pass = access.pass(db, access.actor(db, tx))
  through = seen.value.through
  if refusal(db, pass, through, pass.date_at(tx.now)) is some(reason) { fail calls.invalid(reason) }
  next = statement.next(db, pass, through)
  seen.check_unchanged(
    as_shown(next),
    message: "The statement has just changed, so nothing was closed. Look it over, and close it again.",
  )
  number = next.number
  closing = Closing {
    statement: next,
    by_id: tx.user_id,
    by_name: account.name_of(db, tx.user_id),
    at: tx.now,
    counted: changes.counted_now(db),
  }

  db.closings.insert(number, closing)
  number
}

fn refusal(db: State, pass: Pass, through: time.Date, today: time.Date) -> Text? {
  if through >= today {
    return "Choose a day before today, which is {today} at the pass."
  }

  if through < pass.first_day { return "Work on the pass began on {pass.first_day}." }
  if statement.last_day_closed(db) is some(last) and through <= last {
    return "Every day through {last} is already closed."
  }

  none
}

fn as_shown(next: Statement) -> Shown {
  Shown { through: next.through, digest: codec.hex(sha256.sha256(json.encode(next))) }
}
