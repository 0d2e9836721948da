// An engineer closes a period, which saves its statement for good.
import calls { Seen }
import codec
import json
import sha256
import time
import server/backend { Staff, Tx, User }
import ../share/geography { Pass }
import ./access
import ./account
import ./changes
import ./ledger
import ./payroll { Statement }
import ./periods
import ./record_rules { is_engineer }
import ./state { Closing, State }
import ./statement_rules {
  are_due, credit_of, has_true_sums, lines_settle, may_close, on_sheet, paid_on,
}
import ./validity { has_valid_closings, is_valid }

// Stands for the statement that was shown, which may be too long to send back.
pub data Shown { through: time.Date, digest: Text }

// `waiting` counts the sheets that are dated through its last day, and haven't been decided on.
pub data Proposal { statement: Statement, shown: Shown, waiting: Int }

pub type Preview = ready(Proposal) | refused(Text)

export query last_day(_: Staff, db: State) -> time.Date? { periods.last_day_closed(db) }

// The page says what day it is, since a query that takes the time is run again every few seconds.
// `close` goes by the server's clock.
export query preview(staff: Staff, db: State, through: time.Date, today: time.Date) -> Preview {
  pass = access.pass(db, access.viewer(db, User.of_staff(staff)))
  if refusal(db, pass, through, today) is some(reason) { return :refused(reason) }
  next = payroll.next_statement(db, pass, through)
  waiting = ledger.waiting(db).count(sheet => sheet.date <= through)
  :ready(Proposal { shown: as_shown(next), statement: next, waiting })
}

// Returns the statement's number.
export mutation close(_: Staff, edit db: State, edit tx: Tx, seen: Seen<Shown>) -> Int {
  spec shown = seen.value
  spec events = ledger.timeline(old db).events
  claim if is_engineer(tx) {
    succeeds
      == (may_close(old db, shown.through, tx.now)
        and old db.pass is some(pass)
        and shown == as_shown(payroll.next_statement(old db, pass, shown.through)))
  }

  claim if succeeds {
    db.closings.differs_only_at(old db.closings, result)
      and db.closings.row(result) is some(saved)
      and as_shown(saved.statement) == shown
      and are_due(saved.statement.figures.lines, old db, events, shown.through)
      and has_true_sums(saved.statement.figures, old db)
  }

  // No meter is paid twice, and none is lost.
  claim if succeeds and is_valid(old db) {
    every (number, sheet) in db.sheets.entries() {
      if sheet.date <= shown.through { paid_on(db, number) == credit_of(events, number, sheet) }
    }
  }

  claim identical(db, State { ..old db, closings: db.closings })

  pass = access.pass(db, access.actor(db, tx))
  through = seen.value.through
  if refusal(db, pass, through, pass.date_at(tx.now)) is some(reason) { fail calls.invalid(reason) }
  next = payroll.next_statement(db, pass, through)
  seen.check_unchanged(
    as_shown(next),
    message: "The statement has just changed, so nothing was closed. Look it over, and close it again.",
  )
  prove every (key, sheet) in db.sheets.entries() {
    if has_valid_closings(db) and sheet.date <= through {
      paid_on(db, key) + on_sheet(next.figures.lines, key) == credit_of(events, key, sheet)
    }
  } by {
    lines_settle(next.figures.lines, db, events, through, key, sheet)
  }

  number = next.number
  closing = Closing {
    statement: next,
    by_id: tx.user_id,
    by_name: account.name_of(db, tx.user_id),
    at: tx.now,
    counted: changes.counted_now(db),
  }

  db.closings.insert(number, closing)
  number
}

fn refusal(db: State, pass: Pass, through: time.Date, today: time.Date) -> Text? {
  if through >= today {
    return "Choose a day before today, which is {today} at the pass."
  }

  if through < pass.first_day { return "Work on the pass began on {pass.first_day}." }
  if periods.last_day_closed(db) is some(last) and through <= last {
    return "Every day through {last} is already closed."
  }

  none
}

fn as_shown(next: Statement) -> Shown {
  Shown { through: next.through, digest: codec.hex(sha256.sha256(json.encode(next))) }
}
