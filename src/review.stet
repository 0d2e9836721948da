// What an engineer does with the sheets.
import calls { Seen }
import server/backend { Staff, Tx, User }
import ./access
import ./entry { Reason }
import ./ledger
import ./outcome { Effect }
import ./register { Listed, SheetPage }
import ./sheets
import ./state { State }

const queue_size = 20

// The first waiting sheets, in the order that they're replayed. Accepting them from the top never
// gives one of them credit that a lower one then takes.
export query queue(staff: Staff, db: State) -> List<SheetPage> {
  viewer = access.viewer(db, User.of_staff(staff))
  (timeline, waiting) = (ledger.timeline(db), ledger.waiting(db))
  waiting[..min(waiting.size, queue_size)].map(
    sheet => register.page(db, viewer, timeline, waiting, sheet.number)
  )
}

// It's refused if it would now earn or take something other than what the engineer was shown.
export mutation accept(
  _: Staff,
  edit db: State,
  edit tx: Tx,
  seen: Seen<Listed>,
  effect: Seen<Effect>,
) {
  viewer = access.actor(db, tx)
  number = seen.value.number
  sheet = ledger.sheet_event(number, access.sheet_to_change(db, viewer, number, :accepted))
  effect.check_unchanged(
    outcome.effect(db, ledger.timeline(db), sheet),
    message: "What this sheet earns has just changed. Look it over, and accept it again.",
  )
  sheets.change_status(edit db, tx, viewer, seen, :accepted, "")
}

// This also takes back a sheet that was accepted by mistake.
export mutation send_back(
  _: Staff,
  edit db: State,
  edit tx: Tx,
  seen: Seen<Listed>,
  reason: Reason,
) {
  sheets.change_status(edit db, tx, access.actor(db, tx), seen, :returned, reason)
}
