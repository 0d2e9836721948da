// What an engineer does with the sheets.
import calls { Seen }
import server/backend { Staff, Tx }
import ./access
import ./entry { Reason }
import ./register { Listed }
import ./sheets
import ./state { State }

export mutation accept(_: Staff, edit db: State, edit tx: Tx, seen: Seen<Listed>) {
  sheets.change_status(edit db, tx, access.actor(db, tx), seen, :accepted, "")
}

// This also takes back a sheet that was accepted by mistake.
export mutation send_back(
  _: Staff,
  edit db: State,
  edit tx: Tx,
  seen: Seen<Listed>,
  reason: Reason,
) {
  sheets.change_status(edit db, tx, access.actor(db, tx), seen, :returned, reason)
}
