// What an engineer does with the sheets.
import calls { Seen }
import server/backend { Staff, Tx, User }
import ../share/entry { Part, Reason, checked_part }
import ./access { Viewer }
import ./ledger
import ./outcome { Effect }
import ./record_rules { may_decide, part_typed, alone_took_step }
import ./register { Listed, SheetPage }
import ./replay { Event }
import ./sheets
import ./state { State }

const queue_size = 20

// A sheet, as it stands after this many steps.
pub data Version { number: Int, steps: Int }

// The screen tells the engineer's own decisions from other people's changes by `order` and `own`.
pub data Queue {
  pages: List<SheetPage>,  // for the first sheets of `order`
  order: List<Version>,    // The sheets to decide on.
  own: List<Version>,      // The sheets whose last step is a decision of this engineer's.
}

// The waiting sheets, in the order that they're replayed. Accepting them from the top never gives
// one of them credit that a lower one then takes.
export query queue(staff: Staff, db: State) -> Queue {
  viewer = access.viewer(db, User.of_staff(staff))
  (timeline, waiting) = (ledger.timeline(db), ledger.waiting(db))
  Queue {
    pages: waiting[..min(waiting.size, queue_size)].map(
      sheet => register.page(db, viewer, timeline, waiting, sheet.number)
    ),
    order: waiting.map(it => Version { number: it.number, steps: db.steps.count_under(it.number) }),
    own: own_decisions(db, viewer),
  }
}

fn own_decisions(db: State, viewer: Viewer) -> List<Version> {
  db.sheets.all().to_list().filter_map(((number, sheet)) => {
    if sheet.status is not :accepted | :returned { return none }
    history = register.history(db, viewer, number)
    if (try history.last()).is_own { Version { number, steps: history.size } } else { none }
  })
}

// It's refused if it would now earn or take something other than what the engineer was shown.
export mutation accept(
  _: Staff,
  edit db: State,
  edit tx: Tx,
  seen: Seen<Listed>,
  effect: Seen<Effect>,
) {
  spec shown = seen.value
  spec event = Event {
    kind: :sheet,
    number: shown.number,
    date: shown.date,
    stretch: shown.stretch,
  }

  claim succeeds
    == (may_decide(old db, tx, shown, :accepted)
      and effect.value == outcome.effect(old db, ledger.timeline(old db), event))
  claim if succeeds {
    alone_took_step(old db, db, tx, shown.number, :accepted, "", none)
  }

  accept_as_shown(edit db, tx, seen, effect, none)
}

// The sheet keeps its place in line, and counts as if it had been handed in for just that part.
export mutation accept_part(
  _: Staff,
  edit db: State,
  edit tx: Tx,
  seen: Seen<Listed>,
  effect: Seen<Effect>,
  typed: Part,
) {
  spec shown = seen.value
  claim succeeds
    == (may_decide(old db, tx, shown, :accepted)
      and part_typed(shown, typed) is some(stretch)
      and effect.value == outcome.effect(old db, ledger.timeline(old db), Event {
        kind: :sheet,
        number: shown.number,
        date: shown.date,
        stretch,
      }))

  claim if succeeds {
    alone_took_step(old db, db, tx, shown.number, :accepted, typed.reason, part_typed(shown, typed))
  }

  accept_as_shown(edit db, tx, seen, effect, typed)
}

// With no part typed, this accepts the whole sheet.
fn accept_as_shown(edit db: State, tx: Tx, seen: Seen<Listed>, effect: Seen<Effect>, typed: Part?) {
  (viewer, number) = (access.actor(db, tx), seen.value.number)
  saved = access.sheet_to_change(db, viewer, number, :accepted)
  part = if typed is some(it) { some(checked_part(saved.stretch, it.from, it.to)) } else { none }
  event = ledger.part_event(number, saved, part else saved.stretch)
  noun = if part is none { "sheet" } else { "part" }
  effect.check_unchanged(
    outcome.effect(db, ledger.timeline(db), event),
    message: "What this {noun} earns has just changed. Look it over, and accept it again.",
  )
  sheets.change_status(edit db, tx, viewer, seen, :accepted, typed?.reason else "", part: part)
}

// This also takes back a sheet that was accepted by mistake.
export mutation send_back(
  _: Staff,
  edit db: State,
  edit tx: Tx,
  seen: Seen<Listed>,
  reason: Reason,
) {
  claim succeeds == may_decide(old db, tx, seen.value, :returned)
  claim if succeeds {
    alone_took_step(old db, db, tx, seen.value.number, :returned, reason, none)
  }

  sheets.change_status(edit db, tx, access.actor(db, tx), seen, :returned, reason)
}
