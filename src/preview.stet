// What a record would change, so that a slip with a marker is noticed before it's saved.
import time
import server/backend { Staff, User }
import ../share/entry { checked_part }
import ../share/stretch { Marker, Stretch }
import ./access
import ./clear_road { StillClear }
import ./credit_rules { is_clear_now }
import ./ledger
import ./outcome { Outcome, Stake }
import ./periods
import ./record_rules { was_recorded }
import ./replay { Event }
import ./state { Blockage, State }

pub data SheetPreview { stretch: Stretch, outcome: Outcome }

pub type PartPreview = ready(SheetPreview) | refused(Text)

// `carried` are the sheets at stake that are in closed periods.
pub data BlockagePreview { stakes: List<Stake>, carried: List<Int> }

// It's none if the sheet would be off the road. A correction isn't weighed against the sheet that
// it `replaces`.
export query sheet(
  user: User,
  db: State,
  date: time.Date,
  stretch: Stretch,
  replaces: Int?,
) -> SheetPreview? {
  if not access.pass(db, access.viewer(db, user)).fits(date, stretch) { return none }
  event = Event { kind: :sheet, number: db.sheets.size() + 1, date, stretch }
  waiting = ledger.waiting(db).filter(other => other.number != replaces)
  SheetPreview { stretch, outcome: outcome.of(db, ledger.timeline(db), waiting, event) }
}

// What a sheet would earn and take, if it were accepted for just the part between these markers.
export query part(staff: Staff, db: State, number: Int, from: Marker, to: Marker) -> PartPreview {
  saved = access.sheet(db, access.viewer(db, User.of_staff(staff)), number)
  stretch = checked_part(saved.stretch, from, to) catch e { return :refused(e.message) }
  event = ledger.part_event(number, saved, stretch)
  :ready(SheetPreview {
    stretch,
    outcome: outcome.of(db, ledger.timeline(db), ledger.waiting(db), event),
  })
}

// The accepted sheets that earn more because of a blockage, which is a new one if it has no number.
export query blockage(
  _: Staff,
  db: State,
  date: time.Date,
  stretch: Stretch,
  number: Int?,
) -> BlockagePreview {
  event = Event { kind: :blockage, number: number else db.blockages.size() + 1, date, stretch }
  stakes = outcome.stakes(db, ledger.timeline(db), event)
  BlockagePreview { stakes, carried: periods.closed_among(db, stakes.map(it => it.sheet)) }
}

// What would still be reported clear of a new blockage's stretch, if it were saved under this date.
export query still_clear(_: Staff, db: State, date: time.Date, stretch: Stretch) -> StillClear {
  event = Event { kind: :blockage, number: db.blockages.size() + 1, date, stretch }
  clear_road.still_clear(ledger.timeline(db), event)
}

// `blockages.record` claims that it changes the rows just so, and `pass.standing` that it reports
// the road by `is_clear_now`.
pub proof fn still_clear_comes_true(staff: Staff, before: State, after: State, saved: Blockage) {
  require was_recorded(before, after, saved)
  claim if still_clear(staff, before, saved.date, saved.stretch) returns shown
      and ledger.timeline(after) returns recorded {
    shown.meters == range_list(saved.stretch.from, saved.stretch.to)
      .count(meter => is_clear_now(recorded.events, meter))
  }

  if ledger.timeline(before) returns earlier and ledger.timeline(after) returns recorded {
    number = before.blockages.size() + 1
    added = Event { kind: :blockage, number, date: saved.date, stretch: saved.stretch }
    order_is_ignored(
      earlier.events + [added],
      recorded.events,
      saved.stretch.from,
      saved.stretch.to,
    )
  }
}

proof fn order_is_ignored(one: [Event], other: [Event], from: Int, to: Int) {
  require every event: Event { one.has(event) == other.has(event) }
  claim range_list(from, to).count(meter => is_clear_now(one, meter))
    == range_list(from, to).count(meter => is_clear_now(other, meter))

  prove every event in one { other.has(event) }
  prove every event in other { one.has(event) }
  prove every meter: Int { is_clear_now(one, meter) == is_clear_now(other, meter) }
}
