// The pass, as everyone on the job sees it.
import time
import server/backend { Now, User }
import ../share/geography { Pass }
import ./access
import ./credit_rules { is_clear, is_clear_now }
import ./ledger
import ./outcome { Piece }
import ./replay { Event }
import ./state { State }
import ./strip { counts_meters }

// The lengths are in meters.
pub data Standing {
  pass: Pass,
  pieces: List<Piece>,
  clear_from_start: Int,
  clear_from_end: Int,
  blocked: Int,
}

// The road as a day ended, or else after every record, including a blockage dated tomorrow. It's
// none until the pass has been described.
export query standing(user: User, db: State, on: time.Date?) -> Standing? {
  claim succeeds == access.is_on_job(db, user)
  claim if succeeds { result?.pass == db.pass }
  spec events = ledger.timeline(db).events
  claim if succeeds and result is some(shown) { has_true_distances(shown, events, on) }
  claim if succeeds and result is some(shown) { has_true_pieces(shown, events, on) }

  _ = access.viewer(db, user)
  pass = try db.pass
  timeline = ledger.timeline(db)
  date = on else timeline.events.last()?.date else pass.first_day
  found = timeline.survey(pass.road(), date)
  prove if on is none {
    every event in timeline.events { event.date <= date }
  }

  prove every meter: Int {
    is_clear(timeline.events, date, meter) == is_open(timeline.events, on, meter)
  }

  proof counts_meters(found, meter => not is_open(timeline.events, on, meter))
  Standing {
    pass,
    pieces: outcome.pieces(db, found),
    clear_from_start: found.clear_from_start(),
    clear_from_end: found.clear_from_end(),
    blocked: found.blocked_meters(),
  }
}

spec fn is_open(events: [Event], on: time.Date?, meter: Int) -> Bool {
  if on is some(date) { is_clear(events, date, meter) } else { is_clear_now(events, meter) }
}

// From each end, every meter that's reported clear is clear, and the next one isn't.
spec fn has_true_distances(shown: Standing, events: [Event], on: time.Date?) -> Bool {
  (from, to) = (shown.pass.start.marker.units, shown.pass.end.marker.units)
  (up_to, down_to) = (from + shown.clear_from_start, to - shown.clear_from_end)
  from <= up_to <= to
    and from <= down_to <= to
    and (every meter in from..up_to { is_open(events, on, meter) })
    and (every meter in down_to..to { is_open(events, on, meter) })
    and (up_to == to or not is_open(events, on, up_to))
    and (down_to == from or not is_open(events, on, down_to - 1))
    and shown.blocked == range_list(from, to).count(meter => not is_open(events, on, meter))
}

// Every meter of the road is drawn, and it's drawn as clear just if it is.
spec fn has_true_pieces(shown: Standing, events: [Event], on: time.Date?) -> Bool {
  (from, to) = (shown.pass.start.marker.units, shown.pass.end.marker.units)
  (every meter in from..to {
    any piece in shown.pieces { piece.stretch.has(meter) }
  })
    and every piece in shown.pieces {
      every meter in piece.stretch.from..piece.stretch.to {
        (piece.finding is :cleared(_)) == is_open(events, on, meter)
      }
    }
}

// The date at the pass. A query that takes the time is run again every few seconds, so this one is
// kept apart from those that replay the season.
export query today(user: User, db: State, now: Now) -> time.Date {
  _ = access.viewer(db, user)
  db.pass?.date_at(now) else time.date(now)
}
