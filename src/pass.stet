// The pass, as everyone on the job sees it.
import time
import server/backend { Now, User }
import ../share/geography { Pass }
import ./access
import ./ledger
import ./outcome { Piece }
import ./state { State }

// The lengths are in meters.
pub data Standing {
  pass: Pass,
  pieces: List<Piece>,
  clear_from_start: Int,
  clear_from_end: Int,
  blocked: Int,
}

// The road as a day ended, or else after every record, including a blockage dated tomorrow. It's
// none until the pass has been described.
export query standing(user: User, db: State, on: time.Date?) -> Standing? {
  _ = access.viewer(db, user)
  pass = try db.pass
  timeline = ledger.timeline(db)
  strip = timeline.survey(pass.road(), on else timeline.events.last()?.date else pass.first_day)
  Standing {
    pass,
    pieces: outcome.pieces(db, strip),
    clear_from_start: strip.clear_from_start(),
    clear_from_end: strip.clear_from_end(),
    blocked: strip.blocked_meters(),
  }
}

// The date at the pass. A query that takes the time is run again every few seconds, so this one is
// kept apart from those that replay the season.
export query today(user: User, db: State, now: Now) -> time.Date {
  _ = access.viewer(db, user)
  db.pass?.date_at(now) else time.date(now)
}
