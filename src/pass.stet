// The pass, as everyone on the job sees it.
import time
import server/backend { Now, User }
import ../share/geography { Pass }
import ./access
import ./state { State }

export query description(user: User, db: State) -> Pass { access.pass(db, access.viewer(db, user)) }

// The date at the pass. A query that takes the time is run again every few seconds, so this one is
// kept apart from those that replay the season.
export query today(user: User, db: State, now: Now) -> time.Date {
  access.pass(db, access.viewer(db, user)).date_at(now)
}
