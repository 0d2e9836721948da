// Snowfalls and slides. Engineers record them, and everyone on the job can read them.
import calls { Seen }
import fields
import time
import server/backend { Staff, Tx, User }
import ../share/cause { Cause }
import ../share/entry { Entry, Reason }
import ../share/stretch { Stretch }
import ../share/timing { Timing }
import ./access
import ./account
import ./record_rules { as_dated, is_as_typed, is_engineer, fits_road_and_season, was_recorded }
import ./state { Blockage, State, Striking }

pub data Struck { by: Text, reason: Text }

pub data Listed {
  key number: Int,
  cause: Cause,
  date: time.Date,
  stretch: Stretch,
  note: Text,
  author: Text,
  struck: Struck?,
}

pub Listed is fields.Fields

fn listed(db: State, number: Int, blockage: Blockage) -> Listed {
  Blockage { cause, date, stretch, note, author_id, struck, .. } = blockage
  Listed {
    number,
    cause,
    date,
    stretch,
    note,
    author: account.name_of(db, author_id),
    struck: struck.map(it => Struck { by: account.name_of(db, it.by_id), reason: it.reason }),
  }
}

export query list(user: User, db: State) -> List<Listed> {
  _ = access.pass(db, access.viewer(db, user))
  db.blockages.all().map(row => listed(db, row.key(), row.value()))
}

// The limits go by the date that's saved. That can be tomorrow, so that an evening slide can be
// recorded at once.
export mutation record(
  _: Staff,
  edit db: State,
  edit tx: Tx,
  cause: Cause,
  timing: Timing,
  entry: Entry,
) -> Int {
  spec to_save = as_dated(entry, timing)
  claim if is_engineer(tx) {
    succeeds == (to_save is some(dated) and fits_road_and_season(old db, dated, tx.now + 24h))
  }

  claim if succeeds {
    db.blockages.differs_only_at(old db.blockages, result)
      and (old db.blockages).row(result) is none
      and db.blockages.row(result) is some(saved)
      and was_recorded(old db, db, saved)
      and to_save is some(dated)
      and is_as_typed(saved.date, saved.stretch, dated)
      and (saved.cause, saved.note) == (cause, entry.note)
  }

  pass = access.pass(db, access.actor(db, tx))
  tomorrow = pass.date_at(tx.now + 24h)
  date = timing.date_to_save(entry.date) else fail too_late(tomorrow)
  if timing is :after and date > tomorrow { fail too_late(tomorrow) }
  stretch = Entry { ..entry, date }.checked(pass, tomorrow)
  number = db.blockages.size() + 1
  db.blockages.insert(number, Blockage {
    cause,
    date,
    stretch,
    note: entry.note,
    author_id: tx.user_id,
    recorded_at: tx.now,
  })

  number
}

fn too_late(last_day: time.Date) -> calls.CallError {
  calls.invalid(
    "It would be saved under the next day, which can't be after {last_day}.",
    field: "date",
  )
}

export mutation strike_out(
  _: Staff,
  edit db: State,
  edit tx: Tx,
  seen: Seen<Listed>,
  reason: Reason,
) {
  spec shown = seen.value
  claim succeeds
    == ((old db.blockages).row(shown.number) is some(was)
      and was.struck is none
      and shown == listed(old db, shown.number, was))
  claim if succeeds {
    db.blockages.differs_only_at(old db.blockages, shown.number)
      and db.blockages.row(shown.number)?.struck?.reason == reason
  }

  number = seen.value.number
  saved = db.blockages.get(number) else fail calls.not_found("There's no blockage {number}.")
  if saved.struck is not none { fail calls.invalid("That has already been struck out.") }
  seen.check_unchanged(listed(db, number, saved))
  struck = Striking { by_id: tx.user_id, at: tx.now, reason }
  db.blockages.put(number, Blockage { ..saved, struck })
}
