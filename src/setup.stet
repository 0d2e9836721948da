// An engineer describes the pass.
import calls { Edit }
import time
import server/backend { Now, Staff }
import ../share/geography { Pass }
import ../share/stretch { Stretch }
import ./record_rules { records_allow }
import ./state { State }

const max_landmarks = 20

export query description(_: Staff, db: State) -> Pass? { copy db.pass }

// allow(mass-assignment): an engineer sets every field of the pass.
export mutation describe(_: Staff, edit db: State, now: Now, change: Edit<Pass?>) -> Pass? {
  claim if change.over(old db.pass) returns some(wanted) and check_landmarks(wanted) returns _ {
    succeeds == (wanted.first_day <= wanted.date_at(now) and records_allow(old db, wanted, now))
      and (fails or db.pass == wanted)
  }

  // Credit is replayed from the other fields alone, so no crew's changes.
  claim identical(db, State { ..old db, pass: db.pass })

  pass = change.over(db.pass) else fail calls.invalid("Describe the pass first.")
  check_landmarks(pass)
  if pass.first_day > pass.date_at(now) {
    fail calls.invalid("The first day can't be after today.", field: "first_day")
  }

  check_records_fit(db, pass, now)
  db.pass = pass
  pass
}

fn check_landmarks(pass: Pass) {
  if pass.landmarks.size > max_landmarks {
    fail calls.invalid("The drawing has room for {max_landmarks} landmarks.")
  }

  for i, landmark in pass.landmarks {
    place = landmark.place
    field: Text = "landmarks[{i}].place.marker"
    if not (pass.start.marker < place.marker < pass.end.marker) {
      fail calls.invalid("{place.name} has to be between the two ends.", field: field)
    }

    if pass.landmarks[..i].any(other => other.place.marker == place.marker) {
      fail calls.invalid("Another landmark is at that marker.", field: field)
    }

    if pass.landmarks[..i].any(other => other.id == landmark.id) {
      fail calls.invalid("A landmark is listed twice.")
    }
  }
}

// A record that can never count again may be left outside the pass. None may be left in the future,
// as today's sheets could be by a new time zone just after midnight.
fn check_records_fit(db: State, pass: Pass, now: Moment) {
  claim succeeds == records_allow(db, pass, now)

  (today, tomorrow) = (pass.date_at(now), pass.date_at(now + 24h))
  for (number, it) in db.sheets.all().to_list() {
    can_count = it.status is :waiting | :returned | :accepted
    if it.date > today or (can_count and not pass.fits(it.date, it.stretch)) {
      fail left_out("sheet {number}", it.date, it.stretch)
    }
  }

  for (number, it) in db.blockages.all().to_list() {
    if it.date > tomorrow or (it.struck is none and not pass.fits(it.date, it.stretch)) {
      fail left_out("{it.cause.name} {number}", it.date, it.stretch)
    }
  }
}

fn left_out(record: Str, date: time.Date, stretch: Stretch) -> calls.CallError {
  calls.invalid("That would leave out {record}, for {stretch.label()} on {date}.")
}
