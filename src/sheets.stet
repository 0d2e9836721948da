// What a crew does with its sheets.
import calls { Seen }
import time
import server/backend { Tx }
import server/private_rows { Private }
import ../share/entry { Entry, Note, SheetEntry }
import ../share/status { Status }
import ../share/stretch { Stretch }
import ./access { Viewer }
import ./crews
import ./record_rules {
  crew_of, has_new_step, has_room, may_give_up, may_hand_in, next_step, was_handed_in,
  alone_took_step,
}
import ./register { Listed }
import ./state { Sheet, State, Step }

const max_waiting = 1_000  // for each crew

// Returns the sheet's number, which is its place in line.
export mutation hand_in(edit db: State, edit tx: Tx, typed: SheetEntry) -> Int {
  spec entry = Entry { date: typed.date, from: typed.from, to: typed.to, note: typed.note }
  claim succeeds
    == (typed.crew == crew_of(old db, tx)
      and may_hand_in(old db, tx, entry, none)
      and has_room(old db, tx))
  claim if succeeds {
    was_handed_in(old db, db, tx, result, entry, none)
      and db.sheets.differs_only_at(old db.sheets, result)
  }

  // Its note belongs to the same crew, by `was_handed_in`.
  claim if succeeds {
    db.sheets.row(result) is some(saved) and typed.crew == saved.crew
  }

  viewer = access.actor(db, tx)
  check_crew(db, viewer, typed.crew, "Press Hand in again if it's for your new crew.")
  check_backlog(db, access.own_crew(viewer))
  number = add(edit db, tx, viewer, typed.entry())

  // Without this step, the prover needs a long search to find that the note is in the history.
  prove has_new_step(old db, db, tx, number, :waiting, typed.note, none)
  number
}

// The correction is a new sheet, at the back of the line. If it kept the old one's place, a crew
// could hold a place with a guess.
export mutation correct(edit db: State, edit tx: Tx, seen: Seen<Listed>, entry: Entry) -> Int {
  spec earlier = seen.value.number
  claim succeeds
    == (may_give_up(old db, tx, seen.value) and may_hand_in(old db, tx, entry, earlier))
  claim if succeeds { db.sheets.row(result)?.crew == seen.value.crew.number }
  claim if succeeds {
    was_handed_in(old db, db, tx, result, entry, earlier)
      and has_new_step(old db, db, tx, earlier, :replaced, "", none)
      and every key: (Int, Int) {
        identical(db.steps.row(key), (old db.steps).row(key))
          or key == next_step(old db, earlier)
          or key == next_step(old db, result)
      }
  }

  viewer = access.actor(db, tx)
  check_crew(db, viewer, seen.value.crew.number, "Only a sheet's own crew can correct it.")
  change_status(edit db, tx, viewer, seen, :replaced, "")
  add(edit db, tx, viewer, entry, replaces: seen.value.number)
}

export mutation withdraw(edit db: State, edit tx: Tx, seen: Seen<Listed>) {
  claim succeeds == may_give_up(old db, tx, seen.value)
  claim if succeeds {
    alone_took_step(old db, db, tx, seen.value.number, :withdrawn, "", none)
  }

  change_status(edit db, tx, access.actor(db, tx), seen, :withdrawn, "")
}

pub fn change_status(
  edit db: State,
  tx: Tx,
  viewer: Viewer,
  seen: Seen<Listed>,
  next: Status,
  remark: Note,
  part: Stretch? = none,
) {
  claim if succeeds {
    alone_took_step(old db, db, tx, seen.value.number, next, remark, part)
  }

  number = seen.value.number
  saved = access.sheet_to_change(db, viewer, number, next)
  seen.check_unchanged(register.listed(db, number, saved))
  save(edit db, tx, number, Sheet { ..saved, status: next, part }, remark)
}

fn add(edit db: State, tx: Tx, viewer: Viewer, entry: Entry, replaces: Int? = none) -> Int {
  crew = access.own_crew(viewer)
  pass = access.pass(db, viewer)
  stretch = entry.checked(pass, pass.date_at(tx.now))
  check_not_duplicate(db, crew, entry.date, stretch)

  number = db.sheets.size() + 1
  if db.sheets.has(number) { panic("sheets are numbered with no gaps") }
  sheet = Sheet {
    crew,
    date: entry.date,
    stretch,
    author_id: tx.user_id,
    handed_in_at: tx.now,
    replaces,
  }

  save(edit db, tx, number, sheet, entry.note)
  number
}

// Someone may be moved while they type. The crew goes by its number, so renaming it stops nothing.
fn check_crew(db: State, viewer: Viewer, typed_for: Int?, advice: Str) {
  own = access.own_crew(viewer)
  if typed_for == own { return }
  number = typed_for else fail calls.invalid("The sheet names no crew.")
  named = db.crews.get(number) else fail crews.no_such_crew()
  fail calls.forbidden(
    "This was typed for {named}, and you're now in {crews.crew(db, own).name}. Nothing was handed in. {advice}"
  ).with_code("other_crew")
}

// Two people in a crew may each think that it's their turn to do the paperwork.
fn check_not_duplicate(db: State, crew: Int, date: time.Date, stretch: Stretch) {
  claim fails == any number: Int {
    db.sheets.row(number) is some(other)
      and (other.crew, other.date, other.stretch) == (crew, date, stretch)
      and other.status is :waiting | :accepted
  }

  for row in db.sheets.all() {
    other = row.value()
    is_same = other.crew == crew and other.date == date and other.stretch == stretch
    if is_same and other.status is :waiting | :accepted {
      fail calls.invalid("Your crew has already handed that in, as sheet {row.key()}.")
    }
  }
}

fn check_backlog(db: State, crew: Int) {
  rows = db.sheets.all().to_list()
  if rows.count(row => row.1.crew == crew and row.1.status is :waiting) < max_waiting { return }
  fail calls.invalid(
    "Your crew has {max_waiting.with_commas()} sheets waiting. Ask the engineer to decide on some first."
  )
}

// Saves the sheet, and a line of its history.
fn save(edit db: State, tx: Tx, number: Int, sheet: Sheet, remark: Note) {
  step = Step { status: sheet.status, by_id: tx.user_id, at: tx.now, remark, part: sheet.part }
  db.steps.insert(
    (number, db.steps.count_under(number)),
    Private(access.owner_name(sheet.crew), step),
  )
  db.sheets.put(number, sheet)
}
