// What a crew does with its sheets.
import calls
import time
import server/backend { Tx }
import server/private_rows { Private }
import ../share/stretch { Stretch }
import ./access
import ./entry { Entry, Note }
import ./state { Sheet, State, Step }

// Returns the sheet's number, which is its place in line.
export mutation hand_in(edit db: State, edit tx: Tx, entry: Entry) -> Int {
  viewer = access.actor(db, tx)
  crew = access.own_crew(viewer)
  stretch = entry.checked(access.pass(db, viewer), tx.now)
  check_not_duplicate(db, crew, entry.date, stretch)

  number = db.sheets.size() + 1
  sheet = Sheet { crew, date: entry.date, stretch, author_id: tx.user_id, handed_in_at: tx.now }
  record_step(edit db, tx, number, sheet, entry.note)
  db.sheets.insert(number, sheet)
  number
}

// Two people in a crew may each think that it's their turn to do the paperwork.
fn check_not_duplicate(db: State, crew: Int, date: time.Date, stretch: Stretch) {
  for row in db.sheets.all() {
    other = row.value()
    is_same = other.crew == crew and other.date == date and other.stretch == stretch
    if is_same and other.status is :waiting | :accepted {
      fail calls.invalid("Your crew has already handed that in, as sheet {row.key()}.")
    }
  }
}

fn record_step(edit db: State, tx: Tx, number: Int, sheet: Sheet, remark: Note) {
  step = Step { status: sheet.status, by_id: tx.user_id, at: tx.now, remark }
  db.steps.insert(
    (number, db.steps.count_under(number)),
    Private(access.owner_name(sheet.crew), step),
  )
}
