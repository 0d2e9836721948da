// When a sheet, a blockage or a change to the pass has to be taken, and what's then saved. None of
// this runs: the mutations are proved to agree with it. rules.stet can't say these, since it never
// sees a request.
import time
import server/backend { Tx }
import server/private_rows
import ../share/entry { Entry, Note, Part }
import ../share/geography { Pass }
import ../share/status { Status }
import ../share/stretch { Stretch }
import ../share/timing { Timing }
import ./register { Listed }
import ./roles { Role }
import ./state { Blockage, State, Step }

// Whether these are the date and the markers that were typed, in either order.
pub spec fn is_as_typed(date: time.Date, stretch: Stretch, entry: Entry) -> Bool {
  (from, to) = (entry.from.units, entry.to.units)
  date == entry.date
    and ((stretch.from, stretch.to) == (from, to) or (stretch.from, stretch.to) == (to, from))
}

// Whether the entry is a stretch of the road, from the first day of work to the day of `latest`.
pub spec fn fits_road_and_season(db: State, entry: Entry, latest: Moment) -> Bool {
  db.pass is some(pass)
    and pass.first_day <= entry.date <= pass.date_at(latest)
    and pass.start.marker <= entry.from <= pass.end.marker
    and pass.start.marker <= entry.to <= pass.end.marker
    and entry.from != entry.to
}

// A blockage that fell after a day's work counts as if it had been typed for the next day.
pub spec fn as_dated(entry: Entry, timing: Timing) -> Entry? {
  date = try entry.date.plus_days(if timing is :before { 0 } else { 1 })
  Entry { ..entry, date }
}

// Whether this blockage, which counts, is the only record that has been added or changed.
pub spec fn was_recorded(before: State, after: State, saved: Blockage) -> Bool {
  number = before.blockages.size() + 1
  identical(after.sheets, before.sheets)
    and after.blockages.differs_only_at(before.blockages, number)
    and before.blockages.row(number) is none
    and after.blockages.row(number) == saved
    and saved.struck is none
}

// Whether the records allow this pass. Only those that can still count have to be within it, but
// its time zone may put none in the future.
pub spec fn records_allow(db: State, pass: Pass, now: Moment) -> Bool {
  (every (_, it) in db.sheets.entries() {
    it.date <= pass.date_at(now)
      and (it.status is :withdrawn | :replaced or is_within(pass, it.date, it.stretch))
  })
    and every (_, it) in db.blockages.entries() {
      it.date <= pass.date_at(now + 24h)
        and (it.struck is not none or is_within(pass, it.date, it.stretch))
    }
}

pub spec fn is_within(pass: Pass, date: time.Date, stretch: Stretch) -> Bool {
  pass.first_day <= date
    and pass.start.marker.units <= stretch.from
    and stretch.to <= pass.end.marker.units
}

pub spec fn is_engineer(tx: Tx) -> Bool { tx.role >= Role.engineer.rank() }

pub spec fn crew_of(db: State, tx: Tx) -> Int? {
  if is_engineer(tx) { none } else { db.postings.row(tx.user_id) }
}

// A correction may repeat the sheet that it `replaces`, but no other that's waiting or accepted.
pub spec fn may_hand_in(db: State, tx: Tx, entry: Entry, replaces: Int?) -> Bool {
  crew = crew_of(db, tx) else return false
  fits_road_and_season(db, entry, tx.now) and every number: Int {
    if db.sheets.row(number) is some(other) and replaces != number and other.crew == crew {
      other.status is not :waiting | :accepted or not is_as_typed(other.date, other.stretch, entry)
    }
  }
}

// Whether the caller's crew may have another sheet waiting. A correction needs no room.
pub spec fn has_room(db: State, tx: Tx) -> Bool {
  crew = crew_of(db, tx) else return false
  db.sheets.entries().count(row => row.1.crew == crew and row.1.status is :waiting) < 1_000
}

// Whether the sheet is saved just as a screen shows it, and has taken no step since.
pub spec fn is_current(db: State, shown: Listed) -> Bool {
  db.sheets.row(shown.number) is some(sheet)
    and (sheet.crew, sheet.status) == (shown.crew.number, shown.status)
    and (sheet.date, sheet.stretch, sheet.part) == (shown.date, shown.stretch, shown.part)
    and db.crews.row(sheet.crew) == shown.crew.name
    and db.steps.count_in(:under(shown.number)) == shown.steps
}

// Whether the caller may withdraw the sheet, or replace it.
pub spec fn may_give_up(db: State, tx: Tx, shown: Listed) -> Bool {
  is_current(db, shown)
    and shown.status is :waiting | :returned
    and crew_of(db, tx) == shown.crew.number
}

// Whether the caller may accept or return the sheet, whichever `next` is.
pub spec fn may_decide(db: State, tx: Tx, shown: Listed, next: Status) -> Bool {
  is_current(db, shown)
    and shown.status is :waiting | :accepted | :returned
    and shown.status != next
    and is_engineer(tx)
    and db.sheets.row(shown.number)?.author_id != tx.user_id
}

// The stretch between the markers that were typed, if that's some of the sheet and not all of it.
pub spec fn part_typed(shown: Listed, typed: Part) -> Stretch? {
  (from, to) = (min(typed.from.units, typed.to.units), max(typed.from.units, typed.to.units))
  whole = shown.stretch
  if whole.from <= from and to <= whole.to and 1 <= to - from < whole.to - whole.from {
    Stretch { from, to }
  } else {
    none
  }
}

// Whether this sheet, and no other, has taken a step.
pub spec fn alone_took_step(
  before: State,
  after: State,
  tx: Tx,
  number: Int,
  status: Status,
  remark: Note,
  part: Stretch?,
) -> Bool {
  has_new_step(before, after, tx, number, status, remark, part)
    and after.sheets.differs_only_at(before.sheets, number)
    and after.steps.differs_only_at(before.steps, next_step(before, number))
}

pub spec fn was_handed_in(
  before: State,
  after: State,
  tx: Tx,
  number: Int,
  entry: Entry,
  replaces: Int?,
) -> Bool {
  sheet = after.sheets.row(number) else return false
  before.sheets.row(number) is none
    and is_as_typed(sheet.date, sheet.stretch, entry)
    and sheet.replaces == replaces
    and has_new_step(before, after, tx, number, :waiting, entry.note, none)
}

// Whether the sheet now has this status and part, and its history has a new line with this remark.
pub spec fn has_new_step(
  before: State,
  after: State,
  tx: Tx,
  number: Int,
  status: Status,
  remark: Note,
  part: Stretch?,
) -> Bool {
  sheet = after.sheets.row(number) else return false
  step = Step { status, by_id: tx.user_id, at: tx.now, remark, part }
  (sheet.status, sheet.part) == (status, part)
    and after.steps.row(next_step(before, number)) is some(stored)
    and stored.owner == "crew {sheet.crew}"
    and stored.read(private_rows.read_as(stored.owner)) == step
}

pub spec fn next_step(db: State, number: Int) -> (Int, Int) {
  (number, db.steps.count_in(:under(number)))
}
