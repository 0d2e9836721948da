// These tests break each rule on purpose. The mutations never do, so nothing else would notice if
// a rule were weakened or removed.
import server/members
import server/private_rows { Private }
import server/saved_state
import ../share/geography { Name, Pass }
import ../share/status { Status }
import ./changes
import ./fixtures { february, test_pass }
import ./payroll
import ./state { Closing, database, Step, Striking }

fn sheet_by(author_id: Str, crew: Int) -> Sheet {
  stretch = Stretch { from: 10_000, to: 11_000 }
  Sheet { crew, date: february(2), stretch, author_id, handed_in_at: now() }
}

fn correction_by(author_id: Str, crew: Int) -> Sheet {
  Sheet { ..sheet_by(author_id, crew), replaces: 1 }
}

fn slide_by(author_id: Str) -> Blockage {
  Sheet { date, stretch, handed_in_at, .. } = sheet_by(author_id, 1)
  Blockage { cause: :slide, date, stretch, note: "", author_id, recorded_at: handed_in_at }
}

// Saves a sheet and a true step for it, with none of the mutations' checks.
fn put_sheet(edit db: State, number: Int, sheet: Sheet, by: Str? = none) {
  step = Step {
    status: sheet.status,
    by_id: by else sheet.author_id,
    at: now(),
    remark: "Why",
    part: sheet.part,
  }

  db.steps.put((number, db.steps.count_under(number)), Private("crew {sheet.crew}", step))
  db.sheets.put(number, sheet)
}

// Ann is in crew 1 and has handed in sheet 1. Bo is in crew 2. Today is February 11.
fn sample() -> State {
  var db = State { pass: test_pass() }
  for (number, name, member) in [(1, "Yak", "ann"), (2, "Ibex", "bo")] {
    db.crews.put(number, Name.of(name) else never)
    db.postings.put(member, number)
  }

  put_sheet(edit db, 1, sheet_by("ann", 1))
  db.blockages.put(1, slide_by("eng"))
  db
}

fn any_status() -> Status { Status.all[each(0..Status.all.size)] }

fn sample_with(status: Status, is_struck: Bool) -> State {
  var db = sample()
  db.sheets.put(1, Sheet { ..sheet_by("ann", 1), status })
  struck = if is_struck {
    some(Striking { by_id: "eng", at: now(), reason: "Wrong" })
  } else {
    none
  }

  db.blockages.put(1, Blockage { ..slide_by("eng"), struck })
  db
}

// Returns the name of the rule that stops this edit, if one does. Eng is the only engineer.
fn broken_by(user_id: Str, make_edit: fn(edit State)) -> Text? {
  broken_in(sample(), user_id, if user_id == "eng" { :engineer } else { :member }, make_edit)
}

fn broken_in(before: State, user_id: Str, role: Role, make_edit: fn(edit State)) -> Text? {
  var after = copy before
  make_edit(edit after)
  broken_between(before, after, saved_state.fake_tx(user_id, now(), role.rank()))
}

fn now() -> Moment { test_pass().first_day.start_of_day() + 240h }

fn broken_between(before: State, after: State, take tx: Tx) -> Text? {
  saved_state.run_rules(before, after, edit tx)
  tx.broken_rule.map(error => "{error.text()}")
}

// The same for a change by Eng that gives Cy a role, and moves them between crews or none.
fn broken_by_placing(role: Role, from: Int?, to: Int?) -> Text? {
  var tx = saved_state.fake_tx("eng", now(), Role.engineer.rank())
  cy = copy members.add_account(edit tx, "cy", members.no_password(), database).id
  members.set_role(edit tx, cy, role.rank(), members.allowed_by_app(), database)
  var before = sample()
  if from is some(crew) { before.postings.put(cy, crew) }
  var after = copy before
  if to is none { after.postings.remove(cy) }
  if to is some(crew) and to != from { after.postings.put(cy, crew) }
  broken_between(before, after, tx)
}

test "only an engineer names someone else" {
  expect broken_by(each("ann", "eng"), db => db.names.put("ann", "Ann")) is none
  expect broken_by("bo", db => db.names.put("ann", "Ann")) == "only an engineer names someone else"
}

test "only an engineer describes the pass" {
  renamed = Pass { ..test_pass(), name: "Other La" }
  expect broken_by("eng", db => db.pass = renamed) is none
  expect broken_by("ann", db => db.pass = renamed) == "only an engineer describes the pass"
}

test "only an engineer forms crews, and none is deleted" {
  rule = "only an engineer forms crews, and none is deleted"
  expect broken_by_placing(:member, 1, 2) is none
  expect broken_by("ann", db => db.postings.put("ann", 2)) == rule
  expect broken_by("ann", db => db.crews.put(1, "Best")) == rule
  expect broken_by("eng", db => db.crews.remove(2)) == rule
}

test "an engineer is in no crew" {
  role = each(Role.engineer, :admin)
  expect broken_by_placing(role, 1, none) is none
  expect broken_by_placing(role, 1, 1) == "someone who is made an engineer leaves their crew"
  expect broken_by_placing(role, none, 1) == "only a member is put in a crew"
  expect broken_by("eng", db => db.postings.put("nobody", 1)) == "only a member is put in a crew"
}

test "an invitation is recorded under its sender" {
  rule = "an invitation is recorded under its sender"
  engs = Sender { id: "eng", rank: Role.engineer.rank() }
  expect broken_by("eng", db => db.senders.put("cy", engs)) is none
  expect broken_by("ann", db => db.senders.put("cy", Sender { id: "ann", rank: 0 })) == rule
  wrong = each(Sender { ..engs, id: "ann" }, Sender { ..engs, rank: 0 })
  expect broken_by("eng", db => db.senders.put("cy", wrong)) == rule
}

test "no invitation outlasts its sender's access or role" {
  var tx = saved_state.fake_tx("eng", now(), Role.admin.rank()), db = sample()
  allowed = members.allowed_by_app()
  mal = copy members.add_account(edit tx, "mal", members.no_password(), database).id
  max = copy members.add_account(edit tx, "max", members.no_password(), database).id
  db.senders.put(max, Sender { id: mal, rank: Role.engineer.rank() })
  (role, is_disabled) = (each(Role.member, :engineer, :admin), each(false, true))
  members.set_role(edit tx, mal, role.rank(), allowed, database)
  if is_disabled { members.disable(edit tx, mal, allowed, database) }
  expect broken_between(db, db, tx)
    == if is_disabled or role is :member {
      some("no invitation outlasts its sender's access or role")
    } else {
      none
    }
}

test "a sheet is handed in by its crew, at the back of the line" {
  rule = "a sheet is handed in by its crew, at the back of the line"
  bos = sheet_by("bo", 2)
  expect broken_by("bo", db => put_sheet(edit db, 2, bos)) is none
  expect broken_by("bo", db => put_sheet(edit db, 0, bos)) == rule
  expect broken_by("bo", db => put_sheet(edit db, 2, each(sheet_by("bo", 1), sheet_by("cy", 2))))
    == rule
  expect broken_by("bo", db => put_sheet(edit db, 2, Sheet { ..bos, status: :accepted })) == rule
  expect broken_by("bo", db => put_sheet(edit db, 2, Sheet { ..bos, handed_in_at: now() - 1h }))
    == rule
  expect broken_in(sample(), "bo", :engineer, db => put_sheet(edit db, 2, bos)) == rule
}

test "a crew with 1,000 sheets waiting hands in no more" {
  var full = sample()
  for number in 2..1_000 { put_sheet(edit full, number, sheet_by("ann", 1)) }
  anns = sheet_by("ann", 1)
  expect broken_in(full, "ann", :member, db => put_sheet(edit db, 1_000, anns)) is none
  put_sheet(edit full, 1_000, anns)
  expect broken_in(full, "ann", :member, db => put_sheet(edit db, 1_001, anns))
    == "a crew with 1,000 sheets waiting hands in no more"
  expect broken_in(full, "bo", :member, db => put_sheet(edit db, 1_001, sheet_by("bo", 2))) is none
}

test "a sheet is never edited or deleted" {
  rule = "a sheet is never edited or deleted"
  backdated = Sheet { ..sheet_by("ann", 1), date: february(1) }
  expect broken_by(each("ann", "eng"), db => put_sheet(edit db, 1, backdated)) == rule
  expect broken_by(each("ann", "eng"), db => db.sheets.remove(1)) == rule
}

test "a sheet's every step is recorded for good" {
  rule = "a sheet's every step is recorded for good"
  expect broken_by("bo", db => db.sheets.put(2, sheet_by("bo", 2))) == rule
  expect broken_by("eng", db => db.steps.remove((1, 0))) == rule
}

// Eng returns sheet 1, and saves this step.
fn broken_by_step(place: Int, owner: Str, step: Step) -> Text? {
  broken_by("eng", db => {
    db.sheets.put(1, Sheet { ..sheet_by("ann", 1), status: :returned })
    db.steps.put((1, place), Private(owner, step))
  })
}

test "a step says who did what and when, for its own crew" {
  rule = "a step says who did what and when, for its own crew"
  step = Step { status: :returned, by_id: "eng", at: now(), remark: "Too long" }
  expect broken_by_step(1, "crew 1", step) is none
  expect broken_by_step(1, "crew 2", step) == rule
  expect broken_by_step(each(-1, 2), "crew 1", step) == rule
  untrue = each(
    Step { ..step, by_id: "ann" },
    Step { ..step, status: :accepted },
    Step { ..step, at: now() - 1h },
    Step { ..step, remark: " " },
  )
  expect broken_by_step(1, "crew 1", untrue) == rule
}

test "a part is recorded with a reason, and doesn't change while its sheet is accepted" {
  rule = "a step says who did what and when, for its own crew"
  (part, other) = (Stretch { from: 10_000, to: 10_500 }, Stretch { from: 10_000, to: 10_600 })
  in_part = Sheet { ..sheet_by("ann", 1), status: :accepted, part }
  var accepted = sample()
  put_sheet(edit accepted, 1, in_part, by: "eng")
  expect broken_by("eng", db => db = copy accepted) is none

  step = Step { status: :accepted, by_id: "eng", at: now(), remark: "Why", part }
  untrue =
    each(Step { ..step, remark: " " }, Step { ..step, part: none }, Step { ..step, part: other })
  expect broken_by("eng", db => {
    db.sheets.put(1, in_part)
    db.steps.put((1, 1), Private("crew 1", untrue))
  }) == rule

  changed = Sheet { ..in_part, part: each(none, some(other)) }
  expect broken_in(accepted, "eng", :engineer, db => put_sheet(edit db, 1, changed, by: "eng"))
    == rule
}

test "a step isn't recorded unless a sheet took it" {
  rule = "a step says who did what and when, for its own crew"
  expect broken_by("ann", db => put_sheet(edit db, 1, sheet_by("ann", 1))) == rule
  step = Private("crew 1", Step { status: :waiting, by_id: "ann", at: now(), remark: "" })
  expect broken_by("ann", db => db.steps.put((2, 0), step)) == rule
}

test "a new record is on the road, and within the season" {
  rule = "a new record is on the road, and within the season"
  bos = sheet_by("bo", 2)
  wrong = each(
    Sheet { ..bos, date: february(12) },
    Sheet { ..bos, date: february(1).plus_days(-1) else never },
    Sheet { ..bos, stretch: Stretch { from: 29_000, to: 30_001 } },
  )
  expect broken_by("bo", db => put_sheet(edit db, 2, wrong)) == rule
  too_late = Blockage { ..slide_by("eng"), date: february(13) }
  expect broken_by("eng", db => db.blockages.put(2, too_late)) == rule
}

test "the pass still fits every record that can count" {
  rule = "the pass still fits every record that can count"
  later = Pass { ..test_pass(), first_day: february(3) }
  expect broken_by("eng", db => db.pass = each(some(later), none)) == rule

  var shorter = test_pass()
  shorter.start.marker = 10.001
  (status, is_struck) = (any_status(), each(false, true))
  can_count = status is :waiting | :returned | :accepted or not is_struck
  expect broken_in(
    sample_with(status, is_struck),
    "eng",
    :engineer,
    db => db.pass = each(later, shorter),
  ) == if can_count { some(Text(rule)) } else { none }
}

test "no record is dated later than a new zone allows, even one that can't count" {
  var before = sample_with(any_status(), each(false, true))
  if each(false, true) {
    _ = before.sheets.update(1, it => { it.date = february(12) })
  } else {
    _ = before.blockages.update(1, it => { it.date = february(13) })
  }

  moved = Pass { ..test_pass(), zone: :pakistan }
  expect broken_in(before, "eng", :engineer, db => db.pass = moved)
    == "the pass still fits every record that can count"
}

test "a status is changed only by someone who may" {
  rule = "a status is changed only by someone who may"
  decided = Sheet { ..sheet_by("ann", 1), status: each(:accepted, :returned) }
  expect broken_by("eng", db => put_sheet(edit db, 1, decided, by: "eng")) is none
  expect broken_by(each("ann", "bo"), db => put_sheet(edit db, 1, decided)) == rule
  expect broken_in(sample(), "ann", :engineer, db => put_sheet(edit db, 1, decided)) == rule

  given_up = Sheet { ..sheet_by("ann", 1), status: each(:withdrawn, :replaced) }
  expect broken_by("ann", db => {
    put_sheet(edit db, 1, given_up)
    if given_up.status is :replaced { put_sheet(edit db, 2, correction_by("ann", 1)) }
  }) is none

  expect broken_by(each("eng", "bo"), db => put_sheet(edit db, 1, given_up)) == rule
  expect broken_in(sample(), "ann", :engineer, db => put_sheet(edit db, 1, given_up)) == rule

  var closed = sample()
  put_sheet(edit closed, 1, given_up)
  expect broken_in(closed, "eng", :engineer, db => put_sheet(edit db, 1, decided)) == rule
}

test "a sheet is replaced just when its crew corrects it" {
  rule = "a sheet is replaced just when its crew corrects it"
  replaced = Sheet { ..sheet_by("ann", 1), status: :replaced }
  expect broken_by("ann", db => put_sheet(edit db, 1, replaced)) == rule
  expect broken_by("ann", db => put_sheet(edit db, 2, correction_by("ann", 1))) == rule
  expect broken_by("bo", db => put_sheet(edit db, 2, correction_by("bo", 2))) == rule
  expect broken_by("ann", db => {
    put_sheet(edit db, 1, replaced)
    put_sheet(edit db, 2, Sheet { ..sheet_by("ann", 1), replaces: each(none, some(2), some(7)) })
  }) == rule

  var corrected = sample()
  put_sheet(edit corrected, 1, replaced)
  put_sheet(edit corrected, 2, correction_by("ann", 1))
  expect broken_in(corrected, "ann", :member, db => put_sheet(edit db, 3, correction_by("ann", 1)))
    == rule
}

test "a blockage is only recorded or struck out, by an engineer" {
  rule = "a blockage is only recorded or struck out, by an engineer"
  striking = Striking { by_id: "eng", at: now(), reason: "Wrong" }
  struck = Blockage { ..slide_by("eng"), struck: striking }
  expect broken_by("eng", db => db.blockages.put(1, struck)) is none
  expect broken_by("ann", db => db.blockages.put(2, slide_by("ann"))) == rule
  expect broken_by("eng", db => db.blockages.put(1, Blockage { ..struck, date: february(3) }))
    == rule
  expect broken_by("eng", db => db.blockages.remove(1)) == rule

  expect broken_by("eng", db => db.blockages.put(2, slide_by("eng"))) is none
  expect broken_by("eng", db => db.blockages.put(3, slide_by("eng"))) == rule
  untrue = each(struck, slide_by("ann"), Blockage { ..slide_by("eng"), recorded_at: now() - 1h })
  expect broken_by("eng", db => db.blockages.put(2, untrue)) == rule
  wrong = each(Striking { ..striking, by_id: "ann" }, Striking { ..striking, at: now() - 1h })
  expect broken_by("eng", db => db.blockages.put(1, Blockage { ..struck, struck: wrong })) == rule

  var ended = sample()
  ended.blockages.put(1, struck)
  expect broken_in(ended, "eng", :engineer, db => db.blockages.put(1, slide_by("eng"))) == rule
}

// The closing that comes next, with none of the mutation's checks.
fn next_closing(db: State, through: time.Date, by_id: Str = "eng") -> Closing {
  Closing {
    statement: payroll.next_statement(db, test_pass(), through),
    by_id,
    by_name: "Eng",
    at: now(),
    counted: changes.counted_now(db),
  }
}

fn close(edit db: State, through: time.Date, by_id: Str = "eng") {
  db.closings.put(db.closings.size() + 1, next_closing(db, through, by_id: by_id))
}

// Statement 1 goes through February 5, and has a line for sheet 1.
fn closed_sample() -> State {
  var db = sample_with(:accepted, false)
  close(edit db, february(5))
  db
}

test "a closed statement never changes" {
  expect broken_in(closed_sample(), "eng", :engineer, db => match each(0..3) {
    0 => db.closings.remove(1)
    1 => _ = db.closings.update(1, it => { it.statement.figures.lines[0].meters = 0 })
    else => _ = db.closings.update(1, it => { it.by_name = "Cy" })
  }) == "a closed statement never changes"
}

test "only an engineer closes a period, in their own name" {
  rule = "only an engineer closes a period, in their own name"
  expect broken_by("eng", db => close(edit db, february(5))) is none
  expect broken_by(each("ann", "eng"), db => close(edit db, february(5), by_id: "ann")) == rule
  backdated = Closing { ..next_closing(sample(), february(5)), at: now() - 1h }
  expect broken_by("eng", db => db.closings.put(1, backdated)) == rule
}

test "periods are closed in order, once they're over" {
  rule = "periods are closed in order, once they're over"
  expect broken_by("eng", db => close(edit db, february(each(1, 10)))) is none
  expect broken_by("eng", db => close(edit db, february(1).plus_days(each(-1, 10)) else never))
    == rule
  expect broken_by("eng", db => db.closings.put(2, next_closing(sample(), february(5)))) == rule
  expect broken_in(closed_sample(), "eng", :engineer, db => close(edit db, february(6))) is none
  expect broken_in(closed_sample(), "eng", :engineer, db => close(edit db, february(5))) == rule
}

test "closing changes no credit and nothing on the road" {
  expect broken_by("eng", db => {
    close(edit db, february(5))
    match each(0..3) {
      0 => put_sheet(edit db, 1, Sheet { ..sheet_by("ann", 1), status: :accepted }, by: "eng")
      1 => db.blockages.put(2, slide_by("eng"))
      else => db.pass = Pass { ..test_pass(), first_day: february(2) }
    }
  }) == "closing changes no credit and nothing on the road"
}

test "a release doesn't start on a sheet off the road, a missing crew or another crew's step" {
  var db = sample()
  expect rows_are_valid(db)
  match each(0..5) {
    0 => db.pass = none
    1 => db.sheets.put(1, Sheet {
      ..sheet_by("ann", 1),
      stretch: Stretch { from: 9_999, to: 11_000 },
    })
    2 => db.sheets.put(1, sheet_by("ann", 3))
    3 => db.sheets.put(1, sheet_by("ann", 2))  // Its step is still crew 1's.
    else => db.postings.put("bo", 3)
  }

  expect not rows_are_valid(db)
}

test "a release starts on records outside the pass just if none of them can count" {
  (status, is_struck) = (any_status(), each(false, true))
  var db = sample_with(status, is_struck), shorter = test_pass()
  shorter.start.marker = 10.001
  db.pass = each(shorter, Pass { ..test_pass(), first_day: february(3) })
  expect rows_are_valid(db) == (status is :withdrawn | :replaced and is_struck)
}

test "a release doesn't start on a line for a sheet that's missing, or dated after its statement" {
  var db = closed_sample()
  expect rows_are_valid(db)
  _ = db.closings.update(1, it => {
    if each(false, true) {
      it.statement.figures.lines[0].sheet = 2
    } else {
      it.statement.through = february(1)
    }
  })

  expect not rows_are_valid(db)
}
