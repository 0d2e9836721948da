// How the saved data may change. `State.rules` puts these to every change, and `stet prove` shows
// that no mutation breaks one. So a mutation has to refuse first, in words of its own.
import time
import server/private_rows
import server/saved_state { Tx }
import ../share/stretch { Stretch }
import ./roles { Role }
import ./state { Blockage, Sender, Sheet, State }
import ./validity { is_valid }

// Each rule gives its own sentence, which is what the log says if a change breaks it.
pub fn enforce(before: State, after: State, edit tx: Tx) {
  // A new table won't compile until it's listed here, so that it isn't left without a rule.
  State {
    pass: _,
    names: _,
    crews: _,
    postings: _,
    sheets: _,
    steps: _,
    blockages: _,
    closings: _,
    senders: _,
  } = after

  only_engineers_name_others(before, after, edit tx)
  only_engineers_describe(before, after, edit tx)
  only_engineers_form_crews(before, after, edit tx)
  only_members_are_posted(before, after, edit tx)
  promoted_leave_crews(after, edit tx)
  senders_are_true(before, after, edit tx)
  invitations_are_backed(after, edit tx)

  sheets_are_own(before, after, edit tx)
  backlogs_are_limited(before, after, edit tx)
  sheets_are_fixed(before, after, edit tx)
  statuses_are_decided(before, after, edit tx)
  corrections_are_paired(before, after, edit tx)
  steps_are_recorded(before, after, edit tx)
  steps_are_true(before, after, edit tx)
  blockages_are_lasting(before, after, edit tx)
  new_records_fit(before, after, edit tx)
  pass_still_fits(before, after, edit tx)

  statements_are_fixed(before, after, edit tx)
  only_engineers_close(before, after, edit tx)
  periods_close_in_order(before, after, edit tx)
  closing_leaves_records(before, after, edit tx)

  // The rules hold for the app's changes, and not for any two states. A function that has such a
  // line leaves its callees' lines to its own callers too, and so to each change (stet doc 18.2).
  proved require true
}

// ## People

fn is_engineer(tx: Tx) -> Bool { tx.role >= Role.engineer.rank() }

fn is_in_crew(db: State, tx: Tx, crew: Int) -> Bool {
  not is_engineer(tx) and db.postings.get(tx.user_id) == crew
}

fn only_engineers_name_others(before: State, after: State, edit tx: Tx) {
  holds = is_engineer(tx) or after.names.all_changes(before.names, (id, _, _) => id == tx.user_id)
  is_kept = tx.keeps_rule("only an engineer names someone else", holds)
  proved require is_kept
}

fn only_engineers_describe(before: State, after: State, edit tx: Tx) {
  holds = is_engineer(tx) or after.pass == before.pass
  is_kept = tx.keeps_rule("only an engineer describes the pass", holds)
  proved require is_kept
}

fn only_engineers_form_crews(before: State, after: State, edit tx: Tx) {
  holds = after.postings.all_changes(before.postings, (_, _, _) => is_engineer(tx))
    and after.crews.all_changes(before.crews, (_, _, name) => is_engineer(tx) and name is not none)
  is_kept = tx.keeps_rule("only an engineer forms crews, and none is deleted", holds)
  proved require is_kept
}

// An engineer is in no crew. That takes two rules, since it can be broken by giving someone a role
// or by giving them a crew.
fn promoted_leave_crews(after: State, edit tx: Tx) {
  holds = tx.members.new_roles()
    .all(it => it.role < Role.engineer.rank() or not after.postings.has(it.id))

  // A proof doesn't know that a change begins with no new roles, so main.stet has a claim instead.
  tx.guard_rule("someone who is made an engineer leaves their crew", holds)
}

fn only_members_are_posted(before: State, after: State, edit tx: Tx) {
  holds = after.postings.all_changes(before.postings, (id, _, crew) => {
    crew is none or (tx.members.get(id) is some(person) and person.role < Role.engineer.rank())
  })

  is_kept = tx.keeps_rule("only a member is put in a crew", holds)
  proved require is_kept
}

fn senders_are_true(before: State, after: State, edit tx: Tx) {
  holds = after.senders.all_changes(before.senders, (_, _, sender) => {
    is_engineer(tx) and (sender is none or sender == Sender { id: tx.user_id, rank: tx.role })
  })

  is_kept = tx.keeps_rule("an invitation is recorded under its sender", holds)
  proved require is_kept
}

// Disabling someone changes no row here, so this looks at them all.
fn invitations_are_backed(after: State, edit tx: Tx) {
  holds = after.senders.all().to_list().all(((id, sender)) => {
    tx.members.get(id)?.invited != true
      or (tx.members.get(sender.id) is some(it) and not it.disabled and it.role >= sender.rank)
  })

  // A proof doesn't know what the accounts were like before the change.
  tx.guard_rule("no invitation outlasts its sender's access or role", holds)
}

// ## Records

fn sheets_are_own(before: State, after: State, edit tx: Tx) {
  holds = after.sheets.all_changes(before.sheets, (number, old_sheet, new_sheet) => {
    (none, some(sheet)) = (old_sheet, new_sheet) else return true
    number == before.sheets.size() + 1
      and (sheet.author_id, sheet.handed_in_at) == (tx.user_id, tx.now)
      and is_in_crew(before, tx, sheet.crew)
      and sheet.status is :waiting
  })

  is_kept = tx.keeps_rule("a sheet is handed in by its crew, at the back of the line", holds)
  proved require is_kept
}

// The Credit screen replays the waiting sheets too, so no crew may pile them up without end. A
// correction takes the place of a sheet that's waiting, or that an engineer has returned.
fn backlogs_are_limited(before: State, after: State, edit tx: Tx) {
  holds = after.sheets.all_changes(before.sheets, (_, old_sheet, new_sheet) => {
    (none, some(added)) = (old_sheet, new_sheet) else return true
    rows = before.sheets.all().to_list()
    added.replaces is not none
      or rows.count(row => row.1.crew == added.crew and row.1.status is :waiting) < 1_000
  })

  is_kept = tx.keeps_rule("a crew with 1,000 sheets waiting hands in no more", holds)
  proved require is_kept
}

fn sheets_are_fixed(before: State, after: State, edit tx: Tx) {
  holds = after.sheets.all_changes(before.sheets, (_, old_sheet, new_sheet) => {
    was = old_sheet else return true
    new_sheet is some(sheet) and as_handed_in(sheet) == as_handed_in(was)
  })

  is_kept = tx.keeps_rule("a sheet is never edited or deleted", holds)
  proved require is_kept
}

fn as_handed_in(sheet: Sheet) -> Sheet { Sheet { ..sheet, status: :waiting, part: none } }

fn statuses_are_decided(before: State, after: State, edit tx: Tx) {
  holds = after.sheets.all_changes(before.sheets, (_, old_sheet, new_sheet) => {
    (some(was), some(sheet)) = (old_sheet, new_sheet) else return true
    match (was.status, sheet.status) {
      (:waiting | :returned, :accepted) | (:waiting | :accepted, :returned) =>
        is_engineer(tx) and was.author_id != tx.user_id
      (:waiting | :returned, :withdrawn | :replaced) => is_in_crew(before, tx, was.crew)
      else => was.status == sheet.status
    }
  })

  is_kept = tx.keeps_rule("a status is changed only by someone who may", holds)
  proved require is_kept
}

// The correction and the sheet that it replaces change together, so a sheet has at most one.
fn corrections_are_paired(before: State, after: State, edit tx: Tx) {
  holds = after.sheets.all_changes(before.sheets, (number, old_sheet, new_sheet) => {
    next = before.sheets.size() + 1
    match (old_sheet, new_sheet) {
      (none, some(added)) if added.replaces is some(earlier) => before.sheets.get(earlier)
          is some(was)
        and was.crew == added.crew
        and was.status is not :replaced
        and after.sheets.get(earlier)?.status == :replaced
      (some(was), some(sheet)) if was.status is not :replaced and sheet.status is :replaced =>
        not before.sheets.has(next) and after.sheets.get(next)?.replaces == number
      else => true
    }
  })

  is_kept = tx.keeps_rule("a sheet is replaced just when its crew corrects it", holds)
  proved require is_kept
}

fn steps_are_recorded(before: State, after: State, edit tx: Tx) {
  holds = after.steps.all_old_rows(before.steps, _ => false)
    and after.sheets.all_changes(before.sheets, (number, _, _) => {
      after.steps.count_under(number) > before.steps.count_under(number)
    })

  is_kept = tx.keeps_rule("a sheet's every step is recorded for good", holds)
  proved require is_kept
}

// With the rule above, each change to a sheet adds exactly one step, and nothing else adds any.
// A step changes the status, so a part can't be changed while its sheet stays accepted.
fn steps_are_true(before: State, after: State, edit tx: Tx) {
  holds = after.steps.all_changes(before.steps, ((number, place), _, new_step) => {
    stored = new_step else return true
    sheet = after.sheets.get(number) else return false
    step = stored.read(private_rows.read_as(stored.owner)) else return false
    place == before.steps.count_under(number)
      and before.sheets.get(number)?.status != sheet.status
      and stored.owner == "crew {sheet.crew}"
      and (step.status, step.by_id, step.at) == (sheet.status, tx.user_id, tx.now)
      and step.part == sheet.part
      and ((step.status is not :returned and step.part is none) or not step.remark.is_blank())
  })

  is_kept = tx.keeps_rule("a step says who did what and when, for its own crew", holds)
  proved require is_kept
}

fn blockages_are_lasting(before: State, after: State, edit tx: Tx) {
  holds = after.blockages.all_changes(before.blockages, (number, old_blockage, new_blockage) => {
    is_engineer(tx) and match (old_blockage, new_blockage) {
      (none, some(added)) => number == before.blockages.size() + 1
        and (added.author_id, added.recorded_at) == (tx.user_id, tx.now)
        and added.struck is none
      (some(was), some(now)) => now.struck is some(striking)
        and (striking.by_id, striking.at) == (tx.user_id, tx.now)
        and was == Blockage { ..now, struck: none }
      else => false
    }
  })

  is_kept = tx.keeps_rule("a blockage is only recorded or struck out, by an engineer", holds)
  proved require is_kept
}

// A sheet can be dated as late as today, and a blockage as late as tomorrow.
fn new_records_fit(before: State, after: State, edit tx: Tx) {
  holds = after.sheets.all_new_values(
    before.sheets,
    it => (it.date, it.stretch),
    it => fits(after, it, tx.now),
  )
    and after.blockages.all_new_values(
      before.blockages,
      it => (it.date, it.stretch),
      it => fits(after, it, tx.now + 24h),
    )
  is_kept = tx.keeps_rule("a new record is on the road, and within the season", holds)
  proved require is_kept
}

// This doesn't call `Pass.fits`, or a slip there would change the rule along with the code.
fn fits(db: State, record: (time.Date, Stretch), latest: Moment) -> Bool {
  (date, stretch) = record
  pass = db.pass else return false
  date <= pass.date_at(latest) and is_inside(db, date, stretch)
}

fn pass_still_fits(before: State, after: State, edit tx: Tx) {
  holds = after.pass == before.pass
    or (after.pass is some(pass)
      and counting_records_are_inside(after)
      and after.sheets.all().values().all(it => it.date <= pass.date_at(tx.now))
      and after.blockages.all().values().all(it => it.date <= pass.date_at(tx.now + 24h)))
  is_kept = tx.keeps_rule("the pass still fits every record that can count", holds)
  proved require is_kept
}

// ## Statements

fn statements_are_fixed(before: State, after: State, edit tx: Tx) {
  holds = after.closings.all_old_rows(before.closings, _ => false)
  is_kept = tx.keeps_rule("a closed statement never changes", holds)
  proved require is_kept
}

fn only_engineers_close(before: State, after: State, edit tx: Tx) {
  holds = after.closings.all_changes(before.closings, (_, _, new_closing) => {
    closing = new_closing else return true
    is_engineer(tx) and (closing.by_id, closing.at) == (tx.user_id, tx.now)
  })

  is_kept = tx.keeps_rule("only an engineer closes a period, in their own name", holds)
  proved require is_kept
}

fn periods_close_in_order(before: State, after: State, edit tx: Tx) {
  holds = after.closings.all_changes(before.closings, (number, _, new_closing) => {
    closing = new_closing else return true
    through = closing.statement.through
    number == before.closings.size() + 1
      and closing.statement.number == number
      and before.pass is some(pass)
      and pass.first_day <= through < pass.date_at(tx.now)
      and before.closings.all().values().all(earlier => earlier.statement.through < through)
  })

  is_kept = tx.keeps_rule("periods are closed in order, once they're over", holds)
  proved require is_kept
}

// Credit and the road are replayed from the pass, the sheets and the blockages alone.
fn closing_leaves_records(before: State, after: State, edit tx: Tx) {
  holds = after.closings.size() == before.closings.size()
    or (after.pass == before.pass
      and after.sheets.all_changes(before.sheets, (_, _, _) => false)
      and after.blockages.all_changes(before.blockages, (_, _, _) => false))
  is_kept = tx.keeps_rule("closing changes no credit and nothing on the road", holds)
  proved require is_kept
}

// ## The rows that a release starts with

pub fn rows_are_valid(db: State) -> Bool {
  claim if result { is_valid(db) }

  db.postings.all().to_list().all(((_, crew)) => db.crews.has(crew))
    and db.sheets.all().to_list().all(((_, it)) => db.crews.has(it.crew))
    and counting_records_are_inside(db)
    and db.steps.all().to_list().all(((key, stored)) => {
      db.sheets.get(key.0) is some(sheet) and stored.owner == "crew {sheet.crew}"
    })
    and db.closings.all().to_list().all(((_, it)) => it.statement.figures.lines.all(line => {
      db.sheets.get(line.sheet) is some(sheet) and sheet.date <= it.statement.through
    }))
}

// The others can never count again, by `statuses_are_decided` and `blockages_are_lasting`.
fn counting_records_are_inside(db: State) -> Bool {
  db.sheets.all().to_list().all(((_, it)) => {
    it.status is :withdrawn | :replaced or is_inside(db, it.date, it.stretch)
  })
    and db.blockages.all()
      .to_list()
      .all(((_, it)) => { it.struck is not none or is_inside(db, it.date, it.stretch) })
}

fn is_inside(db: State, date: time.Date, stretch: Stretch) -> Bool {
  db.pass is some(pass)
    and pass.first_day <= date
    and pass.start.marker.units <= stretch.from
    and stretch.to <= pass.end.marker.units
}
