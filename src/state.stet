// What the server saves. rules.stet says how it may change. Rows are held in memory, and each
// change is synced to a log on disk before the reply is sent.
import time
import server/members
import server/private_rows { Private }
import server/saved_state
import server/store
import ../share/cause { Cause }
import ../share/entry { Note, Reason }
import ../share/geography { Name, Pass }
import ../share/status { Status }
import ../share/stretch { Stretch }
import ./payroll { Statement }
import ./record_rules { is_within }
import ./roles { Role }
import ./rules

// A form shows the message that follows each `where`.
pub type UserName = Text
  where not it.is_blank() and it.char_count() <= 100, "Enter a name of up to 100 characters."

// A crew's claim to have cleared a stretch. Only its status and its part ever change.
pub data Sheet {
  crew: Int,
  date: time.Date,
  stretch: Stretch,
  author_id: Text,
  handed_in_at: Moment,
  replaces: Int? = none,  // The sheet that this one corrects.
  status: Status = :waiting,
  part: Stretch? = none,  // What was accepted, if that wasn't all of it.
} where part is none or (status is :accepted and part is some(it) and stretch.has_part(it))

// The stretch that it counts for, or would if it were accepted now.
pub fn Sheet.counted(self) -> Stretch { @part else @stretch }

// One line of a sheet's history. The first has the crew's note.
pub data Step { status: Status, by_id: Text, at: Moment, remark: Note, part: Stretch? = none }

pub data Striking { by_id: Text, at: Moment, reason: Reason }

pub data Blockage {
  cause: Cause,
  date: time.Date,
  stretch: Stretch,
  note: Note,
  author_id: Text,
  recorded_at: Moment,
  struck: Striking? = none,
}

// The numbers of the accepted sheets, and of the blockages that aren't struck out. `parts` has the
// sheets that are accepted in part.
pub data Counted { sheets: List<Int>, blockages: List<Int>, parts: Map<Int, Stretch> = Map() }

pub data Closing {
  statement: Statement,
  by_id: Text,
  by_name: Text,  // as it was then
  at: Moment,
  counted: Counted,  // so that the next statement can say what has changed since
}

// Who last invited someone, and the rank that they had then.
pub data Sender { id: Text, rank: Int }

// Credit isn't saved. It's replayed from the sheets and blockages whenever it's shown, and a
// statement only records what was due.
pub type State {
  pub pass: Pass? = none,  // It's none until an engineer has described it.
  // By user id. Show these to others, and not email addresses.
  pub names: store.Table<Text, UserName> = store.Table(),
  pub crews: store.Table<Int, Name> = store.Table(),     // numbered from 1
  pub postings: store.Table<Text, Int> = store.Table(),  // each member's crew, by user id
  pub sheets: store.Table<Int, Sheet> = store.Table(),   // numbered from 1, as they're handed in
  // By the sheet's number, and then in order. Each is private to the sheet's crew.
  pub steps: store.Table<(Int, Int), Private<Step>> = store.Table(),
  pub blockages: store.Table<Int, Blockage> = store.Table(),  // numbered from 1
  pub closings: store.Table<Int, Closing> = store.Table(),    // by the statement's number, from 1
  // By the id of the person invited. Invitations from before this table have no row.
  pub senders: store.Table<Text, Sender> = store.Table(),
}

pub State is store.Tables

pub const database = saved_state.Database<State>.new()

// Users sign in with an email address that they've shown is theirs. Their session is in a cookie.
pub const store_options: saved_state.Options = saved_state.Options {
  members: members.Options {
    token_transport: :cookie,
    names: :confirmed_emails,
    // So that an admin who leaves can be removed by another.
    top_role: Role.admin.rank(),
  },
}

pub State is saved_state.Stored {
  keeps_members = true
  keeps_jobs = true
  staff_role = Role.engineer.rank()  // The lowest rank for an export that takes `Staff`.

  // This runs after every change, whichever mutation, job or sign-up made it. If a rule is broken,
  // nothing is saved.
  fn rules(before: State, after: State, edit tx: saved_state.Tx) {
    // A new table won't compile until it's listed here, so that it isn't left without a rule.
    State {
      pass: _,
      names: _,
      crews: _,
      postings: _,
      sheets: _,
      steps: _,
      blockages: _,
      closings: _,
      senders: _,
    } = after

    named = rules.only_engineers_name_others(before, after, tx)
    kept_named = tx.keeps_rule("only an engineer names someone else", named)
    proved require kept_named

    described = rules.only_engineers_describe(before, after, tx)
    kept_described = tx.keeps_rule("only an engineer describes the pass", described)
    proved require kept_described

    formed = rules.only_engineers_form_crews(before, after, tx)
    kept_formed = tx.keeps_rule("only an engineer forms crews, and none is deleted", formed)
    proved require kept_formed

    posted = rules.only_members_are_posted(before, after, tx)
    kept_posted = tx.keeps_rule("only a member is put in a crew", posted)
    proved require kept_posted

    // A proof doesn't know that a change begins with no new roles, so main.stet has a claim
    // instead.
    left = rules.promoted_leave_crews(after, tx)
    tx.guard_rule("someone who is made an engineer leaves their crew", left)

    signed_for = rules.senders_are_true(before, after, tx)
    kept_signed_for = tx.keeps_rule("an invitation is recorded under its sender", signed_for)
    proved require kept_signed_for

    // A proof doesn't know what the accounts were like before the change.
    backed = rules.invitations_are_backed(after, tx)
    tx.guard_rule("no invitation outlasts its sender's access or role", backed)

    own = rules.sheets_are_own(before, after, tx)
    kept_own = tx.keeps_rule("a sheet is handed in by its crew, at the back of the line", own)
    proved require kept_own

    limited = rules.backlogs_are_limited(before, after)
    kept_limited = tx.keeps_rule("a crew with 1,000 sheets waiting hands in no more", limited)
    proved require kept_limited

    fixed = rules.sheets_are_fixed(before, after)
    kept_fixed = tx.keeps_rule("a sheet is never edited or deleted", fixed)
    proved require kept_fixed

    decided = rules.statuses_are_decided(before, after, tx)
    kept_decided = tx.keeps_rule("a status is changed only by someone who may", decided)
    proved require kept_decided

    paired = rules.corrections_are_paired(before, after)
    kept_paired = tx.keeps_rule("a sheet is replaced just when its crew corrects it", paired)
    proved require kept_paired

    recorded = rules.steps_are_recorded(before, after)
    kept_recorded = tx.keeps_rule("a sheet's every step is recorded for good", recorded)
    proved require kept_recorded

    truthful = rules.steps_are_true(before, after, tx, stored => {
      copy stored.read(private_rows.read_as(stored.owner))
    })

    kept_truthful = tx.keeps_rule("a step says who did what and when, for its own crew", truthful)
    proved require kept_truthful

    lasting = rules.blockages_are_lasting(before, after, tx)
    kept_lasting =
      tx.keeps_rule("a blockage is only recorded or struck out, by an engineer", lasting)
    proved require kept_lasting

    fitting = rules.new_records_fit(before, after, tx)
    kept_fitting = tx.keeps_rule("a new record is on the road, and within the season", fitting)
    proved require kept_fitting

    still_fitting = rules.pass_still_fits(before, after, tx)
    kept_still_fitting =
      tx.keeps_rule("the pass still fits every record that can count", still_fitting)
    proved require kept_still_fitting

    frozen = rules.statements_are_fixed(before, after)
    kept_frozen = tx.keeps_rule("a closed statement never changes", frozen)
    proved require kept_frozen

    signed = rules.only_engineers_close(before, after, tx)
    kept_signed = tx.keeps_rule("only an engineer closes a period, in their own name", signed)
    proved require kept_signed

    ordered = rules.periods_close_in_order(before, after, tx)
    kept_ordered = tx.keeps_rule("periods are closed in order, once they're over", ordered)
    proved require kept_ordered

    untouched = rules.closing_leaves_records(before, after)
    kept_untouched = tx.keeps_rule("closing changes no credit and nothing on the road", untouched)
    proved require kept_untouched
  }

  // Every change is proved to keep the rows valid. A new release tests those that it starts with,
  // and `before` is empty then.
  fn invariants(before: State, after: State, edit checks: saved_state.Checks) {
    is_sound = before.crews.size() > 0 or rules.rows_are_valid(after)
    checks.guard_rule(
      "what can count is in the pass, crews exist and own their steps, and no sheet is paid early",
      is_sound,
    )
    proved require if before.is_valid() and is_sound and checks.have_passed() { after.is_valid() }
  }
}

// What's true of the rows after every change, and so what the claims about queries may rest on.
pub spec fn State.is_valid(self) -> Bool {
  @has_valid_postings()
    and @has_valid_sheets()
    and @has_valid_blockages()
    and @has_valid_steps()
    and @has_valid_closings()
}

spec fn State.has_valid_postings(self) -> Bool {
  every id: Text {
    if @postings.row(id) is some(crew) { @crews.row(crew) is not none }
  }
}

spec fn State.has_valid_sheets(self) -> Bool {
  every number: Int {
    if @sheets.row(number) is some(sheet) {
      @crews.row(sheet.crew) is not none
        and (sheet.status is :withdrawn | :replaced
          or (@pass is some(pass) and is_within(pass, sheet.date, sheet.stretch)))
    }
  }
}

spec fn State.has_valid_blockages(self) -> Bool {
  every number: Int {
    if @blockages.row(number) is some(blockage) and blockage.struck is none {
      @pass is some(pass) and is_within(pass, blockage.date, blockage.stretch)
    }
  }
}

spec fn State.has_valid_steps(self) -> Bool {
  every key: (Int, Int) {
    if @steps.row(key) is some(stored) {
      @sheets.row(key.0) is some(sheet) and stored.owner == "crew {sheet.crew}"
    }
  }
}

// So a sheet has no line until its day is closed.
pub spec fn State.has_valid_closings(self) -> Bool {
  every number: Int {
    if @closings.row(number) is some(closing) {
      every line in closing.statement.figures.lines {
        @sheets.row(line.sheet) is some(sheet) and sheet.date <= closing.statement.through
      }
    }
  }
}

pub proof fn new_state_is_valid() { claim State {}.is_valid() }
