// What the server saves. rules.stet says how it may change. Rows are held in memory, and each
// change is synced to a log on disk before the reply is sent.
import time
import server/members
import server/private_rows { Private }
import server/saved_state
import server/store
import ../share/cause { Cause }
import ../share/entry { Note, Reason }
import ../share/geography { Name, Pass }
import ../share/status { Status }
import ../share/stretch { Stretch }
import ./payroll { Statement }
import ./roles { Role }
import ./rules
import ./validity { is_valid }

// A form shows the message that follows each `where`.
pub type UserName = Text
  where not it.is_blank() and it.char_count() <= 100, "Enter a name of up to 100 characters."

// A crew's claim to have cleared a stretch. Only its status and its part ever change.
pub data Sheet {
  crew: Int,
  date: time.Date,
  stretch: Stretch,
  author_id: Text,
  handed_in_at: Moment,
  replaces: Int? = none,  // The sheet that this one corrects.
  status: Status = :waiting,
  part: Stretch? = none,  // What was accepted, if that wasn't all of it.
} where part is none or (status is :accepted and part is some(it) and stretch.has_part(it))

// The stretch that it counts for, or would if it were accepted now.
pub fn Sheet.counted(self) -> Stretch { @part else @stretch }

// One line of a sheet's history. The first has the crew's note.
pub data Step { status: Status, by_id: Text, at: Moment, remark: Note, part: Stretch? = none }

pub data Striking { by_id: Text, at: Moment, reason: Reason }

pub data Blockage {
  cause: Cause,
  date: time.Date,
  stretch: Stretch,
  note: Note,
  author_id: Text,
  recorded_at: Moment,
  struck: Striking? = none,
}

// The numbers of the accepted sheets, and of the blockages that aren't struck out. `parts` has the
// sheets that are accepted in part.
pub data Counted { sheets: List<Int>, blockages: List<Int>, parts: Map<Int, Stretch> = Map() }

pub data Closing {
  statement: Statement,
  by_id: Text,
  by_name: Text,  // as it was then
  at: Moment,
  counted: Counted,  // so that the next statement can say what has changed since
}

// Who last invited someone, and the rank that they had then.
pub data Sender { id: Text, rank: Int }

// Credit isn't saved. It's replayed from the sheets and blockages whenever it's shown, and a
// statement only records what was due.
pub type State {
  pub pass: Pass? = none,  // It's none until an engineer has described it.
  // By user id. Show these to others, and not email addresses.
  pub names: store.Table<Text, UserName> = store.Table(),
  pub crews: store.Table<Int, Name> = store.Table(),     // numbered from 1
  pub postings: store.Table<Text, Int> = store.Table(),  // each member's crew, by user id
  pub sheets: store.Table<Int, Sheet> = store.Table(),   // numbered from 1, as they're handed in
  // By the sheet's number, and then in order. Each is private to the sheet's crew.
  pub steps: store.Table<(Int, Int), Private<Step>> = store.Table(),
  pub blockages: store.Table<Int, Blockage> = store.Table(),  // numbered from 1
  pub closings: store.Table<Int, Closing> = store.Table(),    // by the statement's number, from 1
  // By the id of the person invited. Invitations from before this table have no row.
  pub senders: store.Table<Text, Sender> = store.Table(),
}

pub State is store.Tables

pub const database = saved_state.Database<State>.new()

// Users sign in with an email address that they've shown is theirs. Their session is in a cookie.
pub const store_options: saved_state.Options = saved_state.Options {
  members: members.Options {
    token_transport: :cookie,
    names: :confirmed_emails,
    // So that an admin who leaves can be removed by another.
    top_role: Role.admin.rank(),
  },
}

pub State is saved_state.Stored {
  keeps_members = true
  keeps_jobs = true
  staff_role = Role.engineer.rank()  // The lowest rank for an export that takes `Staff`.

  // This runs after every change, whichever mutation, job or sign-up made it. If a rule is broken,
  // nothing is saved.
  fn rules(before: State, after: State, edit tx: saved_state.Tx) {
    rules.enforce(before, after, edit tx)
    proved require true  // This passes the rules' proofs on to each change, as in `enforce`.
  }

  // Every change is proved to keep the rows valid. A new release tests those that it starts with,
  // and `before` is empty then.
  fn invariants(before: State, after: State, edit checks: saved_state.Checks) {
    is_sound = before.crews.size() > 0 or rules.rows_are_valid(after)
    checks.guard_rule(
      "what can count is in the pass, crews exist and own their steps, and no sheet is paid early",
      is_sound,
    )
    proved require if is_valid(before) and is_sound and checks.have_passed() { is_valid(after) }
  }
}
