// What the server saves. rules.stet says how it may change. Rows are held in memory, and each
// change is synced to a log on disk before the reply is sent.
import server/members
import server/saved_state
import server/store
import ../share/geography { Name, Pass }
import ./roles { Role }
import ./rules

// A form shows the message that follows each `where`.
pub type UserName = Text
  where not it.is_blank() and it.char_count() <= 100, "Enter a name of up to 100 characters."

pub type State {
  pub pass: Pass? = none,  // It's none until an engineer has described it.
  // By user id. Show these to others, and not email addresses.
  pub names: store.Table<Text, UserName> = store.Table(),
  pub crews: store.Table<Int, Name> = store.Table(),     // numbered from 1
  pub postings: store.Table<Text, Int> = store.Table(),  // each member's crew, by user id
}

pub State is store.Tables

pub const database = saved_state.Database<State>.new()

// Users sign in with an email address that they've shown is theirs. Their session is in a cookie.
pub const store_options: saved_state.Options = saved_state.Options {
  members: members.Options {
    token_transport: :cookie,
    names: :confirmed_emails,
    // So that an admin who leaves can be removed by another. Any admin can then demote or disable
    // the rest, so say that in your README.
    top_role: Role.admin.rank(),
  },
}

pub State is saved_state.Stored {
  keeps_members = true
  keeps_jobs = true
  staff_role = Role.engineer.rank()  // The lowest rank for an export that takes `Staff`.

  // This runs after every change, whichever mutation, job or sign-up made it. If a rule is broken,
  // nothing is saved.
  fn rules(before: State, after: State, edit tx: saved_state.Tx) {
    // A new table won't compile until it's listed here, so that it isn't left without a rule.
    State { pass: _, names: _, crews: _, postings: _ } = after

    named = rules.only_engineers_name_others(before, after, tx)
    tx.guard_rule("only an engineer names someone else", named)

    described = rules.only_engineers_describe(before, after, tx)
    kept_described = tx.keeps_rule("only an engineer describes the pass", described)
    proved require kept_described

    formed = rules.only_engineers_form_crews(before, after, tx)
    kept_formed = tx.keeps_rule("only an engineer forms crews, and none is deleted", formed)
    proved require kept_formed
  }
}
