// How the saved data may change. `State.rules` puts these to every change, and `stet prove` shows
// that no mutation breaks one. So a mutation has to refuse first, in words of its own.
import server/saved_state { Tx }
import ./roles { Role }
import ./state { State }

fn is_engineer(tx: Tx) -> Bool { tx.role >= Role.engineer.rank() }

pub fn only_engineers_name_others(before: State, after: State, tx: Tx) -> Bool {
  is_engineer(tx) or after.names.all_changes(before.names, (id, _, _) => id == tx.user_id)
}

pub fn only_engineers_describe(before: State, after: State, tx: Tx) -> Bool {
  is_engineer(tx) or after.pass == before.pass
}

pub fn only_engineers_form_crews(before: State, after: State, tx: Tx) -> Bool {
  after.crews.all_changes(before.crews, (_, _, name) => is_engineer(tx) and name is not none)
    and after.postings.all_changes(before.postings, (_, _, _) => is_engineer(tx))
}
