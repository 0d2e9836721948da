// How the saved data may change. These run after every change, and `stet prove` shows that no
// mutation breaks one, so a mutation has to refuse first, in words of its own.
import server/saved_state { Tx }
import ./roles { Role }
import ./state { State }

fn is_engineer(tx: Tx) -> Bool { tx.role >= Role.engineer.rank() }

pub fn for_people(before: State, after: State, edit tx: Tx) {
  only_own_name = after.names.all_changes(before.names, (id, _, _) => id == tx.user_id)
  tx.guard_rule("only an engineer names someone else", only_own_name or is_engineer(tx))
}

pub fn for_pass(before: State, after: State, edit tx: Tx) {
  by_engineer = after.pass == before.pass or is_engineer(tx)
  kept_by_engineer = tx.keeps_rule("only an engineer describes the pass", by_engineer)
  proved require kept_by_engineer
}
