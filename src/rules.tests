// These tests break each rule on purpose. The mutations never do, so nothing else would notice if
// a rule were weakened or removed.
import server/saved_state
import ./fixtures { test_pass }
import ../share/geography { Name, Pass }

// Ann is in crew 1, and Bo is in crew 2.
fn sample() -> State {
  var db = State { pass: test_pass() }
  for (number, name, member) in [(1, "Yak", "ann"), (2, "Ibex", "bo")] {
    db.crews.put(number, Name.of(name) else never)
    db.postings.put(member, number)
  }

  db
}

// Returns the name of the rule that stops this edit, if one does. Eng is the only engineer.
fn broken_by(user_id: Str, make_edit: fn(edit State)) -> Text? {
  before = sample()
  role = if user_id == "eng" { Role.engineer } else { Role.member }
  now = test_pass().first_day.start_of_day() + 240h
  var after = copy before, tx = saved_state.fake_tx(user_id, now, role.rank())
  make_edit(edit after)
  saved_state.run_rules(before, after, edit tx)
  tx.broken_rule.map(error => "{error.text()}")
}

test "only an engineer names someone else" {
  expect broken_by(each("ann", "eng"), db => db.names.put("ann", "Ann")) is none
  expect broken_by("bo", db => db.names.put("ann", "Ann")) == "only an engineer names someone else"
}

test "only an engineer describes the pass" {
  renamed = Pass { ..test_pass(), name: "Other La" }
  expect broken_by("eng", db => db.pass = renamed) is none
  expect broken_by("ann", db => db.pass = renamed) == "only an engineer describes the pass"
}

test "only an engineer forms crews, and none is deleted" {
  rule = "only an engineer forms crews, and none is deleted"
  expect broken_by("eng", db => db.postings.put("ann", 2)) is none
  expect broken_by("ann", db => db.postings.put("ann", 2)) == rule
  expect broken_by("ann", db => db.crews.put(1, "Best")) == rule
  expect broken_by("eng", db => db.crews.remove(2)) == rule
}
