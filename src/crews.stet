// An engineer forms the crews, and puts people in them.
import calls { Edit, Seen }
import unicode
import server/backend { Staff, Tx }
import ../share/geography { Name }
import ./account
import ./roles { Role }
import ./state { State }

pub data Crew { key number: Int, name: Name }

pub fn crew(db: State, number: Int) -> Crew {
  Crew { number, name: db.crews.get(number) else panic("crews are never deleted") }
}

pub fn all(db: State) -> List<Crew> { db.crews.all().keys().map(number => crew(db, number)) }

export query list(_: Staff, db: State) -> List<Crew> { all(db) }

export mutation add(_: Staff, edit db: State, name: Name) -> Int {
  number = db.crews.size() + 1
  check_name_is_free(db, number, name)
  db.crews.insert(number, name)
  number
}

export mutation rename(_: Staff, edit db: State, number: Int, change: Edit<Name>) -> Name {
  name = change.over(db.crews.get(number) else fail no_such_crew())
  check_name_is_free(db, number, name)
  db.crews.put(number, name)
  name
}

// Where someone is. The crew goes by its number, so that renaming it stops no press.
pub data Posting { person_id: Text, crew: Int? }

// With no crew, they can sign in but see nothing of the pass.
export mutation assign(_: Staff, edit db: State, edit tx: Tx, seen: Seen<Posting>, number: Int?) {
  spec shown = seen.value
  claim succeeds
    == ((old db.postings).row(shown.person_id) == shown.crew
      and (old tx).members.get(shown.person_id) is some(member)
      and member.role < Role.engineer.rank()
      and if number is some(chosen) { db.crews.row(chosen) is not none })
  claim if succeeds {
    db.postings.differs_only_at(old db.postings, shown.person_id)
      and db.postings.row(shown.person_id) == number
  }

  person_id = seen.value.person_id
  person = tx.members.get(person_id) else fail calls.not_found("That account has been removed.")
  current = db.postings.get(person_id)
  place = current.map(it => copy crew(db, it).name) else "no crew"
  seen.check_unchanged(
    Posting { person_id, crew: current },
    message: "{account.name_of(db, person_id)} is now in {place}. Nothing was changed.",
  )
  if person.role >= Role.engineer.rank() {
    fail calls.invalid("An engineer can't be in a crew, since they decide on its sheets.")
  }

  match number {
    none => db.postings.remove(person_id)
    some(chosen) if db.crews.has(chosen) => db.postings.put(person_id, chosen)
    else => fail no_such_crew()
  }
}

pub fn no_such_crew() -> calls.CallError { calls.not_found("There's no such crew.") }

fn check_name_is_free(db: State, number: Int, name: Str) {
  wanted = unicode.name_key(name)
  if all(db).any(other => other.number != number and unicode.name_key(other.name) == wanted) {
    fail calls.invalid("Another crew has that name.", field: "name")
  }
}
