// Who may see and do what. An export that's only for engineers takes `Staff`, and the rest ask
// here.
import calls
import server/backend { User }
import ../share/geography { Pass }
import ./roles { Role }
import ./state { State }

// Someone who works on the pass. Only this module can make one. `crew` is none for an engineer.
pub check Viewer { pub readonly id: Text, pub readonly crew: Int? }

pub fn viewer(db: State, user: User) -> Viewer {
  claim succeeds == (user.role >= Role.engineer.rank() or db.postings.has(user.id))
  claim if succeeds and user.role < Role.engineer.rank() { result.crew == db.postings.get(user.id) }

  if user.role >= Role.engineer.rank() { return Viewer { id: user.id, crew: none } }
  crew = db.postings.get(user.id)
    else fail calls.forbidden("You aren't in a crew yet. Ask the engineer to put you in one.")
  Viewer { id: user.id, crew }
}

pub fn pass(db: State, _viewer: Viewer) -> Pass {
  copy db.pass else fail calls.not_found("The engineer hasn't described the pass yet.")
}
