// Who may see and do what. An export that's only for engineers takes `Staff`, and the rest ask
// here.
import calls
import server/backend { User }
import ../share/geography { Pass }
import ./roles { Role }
import ./state { State }

// Someone who works on the pass. Only this module can make one.
pub check Viewer { pub readonly id: Text }

pub fn viewer(user: User) -> Viewer {
  if user.role < Role.engineer.rank() {
    fail calls.forbidden("You aren't in a crew yet. Ask the engineer to put you in one.")
  }

  Viewer { id: user.id }
}

pub fn pass(db: State, _viewer: Viewer) -> Pass {
  copy db.pass else fail calls.not_found("The engineer hasn't described the pass yet.")
}
