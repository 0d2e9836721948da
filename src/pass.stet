// The pass, as everyone on the job sees it.
import server/backend { User }
import ../share/geography { Pass }
import ./access
import ./state { State }

export query description(user: User, db: State) -> Pass { access.pass(db, access.viewer(db, user)) }
