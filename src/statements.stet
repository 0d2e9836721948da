// The closed statements, which everyone on the job can read.
import fields
import time
import server/backend { User }
import ./access
import ./state { Closing, State }
import ./statement { Figures, Statement, Sums }

pub data Listed {
  key number: Int,
  from: time.Date,
  through: time.Date,
  closed_by: Text,
  closed_at: Moment,
  all: Sums,
}

pub Listed is fields.Fields

pub data StatementPage { heading: Listed, figures: Figures }

fn listed(closing: Closing) -> Listed {
  Statement { number, from, through, figures } = closing.statement
  Listed {
    number,
    from,
    through,
    closed_by: closing.by_name,
    closed_at: closing.at,
    all: figures.all,
  }
}

export query list(user: User, db: State) -> List<Listed> {
  _ = access.pass(db, access.viewer(db, user))
  db.closings.all().map(row => listed(row.value()))
}

export query one(user: User, db: State, number: Int) -> StatementPage {
  closing = access.closing(db, access.viewer(db, user), number)
  StatementPage { heading: listed(closing), figures: closing.statement.figures }
}
