// What's true of the rows after every change, and so what the claims about queries may rest on.
// None of this runs: `rules.rows_are_valid` is the test, and is proved to imply it.
import ./record_rules { is_within }
import ./state { State }

pub spec fn is_valid(db: State) -> Bool {
  has_valid_postings(db)
    and has_valid_sheets(db)
    and has_valid_blockages(db)
    and has_valid_steps(db)
    and has_valid_closings(db)
}

spec fn has_valid_postings(db: State) -> Bool {
  every id: Text {
    if db.postings.row(id) is some(crew) { db.crews.row(crew) is not none }
  }
}

spec fn has_valid_sheets(db: State) -> Bool {
  every number: Int {
    if db.sheets.row(number) is some(sheet) {
      db.crews.row(sheet.crew) is not none
        and (sheet.status is :withdrawn | :replaced
          or (db.pass is some(pass) and is_within(pass, sheet.date, sheet.stretch)))
    }
  }
}

spec fn has_valid_blockages(db: State) -> Bool {
  every number: Int {
    if db.blockages.row(number) is some(blockage) and blockage.struck is none {
      db.pass is some(pass) and is_within(pass, blockage.date, blockage.stretch)
    }
  }
}

spec fn has_valid_steps(db: State) -> Bool {
  every key: (Int, Int) {
    if db.steps.row(key) is some(stored) {
      db.sheets.row(key.0) is some(sheet) and stored.owner == "crew {sheet.crew}"
    }
  }
}

// So a sheet has no line until its day is closed.
pub spec fn has_valid_closings(db: State) -> Bool {
  every number: Int {
    if db.closings.row(number) is some(closing) {
      every line in closing.statement.figures.lines {
        db.sheets.row(line.sheet) is some(sheet) and sheet.date <= closing.statement.through
      }
    }
  }
}

pub proof fn new_state_is_valid() { claim is_valid(State {}) }
