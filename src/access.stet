// Who may see and do what. An export that's only for engineers takes `Staff`, and the rest ask
// here.
import calls
import server/backend { Tx, User }
import server/private_rows { Private }
import ../share/geography { Pass }
import ../share/status { Status }
import ./roles { Role }
import ./state { Closing, Sheet, State, Step }

// Someone who works on the pass. Only this module can make one. `crew` is none for an engineer.
pub check Viewer { pub readonly id: Text, pub readonly crew: Int? }

pub spec fn is_on_job(db: State, user: User) -> Bool {
  user.role >= Role.engineer.rank() or db.postings.row(user.id) is not none
}

pub fn viewer(db: State, user: User) -> Viewer { admit(db, user.id, user.role) }

// The same for a mutation, whose proof only knows the caller by its Tx.
pub fn actor(db: State, tx: Tx) -> Viewer { admit(db, tx.user_id, tx.role) }

fn admit(db: State, id: Str, rank: Int) -> Viewer {
  claim succeeds == (rank >= Role.engineer.rank() or db.postings.has(id))
  claim if succeeds and rank < Role.engineer.rank() { result.crew == db.postings.get(id) }

  if rank >= Role.engineer.rank() { return Viewer { id, crew: none } }
  crew = db.postings.get(id)
    else fail calls.forbidden("You aren't in a crew yet. Ask the engineer to put you in one.")
  Viewer { id, crew }
}

pub fn pass(db: State, _viewer: Viewer) -> Pass {
  copy db.pass else fail calls.not_found("The engineer hasn't described the pass yet.")
}

pub fn sheet(db: State, _viewer: Viewer, number: Int) -> Sheet {
  db.sheets.get(number) else fail calls.not_found("There's no sheet {number}.")
}

pub fn closing(db: State, _viewer: Viewer, number: Int) -> Closing {
  db.closings.get(number) else fail calls.not_found("There's no statement {number}.")
}

// The crew that the viewer may hand in sheets for.
pub fn own_crew(viewer: Viewer) -> Int {
  viewer.crew else fail calls.forbidden("Only a crew can hand in a sheet.")
}

// Returns why the viewer can't give the sheet this status, or none if they can. The screens ask
// too, so they offer only what the server would allow.
pub fn refusal(viewer: Viewer, saved: Sheet, next: Status) -> Str? {
  if next is :accepted | :returned {
    if viewer.crew is not none { return "Only an engineer can accept or return a sheet." }
    if saved.author_id == viewer.id {
      return "You handed this sheet in, so another engineer has to decide on it."
    }
  } else if viewer.crew != saved.crew {
    return "Only the sheet's own crew can withdraw or correct it."
  }

  refusal_by_status(saved.status, next)
}

table refusal_by_status(current: Status, next: Status) -> Str? {
  :withdrawn | _         => "The crew has withdrawn this sheet."
  :replaced  | _         => "The crew has replaced this sheet with a corrected one."
  :accepted  | :returned => none
  :accepted  | _         => "This sheet has already been accepted."
  :returned  | :returned => "This sheet has already been returned."
  _          | :waiting  => "A sheet can't go back to waiting."
  _          | _         => none
}

pub fn sheet_to_change(db: State, viewer: Viewer, number: Int, next: Status) -> Sheet {
  saved = sheet(db, viewer, number)
  if refusal(viewer, saved, next) is some(reason) { fail calls.forbidden(reason) }
  saved
}

// A private row's owner is a text.
pub fn owner_name(crew: Int) -> Text { "crew {crew}" }

pub proof fn owners_differ(one: Int, other: Int) {
  claim (owner_name(one) == owner_name(other)) == (one == other)
}

// Only the sheet's crew and the engineers may read its notes and remarks.
pub fn step(viewer: Viewer, stored: Private<Step>) -> read Step? {
  from stored

  claim if result is not none and viewer.crew is some(crew) { stored.owner == owner_name(crew) }

  owner = if viewer.crew is some(crew) { owner_name(crew) } else { copy stored.owner }
  stored.read(private_rows.read_as(owner))
}
