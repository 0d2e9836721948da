// The register of sheets, which everyone on the job can read.
import time
import server/backend { User }
import ../share/status { Status }
import ../share/stretch { Stretch }
import ./access { Viewer }
import ./account
import ./credit_rules { meters_earned }
import ./crews { Crew }
import ./ledger
import ./outcome { Outcome }
import ./record_rules { is_current }
import ./replay { Event, Timeline }
import ./roles { Role }
import ./state { Sheet, State }
import ./validity { is_valid }

pub data Listed {
  key number: Int,
  crew: Crew,
  date: time.Date,
  stretch: Stretch,
  status: Status,
  part: Stretch?,  // It's none unless the sheet is accepted in part.
  steps: Int,      // A status can change and change back, so a decision goes by this too.
}

// Both figures are none unless the sheet is accepted.
pub data Line { sheet: Listed, earned: Int?, repeated: Int? }

pub data HistoryLine {
  status: Status,
  part: Stretch?,
  by: Text,
  is_own: Bool,  // Whether the viewer took this step.
  at: Moment,
  remark: Text,
}

pub data SheetPage {
  sheet: Listed,
  outcome: Outcome,
  is_outside: Bool,  // The pass has since been corrected, so as to leave out some or all of it.
  author: Text,
  handed_in_at: Moment,
  replaces: Int?,
  replaced_by: Int?,
  history: List<HistoryLine>,  // It's empty for someone in another crew.
  may_become: List<Status>,    // What this viewer may do with it.
}

pub fn listed(db: State, number: Int, sheet: Sheet) -> Listed {
  Sheet { date, stretch, status, part, .. } = sheet
  steps = db.steps.count_under(number)
  Listed { number, crew: crews.crew(db, sheet.crew), date, stretch, status, part, steps }
}

export query list(user: User, db: State) -> List<Line> {
  spec events = ledger.timeline(db).events
  claim succeeds == (access.is_on_job(db, user) and db.pass is not none)
  claim if succeeds {
    result.map(it => it.sheet.number) == db.sheets.entries().map(row => row.0)
  }

  claim if succeeds {
    every it in result { is_current(db, it.sheet) and has_true_figures(it, events) }
  }

  _ = access.pass(db, access.viewer(db, user))
  timeline = ledger.timeline(db)
  db.sheets.all().to_list().map(((number, saved)) => line(db, timeline, number, saved))
}

spec fn event_of(sheet: Listed) -> Event {
  Event {
    kind: :sheet,
    number: sheet.number,
    date: sheet.date,
    stretch: sheet.part else sheet.stretch,
  }
}

spec fn has_true_figures(shown: Line, events: [Event]) -> Bool {
  if shown.sheet.status is not :accepted { return shown.earned is none and shown.repeated is none }
  (some(earned), some(repeated)) = (shown.earned, shown.repeated) else return false
  event = event_of(shown.sheet)
  earned == meters_earned(events, event)
    and earned + repeated == event.stretch.to - event.stretch.from
}

fn line(db: State, timeline: Timeline, number: Int, saved: Sheet) -> Line {
  sheet = listed(db, number, saved)
  if saved.status is not :accepted { return Line { sheet, earned: none, repeated: none } }
  earned = timeline.earned_by(ledger.sheet_event(number, saved))
  Line { sheet, earned, repeated: saved.counted().length() - earned }
}

export query all_crews(user: User, db: State) -> List<Crew> {
  _ = access.viewer(db, user)
  crews.all(db)
}

// The sheets that this person should act on: the waiting ones for an engineer, and for a crew,
// those that were returned to it.
export query to_do(user: User, db: State) -> List<Int> {
  crew = access.viewer(db, user).crew
  db.sheets.all().to_list().filter_map(((number, sheet)) => {
    is_theirs = if crew is none {
      sheet.status is :waiting
    } else {
      sheet.crew == crew and sheet.status is :returned
    }

    if is_theirs { number } else { none }
  })
}

export query one(user: User, db: State, number: Int) -> SheetPage {
  claim succeeds == (access.is_on_job(db, user) and db.sheets.row(number) is not none)
  claim if succeeds {
    result.sheet.number == number and is_current(db, result.sheet)
  }

  claim if succeeds {
    result.outcome.effect.earns == meters_earned(ledger.timeline(db).events, event_of(result.sheet))
  }

  claim if succeeds and is_valid(db) and user.role < Role.engineer.rank() {
    db.postings.row(user.id) == result.sheet.crew.number or result.history.is_empty()
  }

  page(db, access.viewer(db, user), ledger.timeline(db), ledger.waiting(db), number)
}

pub fn page(
  db: State,
  viewer: Viewer,
  timeline: Timeline,
  waiting: [Event],
  number: Int,
) -> SheetPage {
  sheet = access.sheet(db, viewer, number)
  SheetPage {
    sheet: listed(db, number, sheet),
    outcome: outcome.of(db, timeline, waiting, ledger.sheet_event(number, sheet)),
    is_outside: db.pass is some(pass) and not pass.fits(sheet.date, sheet.stretch),
    author: account.name_of(db, sheet.author_id),
    handed_in_at: sheet.handed_in_at,
    replaces: sheet.replaces,
    replaced_by: replacement_of(db, number),
    history: history(db, viewer, number),
    may_become: Status.all.filter(next => access.refusal(viewer, sheet, next) is none),
  }
}

fn replacement_of(db: State, number: Int) -> Int? {
  for row in db.sheets.all().after(number) {
    if row.value().replaces == number { return row.key() }
  }

  none
}

pub fn history(db: State, viewer: Viewer, number: Int) -> List<HistoryLine> {
  claim if is_valid(db) and viewer.crew is some(crew) and db.sheets.row(number)?.crew != crew {
    result.is_empty()
  }

  db.steps.all().under(number).values().filter_map(stored => {
    step = try access.step(viewer, stored)
    HistoryLine {
      status: step.status,
      part: step.part,
      by: account.name_of(db, step.by_id),
      is_own: step.by_id == viewer.id,
      at: step.at,
      remark: step.remark,
    }
  })
}
