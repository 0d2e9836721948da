// What a sheet earns and why, in terms that a screen can show.
import time
import ../share/cause { Cause }
import ../share/stretch { Stretch, outside }
import ./credit_rules { meters_earned }
import ./crews { Crew }
import ./ledger
import ./periods
import ./replay { Event, Timeline }
import ./state { State }
import ./strip { Cover, Strip }

pub data Clearing { sheet: Int, crew: Crew, date: time.Date }
pub data Burial { blockage: Int, cause: Cause, date: time.Date }

// A Cover, with the record that it names looked up.
pub type Finding = winter | cleared(Clearing) | buried(Burial)

pub data Piece { stretch: Stretch, finding: Finding }

// Meters of credit that are at stake on a sheet.
pub data Stake { sheet: Int, crew: Crew, meters: Int }

// What accepting a sheet does, or did. `takes` lists the accepted sheets behind it in line that
// would earn more without it.
pub data Effect { earns: Int, takes: List<Stake> }

// `rivals` are the waiting sheets ahead of it in line, each with what it would take if accepted.
// `carried` are the sheets in closed periods whose credit the effect moves. It's no part of the
// effect, or closing a period would stop a press on Accept.
pub data Outcome { pieces: List<Piece>, effect: Effect, rivals: List<Stake>, carried: List<Int> }

pub fn of(db: State, timeline: Timeline, waiting: [Event], sheet: Event) -> Outcome {
  moved = effect(db, timeline, sheet)
  var carried = periods.closed_among(db, moved.takes.map(it => it.sheet))
  if moved.earns > 0 and periods.is_closed(db, sheet.date) { carried.push(sheet.number) }
  Outcome {
    pieces: pieces(db, timeline.found_by(sheet)),
    effect: moved,
    rivals: rivals(db, timeline, waiting, sheet),
    carried,
  }
}

pub fn effect(db: State, timeline: Timeline, sheet: Event) -> Effect {
  claim result.earns == meters_earned(timeline.events, sheet)

  Effect { earns: timeline.earned_by(sheet), takes: stakes(db, timeline, sheet) }
}

// The accepted sheets whose credit depends on an event, which may or may not be on the timeline. A
// sheet can only take from them, and a blockage can only add. A meter that the event changes only
// matters to the next record on it, which leaves it the same either way.
pub fn stakes(db: State, timeline: Timeline, event: Event) -> List<Stake> {
  var at_stake = timeline.changed_by(event), found = List<Stake>()
  for later in timeline.events {
    if not affects(event, later) { continue }
    if later.kind is :sheet and stake(db, later, at_stake) is some(it) { found.push(it) }
    at_stake = outside(at_stake, later.stretch)
  }

  found
}

// A waiting sheet would take a meter that this one earns, unless a blockage comes between them.
fn rivals(db: State, timeline: Timeline, waiting: [Event], sheet: Event) -> List<Stake> {
  blockages = timeline.events.filter(event => event.kind is :blockage)
  ahead = Timeline((blockages + waiting).filter(other => affects(other, sheet)))
  var at_stake = timeline.changed_by(sheet), found = List<Stake>()
  for earlier in reverse ahead.events {
    match earlier.kind {
      :blockage => at_stake = outside(at_stake, earlier.stretch)
      :sheet => if stake(db, earlier, at_stake) is some(it) { found.push(it) }
    }
  }

  found.reversed()
}

// Only what's ahead of a record, on some of the same road, can change what it finds.
fn affects(ahead: Event, behind: Event) -> Bool {
  ahead.is_before(behind) and ahead.stretch.overlaps(behind.stretch)
}

// How much of the road that's at stake a sheet claims, if it claims any.
fn stake(db: State, sheet: Event, at_stake: [Stretch]) -> Stake? {
  meters = at_stake.sum(it => it.meters_shared(sheet.stretch))
  if meters == 0 { return none }
  Stake { sheet: sheet.number, crew: clearing(db, sheet.number).crew, meters }
}

pub fn pieces(db: State, strip: Strip) -> List<Piece> {
  claim result.size == strip.runs.size
  claim every i, run in strip.runs {
    result[i].stretch == run.stretch
      and (result[i].finding is :cleared(_)) == (run.cover is :cleared(_))
  }

  claim every meter in strip.from..strip.to {
    any piece in result { piece.stretch.has(meter) }
  }

  strip.runs.map(run => Piece { stretch: run.stretch, finding: finding(db, run.cover) })
}

fn finding(db: State, cover: Cover) -> Finding {
  match cover {
    :winter => :winter
    :cleared(number) => :cleared(clearing(db, number))
    :buried(number) => {
      blockage = db.blockages.get(number) else panic("blockages are never deleted")
      :buried(Burial { blockage: number, cause: blockage.cause, date: blockage.date })
    }
  }
}

fn clearing(db: State, number: Int) -> Clearing {
  sheet = ledger.sheet(db, number)
  Clearing { sheet: number, crew: crews.crew(db, sheet.crew), date: sheet.date }
}
