// What a sheet earns and why, in terms that a screen can show.
import time
import ../share/cause { Cause }
import ../share/stretch { Stretch }
import ./credit_rules { meters_earned }
import ./crews { Crew }
import ./ledger
import ./replay { Event, Timeline }
import ./state { State }
import ./strip { Cover, Strip }

pub data Clearing { sheet: Int, crew: Crew, date: time.Date }
pub data Burial { blockage: Int, cause: Cause, date: time.Date }

// A Cover, with the record that it names looked up.
pub type Finding = winter | cleared(Clearing) | buried(Burial)

pub data Piece { stretch: Stretch, finding: Finding }

// Meters of credit that are at stake on a sheet.
pub data Stake { sheet: Int, crew: Crew, meters: Int }

// What accepting a sheet does, or did. `takes` lists the accepted sheets behind it in line that
// would earn more without it.
pub data Effect { earns: Int, takes: List<Stake> }

// `rivals` are the waiting sheets ahead of it in line, each with what it would take if accepted.
pub data Outcome { pieces: List<Piece>, effect: Effect, rivals: List<Stake> }

pub fn of(db: State, timeline: Timeline, waiting: [Event], sheet: Event) -> Outcome {
  Outcome {
    pieces: pieces(db, timeline.found_by(sheet)),
    effect: effect(db, timeline, sheet),
    rivals: rivals(db, timeline, waiting, sheet),
  }
}

pub fn effect(db: State, timeline: Timeline, sheet: Event) -> Effect {
  claim result.earns == meters_earned(timeline.events, sheet)

  Effect { earns: timeline.earned_by(sheet), takes: stakes(db, timeline, sheet) }
}

// The accepted sheets whose credit depends on an event, which may or may not be on the timeline. A
// sheet can only take from them, and a blockage can only add.
pub fn stakes(db: State, timeline: Timeline, event: Event) -> List<Stake> {
  without = Timeline(timeline.events.filter(other => other != event))
  with_it = without.plus([event])
  without.events.filter(other => affects(event, other)).filter_map(other => {
    stake(db, other, (without.earned_by(other) - with_it.earned_by(other)).abs())
  })
}

fn rivals(db: State, timeline: Timeline, waiting: [Event], sheet: Event) -> List<Stake> {
  earned = timeline.earned_by(sheet)
  waiting.filter(other => affects(other, sheet)).filter_map(other => {
    stake(db, other, earned - timeline.plus([other]).earned_by(sheet))
  })
}

// Only what's ahead of a sheet, on some of the same road, can change what it earns.
fn affects(ahead: Event, behind: Event) -> Bool {
  behind.kind is :sheet and ahead.is_before(behind) and ahead.stretch.overlaps(behind.stretch)
}

fn stake(db: State, other: Event, meters: Int) -> Stake? {
  if meters == 0 { return none }
  Stake { sheet: other.number, crew: clearing(db, other.number).crew, meters }
}

pub fn pieces(db: State, strip: Strip) -> List<Piece> {
  claim result.size == strip.runs.size
  claim every i, run in strip.runs {
    result[i].stretch == run.stretch
      and (result[i].finding is :cleared(_)) == (run.cover is :cleared(_))
  }

  claim every meter in strip.from..strip.to {
    any piece in result { piece.stretch.has(meter) }
  }

  strip.runs.map(run => Piece { stretch: run.stretch, finding: finding(db, run.cover) })
}

fn finding(db: State, cover: Cover) -> Finding {
  match cover {
    :winter => :winter
    :cleared(number) => :cleared(clearing(db, number))
    :buried(number) => {
      blockage = db.blockages.get(number) else panic("blockages are never deleted")
      :buried(Burial { blockage: number, cause: blockage.cause, date: blockage.date })
    }
  }
}

fn clearing(db: State, number: Int) -> Clearing {
  sheet = ledger.sheet(db, number)
  Clearing { sheet: number, crew: crews.crew(db, sheet.crew), date: sheet.date }
}
