// What a sheet earns and why, in terms that a screen can show.
import time
import ../share/cause { Cause }
import ../share/stretch { Stretch }
import ./credit_rules { is_clear, is_clear_now, meters_earned }
import ./crews { Crew }
import ./ledger
import ./payroll
import ./replay { Event, Timeline }
import ./state { State }
import ./strip { Cover, Strip }

pub data Clearing { sheet: Int, crew: Crew, date: time.Date }
pub data Burial { blockage: Int, cause: Cause, date: time.Date }

// A Cover, with the record that it names looked up.
pub type Finding = winter | cleared(Clearing) | buried(Burial)

pub data Piece { stretch: Stretch, finding: Finding }

// Meters of credit that are at stake on a sheet.
pub data Stake { sheet: Int, crew: Crew, meters: Int }

// What accepting a sheet does, or did. `takes` lists the accepted sheets behind it in line that
// would earn more without it.
pub data Effect { earns: Int, takes: List<Stake> }

// `rivals` are the waiting sheets ahead of it in line, each with what it would take if accepted.
// `carried` are the sheets in closed periods whose credit the effect moves. It's no part of the
// effect, or closing a period would stop a press on Accept.
pub data Outcome { pieces: List<Piece>, effect: Effect, rivals: List<Stake>, carried: List<Int> }

// How much of a blockage's stretch is reported clear in spite of it, and the sheets that say so.
pub data StillClear { meters: Int, sheets: List<Int> }

pub fn of(db: State, timeline: Timeline, waiting: [Event], sheet: Event) -> Outcome {
  moved = effect(db, timeline, sheet)
  var carried = in_closed_periods(db, moved.takes)
  if moved.earns > 0 and payroll.is_closed(db, sheet.date) { carried.push(sheet.number) }
  Outcome {
    pieces: pieces(db, timeline.found_by(sheet)),
    effect: moved,
    rivals: rivals(db, timeline, waiting, sheet),
    carried,
  }
}

// The sheets among these on which a change of credit is carried forward.
pub fn in_closed_periods(db: State, moved: [Stake]) -> List<Int> {
  last = payroll.last_day_closed(db) else return []
  moved.map(it => it.sheet).filter(number => ledger.sheet(db, number).date <= last)
}

pub fn effect(db: State, timeline: Timeline, sheet: Event) -> Effect {
  claim result.earns == meters_earned(timeline.events, sheet)

  Effect { earns: timeline.earned_by(sheet), takes: stakes(db, timeline, sheet) }
}

// The accepted sheets whose credit depends on an event, which may or may not be on the timeline. A
// sheet can only take from them, and a blockage can only add. A meter that the event changes only
// matters to the next record on it, which leaves it the same either way.
pub fn stakes(db: State, timeline: Timeline, event: Event) -> List<Stake> {
  var at_stake = timeline.changed_by(event), found = List<Stake>()
  for later in timeline.events {
    if not affects(event, later) { continue }
    if later.kind is :sheet and stake(db, later, at_stake) is some(it) { found.push(it) }
    at_stake = outside(at_stake, later.stretch)
  }

  found
}

// A waiting sheet would take a meter that this one earns, unless a blockage comes between them.
fn rivals(db: State, timeline: Timeline, waiting: [Event], sheet: Event) -> List<Stake> {
  blockages = timeline.events.filter(event => event.kind is :blockage)
  ahead = Timeline((blockages + waiting).filter(other => affects(other, sheet)))
  var at_stake = timeline.changed_by(sheet), found = List<Stake>()
  for earlier in reverse ahead.events {
    match earlier.kind {
      :blockage => at_stake = outside(at_stake, earlier.stretch)
      :sheet => if stake(db, earlier, at_stake) is some(it) { found.push(it) }
    }
  }

  found.reversed()
}

// The blockage isn't on the timeline yet.
pub fn still_clear(timeline: Timeline, blockage: Event) -> StillClear {
  spec events = timeline.events + [blockage]
  claim result.meters == range_list(blockage.stretch.from, blockage.stretch.to)
    .count(meter => is_clear_now(events, meter))

  recorded = timeline.plus([blockage])
  last_day = recorded.events.last()?.date else blockage.date
  found = recorded.survey(blockage.stretch, last_day)
  prove every event in recorded.events { event.date <= last_day }
  prove every meter: Int {
    is_clear(recorded.events, last_day, meter) == is_clear_now(events, meter)
  }

  StillClear {
    meters: blockage.stretch.length() - found.blocked_meters(),
    sheets: sheets_clearing(recorded, blockage.stretch),
  }
}

// The sheets that claim a meter of the stretch which hasn't been blocked since. A repeated claim is
// among them, since it would keep the meter clear by itself.
fn sheets_clearing(timeline: Timeline, stretch: Stretch) -> List<Int> {
  var unblocked: List<Stretch> = [stretch], found = List<Int>()
  for event in reverse timeline.events {
    match event.kind {
      :blockage => unblocked = outside(unblocked, event.stretch)
      :sheet => if unblocked.any(part => part.overlaps(event.stretch)) { found.push(event.number) }
    }
  }

  found.sorted()
}

// Only what's ahead of a record, on some of the same road, can change what it finds.
fn affects(ahead: Event, behind: Event) -> Bool {
  ahead.is_before(behind) and ahead.stretch.overlaps(behind.stretch)
}

// How much of the road that's at stake a sheet claims, if it claims any.
fn stake(db: State, sheet: Event, at_stake: [Stretch]) -> Stake? {
  Stretch { from, to } = sheet.stretch
  meters = at_stake.sum(part => max(0, min(part.to, to) - max(part.from, from)))
  if meters == 0 { return none }
  Stake { sheet: sheet.number, crew: clearing(db, sheet.number).crew, meters }
}

// What's left of the parts once `cut` is taken out of them.
fn outside(parts: [Stretch], cut: Stretch) -> List<Stretch> {
  var left = List<Stretch>()
  for part in parts {
    if part.from < cut.from {
      left.push(Stretch { from: part.from, to: min(part.to, cut.from) })
    }

    if cut.to < part.to {
      left.push(Stretch { from: max(part.from, cut.to), to: part.to })
    }
  }

  left
}

pub fn pieces(db: State, strip: Strip) -> List<Piece> {
  claim result.size == strip.runs.size
  claim every i, run in strip.runs {
    result[i].stretch == run.stretch
      and (result[i].finding is :cleared(_)) == (run.cover is :cleared(_))
  }

  claim every meter in strip.from..strip.to {
    any piece in result { piece.stretch.has(meter) }
  }

  strip.runs.map(run => Piece { stretch: run.stretch, finding: finding(db, run.cover) })
}

fn finding(db: State, cover: Cover) -> Finding {
  match cover {
    :winter => :winter
    :cleared(number) => :cleared(clearing(db, number))
    :buried(number) => {
      blockage = db.blockages.get(number) else panic("blockages are never deleted")
      :buried(Burial { blockage: number, cause: blockage.cause, date: blockage.date })
    }
  }
}

fn clearing(db: State, number: Int) -> Clearing {
  sheet = ledger.sheet(db, number)
  Clearing { sheet: number, crew: crews.crew(db, sheet.crew), date: sheet.date }
}
