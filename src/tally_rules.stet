// What each figure on the Credit screen has to be, as a count of meters. None of this runs:
// credit.stet is proved to agree with it. `events` are the records that count, and `waiting` are
// the sheets that haven't been decided on.
import time
import ./credit { CrewCredit, Tally }
import ./credit_rules { earns, is_first }
import ./replay { Event }
import ./state { State }

pub type Column = credited | winter | buried | repeated | could_move

pub spec fn figure(tally: Tally, column: Column) -> Int {
  match column {
    :credited => tally.credited
    :winter => tally.winter
    :buried => tally.buried
    :repeated => tally.repeated
    :could_move => tally.could_move
  }
}

// Whether one meter of a sheet belongs in the column.
pub spec fn belongs(
  column: Column,
  events: [Event],
  waiting: [Event],
  sheet: Event,
  meter: Int,
) -> Bool {
  match column {
    :credited => earns(events, sheet, meter)
    :winter => is_first(events, sheet, meter)
    :buried => earns(events, sheet, meter) and not is_first(events, sheet, meter)
    :repeated => not earns(events, sheet, meter)
    :could_move => earns(events, sheet, meter) and not earns(events + waiting, sheet, meter)
  }
}

pub spec fn meters_in(column: Column, events: [Event], waiting: [Event], sheet: Event) -> Int {
  range_list(sheet.stretch.from, sheet.stretch.to)
    .count(meter => belongs(column, events, waiting, sheet, meter))
}

// A period includes both of its days, and either may be left open.
pub spec fn is_in_period(event: Event, from: time.Date?, through: time.Date?) -> Bool {
  event.kind is :sheet
    and (if from is some(first) { first <= event.date } else { true })
    and (if through is some(last) { event.date <= last } else { true })
}

// Whether each figure is the sum of these sheets' meters in its column.
pub spec fn adds_up(tally: Tally, events: [Event], waiting: [Event], sheets: [Event]) -> Bool {
  every column: Column {
    figure(tally, column) == sheets.sum(sheet => meters_in(column, events, waiting, sheet))
  }
}

pub spec fn sheets_of(db: State, crew: Int, sheets: [Event]) -> [Event] {
  sheets.filter(sheet => db.sheets.row(sheet.number)?.crew == crew)
}

// Whether a crew's line adds up just those of the sheets that are its own.
pub spec fn has_own_figures(
  line: CrewCredit,
  db: State,
  events: [Event],
  waiting: [Event],
  sheets: [Event],
) -> Bool {
  own = sheets_of(db, line.crew.number, sheets)
  line.sheets == own.size and adds_up(line.tally, events, waiting, own)
}

// So the code needs just three counts for a sheet: what it earns, how much of that had been buried,
// and what it would earn on `with_waiting`.
pub proof fn columns_follow(
  events: [Event],
  waiting: [Event],
  with_waiting: [Event],
  sheet: Event,
) {
  require every other in waiting { other.kind is :sheet }
  require is_permutation(with_waiting, events + waiting)

  spec meters = range_list(sheet.stretch.from, sheet.stretch.to)
  spec earned = meters.count(meter => earns(events, sheet, meter))
  spec buried =
    meters.count(meter => earns(events, sheet, meter) and not is_first(events, sheet, meter))
  claim meters_in(:credited, events, waiting, sheet) == earned
  claim meters_in(:buried, events, waiting, sheet) == buried
  claim meters_in(:winter, events, waiting, sheet) == earned - buried
  claim meters_in(:repeated, events, waiting, sheet)
    == sheet.stretch.to - sheet.stretch.from - earned
  claim meters_in(:could_move, events, waiting, sheet)
    == earned - meters.count(meter => earns(with_waiting, sheet, meter))

  prove every meter: Int {
    earns(with_waiting, sheet, meter) == earns(events + waiting, sheet, meter)
  }

  prove every meter: Int {
    if earns(events + waiting, sheet, meter) { earns(events, sheet, meter) }
  }

  splits(
    meters,
    meter => earns(events, sheet, meter),
    meter => belongs(:winter, events, waiting, sheet, meter),
    meter => earns(events, sheet, meter) and not is_first(events, sheet, meter),
  )
  splits(
    meters,
    meter => earns(events, sheet, meter),
    meter => belongs(:could_move, events, waiting, sheet, meter),
    meter => earns(with_waiting, sheet, meter),
  )
}

proof fn splits(
  meters: [Int],
  whole: fn(Int) -> Bool,
  one: fn(Int) -> Bool,
  other: fn(Int) -> Bool,
) {
  require every meter in meters { Int(whole(meter)) == Int(one(meter)) + Int(other(meter)) }
  claim meters.count(whole) == meters.count(one) + meters.count(other)
}
