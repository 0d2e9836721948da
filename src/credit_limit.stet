// Proves that the crews are never credited with more road than was blocked. Nothing calls this.
// The limits come from the road and the blockages alone, so they'd catch a mistake in `earns` too.
import time
import server/backend { User }
import ../share/stretch { Stretch }
import ./credit
import ./credit_rules { earns, is_first, is_on }
import ./ledger
import ./replay { Event, Timeline, ends_blocked, is_unclaimed }
import ./state { State }
import ./tally_rules { Column, belongs, meters_in, figure, is_in_period }
import ./validity { is_valid }

pub proof fn credit_is_limited(user: User, db: State, from: time.Date?, through: time.Date?) {
  require is_valid(db)
  claim if credit.totals(user, db, from, through) returns shown and db.pass is some(pass) {
    shown.all.credited == shown.all.winter + shown.all.buried
      and shown.all.winter <= pass.end.marker.units - pass.start.marker.units
      and shown.all.buried <= ledger.timeline(db).events.sum(event => blocked_by(event))
  }

  if credit.totals(user, db, from, through) returns shown and db.pass is some(pass) {
    (timeline, waiting, road) = (ledger.timeline(db), ledger.waiting(db), pass.road())
    events = timeline.events
    chosen = events.filter(event => is_in_period(event, from, through))
    prove figure(shown.all, :credited)
      == chosen.sum(sheet => meters_in(:credited, events, waiting, sheet))
    prove figure(shown.all, :winter)
      == chosen.sum(sheet => meters_in(:winter, events, waiting, sheet))
    prove figure(shown.all, :buried)
      == chosen.sum(sheet => meters_in(:buried, events, waiting, sheet))
    credit_is_split(events, waiting, chosen)
    prove every event in events {
      if event.kind is :sheet { road.contains(event.stretch) }
    }

    season_is_limited(timeline, waiting, road)
    period_is_less(:winter, events, waiting, from, through)
    period_is_less(:buried, events, waiting, from, through)
  }
}

spec fn blocked_by(event: Event) -> Int {
  if event.kind is :blockage { event.stretch.to - event.stretch.from } else { 0 }
}

spec fn credited_to(column: Column, events: [Event], waiting: [Event], event: Event) -> Int {
  if event.kind is :sheet { meters_in(column, events, waiting, event) } else { 0 }
}

// Whether the event is a sheet that has this meter in the column.
spec fn is_credited(
  column: Column,
  events: [Event],
  waiting: [Event],
  event: Event,
  meter: Int,
) -> Bool {
  event.kind is :sheet and is_on(event, meter) and belongs(column, events, waiting, event, meter)
}

spec fn blocks(event: Event, meter: Int) -> Bool { event.kind is :blockage and is_on(event, meter) }

proof fn credit_is_split(events: [Event], waiting: [Event], sheets: [Event]) {
  claim sheets.sum(sheet => meters_in(:credited, events, waiting, sheet))
    == sheets.sum(sheet => meters_in(:winter, events, waiting, sheet))
      + sheets.sum(sheet => meters_in(:buried, events, waiting, sheet))

  prove every sheet in sheets {
    meters_in(:credited, events, waiting, sheet)
      == meters_in(:winter, events, waiting, sheet) + meters_in(:buried, events, waiting, sheet)
  }
}

proof fn period_is_less(
  column: Column,
  events: [Event],
  waiting: [Event],
  from: time.Date?,
  through: time.Date?,
) {
  claim events
      .filter(event => is_in_period(event, from, through))
      .sum(sheet => meters_in(column, events, waiting, sheet))
    <= events.sum(event => credited_to(column, events, waiting, event))
}

// This adds up the limit on each meter, along the road.
proof fn season_is_limited(timeline: Timeline, waiting: [Event], road: Stretch) {
  spec events = timeline.events

  require timeline.events.all_distinct(event => (event.kind, event.number))
  require every event in timeline.events {
    if event.kind is :sheet { road.contains(event.stretch) }
  }

  claim events.sum(event => credited_to(:winter, events, waiting, event)) <= road.to - road.from
  claim events.sum(event => credited_to(:buried, events, waiting, event))
    <= events.sum(event => blocked_by(event))

  meters = range_list(road.from, road.to)
  prove every meter in meters {
    events.count(event => is_credited(:winter, events, waiting, event, meter)) <= 1
      and events.count(event => is_credited(:buried, events, waiting, event, meter))
        <= events.count(event => blocks(event, meter))
  } by {
    meter_is_limited(timeline, waiting, meter, events.size)
  }

  by_meter(:winter, events, waiting, road)
  by_meter(:buried, events, waiting, road)
  blocked_by_meter(events, road)
  sum_bounds(
    meters,
    meter => events.count(event => is_credited(:winter, events, waiting, event, meter)),
    0,
    1,
  )
  sum_le(
    meters,
    meter => events.count(event => is_credited(:buried, events, waiting, event, meter)),
    meter => events.count(event => blocks(event, meter)),
  )
}

proof fn by_meter(column: Column, events: [Event], waiting: [Event], road: Stretch) {
  require every event in events {
    if event.kind is :sheet { road.contains(event.stretch) }
  }

  claim events.sum(event => credited_to(column, events, waiting, event))
    == range_list(road.from, road.to)
      .sum(meter => events.count(event => is_credited(column, events, waiting, event, meter)))

  meters = range_list(road.from, road.to)
  prove every event in events {
    credited_to(column, events, waiting, event)
      == meters.count(meter => is_credited(column, events, waiting, event, meter))
  } by {
    if event.kind is :sheet {
      range_list_join(road.from, event.stretch.from, road.to)
      range_list_join(event.stretch.from, event.stretch.to, road.to)
    }
  }

  counts_swap(events, meters, (event, meter) => is_credited(column, events, waiting, event, meter))
}

proof fn blocked_by_meter(events: [Event], road: Stretch) {
  claim range_list(road.from, road.to).sum(meter => events.count(event => blocks(event, meter)))
    <= events.sum(event => blocked_by(event))

  meters = range_list(road.from, road.to)
  prove every event in events {
    meters.count(meter => blocks(event, meter)) <= blocked_by(event)
  } by {
    counts_part(event, road.from, road.to)
  }

  counts_swap(events, meters, (event, meter) => blocks(event, meter))
}

proof fn counts_part(event: Event, from: Int, to: Int) {
  require from <= to
  decreases to - from
  claim range_list(from, to).count(meter => blocks(event, meter))
    <= max(0, min(blocked_by(event), to - event.stretch.from))

  if from < to { counts_part(event, from, to - 1) }
}

proof fn counts_swap(events: [Event], meters: [Int], test: fn(Event, Int) -> Bool) {
  claim events.sum(event => meters.count(meter => test(event, meter)))
    == meters.sum(meter => events.count(event => test(event, meter)))

  sum_by_rows_or_columns(
    events,
    meters,
    (event, meter) => Int(test(event, meter)),
    event => meters.count(meter => test(event, meter)),
    meter => events.count(event => test(event, meter)),
  )
}

// After the first `done` events, the winter's snow on a meter has been credited once or is still
// there. So has each blockage's, at most.
proof fn meter_is_limited(timeline: Timeline, waiting: [Event], meter: Int, done: Int) {
  require timeline.events.all_distinct(event => (event.kind, event.number))
  require 0 <= done <= timeline.events.size

  spec events = timeline.events
  spec so_far = events[..done]
  claim so_far.count(event => is_credited(:winter, events, waiting, event, meter))
      + Int(is_unclaimed(so_far, meter))
    <= 1
  claim so_far.count(event => is_credited(:buried, events, waiting, event, meter))
      + Int(ends_blocked(so_far, meter) and not is_unclaimed(so_far, meter))
    <= so_far.count(event => blocks(event, meter))

  if done > 0 {
    meter_is_limited(timeline, waiting, meter, done - 1)
    takes_turn(timeline, meter, done - 1)
  }
}

// What the event at `at` finds on the meter, and what it leaves there.
proof fn takes_turn(timeline: Timeline, meter: Int, at: Int) {
  require timeline.events.all_distinct(event => (event.kind, event.number))
  require 0 <= at < timeline.events.size

  spec events = timeline.events
  spec event = events[at]
  spec before = events[..at]
  spec after = events[..at + 1]
  claim if event.kind is :sheet {
    is_first(events, event, meter) == is_unclaimed(before, meter)
  }

  claim if event.kind is :sheet and earns(events, event, meter) { ends_blocked(before, meter) }
  claim if event.kind is :sheet and is_on(event, meter) { not ends_blocked(after, meter) }
  claim if not is_on(event, meter) { ends_blocked(after, meter) == ends_blocked(before, meter) }
  claim is_unclaimed(after, meter)
    == (is_unclaimed(before, meter) and not (event.kind is :sheet and is_on(event, meter)))
}
