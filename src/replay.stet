// Replays sheets and blockages in order, to find what lay on the road at any point in the season.
// Nothing that this works out is saved, so a late sheet or blockage just takes its place in line.
import time
import ../share/stretch { Stretch }
import ./credit_rules { earns, is_clear, is_first, is_on }
import ./strip { Cover, Strip, counts_buried, counts_meters }

pub type Kind = blockage | sheet

// A blockage or a sheet. Sheets are numbered as they're handed in.
pub data Event { kind: Kind, number: Int, date: time.Date, stretch: Stretch }

// On one date, blockages come first, and then the sheets as they were handed in.
fn Event.turn(self) -> (time.Date, Bool, Int) { (@date, @kind is :sheet, @number) }

pub fn Event.is_before(self, other: Event) -> Bool { @turn() < other.turn() }

// A sheet only changes blocked road, and a blockage only changes clear road. So a meter remembers
// the sheet that earned it, or the blockage that closed it.
fn Event.leaves(self, cover: Cover) -> Cover {
  match (@kind, cover.is_blocked()) {
    (:sheet, true) => :cleared(@number)
    (:blockage, false) => :buried(@number)
    else => cover
  }
}

spec fn is_in_order(events: [Event]) -> Bool {
  every later in 0..events.size {
    every earlier in 0..later { events[earlier].turn() <= events[later].turn() }
  }
}

pub type Timeline { pub readonly events: List<Event> }
  claim is_in_order(@events)

pub fn Timeline.new(events: [Event]) -> Timeline {
  claim is_permutation(result.events, events)

  Timeline { events: events.sorted_by(event => event.turn()) }
}

pub fn Timeline.plus(self, more: [Event]) -> Timeline { Timeline(@events + more) }

// What a sheet's crew found on its stretch. The sheet earns whatever was blocked. It needn't be on
// the timeline, so this also tells what a waiting sheet would earn.
pub fn Timeline.found_by(self, sheet: Event) -> Strip {
  require sheet.kind is :sheet
  claim result.from == sheet.stretch.from and result.to == sheet.stretch.to
  claim every run in result.runs {
    every meter in run.stretch.from..run.stretch.to {
      run.cover.is_blocked() == earns(@events, sheet, meter)
    }
  }

  claim result.blocked_meters()
    == range_list(sheet.stretch.from, sheet.stretch.to).count(meter => earns(@events, sheet, meter))
  claim result.buried_meters() == range_list(sheet.stretch.from, sheet.stretch.to).count(meter => {
    earns(@events, sheet, meter) and not is_first(@events, sheet, meter)
  })

  earlier = @events.filter(event => event.is_before(sheet))
  found = replay(sheet.stretch, earlier)
  prove every meter: Int { ends_blocked(earlier, meter) == earns(@events, sheet, meter) }
  prove every meter: Int {
    is_unclaimed(earlier, meter) == is_first(@events, sheet, meter)
  }

  proof counts_meters(found, meter => earns(@events, sheet, meter))
  proof counts_buried(
    found,
    meter => earns(@events, sheet, meter) and not is_first(@events, sheet, meter),
  )
  found
}

pub fn Timeline.earned_by(self, sheet: Event) -> Int { @found_by(sheet).blocked_meters() }

// The road that a sheet clears, or that a blockage closes, and that wasn't so already.
pub fn Timeline.changed_by(self, event: Event) -> List<Stretch> {
  found = replay(event.stretch, @events.filter(other => other.is_before(event)))
  found.runs.filter(run => event.leaves(run.cover) != run.cover).map(run => run.stretch)
}

// What lay on a stretch as a day ended.
pub fn Timeline.survey(self, stretch: Stretch, date: time.Date) -> Strip {
  claim result.from == stretch.from and result.to == stretch.to
  claim every run in result.runs {
    every meter in run.stretch.from..run.stretch.to {
      run.cover.is_blocked() != is_clear(@events, date, meter)
    }
  }

  claim result.blocked_meters()
    == range_list(stretch.from, stretch.to).count(meter => not is_clear(@events, date, meter))

  // From each end, every meter that's reported clear is clear, and the next one isn't.
  spec up_to = stretch.from + result.clear_from_start()
  spec down_to = stretch.to - result.clear_from_end()
  claim stretch.from <= up_to <= stretch.to and stretch.from <= down_to <= stretch.to
  claim every meter in stretch.from..up_to { is_clear(@events, date, meter) }
  claim every meter in down_to..stretch.to { is_clear(@events, date, meter) }
  claim up_to == stretch.to or not is_clear(@events, date, up_to)
  claim down_to == stretch.from or not is_clear(@events, date, down_to - 1)

  so_far = @events.filter(event => event.date <= date)
  prove every meter: Int {
    ends_blocked(so_far, meter) != is_clear(@events, date, meter)
  }

  found = replay(stretch, so_far)
  proof counts_meters(found, meter => not is_clear(@events, date, meter))
  found
}

// Whether every sheet that claims the meter is followed by a blockage on it.
pub spec fn ends_blocked(events: [Event], meter: Int) -> Bool {
  every sheet in events {
    if sheet.kind is :sheet and is_on(sheet, meter) {
      any later in events {
        later.kind is :blockage and is_on(later, meter) and sheet.date < later.date
      }
    }
  }
}

pub spec fn is_unclaimed(events: [Event], meter: Int) -> Bool {
  every event in events { not (event.kind is :sheet and is_on(event, meter)) }
}

spec fn shows(strip: Strip, events: [Event]) -> Bool {
  every run in strip.runs {
    every meter in run.stretch.from..run.stretch.to {
      run.cover.is_blocked() == ends_blocked(events, meter)
        and (run.cover is :winter) == is_unclaimed(events, meter)
    }
  }
}

fn replay(stretch: Stretch, events: [Event]) -> Strip {
  proved require is_in_order(events)
  claim result.from == stretch.from and result.to == stretch.to and shows(result, events)

  var strip = Strip.starting_at(stretch.from)
  strip.extend(stretch.to, :winter)
  for done, event in events {
    invariant strip.from == stretch.from and strip.to == stretch.to and shows(strip, events[..done])

    if event.stretch.overlaps(stretch) { strip = after(strip, event) }
  }

  strip
}

// Whether each meter of `next` is as the event leaves that meter of `strip`.
spec fn follows(next: Strip, strip: Strip, event: Event) -> Bool {
  every run in next.runs {
    every meter in run.stretch.from..run.stretch.to {
      any was in strip.runs {
        was.stretch.has(meter)
          and run.cover == if is_on(event, meter) { event.leaves(was.cover) } else { was.cover }
      }
    }
  }
}

fn after(strip: Strip, event: Event) -> Strip {
  claim result.from == strip.from and result.to == strip.to and follows(result, strip, event)

  var next = Strip.starting_at(strip.from)

  // Each run has a part before the event's stretch, one in it and one beyond. Any may be empty.
  for done, run in strip.runs {
    invariant next.from == strip.from and follows(next, strip, event)
    invariant next.to == if done == 0 { strip.from } else { strip.runs[done - 1].stretch.to }

    next.extend(min(run.stretch.to, event.stretch.from), run.cover)
    next.extend(min(run.stretch.to, event.stretch.to), event.leaves(run.cover))
    next.extend(run.stretch.to, run.cover)
  }

  next
}
