// Replays sheets and blockages in order, to find what lay on the road at any point in the season.
// Nothing that this works out is saved, so a late sheet or blockage just takes its place in line.
import time
import ../share/stretch { Stretch }
import ./strip { Cover, Strip }

pub type Kind = blockage | sheet

// A blockage or a sheet. Sheets are numbered as they're handed in.
pub data Event { kind: Kind, number: Int, date: time.Date, stretch: Stretch }

// On one date, blockages come first, and then the sheets as they were handed in.
fn Event.turn(self) -> (time.Date, Bool, Int) { (@date, @kind is :sheet, @number) }

// A sheet only changes blocked road, and a blockage only changes clear road. So a meter remembers
// the sheet that earned it, or the blockage that closed it.
fn Event.leaves(self, cover: Cover) -> Cover {
  match (@kind, cover.is_blocked()) {
    (:sheet, true) => :cleared(@number)
    (:blockage, false) => :buried(@number)
    else => cover
  }
}

pub type Timeline { pub readonly events: List<Event> }

pub fn Timeline.new(events: [Event]) -> Timeline {
  Timeline { events: events.sorted_by(event => event.turn()) }
}

// What a sheet's crew found on its stretch. The sheet earns whatever was blocked. It needn't be on
// the timeline, so this also tells what a waiting sheet would earn.
pub fn Timeline.found_by(self, sheet: Event) -> Strip {
  replay(sheet.stretch, @events.filter(event => event.turn() < sheet.turn()))
}

// What lay on a stretch as a day ended.
pub fn Timeline.survey(self, stretch: Stretch, date: time.Date) -> Strip {
  replay(stretch, @events.filter(event => event.date <= date))
}

fn replay(stretch: Stretch, events: [Event]) -> Strip {
  var strip = Strip.starting_at(stretch.from)
  strip.extend(stretch.to, :winter)
  for event in events {
    if event.stretch.overlaps(stretch) { strip = after(strip, event) }
  }

  strip
}

fn after(strip: Strip, event: Event) -> Strip {
  var next = Strip.starting_at(strip.from)

  // Each run has a part before the event's stretch, one in it and one beyond. Any may be empty.
  for run in strip.runs {
    next.extend(min(run.stretch.to, event.stretch.from), run.cover)
    next.extend(min(run.stretch.to, event.stretch.to), event.leaves(run.cover))
    next.extend(run.stretch.to, run.cover)
  }

  next
}
