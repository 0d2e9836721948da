// The road that would still be reported clear if a blockage were recorded, for its form to warn of.
import ../share/stretch { Stretch, outside }
import ./credit_rules { is_clear, is_clear_now }
import ./replay { Event, Timeline }

// How much of a blockage's stretch is reported clear in spite of it, and the sheets that say so.
pub data StillClear { meters: Int, sheets: List<Int> }

// The blockage isn't on the timeline yet.
pub fn still_clear(timeline: Timeline, blockage: Event) -> StillClear {
  spec events = timeline.events + [blockage]
  claim result.meters == range_list(blockage.stretch.from, blockage.stretch.to)
    .count(meter => is_clear_now(events, meter))

  recorded = timeline.plus([blockage])
  last_day = recorded.events.last()?.date else blockage.date
  found = recorded.survey(blockage.stretch, last_day)
  prove every event in recorded.events { event.date <= last_day }
  prove every meter: Int {
    is_clear(recorded.events, last_day, meter) == is_clear_now(events, meter)
  }

  StillClear {
    meters: blockage.stretch.length() - found.blocked_meters(),
    sheets: sheets_clearing(recorded, blockage.stretch),
  }
}

// The sheets that claim a meter of the stretch which hasn't been blocked since. A repeated claim is
// among them, since it would keep the meter clear by itself.
fn sheets_clearing(timeline: Timeline, stretch: Stretch) -> List<Int> {
  var unblocked: List<Stretch> = [stretch], found = List<Int>()
  for event in reverse timeline.events {
    match event.kind {
      :blockage => unblocked = outside(unblocked, event.stretch)
      :sheet => if unblocked.any(part => part.overlaps(event.stretch)) { found.push(event.number) }
    }
  }

  found.sorted()
}
