import ./fixtures { february }
import ./strip { Run }

const road = Stretch { from: 0, to: 100 }

fn sheet(number: Int, day: Int, from: Int, to: Int) -> Event {
  Event { kind: :sheet, number, date: february(day), stretch: Stretch { from, to } }
}

fn blockage(number: Int, day: Int, from: Int, to: Int) -> Event {
  Event { ..sheet(number, day, from, to), kind: :blockage }
}

// What each sheet earns, in the order that they're listed.
fn earnings(events: [Event]) -> List<Int> {
  timeline = Timeline(events)
  events.filter(it => it.kind is :sheet).map(it => timeline.earned_by(it))
}

test "a repeated claim earns only what's new, and stretches that meet share nothing" {
  expect earnings([sheet(1, 1, 0, 30), sheet(2, 2, 20, 50), sheet(3, 3, 50, 55)]) == [30, 20, 5]
}

test "road that's buried again is earned again, once, however many times it snowed" {
  events = [
    sheet(1, 1, 0, 30), blockage(1, 2, 10, 20), blockage(2, 3, 15, 25), sheet(2, 4, 0, 30),
    sheet(3, 5, 0, 30),
  ]
  expect earnings(events) == [30, 15, 0]
}

test "a blockage comes before the clearing on its date, whatever their numbers" {
  expect earnings([sheet(1, 1, 0, 30), sheet(2, 2, 0, 30), blockage(9, 2, 0, 10)]) == [30, 10]
  expect earnings([sheet(1, 2, 0, 30), sheet(2, 3, 0, 30), blockage(9, 2, 0, 10)]) == [30, 0]
}

test "on one date the sheet handed in first wins, but an earlier date beats it" {
  expect earnings([sheet(2, 5, 0, 30), sheet(1, 5, 20, 40)]) == [20, 20]
  expect earnings([sheet(2, 4, 0, 30), sheet(1, 5, 20, 40)]) == [30, 10]
}

test "the road is clear from each end as far as the first blocked meter" {
  timeline = Timeline([
    sheet(1, 1, 0, 30),
    sheet(2, 1, 90, 100),
    sheet(3, 2, 31, 90),
    sheet(4, 3, 30, 31),
    blockage(1, 4, 5, 6),
  ])

  reaches = [1, 2, 3, 4].map(day => {
    strip = timeline.survey(road, february(day))
    (strip.clear_from_start(), strip.clear_from_end())
  })

  expect reaches == [(30, 10), (30, 69), (100, 100), (5, 94)]
  expect Timeline([]).survey(road, february(1)).runs == [Run { stretch: road, cover: :winter }]
}

// ## A plain model, which walks the road a meter at a time

type SmallDay = Int where 1 <= it <= 4
type SmallMeter = Int where 0 <= it <= 11

data Drawn { is_sheet: Bool, day: SmallDay, one_end: SmallMeter, other_end: SmallMeter }

fn covers(strip: Strip) -> List<Cover> {
  strip.runs.flat_map(run => List.filled(run.stretch.length(), run.cover))
}

test "the replay agrees with the model on every meter" (drawn: List<Drawn>) {
  var events = List<Event>()
  for number, it in drawn {
    (from, to) = (min(it.one_end, it.other_end), max(it.one_end, it.other_end) + 1)
    events.push(Event {
      ..sheet(number, it.day, from, to),
      kind: if it.is_sheet { :sheet } else { :blockage },
    })
  }

  timeline = Timeline(events.reversed())
  var meters = List.filled(12, Cover.winter)
  for day in 1..=4 {
    for event in events.filter(it => it.date.day == day and it.kind is :blockage) {
      for at in event.stretch.from..event.stretch.to {
        if meters[at] is :cleared(_) { meters[at] = :buried(event.number) }
      }
    }

    for event in events.filter(it => it.date.day == day and it.kind is :sheet) {
      expect covers(timeline.found_by(event)) == meters[event.stretch.from..event.stretch.to]
      for at in event.stretch.from..event.stretch.to {
        if meters[at] is :winter | :buried(_) { meters[at] = :cleared(event.number) }
      }
    }

    expect covers(timeline.survey(Stretch { from: 0, to: 12 }, february(day))) == meters
  }
}
