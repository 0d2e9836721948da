// What the tests share. A scene starts on 2027-03-01, at 14:30 in India.
import time
import ../share/geography { Landmark, Pass, Place }
import ../share/stretch { Marker }

pub fn february(day: Int) -> time.Date { time.Date.of(2027, 2, day) else panic("no such day") }

pub fn march(day: Int) -> time.Date { time.Date.of(2027, 3, day) else panic("no such day") }

// The road doesn't start at km 0, so that a marker can't be mistaken for a distance.
pub fn test_pass() -> Pass {
  Pass {
    name: "Test La",
    first_day: february(1),
    start: Place { name: "Southgate", marker: 10, altitude: 2_500 },
    end: Place { name: "Northgate", marker: 30, altitude: 3_100 },
    landmarks: [Landmark { id: 1, place: Place { name: "Top", marker: 22, altitude: 4_000 } }],
  }
}

// A road from km 0, on which work began on March 1.
pub fn march_pass(far_end: Marker) -> Pass {
  var pass = Pass { ..test_pass(), first_day: march(1), landmarks: [] }
  pass.start.marker = 0
  pass.end.marker = far_end
  pass
}
