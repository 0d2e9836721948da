// The pass, as the engineer describes it. A form shows the message that follows each `where`.
import json { Json }
import time
import ./stretch { Marker, Stretch }

pub type Name = Text
  where not it.is_blank() and it.char_count() <= 40, "Enter a name of up to 40 characters."

pub type Altitude = Int where 0 <= it <= 8_849, "Enter a height from 0 to 8,849 meters."

pub data Place { name: Name, marker: Marker, altitude: Altitude }
pub data Landmark { key id: Int, place: Place }

// None of these countries changes its clocks, so an offset is all that a date needs.
pub table Zone | label: Str         | minutes_ahead: Int {
  india        | "India (UTC+5:30)" | 330
  nepal        | "Nepal (UTC+5:45)" | 345
  bhutan       | "Bhutan (UTC+6)"   | 360
  pakistan     | "Pakistan (UTC+5)" | 300
  china        | "China (UTC+8)"    | 480
}

// All of the road from `start` to `end` is under the winter's snow as `first_day` begins.
pub data Pass {
  name: Name,
  first_day: time.Date,
  zone: Zone = :india,
  start: Place,
  end: Place,
  landmarks: List<Landmark> = [],
} where start.marker < end.marker, "The far end needs a higher marker than the near end."

// Everyone on the job may see all of it, and an engineer may set all of it.
pub Pass is Json

pub fn Pass.road(self) -> Stretch { Stretch { from: @start.marker.units, to: @end.marker.units } }

// The date at the pass, which needn't be the server's or the reader's.
pub fn Pass.date_at(self, now: Moment) -> time.Date { time.date(now + 1m * @zone.minutes_ahead) }

// Both ends and the landmarks, in the order of their markers.
pub fn Pass.places(self) -> List<Place> {
  var places = @landmarks.map(landmark => copy landmark.place)
  places.extend([@start, @end])
  places.sort_by(place => place.marker)
  places
}

pub fn Pass.fits(self, date: time.Date, stretch: Stretch) -> Bool {
  @first_day <= date and @road().contains(stretch)
}
