// The shape of the pass, in a box that's 100 wide and 100 high, with y running down.
import ../../share/geography { Pass, Place }
import ../../share/stretch { Stretch }
import ./road_bar { percent_at }

// The road stays between these, which leaves room for labels above and for ground below.
const summit_y = 30.0
const valley_y = 84.0

// How many straight lines the whole road is drawn with.
const segments = 120

// A label needs this much of the width to itself.
const label_room = 11.0

pub type Terrain { pub readonly road: Stretch, places: List<Place>, lowest: Int, highest: Int }

pub fn Terrain.new(pass: Pass) -> Terrain {
  places = pass.places()
  altitudes = places.map(place => Int(place.altitude))
  Terrain {
    road: pass.road(),
    places,
    lowest: altitudes.min() else 0,
    highest: altitudes.max() else 0,
  }
}

pub fn Terrain.x(self, meter: Int) -> F64 { percent_at(@road, meter).round_to(2) }

pub fn Terrain.y(self, meter: Int) -> F64 {
  climbed = (@altitude_at(meter) - F64(@lowest)) / F64(max(1, @highest - @lowest))
  (valley_y - climbed * (valley_y - summit_y)).round_to(2)
}

// Only the places have a known height. Between them the road is drawn as a gentle curve.
fn Terrain.altitude_at(self, meter: Int) -> F64 {
  next = @places.find_where(place => place.marker.units > meter) else @places.size - 1
  (from, to) = (@places[next - 1], @places[next])
  along = F64(meter - from.marker.units) / F64(to.marker.units - from.marker.units)
  eased = (along + along * along * (3.0 - 2.0 * along)) / 2.0
  F64(from.altitude) + eased * F64(to.altitude - from.altitude)
}

// The points of a line that follows the road along a stretch.
pub fn Terrain.line(self, stretch: Stretch) -> Text {
  grid = List.filled_by(segments, i => @road.from + @road.length() * i / segments)
  var meters = (grid + @places.map(place => place.marker.units)).filter(it => stretch.has(it))
  meters.extend([stretch.from, stretch.to])
  meters.sorted().map(meter => "{@x(meter)},{@y(meter)}").join(" ")
}

// The points of the ground under a stretch.
pub fn Terrain.ground(self, stretch: Stretch) -> Text {
  "{@x(stretch.from)},100 {@line(stretch)} {@x(stretch.to)},100"
}

pub fn Terrain.is_summit(self, place: Place) -> Bool { place == @places.max_by(it => it.altitude) }

// The landmarks whose names fit without touching. Where two are close, the higher one is named.
pub fn Terrain.labeled(self) -> List<Place> {
  var chosen = List<Place>()
  for place in @places[1..@places.size - 1].sorted_by(it => -it.altitude) {
    x = @x(place.marker.units)
    if chosen.all(other => (@x(other.marker.units) - x).abs() >= label_room) { chosen.push(place) }
  }

  chosen
}
