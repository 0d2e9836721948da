// Positions on the road. People read and type kilometers, and the app counts whole meters.

// The number on a distance marker, in kilometers.
pub type Marker = Decimal(3) where 0 <= it <= 9_999, "Enter a marker from km 0 to km 9,999."

// A marker, in meters.
pub type Meter = Int where 0 <= it <= 9_999_000

pub fn marker_at(meter: Meter) -> Marker { Marker.units(meter) }

// The meters from `from` up to but not including `to`, so stretches that meet share none.
pub data Stretch { from: Meter, to: Meter } where from < to

// Crews work from both ends, so the markers may come in either order. It's none if they're equal.
pub fn Stretch.between(a: Marker, b: Marker) -> Stretch? {
  if a == b { return none }
  Stretch { from: min(a.units, b.units), to: max(a.units, b.units) }
}

pub fn Stretch.length(self) -> Int { @to - @from }

pub fn Stretch.has(self, meter: Int) -> Bool { @from <= meter < @to }

pub fn Stretch.overlaps(self, other: Stretch) -> Bool { @from < other.to and other.from < @to }

pub fn Stretch.contains(self, other: Stretch) -> Bool { @from <= other.from and other.to <= @to }

pub fn Stretch.has_part(self, part: Stretch) -> Bool { @contains(part) and part != self }

pub fn Stretch.meters_shared(self, other: Stretch) -> Int {
  max(0, min(@to, other.to) - max(@from, other.from))
}

// What's left of the stretches once `cut` is taken out of them.
pub fn outside(stretches: [Stretch], cut: Stretch) -> List<Stretch> {
  var left = List<Stretch>()
  for it in stretches {
    if it.from < cut.from {
      left.push(Stretch { from: it.from, to: min(it.to, cut.from) })
    }

    if cut.to < it.to { left.push(Stretch { from: max(it.from, cut.to), to: it.to }) }
  }

  left
}

pub fn Stretch.label(self) -> Text { "km {kilometers(@from)} to {kilometers(@to)}" }

// Writes meters as kilometers, exactly, with no zeros at the end.
pub fn kilometers(meters: Int) -> Text {
  (whole, rest) = (meters / 1_000, meters % 1_000)
  if rest == 0 { return "{whole}" }
  if rest % 100 == 0 { return "{whole}.{rest / 100}" }
  if rest % 10 == 0 { return "{whole}.{(rest / 10).zero_pad(2)}" }
  "{whole}.{rest.zero_pad(3)}"
}

expect [0, 12_000, 12_500, 12_050, 12_005].map(kilometers) == ["0", "12", "12.5", "12.05", "12.005"]
expect Stretch.between(3.25, 2) == Stretch { from: 2_000, to: 3_250 }
expect Stretch.between(2, 2) is none
expect Stretch { from: 2, to: 5 }.meters_shared(Stretch { from: 4, to: 9 }) == 1

expect outside([Stretch { from: 2, to: 9 }], Stretch { from: 4, to: 5 })
  == [Stretch { from: 2, to: 4 }, Stretch { from: 5, to: 9 }]
