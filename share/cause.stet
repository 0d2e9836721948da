// What blocked the road.
pub table Cause | label: Str {
  snowfall      | "Snowfall"
  slide         | "Slide"
}
