import time

// When a blockage fell on its day. The app can't know, so it takes the engineer's word.
pub table Timing | label: Str {
  before         | "Before that day's work"
  after          | "After that day's work"
}

// A blockage comes before the clearing on its date, so one that fell after the work belongs to the
// next. It's none if the calendar has no next day.
pub fn Timing.date_to_save(self, fell_on: time.Date) -> time.Date? {
  if self is :after { fell_on.plus_days(1) } else { fell_on }
}
