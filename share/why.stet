// Why a sheet's credit was adjusted. One record can be behind thousands of adjustments, so a
// statement holds each just once, and a line's are picked out when it's shown.
import time
import ./cause { Cause }
import ./stretch { Stretch }

// A record that counts now and didn't at the last closing, or the reverse. A sheet has no cause.
// A sheet may also have counted then for another stretch, which is `was`.
pub data Change {
  cause: Cause?,
  number: Int,
  date: time.Date,
  stretch: Stretch,
  counts: Bool,
  was: Stretch? = none,
}

// Whether it's this sheet itself, or shares a meter with it and is replayed before it.
pub fn Change.explains(self, sheet: Int, date: time.Date, stretch: Stretch) -> Bool {
  shares_a_meter = @stretch.overlaps(stretch) or (@was is some(was) and was.overlaps(stretch))
  shares_a_meter and (@date, @cause is none, @number) <= (date, true, sheet)
}

fn Change.label(self) -> Text {
  if @was is some(was) {
    return "Sheet {@number} accepted for {@stretch.label()} instead of {was.label()}"
  }

  match (@cause, @counts) {
    (none, true) => "Sheet {@number} accepted"
    (none, false) => "Sheet {@number} no longer accepted"
    (some(cause), true) => "{cause.label} {@number} recorded"
    (some(cause), false) => "{cause.label} {@number} struck out"
  }
}

pub fn why_adjusted(changes: [Change], sheet: Int, date: time.Date, stretch: Stretch) -> Text {
  changes.filter(it => it.explains(sheet, date, stretch)).map(it => it.label()).join("; ")
}
