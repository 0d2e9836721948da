// What someone types for a sheet, a blockage, or the part of a sheet that they accept.
import calls
import time
import ./geography { Pass }
import ./stretch { Marker, Stretch }

pub type Note = Text where it.char_count() <= 500, "Keep it to 500 characters."

pub type Reason = Text
  where not it.is_blank() and it.char_count() <= 500, "Give a reason, in up to 500 characters."

pub data Entry { date: time.Date, from: Marker, to: Marker, note: Note = "" }

// A new sheet, with the crew that its form named. The fields aren't nested in an Entry, since a
// device keeps an unsent sheet by their names.
pub data SheetEntry { crew: Int?, date: time.Date, from: Marker, to: Marker, note: Note = "" }

pub fn SheetEntry.entry(self) -> Entry { Entry { date: @date, from: @from, to: @to, note: @note } }

pub data Part { from: Marker, to: Marker, reason: Reason }

// Returns the entry's stretch, or refuses it with a message at the field that's wrong.
pub fn Entry.checked(self, pass: Pass, last_day: time.Date) -> Stretch {
  claim succeeds
    == (pass.first_day <= @date <= last_day
      and @from != @to
      and pass.start.marker <= min(@from, @to)
      and max(@from, @to) <= pass.end.marker)
  claim if succeeds {
    result.from == min(@from, @to).units and result.to == max(@from, @to).units
  }

  if @date > last_day {
    fail calls.invalid("The date can't be after {last_day}.", field: "date")
  }

  if @date < pass.first_day {
    fail calls.invalid("Work on the pass began on {pass.first_day}.", field: "date")
  }

  check_on_road(pass, @from, "from")
  check_on_road(pass, @to, "to")
  Stretch.between(@from, @to) else fail calls.invalid("The two markers are the same.", field: "to")
}

fn check_on_road(pass: Pass, marker: Marker, field: Str) {
  if pass.start.marker <= marker <= pass.end.marker { return }
  fail calls.invalid("The road runs from {pass.road().label()}.", field: field)
}

// Returns the part of a sheet that's between two markers, or refuses it.
pub fn checked_part(whole: Stretch, from: Marker, to: Marker) -> Stretch {
  spec low = min(from.units, to.units)
  spec high = max(from.units, to.units)
  claim succeeds == (whole.from <= low and high <= whole.to and 0 < high - low < whole.length())
  claim if succeeds { result.from == low and result.to == high }

  part = Stretch.between(from, to) else fail calls.invalid("The two markers are the same.")
  if part == whole { fail calls.invalid("That's the whole sheet, so use Accept.") }
  if not whole.contains(part) {
    fail calls.invalid("The part has to be within {whole.label()}.")
  }

  part
}
