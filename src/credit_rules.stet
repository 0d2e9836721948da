// The brief's rules, said of one meter at a time. None of this runs: replay.stet is proved to agree
// with it. It shares no logic with the replay, and doesn't depend on the order of `events`.
import time
import ./replay { Event }

pub spec fn is_on(event: Event, meter: Int) -> Bool {
  event.stretch.from <= meter and meter < event.stretch.to
}

// Whether a blockage fell on the meter after the day `since`, and no later than the day `until`.
pub spec fn was_buried(events: [Event], meter: Int, since: time.Date, until: time.Date) -> Bool {
  any event in events {
    event.kind is :blockage and is_on(event, meter) and since < event.date and event.date <= until
  }
}

// A sheet is ahead of another if its date is earlier, or it was handed in first for the same date.
pub spec fn is_ahead(one: Event, other: Event) -> Bool {
  one.date < other.date or (one.date == other.date and one.number < other.number)
}

// A sheet earns a meter if that has been buried since every sheet ahead of it that claims it.
pub spec fn earns(events: [Event], sheet: Event, meter: Int) -> Bool {
  every other in events {
    if other.kind is :sheet and is_on(other, meter) and is_ahead(other, sheet) {
      was_buried(events, meter, other.date, sheet.date)
    }
  }
}

// A meter is clear as a day ends if a sheet has claimed it, and it hasn't been buried since.
pub spec fn is_clear(events: [Event], date: time.Date, meter: Int) -> Bool {
  any sheet in events {
    sheet.kind is :sheet
      and is_on(sheet, meter)
      and sheet.date <= date
      and not was_buried(events, meter, sheet.date, date)
  }
}

// No meter is credited twice for one blockage.
pub proof fn never_credited_twice(events: [Event], first: Event, second: Event, meter: Int) {
  require events.has(first) and first.kind is :sheet and is_on(first, meter)
  require is_ahead(first, second) and earns(events, second, meter)
  claim any event in events {
    event.kind is :blockage and is_on(event, meter) and first.date < event.date <= second.date
  }
}
