// The brief's rules, said of one meter at a time. None of this runs: replay.stet is proved to agree
// with it. It shares no logic with the replay, and doesn't depend on the order of `events`.
import time
import ./replay { Event }

pub spec fn is_on(event: Event, meter: Int) -> Bool {
  event.stretch.from <= meter and meter < event.stretch.to
}

// Whether a blockage fell on the meter after the day `since`, and no later than the day `until`.
pub spec fn was_buried(events: [Event], meter: Int, since: time.Date, until: time.Date) -> Bool {
  any event in events {
    event.kind is :blockage and is_on(event, meter) and since < event.date and event.date <= until
  }
}

// A sheet is ahead of another if its date is earlier, or it was handed in first for the same date.
pub spec fn is_ahead(one: Event, other: Event) -> Bool {
  one.date < other.date or (one.date == other.date and one.number < other.number)
}

// A sheet earns a meter if that has been buried since every sheet ahead of it that claims it.
pub spec fn earns(events: [Event], sheet: Event, meter: Int) -> Bool {
  every other in events {
    if other.kind is :sheet and is_on(other, meter) and is_ahead(other, sheet) {
      was_buried(events, meter, other.date, sheet.date)
    }
  }
}

pub spec fn meters_earned(events: [Event], sheet: Event) -> Int {
  range_list(sheet.stretch.from, sheet.stretch.to).count(meter => earns(events, sheet, meter))
}

// A meter is still under the winter's snow for a sheet if no sheet ahead of it claims that meter.
pub spec fn is_first(events: [Event], sheet: Event, meter: Int) -> Bool {
  every other in events {
    not (other.kind is :sheet and is_on(other, meter) and is_ahead(other, sheet))
  }
}

// A meter is clear as a day ends if a sheet has claimed it, and it hasn't been buried since.
pub spec fn is_clear(events: [Event], date: time.Date, meter: Int) -> Bool {
  any sheet in events {
    sheet.kind is :sheet
      and is_on(sheet, meter)
      and sheet.date <= date
      and not was_buried(events, meter, sheet.date, date)
  }
}

// A meter is clear as the road stands if a sheet has claimed it, and no blockage is dated later.
pub spec fn is_clear_now(events: [Event], meter: Int) -> Bool {
  any sheet in events {
    sheet.kind is :sheet and is_on(sheet, meter) and every other in events {
      if other.kind is :blockage and is_on(other, meter) { other.date <= sheet.date }
    }
  }
}

// Two sheets are never both credited for a meter unless it was blocked between their dates. So on
// one date, at most one of them is.
pub proof fn never_credited_twice(events: [Event], one: Event, other: Event, meter: Int) {
  require one.number != other.number and one.date <= other.date
  require every sheet in [one, other] {
    events.has(sheet)
      and sheet.kind is :sheet
      and is_on(sheet, meter)
      and earns(events, sheet, meter)
  }

  claim one.date != other.date
  claim any event in events {
    event.kind is :blockage and is_on(event, meter) and one.date < event.date <= other.date
  }
}

// Nobody is told that a meter is clear when it has been blocked since anyone last claimed it.
pub proof fn never_clear_while_buried(
  events: [Event],
  blockage: Event,
  date: time.Date,
  meter: Int,
) {
  require events.has(blockage) and blockage.kind is :blockage and is_on(blockage, meter)
  require blockage.date <= date and is_clear(events, date, meter)
  claim any sheet in events {
    sheet.kind is :sheet and is_on(sheet, meter) and blockage.date <= sheet.date <= date
  }
}
