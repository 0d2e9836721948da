// Proves what a sheet that's accepted in part does, and doesn't do, by comparing the season with
// one in which that sheet has another standing. Nothing calls this. The screens' figures are proved
// to go by `earns`, `is_clear` and `is_clear_now`.
import time
import server/backend { User }
import ../share/stretch { Stretch }
import ./credit_rules { earns, is_clear, is_clear_now, is_on }
import ./ledger
import ./register
import ./replay { Event }
import ./state { Sheet, State }

spec fn differ_only_in(one: State, other: State, number: Int) -> Bool {
  one.sheets.differs_only_at(other.sheets, number) and identical(one.blockages, other.blockages)
}

// Outside the part, the road and every sheet's credit are as they'd be if it weren't accepted.
pub proof fn does_nothing_outside(
  db: State,
  without: State,
  number: Int,
  part: Stretch,
  meter: Int,
) {
  require differ_only_in(db, without, number)
  require db.sheets.row(number)?.part == part and without.sheets.row(number)?.status != :accepted
  require meter < part.from or part.to <= meter
  claim if ledger.timeline(db) returns real and ledger.timeline(without) returns other {
    (every event in real.events {
      not (event.kind is :sheet and event.number == number and is_on(event, meter))
    })
      and (every sheet: Event {
        earns(real.events, sheet, meter) == earns(other.events, sheet, meter)
      })
      and (every date: time.Date {
        is_clear(real.events, date, meter) == is_clear(other.events, date, meter)
      })
      and is_clear_now(real.events, meter) == is_clear_now(other.events, meter)
  }

  if ledger.timeline(db) returns real and ledger.timeline(without) returns other {
    only_the_meter_matters(real.events, other.events, meter)
  }
}

// Its page gives it just the meters of the part that it would earn if it were accepted whole.
pub proof fn earns_as_if_whole(
  user: User,
  db: State,
  whole: State,
  number: Int,
  sheet: Sheet,
  part: Stretch,
) {
  require differ_only_in(db, whole, number)
  require db.sheets.row(number) == sheet and sheet.part == part
  require whole.sheets.row(number) == Sheet { ..sheet, part: none }

  spec all_of_it = Event { kind: :sheet, number, date: sheet.date, stretch: sheet.stretch }
  claim if register.one(user, db, number) returns page and ledger.timeline(whole) returns other {
    page.outcome.effect.earns
      == range_list(part.from, part.to).count(meter => earns(other.events, all_of_it, meter))
  }

  if ledger.timeline(db) returns real and ledger.timeline(whole) returns other {
    its_part = Event { ..all_of_it, stretch: part }
    prove every meter: Int {
      earns(real.events, its_part, meter) == earns(other.events, all_of_it, meter)
    } by {
      own_markers_are_ignored(real.events, other.events, its_part, all_of_it, meter)
    }
  }
}

proof fn only_the_meter_matters(one: [Event], other: [Event], meter: Int) {
  require every event in one { other.has(event) or not is_on(event, meter) }
  require every event in other { one.has(event) or not is_on(event, meter) }
  claim every sheet: Event { earns(one, sheet, meter) == earns(other, sheet, meter) }
  claim every date: time.Date { is_clear(one, date, meter) == is_clear(other, date, meter) }
  claim is_clear_now(one, meter) == is_clear_now(other, meter)
}

proof fn own_markers_are_ignored(
  one: [Event],
  other: [Event],
  its_part: Event,
  all_of_it: Event,
  meter: Int,
) {
  require all_of_it == Event { ..its_part, stretch: all_of_it.stretch } and its_part.kind is :sheet
  require every event in one { other.has(event) or event == its_part }
  require every event in other { one.has(event) or event == all_of_it }
  claim earns(one, its_part, meter) == earns(other, all_of_it, meter)
}
