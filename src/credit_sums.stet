// Proves that the totals add up. Nothing calls this. Each public claim is about the replies of
// `credit.totals` itself.
import time
import server/backend { User }
import ./credit { CrewCredit }
import ./ledger
import ./replay { Event }
import ./state { State }
import ./tally_rules { Column, meters_in, figure, has_own_figures, is_in_period, sheets_of }
import ./validity { is_valid }

// No credit is lost between the crews, or given to two of them.
pub proof fn crews_add_up(
  user: User,
  db: State,
  from: time.Date?,
  through: time.Date?,
  column: Column,
) {
  require is_valid(db)
  claim if credit.totals(user, db, from, through) returns shown {
    shown.crews.sum(line => figure(line.tally, column)) == figure(shown.all, column)
  }

  if credit.totals(user, db, from, through) returns shown {
    (events, waiting) = (ledger.timeline(db).events, ledger.waiting(db))
    chosen = events.filter(event => is_in_period(event, from, through))
    prove shown.crews.size == db.crews.entries().size
    prove every i, line in shown.crews { line.crew.number == db.crews.entries()[i].0 }
    prove shown.crews.all_distinct(line => line.crew.number)
    prove every sheet in chosen {
      any line in shown.crews { db.sheets.row(sheet.number)?.crew == line.crew.number }
    }

    shares_add_up(
      db,
      shown.crews,
      chosen,
      line => figure(line.tally, column),
      sheet => meters_in(column, events, waiting, sheet),
    )
  }
}

proof fn shares_add_up(
  db: State,
  lines: [CrewCredit],
  sheets: [Event],
  share: fn(CrewCredit) -> Int,
  amount: fn(Event) -> Int,
) {
  require lines.all_distinct(line => line.crew.number)
  require every sheet in sheets {
    any line in lines { db.sheets.row(sheet.number)?.crew == line.crew.number }
  }

  require every line in lines {
    share(line) == sheets_of(db, line.crew.number, sheets).sum(amount)
  }

  claim lines.sum(share) == sheets.sum(amount)

  prove every sheet in sheets {
    amount(sheet) == lines.sum(line => if db.sheets.row(sheet.number)?.crew == line.crew.number {
      amount(sheet)
    } else {
      0
    })
  } by {
    has_one_line(lines, db.sheets.row(sheet.number)?.crew, amount(sheet))
  }

  sum_by_rows_or_columns(
    lines,
    sheets,
    (line, sheet) => if db.sheets.row(sheet.number)?.crew == line.crew.number {
      amount(sheet)
    } else {
      0
    },
    share,
    amount,
  )
}

proof fn has_one_line(lines: [CrewCredit], crew: Int?, amount: Int) {
  require lines.all_distinct(line => line.crew.number)
  claim lines.sum(line => if crew == line.crew.number { amount } else { 0 })
    == if any line in lines { crew == line.crew.number } { amount } else { 0 }

  if lines.size > 0 { has_one_line(lines[..lines.size - 1], crew, amount) }
}

// Cut a period in two after the day `last`, and the parts add up to the whole, for all crews and
// for each. With neither end given, the whole is the season.
pub proof fn periods_add_up(
  user: User,
  db: State,
  from: time.Date?,
  last: time.Date,
  next: time.Date,
  through: time.Date?,
  column: Column,
) {
  require next.day_number() == last.day_number() + 1
  require (from else last) <= last and next <= (through else next)
  claim if credit.totals(user, db, from, through) returns whole
      and credit.totals(user, db, from, last) returns early
      and credit.totals(user, db, next, through) returns late {
    figure(whole.all, column) == figure(early.all, column) + figure(late.all, column)
      and every i, line in whole.crews {
        figure(line.tally, column)
          == figure(early.crews[i].tally, column) + figure(late.crews[i].tally, column)
      }
  }

  if credit.totals(user, db, from, through) returns whole
      and credit.totals(user, db, from, last) returns early
      and credit.totals(user, db, next, through) returns late {
    (events, waiting) = (ledger.timeline(db).events, ledger.waiting(db))
    prove every event in events { (event.date <= last) != (next <= event.date) } by {
      time.epoch_day_is_monotonic(last, event.date)
      time.epoch_day_is_monotonic(event.date, next)
    }

    all = events.filter(event => is_in_period(event, from, through))
    before = events.filter(event => is_in_period(event, from, last))
    after = events.filter(event => is_in_period(event, next, through))
    parts_add_up(
      events,
      event => is_in_period(event, from, through),
      event => is_in_period(event, from, last),
      event => is_in_period(event, next, through),
    )
    permutation_sum(all, before + after, sheet => meters_in(column, events, waiting, sheet))
    prove every i, line in whole.crews {
      figure(line.tally, column)
        == figure(early.crews[i].tally, column) + figure(late.crews[i].tally, column)
    } by {
      crew = line.crew.number
      prove crew == db.crews.entries()[i].0
      prove early.crews[i].crew.number == crew and late.crews[i].crew.number == crew
      prove has_own_figures(early.crews[i], db, events, waiting, before)
        and has_own_figures(late.crews[i], db, events, waiting, after)
      own_parts_add_up(
        db,
        crew,
        all,
        before,
        after,
        sheet => meters_in(column, events, waiting, sheet),
      )
    }
  }
}

proof fn parts_add_up(
  events: [Event],
  whole: fn(Event) -> Bool,
  one: fn(Event) -> Bool,
  other: fn(Event) -> Bool,
) {
  require every event in events { Int(whole(event)) == Int(one(event)) + Int(other(event)) }
  claim is_permutation(events.filter(whole), events.filter(one) + events.filter(other))
}

proof fn own_parts_add_up(
  db: State,
  crew: Int,
  all: [Event],
  one: [Event],
  other: [Event],
  amount: fn(Event) -> Int,
) {
  require is_permutation(all, one + other)
  claim sheets_of(db, crew, all).sum(amount)
    == sheets_of(db, crew, one).sum(amount) + sheets_of(db, crew, other).sum(amount)
}
