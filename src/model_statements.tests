// Works out each statement from the model in model.tests, and compares the server's with it.
import calls { Seen }
import random
import server/scenarios { TestClient }
import ../share/why { why_adjusted }
import ./closing
import ./fixtures { february }
import ./job { rows_of }
import ./main { play }
import ./model { Season, Sheet, Span, cells, days }
import ./model_credit { check_credit, check_road }
import ./model_runs { Author, Fate, Run, start_run }
import ./payroll { Figures }
import ./statements

with scenarios

data Paid { statement: Int, sheet: Sheet, is_work: Bool, meters: Int, why: Text = "" }

// `season` is as it was at the last closing.
data Closed {
  count: Int = 0,
  last_day: Int = 0,
  lines: List<Paid> = [],
  season: Season = Season {},
}

// The cells that a sheet counts for, if it's there and is accepted.
fn counted_in(season: Season, number: Int) -> Span? {
  sheet = try season.sheets.get(number - 1)
  if sheet.status is :accepted { sheet.counted() } else { none }
}

fn share_a_cell(one: Span?, other: Span) -> Bool {
  one is some(it) and max(it.first, other.first) <= min(it.last, other.last)
}

fn why_of(before: Season, season: Season, adjusted: Sheet) -> Text {
  var whys = List<Text>()
  own = adjusted.counted()
  for it in season.sheets {
    (then, now) = (counted_in(before, it.number), counted_in(season, it.number))
    is_ahead = (it.day, it.number) < (adjusted.day, adjusted.number)
    bears_on_it =
      it == adjusted or (is_ahead and (share_a_cell(then, own) or share_a_cell(now, own)))
    if then == now or not bears_on_it { continue }
    change: Text = match (then, now) {
      (some(was), some(span)) =>
        "accepted for km {span.markers(" to ")} instead of km {was.markers(" to ")}"
      (none, _) => "accepted"
      else => "no longer accepted"
    }

    whys.push("Sheet {it.number} {change}")
  }

  for it in season.blockages {
    (counted, counts) = (before.blockages.get(it.number - 1)?.is_struck == false, not it.is_struck)
    if counted != counts and it.day <= adjusted.day and share_a_cell(it.span, own) {
      whys.push("Slide {it.number} {if counts { "recorded" } else { "struck out" }}")
    }
  }

  whys.join("; ")
}

fn lines_due(closed: Closed, season: Season, through: Int) -> List<Paid> {
  var lines = List<Paid>()
  statement = closed.count + 1
  for sheet in season.sheets {
    credit = if sheet.status is :accepted { season.tally(sheet).credited } else { 0 }
    if sheet.status is :accepted and closed.last_day < sheet.day <= through {
      lines.push(Paid { statement, sheet, is_work: true, meters: credit })
    }

    paid = closed.lines.filter(it => it.sheet.number == sheet.number).sum(it => it.meters)
    if sheet.day <= closed.last_day and credit != paid {
      why = why_of(closed.season, season, sheet)
      lines.push(Paid { statement, sheet, is_work: false, meters: credit - paid, why })
    }
  }

  lines
}

fn check_figures(shown: Figures, due: [Paid]) {
  expect shown.lines.map(it => (it.sheet, it.kind is :work, it.meters))
    == due.map(it => (it.sheet.number, it.is_work, it.meters))
  for at, it in shown.lines {
    if it.kind is :work { continue }
    expect why_adjusted(shown.changes, it.sheet, it.date, it.stretch) == due[at].why
    expect due[at].why != ""  // Nobody's pay is changed with no reason given.
  }

  for (sums, own) in [
    (shown.crews[0].sums, due.filter(it => it.sheet.crew == 1)),
    (shown.crews[1].sums, due.filter(it => it.sheet.crew == 2)),
    (shown.all, due.filter(_ => true)),
  ] {
    (work, all) = (own.filter(it => it.is_work).sum(it => it.meters), own.sum(it => it.meters))
    expect (sums.work, sums.adjustments, sums.due) == (work, all - work, all)
  }
}

fn check_statements(reader: TestClient, closed: Closed, season: Season) {
  for number in 1..=closed.count {
    due = closed.lines.filter(it => it.statement == number)
    check_figures(reader.send(Server.statements.one(number)).figures, due)
    expect rows_of(reader.send(Server.statements.download(number))) == due.map(it => {
      (sheet, kind) = (it.sheet, if it.is_work { "Work" } else { "Adjustment" })
      (name, markers) = (sheet.crew_name(), sheet.counted().markers(","))
      "{number},{kind},{sheet.number},2027-02-0{sheet.day},{name},{markers},{it.meters},{it.why}"
    })
  }

  to_come = lines_due(closed, season, closed.last_day)
  shown = reader.send(Server.statements.to_come())
  expect (shown is none) == (closed.count == 0)
  if shown is some(figures) { check_figures(figures, to_come) }
  for sheet in season.sheets {
    expect reader.send(Server.statements.of_sheet(sheet.number))
        .map(it => (it.statement else closed.count + 1, it.kind is :work, it.meters, it.why))
      == (closed.lines + to_come)
        .filter(it => it.sheet.number == sheet.number)
        .map(it => (it.statement, it.is_work, it.meters, it.why))
  }
}

// Adds a record on any day, and then changes the standing of any record, however old.
fn stir(edit run: Run, edit rng: random.Rng) {
  author = [Author.engineer, :ann, :bo][rng.below(3)]
  (one_end, other_end, day) = (rng.below(cells), rng.below(cells), 1 + rng.below(days))
  if run.add(author, day, Span.between(one_end, other_end)) is some(added) and added is :sheet(_) {
    fates: List<Fate> = [:waiting, :accepted, :accepted, :in_part(one_end, rng.below(cells))]
    run.settle(added, fates[rng.below(fates.size)])
  }

  chosen = copy run.records[rng.below(run.records.size)]
  in_part = Fate.in_part(rng.below(cells), rng.below(cells))
  fates: List<Fate> = match chosen {
    :blockage(number) if run.season.blockages[number - 1].is_struck => return
    :blockage(_) => [:taken_back, :waiting]
    :sheet(number) => match run.season.sheets[number - 1].status {
      :accepted => [:returned, :waiting, in_part, in_part]
      :waiting | :returned => [:accepted, :accepted, in_part, :withdrawn, :corrected(day, one_end)]
      :withdrawn | :replaced => return
    }
  }

  run.settle(chosen, fates[rng.below(fates.size)])
}

test "every statement agrees with the model, whatever happens between closings" {
  set_time_limit(5m)
  var rng = random.new(each(1..=10))
  play(() => {
    var run = start_run(), closed = Closed {}
    (engineer, bo) = (copy run.job.engineer, copy run.job.bo)
    for count in 1..=5 {
      for _ in 0..6 { stir(edit run, edit rng) }
      check_statements(bo, closed, run.season)
      last_day = closed.last_day + 1 + rng.below(2)
      :ready(proposal) = engineer.send(Server.closing.preview(february(last_day), february(28)))
        else panic("that day can be closed")
      due = lines_due(closed, run.season, last_day)
      check_figures(proposal.statement.figures, due)
      expect proposal.waiting == run.season.in_line(:waiting).count(it => it.day <= last_day)
      expect engineer.send(Server.closing.close(Seen.of(proposal.shown))) == count
      closed = Closed { count, last_day, lines: closed.lines + due, season: run.season }
    }

    check_statements(bo, closed, run.season)
    check_credit(bo, run.season, none, none)
    check_road(bo, run.season, none)
    expect closed.lines.any(it => not it.is_work)
  })
}
