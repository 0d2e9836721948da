// Compares the credit, the road and the previews with the model in model.tests.
import random
import server/scenarios { TestClient }
import ../share/stretch { Stretch }
import ./credit { Tally }
import ./diary
import ./fixtures { february }
import ./job { Job, rows_of }
import ./main { play }
import ./model { Cell, Day, Season, Sheet, Span, cells, days, length, marks, whole_road }
import ./model_runs { Author, Fate, Record, Run, start_run }
import ./outcome { Outcome, Piece, Stake }
import ./pass
import ./preview
import ./register
import ./review
import ./strip { Cover }

with scenarios

fn columns(it: Tally) -> List<Int> {
  [it.credited, it.winter, it.buried, it.repeated, it.could_move]
}

fn added_up(season: Season, sheets: [Sheet]) -> List<Int> {
  List.filled_by(5, column => sheets.sum(sheet => columns(season.tally(sheet))[column]))
}

pub fn check_credit(reader: TestClient, season: Season, from: Day?, through: Day?) {
  chosen = season.in_line(:accepted).filter(it => (from else 1) <= it.day <= (through else days))
  (first, last) = (from.map(day => february(day)), through.map(day => february(day)))
  totals = reader.send(Server.credit.totals(first, last))
  expect columns(totals.all) == added_up(season, chosen)
  expect totals.crews.map(it => it.crew.name) == ["Yak", "Ibex"]
  for line in totals.crews {
    own = chosen.filter(it => it.crew == line.crew.number)
    expect (line.sheets, columns(line.tally)) == (own.size, added_up(season, own))
  }

  download = reader.send(Server.credit.statement(first, last))
  expect download.replace("\"", "")
    .lines()[0]
    .ends_with(
      "Sheet,Date,Crew,From (km),To (km),Credited (m),Winter snow (m),Buried again (m),Repeated (m),Could still move (m)"
    )
  expect rows_of(download) == chosen.map(it => {
    figures = columns(season.tally(it)).map(meters => "{meters}").join(",")
    "{it.number},2027-02-0{it.day},{it.crew_name()},{it.counted().markers(",")},{figures}"
  })
}

fn cells_in(stretch: Stretch) -> List<Int> {
  whole_road.each_cell().filter(cell => stretch.from <= marks[cell] < stretch.to)
}

// What the pieces say is on each of their cells, with the record that they give as the reason.
fn covers(pieces: [Piece]) -> List<Cover> {
  pieces.flat_map(piece => cells_in(piece.stretch).map(_ => match piece.finding {
    :winter => Cover.winter
    :cleared(by) => Cover.cleared(by.sheet)
    :buried(by) => Cover.buried(by.blockage)
  }))
}

pub fn check_road(reader: TestClient, season: Season, on: Day?) {
  expected = season.after_work(on else days)
  blocked = whole_road.each_cell().filter(cell => expected[cell] is not :cleared(_))
  shown = reader.send(Server.pass.standing(on.map(day => february(day)))) else panic("no pass")
  expect covers(shown.pieces) == expected and shown.blocked == blocked.sum(length)
  expect shown.clear_from_start == marks[blocked.first() else cells] - marks[0]
  expect shown.clear_from_end == marks[cells] - marks[(blocked.last() else -1) + 1]
}

fn check_chart(reader: TestClient, season: Season) {
  chart = reader.send(Server.diary.days(february(days)))
  expect chart.map(it => it.date.day) == [4, 3, 2, 1]
  all = whole_road.each_cell()
  for shown in chart {
    (dawn, dusk) = (season.before_work(shown.date.day), season.after_work(shown.date.day))
    expect shown.winter.flat_map(cells_in) == all.filter(cell => dusk[cell] is :winter)
    expect shown.buried.flat_map(cells_in) == all.filter(cell => dusk[cell] is :buried(_))
    expect shown.earned.flat_map(cells_in) == all.filter(cell => dawn[cell] != dusk[cell])
  }
}

// `shown` has to list just those of the sheets that have some meters at stake.
fn check_stakes(shown: [Stake], sheets: [Sheet], at_stake: fn(Sheet) -> Int) {
  expect shown.map(it => (it.sheet, it.crew.number, it.meters))
    == sheets.map(it => (it.number, it.crew, at_stake(it))).filter(it => it.2 != 0)
}

pub fn check_outcome(shown: Outcome, season: Season, sheet: Sheet) {
  Span { first, last } = sheet.counted()
  expect covers(shown.pieces) == season.found_by(sheet)[first..last + 1]
  expect shown.effect.earns == season.tally(sheet).credited
  check_stakes(shown.effect.takes, season.in_line(:accepted), other => season.loss(other, sheet))
  check_stakes(shown.rivals, season.in_line(:waiting), rival => season.loss(sheet, rival))
}

fn check_sheets(job: Job, season: Season) {
  expect job.bo.send(Server.register.list()).map(it => (it.sheet.status, it.earned, it.repeated))
    == season.sheets.map(it => {
      figures = if it.status is :accepted { some(season.tally(it)) } else { none }
      (it.status, figures?.credited, figures?.repeated)
    })

  for sheet in season.sheets {
    page = job.bo.send(Server.register.one(sheet.number))
    check_outcome(page.outcome, season, sheet)
    expect page.sheet.stretch == sheet.handed_in.stretch()
    expect page.sheet.part == sheet.part?.stretch()
  }

  expect job.engineer.send(Server.review.queue()).pages.map(it => it.sheet.number)
    == season.in_line(:waiting).map(it => it.number)
}

// Previews a new sheet and a new blockage on the whole road, and striking out each blockage.
fn check_previews(job: Job, season: Season, day: Day) {
  shown = job.ann.send(Server.preview.sheet(february(day), whole_road.stretch(), none))
    else panic("that's on the road")
  check_outcome(shown.outcome, season, season.next_sheet(1, day, whole_road))

  new = season.next_blockage(day, whole_road)
  for blockage in season.blockages + [new] {
    number = if blockage == new { none } else { some(blockage.number) }
    call = Server.preview.blockage(february(blockage.day), blockage.span.stretch(), number)
    stakes = job.engineer.send(call).stakes
    check_stakes(stakes, season.in_line(:accepted), sheet => season.gain(sheet, blockage))
  }
}

// A sheet is named if it would leave some of the stretch clear even as the only sheet.
fn check_still_clear(engineer: TestClient, season: Season, day: Day) {
  for first in 0..cells {
    for last in first..cells {
      span = Span { first, last }
      recorded = season.with_blockage(season.next_blockage(day, span))
      shown = engineer.send(Server.preview.still_clear(february(day), span.stretch()))
      expect shown.meters == recorded.clear_meters(span)
      named = season.sheets.filter(it => Season { ..recorded, sheets: [it] }.clear_meters(span) > 0)
      expect shown.sheets == named.map(it => it.number)
    }
  }
}

data Drawn { author: Author, day: Day, one_end: Cell, other_end: Cell, fate: Fate }

// Adds every record, and then decides on them from the last to the first.
fn enter(drawn: [Drawn]) -> Run {
  var run = start_run(), fates = List<(Record, Fate)>()
  for it in drawn {
    added = run.add(it.author, it.day, Span.between(it.one_end, it.other_end)) else continue
    fates.push((added, it.fate))
  }

  for (added, fate) in fates.reversed() { run.settle(added, fate) }
  run
}

fn check_season(drawn: [Drawn], one_day: Day, other_day: Day) {
  play(() => {
    Run { job, season, .. } = enter(drawn)
    for from in [none, some(one_day)] {
      for through in [none, some(other_day)] { check_credit(job.ann, season, from, through) }
      check_road(job.ann, season, from)
    }

    check_chart(job.ann, season)
    check_sheets(job, season)
    check_previews(job, season, other_day)
    check_still_clear(job.engineer, season, one_day)
  })
}

test "every figure agrees with the model" (drawn: [Drawn; 16], one_day: Day, other_day: Day) {
  set_time_limit(5m)
  check_season(drawn, one_day, other_day)
}

// Generated values lean toward the first case, so they seldom have waiting sheets ahead of accepted
// ones. These are drawn evenly.
test "every figure agrees with the model when many sheets are waiting" {
  set_time_limit(5m)
  var rng = random.new(each(1..=12))
  var drawn = List<Drawn>()
  for _ in 0..20 {
    (day, cell) = (1 + rng.below(days), rng.below(cells))
    fates: List<Fate> = [
      :accepted, :accepted_after_return, :corrected(day, cell), :waiting, :waiting, :waiting,
      :returned, :taken_back, :withdrawn, :in_part(cell, rng.below(cells)), :in_part(cell, cell),
    ]
    drawn.push(Drawn {
      author: Author.all[rng.below(3)],
      day: 1 + rng.below(days),
      one_end: rng.below(cells),
      other_end: rng.below(cells),
      fate: fates[rng.below(fates.size)],
    })
  }

  check_season(drawn, 2, 3)
}
