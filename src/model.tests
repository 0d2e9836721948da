// A plain model of a season, which every figure that the server reports is compared with. It walks
// the road a cell at a time, and calls none of the server's code.
import calls { Seen }
import random
import server/scenarios { TestClient }
import ../share/entry { Entry }
import ../share/status { Status }
import ../share/stretch { Stretch, marker_at }
import ../share/why { why_adjusted }
import ./blockages
import ./closing
import ./credit { Tally }
import ./diary
import ./fixtures { february }
import ./job {
  Job, accept, accept_part, entry_on, handing_in, seen, send_back, start_job, strike_out,
}
import ./main { play }
import ./outcome { Piece, Stake }
import ./pass
import ./payroll { Figures }
import ./preview
import ./register
import ./review
import ./sheets
import ./statements
import ./strip { Cover }

with scenarios

// The cells lie between these markers. Their lengths all differ, and one is a single meter.
const marks = [10_000, 10_750, 12_340, 12_341, 19_900, 30_000]
const written = ["10", "10.75", "12.34", "12.341", "19.9", "30"]
const cells = 5
const days = 4

type Cell = Int where 0 <= it < cells
type Day = Int where 1 <= it <= days

// A blockage has no crew, and counts while its status is accepted. `last` is its last cell. A sheet
// that's accepted in part has just that part's cells, and `whole` has those that were handed in.
data Row {
  number: Int,
  crew: Int?,
  day: Day,
  first: Cell,
  last: Cell,
  status: Status,
  whole: (Cell, Cell)? = none,
}

fn Row.as_handed_in(self) -> Row {
  (first, last) = @whole else (@first, @last)
  Row { ..self, first, last, whole: none }
}

fn Row.stretch(self) -> Stretch { Stretch { from: marks[@first], to: marks[@last + 1] } }

fn length(cell: Int) -> Int { marks[cell + 1] - marks[cell] }

fn sheets_in(rows: [Row], status: Status) -> List<Row> {
  rows
    .filter(it => it.crew is not none and it.status == status)
    .sorted_by(it => (it.day, it.number))
}

// What lies on each cell on a day, before the sheets from this number on.
fn ground(rows: [Row], day: Int, number: Int = 1_000) -> List<Cover> {
  var covers = List.filled(cells, Cover.winter)
  counted = rows.filter(it => it.status is :accepted and it.day <= day)
  for row in counted.sorted_by(it => (it.day, it.crew is not none, it.number)) {
    if row.crew is not none and row.day == day and row.number >= number { break }
    for cell in row.first..=row.last {
      is_clear = covers[cell] is :cleared(_)
      if row.crew is none and is_clear { covers[cell] = :buried(row.number) }
      if row.crew is not none and not is_clear { covers[cell] = :cleared(row.number) }
    }
  }

  covers
}

fn tally(rows: [Row], sheet: Row) -> Tally {
  all_in =
    rows.map(it => Row { ..it, status: if it.status is :waiting { :accepted } else { it.status } })
  (found, then) = (ground(rows, sheet.day, sheet.number), ground(all_in, sheet.day, sheet.number))
  var sums = Tally {}
  for cell in sheet.first..=sheet.last {
    match found[cell] {
      :winter => sums.winter += length(cell)
      :buried(_) => sums.buried += length(cell)
      :cleared(_) => sums.repeated += length(cell)
    }

    if found[cell] is :cleared(_) { continue }
    sums.credited += length(cell)
    if then[cell] is :cleared(_) { sums.could_move += length(cell) }
  }

  sums
}

fn columns(it: Tally) -> List<Int> {
  [it.credited, it.winter, it.buried, it.repeated, it.could_move]
}

fn added_up(rows: [Row], sheets: [Row]) -> List<Int> {
  List.filled_by(5, column => sheets.sum(sheet => columns(tally(rows, sheet))[column]))
}

// What a sheet loses if `row` counts, compared with if it doesn't.
fn loss(rows: [Row], row: Row, sheet: Row) -> Int {
  without = rows.filter(it => it != row)
  tally(without, sheet).credited
    - tally(without + [Row { ..row, status: :accepted }], sheet).credited
}

// Each accepted sheet whose credit depends on `row`, with its crew and the meters at stake.
fn stakes(rows: [Row], row: Row) -> List<(Int, Int?, Int)> {
  sheets_in(rows, :accepted)
    .map(sheet => (sheet.number, sheet.crew, loss(rows, row, sheet).abs()))
    .filter(it => it.2 != 0)
}

// ## Entering a drawn season

type Author = ann | bo | engineer

// What becomes of a sheet. A blockage that's taken back or withdrawn is struck out.
type Fate =
  | accepted
  | accepted_after_return
  | in_part(one_end: Cell, other_end: Cell)
  | corrected(day: Day, cell: Cell)
  | waiting
  | returned
  | taken_back
  | withdrawn

data Drawn { author: Author, day: Day, one_end: Cell, other_end: Cell, fate: Fate }

fn entry_of(row: Row) -> Entry {
  (low, high) = (marker_at(row.stretch().from), marker_at(row.stretch().to))
  if row.crew == 2 {
    entry_on(february(row.day), high, low)
  } else {
    entry_on(february(row.day), low, high)
  }
}

fn is_double(rows: [Row], row: Row) -> Bool {
  rows.any(it => {
    it.status is :waiting | :accepted
      and Row { ..it.as_handed_in(), number: row.number, status: :waiting } == row
  })
}

// Hands everything in, and then decides on it from the last to the first.
fn enter(job: Job, drawn: [Drawn]) -> List<Row> {
  var rows = List<Row>(), fates = List<Fate>()
  for it in drawn {
    crew = if it.author is :engineer { none } else { some(Int(it.author) + 1) }
    row = Row {
      number: rows.count(other => (other.crew is none) == (crew is none)) + 1,
      crew,
      day: it.day,
      first: min(it.one_end, it.other_end),
      last: max(it.one_end, it.other_end),
      status: if crew is none { :accepted } else { :waiting },
    }

    if crew is none {
      expect record(job, row) == row.number
    } else if is_double(rows, row) {
      expect member(job, row).send(handing_in(member(job, row), entry_of(row))) fails e
        and e.kind is :invalid
      continue
    } else {
      expect member(job, row).send(handing_in(member(job, row), entry_of(row))) == row.number
    }

    rows.push(row)
    fates.push(it.fate)
  }

  for at, fate in reverse fates { settle(job, edit rows, at, fate) }
  rows
}

// Every other blockage is entered as having fallen after the work of the day before.
fn record(job: Job, row: Row) -> Int {
  entry = entry_of(row)
  if row.number % 2 == 1 {
    return job.engineer.send(Server.blockages.record(:slide, :before, entry))
  }

  evening = Entry { ..entry, date: entry.date.plus_days(-1) else never }
  job.engineer.send(Server.blockages.record(:slide, :after, evening))
}

fn member(job: Job, row: Row) -> TestClient {
  if row.crew == 1 { job.ann } else { job.bo }
}

fn settle(job: Job, edit rows: List<Row>, at: Int, fate: Fate) {
  row = copy rows[at]
  if row.crew is none {
    if fate is not :taken_back | :withdrawn { return }
    strike_out(job.engineer, row.number)
    rows[at].status = :withdrawn
    return
  }

  steps: List<Status> = match fate {
    :accepted => [:accepted]
    :accepted_after_return => [:returned, :accepted]
    :waiting => []
    :returned => [:returned]
    :taken_back => [:accepted, :returned]
    :withdrawn => [:withdrawn]
    :in_part(one_end, other_end) => return accept_cells(job, edit rows, at, one_end, other_end)
    :corrected(day, cell) => return correct(job, edit rows, at, day, cell)
  }

  for status in steps {
    match status {
      :accepted => accept(job.engineer, row.number)
      :returned => send_back(job.engineer, row.number)
      else => member(job, row).send(Server.sheets.withdraw(seen(job.ann, row.number)))
    }

    rows[at] = Row { ..row.as_handed_in(), status }
  }
}

// Accepts the sheet for the nearest of its own cells to these, after returning it if need be.
fn accept_cells(job: Job, edit rows: List<Row>, at: Int, one_end: Cell, other_end: Cell) {
  if rows[at].status is :accepted { settle(job, edit rows, at, :returned) }
  row = copy rows[at]
  first = min(one_end, other_end).clamp(row.first, row.last)
  last = max(one_end, other_end).clamp(row.first, row.last)
  if (first, last) == (row.first, row.last) { return settle(job, edit rows, at, :accepted) }

  part = Row { ..row, first, last, status: :accepted, whole: (row.first, row.last) }
  Entry { from, to, .. } = entry_of(part)
  :ready(shown) =
    job.engineer.send(Server.preview.part(row.number, from, to)) else panic("that's a part")
  check_outcome(shown.outcome, rows, part)
  accept_part(job.engineer, row.number, from, to)
  rows[at] = part
}

// The correction has a new date and far end. It's accepted, unless it's refused as a double.
fn correct(job: Job, edit rows: List<Row>, at: Int, day: Day, cell: Cell) {
  was = copy rows[at]
  number = rows.count(it => it.crew is not none) + 1
  row = Row {
    ..was,
    number,
    day,
    first: min(was.first, cell),
    last: max(was.first, cell),
    status: :waiting,
  }

  call = Server.sheets.correct(seen(job.ann, was.number), entry_of(row))
  if is_double(rows.filter(it => it != was), row) {
    expect member(job, row).send(call) fails e and e.kind is :invalid
    return
  }

  expect member(job, row).send(call) == number
  accept(job.engineer, number)
  rows[at].status = :replaced
  rows.push(Row { ..row, status: :accepted })
}

// ## Comparing

fn check_credit(reader: TestClient, rows: [Row], from: Day?, through: Day?) {
  chosen = sheets_in(rows, :accepted).filter(it => (from else 1) <= it.day <= (through else days))
  (first, last) = (from.map(day => february(day)), through.map(day => february(day)))
  totals = reader.send(Server.credit.totals(first, last))
  expect columns(totals.all) == added_up(rows, chosen)
  expect totals.crews.map(it => it.crew.name) == ["Yak", "Ibex"]
  for line in totals.crews {
    own = chosen.filter(it => it.crew == line.crew.number)
    expect (line.sheets, columns(line.tally)) == (own.size, added_up(rows, own))
  }

  lines = reader.send(Server.credit.statement(first, last)).replace("\"", "").lines()
  expect lines[0].ends_with(
    "Sheet,Date,Crew,From (km),To (km),Credited (m),Winter snow (m),Buried again (m),Repeated (m),Could still move (m)"
  )
  expect lines[1..].map(line => Text(line)) == chosen.map(it => {
    name = if it.crew == 1 { "Yak" } else { "Ibex" }
    figures = columns(tally(rows, it)).map(meters => "{meters}").join(",")
    "{it.number},2027-02-0{it.day},{name},{written[it.first]},{written[it.last + 1]},{figures}"
  })
}

fn cells_in(stretch: Stretch) -> List<Int> {
  List.filled_by(cells, cell => cell).filter(cell => stretch.from <= marks[cell] < stretch.to)
}

// What the pieces say is on each of their cells, with the record that they give as the reason.
fn covers(pieces: [Piece]) -> List<Cover> {
  pieces.flat_map(piece => cells_in(piece.stretch).map(_ => match piece.finding {
    :winter => Cover.winter
    :cleared(by) => Cover.cleared(by.sheet)
    :buried(by) => Cover.buried(by.blockage)
  }))
}

fn check_road(reader: TestClient, rows: [Row], on: Day?) {
  expected = ground(rows, on else days)
  blocked = List.filled_by(cells, cell => cell).filter(cell => expected[cell] is not :cleared(_))
  shown = reader.send(Server.pass.standing(on.map(day => february(day)))) else panic("no pass")
  expect covers(shown.pieces) == expected and shown.blocked == blocked.sum(length)
  expect shown.clear_from_start == marks[blocked.first() else cells] - marks[0]
  expect shown.clear_from_end == marks[cells] - marks[(blocked.last() else -1) + 1]
}

fn check_chart(reader: TestClient, rows: [Row]) {
  chart = reader.send(Server.diary.days(february(days)))
  expect chart.map(it => it.date.day) == [4, 3, 2, 1]
  for shown in chart {
    day = shown.date.day
    all = List.filled_by(cells, cell => cell)
    (dawn, dusk) = (ground(rows, day, 0), ground(rows, day))
    expect shown.winter.flat_map(cells_in) == all.filter(cell => dusk[cell] is :winter)
    expect shown.buried.flat_map(cells_in) == all.filter(cell => dusk[cell] is :buried(_))
    expect shown.earned.flat_map(cells_in) == all.filter(cell => dawn[cell] != dusk[cell])
  }
}

fn listed(shown: [Stake]) -> List<(Int, Int?, Int)> {
  shown.map(it => (it.sheet, some(it.crew.number), it.meters))
}

fn check_outcome(shown: outcome.Outcome, rows: [Row], sheet: Row) {
  expect covers(shown.pieces) == ground(rows, sheet.day, sheet.number)[sheet.first..sheet.last + 1]
  expect shown.effect.earns == tally(rows, sheet).credited
  expect listed(shown.effect.takes) == stakes(rows, sheet)
  rivals = sheets_in(rows, :waiting).map(it => (it.number, it.crew, loss(rows, it, sheet)))
  expect listed(shown.rivals) == rivals.filter(it => it.2 != 0)
}

fn check_sheets(job: Job, rows: [Row]) {
  sheets = rows.filter(it => it.crew is not none)
  expect job.bo.send(Server.register.list()).map(it => (it.sheet.status, it.earned, it.repeated))
    == sheets.map(it => {
      figures = if it.status is :accepted { some(tally(rows, it)) } else { none }
      (it.status, figures?.credited, figures?.repeated)
    })

  for sheet in sheets {
    page = job.bo.send(Server.register.one(sheet.number))
    check_outcome(page.outcome, rows, sheet)
    expect page.sheet.stretch == sheet.as_handed_in().stretch()
    expect page.sheet.part == sheet.whole.map(_ => sheet.stretch())
  }

  expect job.engineer.send(Server.review.queue()).pages.map(it => it.sheet.number)
    == sheets_in(rows, :waiting).map(it => it.number)
}

// Previews a new sheet and a new blockage on the whole road, and striking out each blockage.
fn check_previews(job: Job, rows: [Row], day: Day) {
  sheet = Row { number: 999, crew: 1, day, first: 0, last: cells - 1, status: :waiting }
  shown = job.ann.send(Server.preview.sheet(february(day), sheet.stretch(), none))
  check_outcome((shown else panic("that's on the road")).outcome, rows, sheet)
  for row in rows.filter(it => it.crew is none) + [Row { ..sheet, crew: none }] {
    number = if row.number == sheet.number { none } else { some(row.number) }
    call = Server.preview.blockage(february(row.day), row.stretch(), number)
    expect listed(job.engineer.send(call).stakes) == stakes(rows, row)
  }
}

// A sheet is named if it would leave some of the stretch clear even as the only sheet.
fn check_still_clear(engineer: TestClient, rows: [Row], day: Day) {
  for first in 0..cells {
    for last in first..cells {
      slide = Row { number: 999, crew: none, day, first, last, status: :accepted }
      blockages = rows.filter(it => it.crew is none) + [slide]
      shown = engineer.send(Server.preview.still_clear(february(day), slide.stretch()))
      expect shown.meters == clear_meters(rows + [slide], slide.stretch())
      expect shown.sheets
        == rows
          .filter(it => it.crew is not none and clear_meters(blockages + [it], slide.stretch()) > 0)
          .map(it => it.number)
    }
  }
}

fn clear_meters(rows: [Row], stretch: Stretch) -> Int {
  cells_in(stretch).filter(cell => ground(rows, days)[cell] is :cleared(_)).sum(length)
}

fn check_season(drawn: [Drawn], one_day: Day, other_day: Day) {
  play(() => {
    job = start_job()
    rows = enter(job, drawn)
    for from in [none, some(one_day)] {
      for through in [none, some(other_day)] { check_credit(job.ann, rows, from, through) }
      check_road(job.ann, rows, from)
    }

    check_chart(job.ann, rows)
    check_sheets(job, rows)
    check_previews(job, rows, other_day)
    check_still_clear(job.engineer, rows, one_day)
  })
}

test "every figure agrees with the model" (drawn: [Drawn; 16], one_day: Day, other_day: Day) {
  set_time_limit(5m)
  check_season(drawn, one_day, other_day)
}

// Generated values lean toward the first case, so they seldom have waiting sheets ahead of accepted
// ones. These are drawn evenly.
test "every figure agrees with the model when many sheets are waiting" {
  set_time_limit(5m)
  var rng = random.new(each(1..=12))
  var drawn = List<Drawn>()
  for _ in 0..20 {
    (day, cell) = (1 + rng.below(days), rng.below(cells))
    fates: List<Fate> = [
      :accepted, :accepted_after_return, :corrected(day, cell), :waiting, :waiting, :waiting,
      :returned, :taken_back, :withdrawn, :in_part(cell, rng.below(cells)), :in_part(cell, cell),
    ]
    drawn.push(Drawn {
      author: Author.all[rng.below(3)],
      day: 1 + rng.below(days),
      one_end: rng.below(cells),
      other_end: rng.below(cells),
      fate: fates[rng.below(fates.size)],
    })
  }

  check_season(drawn, 2, 3)
}

// ## Statements

data Paid { statement: Int, sheet: Row, is_work: Bool, meters: Int, why: Text }

// `rows` are as they were at the last closing.
data Closed { count: Int = 0, last_day: Int = 0, lines: List<Paid> = [], rows: List<Row> = [] }

fn credit_of(rows: [Row], sheet: Row) -> Int {
  if sheet.status is :accepted { tally(rows, sheet).credited } else { 0 }
}

fn markers_of(row: Row) -> Text { "km {written[row.first]} to {written[row.last + 1]}" }

fn why_of(closed: Closed, rows: [Row], sheet: Row) -> Text {
  var sheets = List<Text>(), slides = List<Text>()
  for at, row in rows {
    counts = row.status is :accepted

    // What it counted for at the last closing, and what it counts for now.
    counted = [closed.rows.get(at) else Row { ..row, status: :waiting }, row].filter(
      it => it.status is :accepted
    )
    if counted.is_empty() or (counted is [then, now] and then == now) { continue }
    is_before = row.day < sheet.day
      or (row.day == sheet.day and (row.crew is none or row.number < sheet.number))
    shares_a_meter = counted.any(it => max(it.first, sheet.first) <= min(it.last, sheet.last))
    if row != sheet and not (is_before and shares_a_meter) { continue }
    if row.crew is none {
      slides.push("Slide {row.number} {if counts { "recorded" } else { "struck out" }}")
    } else if counted is [then, now] {
      sheets.push("Sheet {row.number} accepted for {markers_of(now)} instead of {markers_of(then)}")
    } else {
      sheets.push("Sheet {row.number} {if counts { "accepted" } else { "no longer accepted" }}")
    }
  }

  (sheets + slides).join("; ")
}

fn lines_due(closed: Closed, rows: [Row], through: Int) -> List<Paid> {
  var lines = List<Paid>()
  for sheet in rows.filter(it => it.crew is not none) {
    (statement, credit) = (closed.count + 1, credit_of(rows, sheet))
    if sheet.status is :accepted and closed.last_day < sheet.day <= through {
      lines.push(Paid { statement, sheet, is_work: true, meters: credit, why: "" })
    }

    meters =
      credit - closed.lines.filter(it => it.sheet.number == sheet.number).sum(it => it.meters)
    if sheet.day <= closed.last_day and meters != 0 {
      lines.push(Paid {
        statement,
        sheet,
        is_work: false,
        meters,
        why: why_of(closed, rows, sheet),
      })
    }
  }

  lines
}

fn check_figures(shown: Figures, due: [Paid]) {
  expect shown.lines.map(it => (it.sheet, it.kind is :work, it.meters))
    == due.map(it => (it.sheet.number, it.is_work, it.meters))
  for at, it in shown.lines {
    if it.kind is :work { continue }
    expect why_adjusted(shown.changes, it.sheet, it.date, it.stretch) == due[at].why
    expect due[at].why != ""  // Nobody's pay is changed with no reason given.
  }

  for (sums, own) in [
    (shown.crews[0].sums, due.filter(it => it.sheet.crew == 1)),
    (shown.crews[1].sums, due.filter(it => it.sheet.crew == 2)),
    (shown.all, due.filter(_ => true)),
  ] {
    (work, all) = (own.filter(it => it.is_work).sum(it => it.meters), own.sum(it => it.meters))
    expect (sums.work, sums.adjustments, sums.due) == (work, all - work, all)
  }
}

fn check_statements(reader: TestClient, closed: Closed, rows: [Row]) {
  for number in 1..=closed.count {
    due = closed.lines.filter(it => it.statement == number)
    check_figures(reader.send(Server.statements.one(number)).figures, due)
    lines = reader.send(Server.statements.download(number)).replace("\"", "").lines()
    expect lines[1..].map(line => Text(line)) == due.map(it => {
      (sheet, kind) = (it.sheet, if it.is_work { "Work" } else { "Adjustment" })
      name = if sheet.crew == 1 { "Yak" } else { "Ibex" }
      markers = "{written[sheet.first]},{written[sheet.last + 1]}"
      "{number},{kind},{sheet.number},2027-02-0{sheet.day},{name},{markers},{it.meters},{it.why}"
    })
  }

  to_come = lines_due(closed, rows, closed.last_day)
  shown = reader.send(Server.statements.to_come())
  expect (shown is none) == (closed.count == 0)
  if shown is some(figures) { check_figures(figures, to_come) }
  for sheet in rows.filter(it => it.crew is not none) {
    expect reader.send(Server.statements.of_sheet(sheet.number))
        .map(it => (it.statement else closed.count + 1, it.kind is :work, it.meters, it.why))
      == (closed.lines + to_come)
        .filter(it => it.sheet.number == sheet.number)
        .map(it => (it.statement, it.is_work, it.meters, it.why))
  }
}

// Adds a record on any day, and then changes the standing of any record, however old.
fn stir(job: Job, edit rows: List<Row>, edit rng: random.Rng) {
  (crew, one_end, other_end) =
    ([none, some(1), some(2)][rng.below(3)], rng.below(cells), rng.below(cells))
  row = Row {
    number: rows.count(it => (it.crew is none) == (crew is none)) + 1,
    crew,
    day: 1 + rng.below(days),
    first: min(one_end, other_end),
    last: max(one_end, other_end),
    status: if crew is none { :accepted } else { :waiting },
  }

  if crew is none {
    _ = record(job, row)
    rows.push(row)
  } else if not is_double(rows, row) {
    _ = member(job, row).send(handing_in(member(job, row), entry_of(row)))
    rows.push(row)
    fates: List<Fate> = [:waiting, :accepted, :accepted, :in_part(one_end, rng.below(cells))]
    settle(job, edit rows, rows.size - 1, fates[rng.below(fates.size)])
  }

  at = rng.below(rows.size)
  in_part = Fate.in_part(rng.below(cells), rng.below(cells))
  fates: List<Fate> = match rows[at].status {
    :accepted if rows[at].crew is none => [:taken_back, :waiting]
    :accepted => [:returned, :waiting, in_part, in_part]
    :waiting | :returned => [
      :accepted,
      :accepted,
      in_part,
      :withdrawn,
      :corrected(row.day, one_end),
    ]
    else => return
  }

  settle(job, edit rows, at, fates[rng.below(fates.size)])
}

test "every statement agrees with the model, whatever happens between closings" {
  set_time_limit(5m)
  var rng = random.new(each(1..=10))
  play(() => {
    job = start_job()
    var rows = List<Row>(), closed = Closed {}
    for count in 1..=5 {
      for _ in 0..6 { stir(job, edit rows, edit rng) }
      check_statements(job.bo, closed, rows)
      last_day = closed.last_day + 1 + rng.below(2)
      :ready(proposal) = job.engineer.send(Server.closing.preview(february(last_day), february(28)))
        else panic("that day can be closed")
      due = lines_due(closed, rows, last_day)
      check_figures(proposal.statement.figures, due)
      expect proposal.waiting == sheets_in(rows, :waiting).count(it => it.day <= last_day)
      expect job.engineer.send(Server.closing.close(Seen.of(proposal.shown))) == count
      closed = Closed { count, last_day, lines: closed.lines + due, rows }
    }

    check_statements(job.bo, closed, rows)
    check_credit(job.bo, rows, none, none)
    check_road(job.bo, rows, none)
    expect closed.lines.any(it => not it.is_work)
  })
}
