// A plain model of a season, which walks the road a cell at a time and calls none of the server's
// code. model_runs.tests enters seasons in both, and model_credit.tests and model_statements.tests
// compare what they then report.
import ../share/status { Status }
import ../share/stretch { Stretch }
import ./credit { Tally }
import ./strip { Cover }

// The cells lie between these markers. Their lengths all differ, and one is a single meter.
pub const marks = [10_000, 10_750, 12_340, 12_341, 19_900, 30_000]
const written = ["10", "10.75", "12.34", "12.341", "19.9", "30"]
pub const cells = 5
pub const days = 4

pub type Cell = Int where 0 <= it < cells
pub type Day = Int where 1 <= it <= days  // of February

pub fn length(cell: Int) -> Int { marks[cell + 1] - marks[cell] }

// The cells from `first` through `last`.
pub data Span { first: Cell, last: Cell }

pub const whole_road = Span { first: 0, last: cells - 1 }

pub fn Span.between(one: Cell, other: Cell) -> Span {
  Span { first: min(one, other), last: max(one, other) }
}

pub fn Span.each_cell(self) -> List<Int> { List.filled_by(@last - @first + 1, at => @first + at) }

pub fn Span.stretch(self) -> Stretch { Stretch { from: marks[@first], to: marks[@last + 1] } }

// Its two markers, as they're written in kilometers.
pub fn Span.markers(self, separator: Str) -> Text {
  "{written[@first]}{separator}{written[@last + 1]}"
}

pub data Sheet {
  number: Int,
  crew: Int,
  day: Day,
  handed_in: Span,
  status: Status = :waiting,
  part: Span? = none,
}

pub fn Sheet.counted(self) -> Span { @part else @handed_in }

pub fn Sheet.crew_name(self) -> Str {
  if @crew == 1 { "Yak" } else { "Ibex" }
}

pub data Blockage { number: Int, day: Day, span: Span, is_struck: Bool = false }

// Each list is in the order of its records' numbers.
pub data Season { sheets: List<Sheet> = [], blockages: List<Blockage> = [] }

// The sheet that would be handed in next.
pub fn Season.next_sheet(self, crew: Int, day: Day, handed_in: Span) -> Sheet {
  Sheet { number: @sheets.size + 1, crew, day, handed_in }
}

pub fn Season.next_blockage(self, day: Day, span: Span) -> Blockage {
  Blockage { number: @blockages.size + 1, day, span }
}

// This takes the place of the sheet that has its number, or else is added.
pub fn Season.with_sheet(self, sheet: Sheet) -> Season {
  others = @sheets.filter(it => it.number != sheet.number)
  Season { ..self, sheets: (others + [sheet]).sorted_by(it => it.number) }
}

pub fn Season.with_blockage(self, blockage: Blockage) -> Season {
  others = @blockages.filter(it => it.number != blockage.number)
  Season { ..self, blockages: (others + [blockage]).sorted_by(it => it.number) }
}

// The sheets that have this status, in the order that they're replayed.
pub fn Season.in_line(self, status: Status) -> List<Sheet> {
  @sheets.filter(it => it.status == status).sorted_by(it => (it.day, it.number))
}

pub fn Season.is_double(self, sheet: Sheet) -> Bool {
  @sheets.any(it => {
    it.status is :waiting | :accepted
      and (it.crew, it.day, it.handed_in) == (sheet.crew, sheet.day, sheet.handed_in)
  })
}

// ## The road

// What lies on each cell on a day, after its blockages and those of its sheets that `is_done`.
fn Season.ground(self, last_day: Int, is_done: fn(Sheet) -> Bool) -> List<Cover> {
  var covers = List.filled(cells, Cover.winter)
  for day in 1..=last_day {
    for blockage in @blockages.filter(it => it.day == day and not it.is_struck) {
      for cell in blockage.span.each_cell() {
        if covers[cell] is :cleared(_) { covers[cell] = :buried(blockage.number) }
      }
    }

    for sheet in @sheets.filter(it => it.day == day and it.status is :accepted) {
      if day == last_day and not is_done(sheet) { continue }
      for cell in sheet.counted().each_cell() {
        if covers[cell] is not :cleared(_) { covers[cell] = :cleared(sheet.number) }
      }
    }
  }

  covers
}

pub fn Season.before_work(self, day: Int) -> List<Cover> { @ground(day, _ => false) }

pub fn Season.after_work(self, day: Int) -> List<Cover> { @ground(day, _ => true) }

pub fn Season.found_by(self, sheet: Sheet) -> List<Cover> {
  @ground(sheet.day, other => other.number < sheet.number)
}

pub fn Season.clear_meters(self, span: Span) -> Int {
  covers = @after_work(days)
  span.each_cell().filter(cell => covers[cell] is :cleared(_)).sum(length)
}

// ## Credit

// What the sheet earns, or would if it were accepted.
pub fn Season.tally(self, sheet: Sheet) -> Tally {
  var all_in = copy self
  for edit it in all_in.sheets {
    if it.status is :waiting { it.status = :accepted }
  }

  (found, then) = (@found_by(sheet), all_in.found_by(sheet))
  var sums = Tally {}
  for cell in sheet.counted().each_cell() {
    match found[cell] {
      :winter => sums.winter += length(cell)
      :buried(_) => sums.buried += length(cell)
      :cleared(_) => sums.repeated += length(cell)
    }

    if found[cell] is :cleared(_) { continue }
    sums.credited += length(cell)
    if then[cell] is :cleared(_) { sums.could_move += length(cell) }
  }

  sums
}

// What a sheet loses if `rival` is accepted, compared with if it isn't.
pub fn Season.loss(self, sheet: Sheet, rival: Sheet) -> Int {
  @with_sheet(Sheet { ..rival, status: :returned }).tally(sheet).credited
    - @with_sheet(Sheet { ..rival, status: :accepted }).tally(sheet).credited
}

// What a sheet gains if the blockage counts, compared with if it's struck out.
pub fn Season.gain(self, sheet: Sheet, blockage: Blockage) -> Int {
  @with_blockage(Blockage { ..blockage, is_struck: false }).tally(sheet).credited
    - @with_blockage(Blockage { ..blockage, is_struck: true }).tally(sheet).credited
}
