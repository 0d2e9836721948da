// Enters a drawn season on the server and in the model, a step at a time.
import calls { ExportCall }
import server/scenarios { TestClient }
import ../share/entry { Entry }
import ../share/status { Status }
import ../share/stretch { marker_at }
import ./blockages
import ./fixtures { february }
import ./job {
  Job, accept, accept_part, entry_on, handing_in, seen, send_back, start_job, strike_out, withdraw,
}
import ./model { Blockage, Cell, Day, Season, Sheet, Span }
import ./model_credit { check_outcome }
import ./preview
import ./sheets

// An engineer's records are blockages.
pub type Author = ann | bo | engineer

// A record, by its number.
pub type Record = sheet(Int) | blockage(Int)

// What becomes of a sheet. A blockage is struck out if it's `taken_back` or `withdrawn`.
pub type Fate =
  | accepted
  | accepted_after_return
  | in_part(one_end: Cell, other_end: Cell)
  | corrected(day: Day, cell: Cell)
  | waiting
  | returned
  | taken_back
  | withdrawn

// `season` is the model of what the server has, and `records` are in the order that they were
// added.
pub data Run { job: Job, season: Season = Season {}, records: List<Record> = [] }

pub fn start_run() -> Run { Run { job: start_job() } }

// Returns the new record, or none if it's refused as a double.
pub fn Run.add(edit self, author: Author, day: Day, span: Span) -> Record? {
  if author is :engineer {
    blockage = @season.next_blockage(day, span)
    expect record(@job.engineer, blockage) == blockage.number
    @season.blockages.push(blockage)
    @records.push(:blockage(blockage.number))
    return Record.blockage(blockage.number)
  }

  sheet = @season.next_sheet(if author is :ann { 1 } else { 2 }, day, span)
  call = handing_in(@member(sheet), typed(sheet))
  @add_sheet(sheet, call)
}

// `call` hands the sheet in.
fn Run.add_sheet(edit self, sheet: Sheet, call: ExportCall<Int>) -> Record? {
  if @season.is_double(sheet) {
    expect @member(sheet).send(call) fails e and e.kind is :invalid
    return none
  }

  expect @member(sheet).send(call) == sheet.number
  @season.sheets.push(sheet)
  @records.push(:sheet(sheet.number))
  Record.sheet(sheet.number)
}

fn Run.member(self, sheet: Sheet) -> TestClient {
  if sheet.crew == 1 { @job.ann } else { @job.bo }
}

fn entry_for(day: Day, span: Span) -> Entry {
  entry_on(february(day), marker_at(span.stretch().from), marker_at(span.stretch().to))
}

// Ibex works from the far end, so its markers are typed the other way round.
fn typed(sheet: Sheet) -> Entry {
  entry = entry_for(sheet.day, sheet.counted())
  if sheet.crew == 2 { Entry { ..entry, from: entry.to, to: entry.from } } else { entry }
}

// Every other blockage is entered as having fallen after the work of the day before.
fn record(engineer: TestClient, blockage: Blockage) -> Int {
  entry = entry_for(blockage.day, blockage.span)
  if blockage.number % 2 == 1 {
    return engineer.send(Server.blockages.record(:slide, :before, entry))
  }

  evening = Entry { ..entry, date: entry.date.plus_days(-1) else never }
  engineer.send(Server.blockages.record(:slide, :after, evening))
}

pub fn Run.settle(edit self, which: Record, fate: Fate) {
  match which {
    :sheet(number) => @settle_sheet(number, fate)
    :blockage(number) => if fate is :taken_back | :withdrawn {
      strike_out(@job.engineer, number)
      @season.blockages[number - 1].is_struck = true
    }
  }
}

fn Run.settle_sheet(edit self, number: Int, fate: Fate) {
  steps: List<Status> = match fate {
    :accepted => [:accepted]
    :accepted_after_return => [:returned, :accepted]
    :waiting => []
    :returned => [:returned]
    :taken_back => [:accepted, :returned]
    :withdrawn => [:withdrawn]
    :in_part(one_end, other_end) => return @accept_cells(number, Span.between(one_end, other_end))
    :corrected(day, cell) => return @replace_sheet(number, day, cell)
  }

  sheet = copy @season.sheets[number - 1]
  for status in steps {
    match status {
      :accepted => accept(@job.engineer, number)
      :returned => send_back(@job.engineer, number)
      else => withdraw(@member(sheet), number)
    }

    @season.sheets[number - 1] = Sheet { ..sheet, status, part: none }
  }
}

// Accepts the sheet for the nearest of its own cells to these, after returning it if need be.
fn Run.accept_cells(edit self, number: Int, wanted: Span) {
  if @season.sheets[number - 1].status is :accepted { @settle_sheet(number, :returned) }
  sheet = copy @season.sheets[number - 1]
  Span { first, last } = sheet.handed_in
  part = Span { first: wanted.first.clamp(first, last), last: wanted.last.clamp(first, last) }
  if part == sheet.handed_in { return @settle_sheet(number, :accepted) }

  in_part = Sheet { ..sheet, status: :accepted, part }
  Entry { from, to, .. } = typed(in_part)
  :ready(shown) =
    @job.engineer.send(Server.preview.part(number, from, to)) else panic("that's a part")
  check_outcome(shown.outcome, @season, in_part)
  accept_part(@job.engineer, number, from, to)
  @season.sheets[number - 1] = in_part
}

// The correction has a new date and far end. It's accepted, unless it's refused as a double.
fn Run.replace_sheet(edit self, number: Int, day: Day, cell: Cell) {
  was = copy @season.sheets[number - 1]
  correction = @season.next_sheet(was.crew, day, Span.between(was.handed_in.first, cell))
  call = Server.sheets.correct(seen(@member(was), number), typed(correction))
  @season.sheets[number - 1].status = :replaced
  match @add_sheet(correction, call) {
    some(added) => @settle(added, :accepted)
    none => @season.sheets[number - 1] = was
  }
}
