// The steps that the scenes about statements share. The pass is km 0 to 20, work began on March 1,
// and today is March 20.
import calls { ExportCall, Seen }
import test_tabs { BrowserTab, css }
import server/scenarios { TestClient, wait }
import ../share/cause { Cause }
import ../share/stretch { Marker }
import ../share/why { why_adjusted }
import ./blockages
import ./closing { Proposal }
import ./fixtures { march }
import ./job { Job, accept, handing_in, march_entry, start_march_job }
import ./statement { Figures }
import ./statements

pub fn start_on_march_20() -> Job {
  wait(24h * 10)
  start_march_job()
}

pub fn handed_in(member: TestClient, day: Int, from: Marker, to: Marker) -> Int {
  member.send(handing_in(member, march_entry(day, from, to)))
}

pub fn fell(engineer: TestClient, cause: Cause, day: Int, from: Marker, to: Marker) -> Int {
  engineer.send(Server.blockages.record(cause, :before, march_entry(day, from, to)))
}

// Yak has sheets 1 and 3, and Ibex has sheet 2.
pub fn three_sheets() -> Job {
  job = start_on_march_20()
  accept(job.engineer, handed_in(job.ann, 2, 0, 5))
  accept(job.engineer, handed_in(job.bo, 3, 4, 8))
  accept(job.engineer, handed_in(job.ann, 9, 8, 10))
  job
}

// Statement 1 has 5,000 m on sheet 1, and 3,000 m on sheet 2.
pub fn first_week_closed() -> Job {
  job = three_sheets()
  _ = close_through(job.engineer, 7)
  job
}

pub fn proposal(engineer: TestClient, day: Int) -> Proposal {
  match engineer.send(Server.closing.preview(march(day), march(20))) {
    :ready(found) => found
    :refused(reason) => panic("{reason}")
  }
}

// The call that Close would send from their screen now.
pub fn closing_through(engineer: TestClient, day: Int) -> ExportCall<Int> {
  Server.closing.close(Seen.of(proposal(engineer, day).shown))
}

pub fn close_through(engineer: TestClient, day: Int) -> Figures {
  number = engineer.send(closing_through(engineer, day))
  engineer.send(Server.statements.one(number)).figures
}

pub fn lines_of(figures: Figures) -> List<Text> {
  figures.lines.map(line => "{line.kind.name} {line.meters} on {line.sheet}")
}

pub fn adjustments_of(figures: Figures) -> List<Text> {
  figures.lines.filter(it => it.kind is :adjustment).map(it => {
    "{it.meters} on {it.sheet}: {why_adjusted(figures.changes, it.sheet, it.date, it.stretch)}"
  })
}

// Each crew's sums, and then all of theirs together.
pub fn sums_of(figures: Figures) -> List<Text> {
  (figures.crews.map(it => (Text(it.crew.name), it.sums)) + [(Text("All"), figures.all)]).map(
    ((name, sums)) => "{name} {sums.work} + {sums.adjustments} = {sums.due}"
  )
}

// The rows of the table that's in this part of the screen.
pub fn rows_in(tab: BrowserTab, part: Str) -> List<Text> {
  List.filled_by(tab.count(css("{part} tbody tr")), i => {
    tab.texts(css("{part} tbody tr:nth-child({i + 1}) td")).filter(it => it != "").join(" | ")
  })
}
