// The steps for closing a period and reading its statement, on the job of `start_march_job`.
import calls { ExportCall, Seen }
import server/scenarios { TestClient }
import ../share/why { why_adjusted }
import ./closing { Proposal }
import ./fixtures { march }
import ./job { Job, cleared, start_march_job }
import ./payroll { Figures }
import ./statements

// Yak has sheets 1 and 3, and Ibex has sheet 2.
pub fn three_sheets() -> Job {
  job = start_march_job()
  _ = cleared(job, job.ann, march(2), 0, 5)
  _ = cleared(job, job.bo, march(3), 4, 8)
  _ = cleared(job, job.ann, march(9), 8, 10)
  job
}

// Statement 1 has 5,000 m on sheet 1, and 3,000 m on sheet 2.
pub fn first_week_closed() -> Job {
  job = three_sheets()
  _ = close_through(job.engineer, 7)
  job
}

pub fn proposal(engineer: TestClient, day: Int) -> Proposal {
  match engineer.send(Server.closing.preview(march(day), march(20))) {
    :ready(found) => found
    :refused(reason) => panic("{reason}")
  }
}

// The call that Close would send from their screen now.
pub fn closing_through(engineer: TestClient, day: Int) -> ExportCall<Int> {
  Server.closing.close(Seen.of(proposal(engineer, day).shown))
}

pub fn close_through(engineer: TestClient, day: Int) -> Figures {
  number = engineer.send(closing_through(engineer, day))
  engineer.send(Server.statements.one(number)).figures
}

pub fn lines_of(figures: Figures) -> List<Text> {
  figures.lines.map(line => "{line.kind.name} {line.meters} on {line.sheet}")
}

pub fn adjustments_of(figures: Figures) -> List<Text> {
  figures.lines.filter(it => it.kind is :adjustment).map(it => {
    "{it.meters} on {it.sheet}: {why_adjusted(figures.changes, it.sheet, it.date, it.stretch)}"
  })
}

// Each crew's sums, and then all of theirs together.
pub fn sums_of(figures: Figures) -> List<Text> {
  (figures.crews.map(it => (Text(it.crew.name), it.sums)) + [(Text("All"), figures.all)]).map(
    ((name, sums)) => "{name} {sums.work} + {sums.adjustments} = {sums.due}"
  )
}
