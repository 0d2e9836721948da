// The people and the steps that scenes share. A step takes a date, such as `march(2)`, so it suits
// either way of starting. The steps for closing a period are in periods.tests.
import calls { ExportCall, Seen }
import test_tabs { BrowserTab, css }
import time
import server/scenarios { TestClient, wait }
import ../share/cause { Cause }
import ../share/entry { Entry, Note, Part, Reason, SheetEntry }
import ../share/geography { Pass }
import ../share/stretch { Marker }
import ./account { joined, signed_in }
import ./blockages
import ./credit
import ./crews { new_crew, post }
import ./fixtures { march, march_pass, test_pass }
import ./pass
import ./preview
import ./register { Listed }
import ./review
import ./setup { describe_pass }
import ./sheets

// Ann is in the crew Yak, and Bo is in Ibex.
pub data Job { engineer: TestClient, ann: TestClient, bo: TestClient }

// Today is March 1. The usual pass is km 10 to 30, and work on it began on February 1.
pub fn start_job(pass: Pass = test_pass()) -> Job {
  job = Job { engineer: signed_in("admin"), ann: joined("ann"), bo: joined("bo") }
  describe_pass(job.engineer, pass)
  post(job.engineer, "ann", new_crew(job.engineer, "Yak"))
  post(job.engineer, "bo", new_crew(job.engineer, "Ibex"))
  job
}

// The pass starts at km 0, and work on it began on March 1.
pub fn start_march_job(today: time.Date = march(20), far_end: Marker = 20) -> Job {
  wait(24h * time.days_between(march(1), today))
  start_job(pass: march_pass(far_end))
}

pub fn entry_on(date: time.Date, from: Marker, to: Marker, note: Note = "") -> Entry {
  Entry { date, from, to, note }
}

// The call that Hand in would send from a form that names the crew that they're in now, if any.
pub fn handing_in(person: TestClient, entry: Entry) -> ExportCall<Int> {
  crew = person.send(Server.account.me()).crew?.number catch _ { none }
  handing_in_for(crew, entry)
}

pub fn handing_in_for(crew: Int?, entry: Entry) -> ExportCall<Int> {
  Entry { date, from, to, note } = entry
  Server.sheets.hand_in(SheetEntry { crew, date, from, to, note })
}

pub fn hand_in(
  member: TestClient,
  date: time.Date,
  from: Marker,
  to: Marker,
  note: Note = "",
) -> Int {
  member.send(handing_in(member, Entry { date, from, to, note }))
}

// The sheet as it would be on their screen now.
pub fn seen(person: TestClient, number: Int) -> Seen<Listed> {
  Seen.of(person.send(Server.register.one(number)).sheet)
}

// The call that Accept would send from their screen now.
pub fn accepting(engineer: TestClient, number: Int) -> ExportCall<()> {
  page = engineer.send(Server.register.one(number))
  Server.review.accept(Seen.of(page.sheet), Seen.of(page.outcome.effect))
}

pub fn accept(engineer: TestClient, number: Int) { engineer.send(accepting(engineer, number)) }

// The call that the form for a part would send now, with these markers typed.
pub fn accepting_part(
  engineer: TestClient,
  number: Int,
  from: Marker,
  to: Marker,
  reason: Reason = "You stopped short.",
) -> ExportCall<()> {
  :ready(shown) = engineer.send(Server.preview.part(number, from, to)) else panic("that's no part")
  Server.review.accept_part(seen(engineer, number), Seen.of(shown.outcome.effect), Part {
    from,
    to,
    reason,
  })
}

pub fn accept_part(engineer: TestClient, number: Int, from: Marker, to: Marker) {
  engineer.send(accepting_part(engineer, number, from, to))
}

pub fn send_back(engineer: TestClient, number: Int) {
  engineer.send(Server.review.send_back(seen(engineer, number), "Check the markers."))
}

pub fn withdraw(member: TestClient, number: Int) {
  member.send(Server.sheets.withdraw(seen(member, number)))
}

// Returns the correction's number.
pub fn correct(member: TestClient, number: Int, entry: Entry) -> Int {
  member.send(Server.sheets.correct(seen(member, number), entry))
}

// Records a blockage that fell before that day's work.
pub fn block(
  engineer: TestClient,
  date: time.Date,
  from: Marker,
  to: Marker,
  cause: Cause = :snowfall,
  note: Note = "",
) -> Int {
  engineer.send(Server.blockages.record(cause, :before, Entry { date, from, to, note }))
}

pub fn strike_out(engineer: TestClient, number: Int) {
  blockage = copy engineer.send(Server.blockages.list())[number - 1]
  engineer.send(Server.blockages.strike_out(Seen.of(blockage), "A mistake"))
}

// Hands in a sheet, and has it accepted.
pub fn cleared(job: Job, member: TestClient, date: time.Date, from: Marker, to: Marker) -> Int {
  number = hand_in(member, date, from, to)
  accept(job.engineer, number)
  number
}

// Yak's, and then Ibex's.
pub fn credits(job: Job) -> List<Int> {
  job.bo.send(Server.credit.totals(none, none)).crews.map(it => it.tally.credited)
}

// What's clear from the start, and what's still blocked.
pub fn road(job: Job) -> (Int, Int) {
  shown = job.bo.send(Server.pass.standing(none)) else panic("no pass")
  (shown.clear_from_start, shown.blocked)
}

// The rows of the table that's in this part of the screen.
pub fn rows_in(tab: BrowserTab, part: Str) -> List<Text> {
  List.filled_by(tab.count(css("{part} tbody tr")), i => {
    tab.texts(css("{part} tbody tr:nth-child({i + 1}) td")).filter(it => it != "").join(" | ")
  })
}

// The rows of a download, without its heading or any quotes.
pub fn rows_of(download: Str) -> List<Text> {
  download.replace("\"", "").lines()[1..].map(line => Text(line))
}
