import test_tabs { css }
import server/scenarios
import ../share/stretch { marker_at }
import ./fixtures { february, march }
import ./job {
  Job, accept, block, cleared, hand_in, rows_in, rows_of, send_back, start_job, start_march_job,
  strike_out,
}
import ./main { play }
import ./pass

with scenarios

// Yak earns 3,000 m and then 300 m. Ibex earns 1,000 m of winter snow and 500 m that was buried, of
// which Yak's waiting sheet would take 200 m.
fn work(job: Job) {
  _ = (cleared(job, job.ann, february(1), 10, 13), block(job.engineer, february(3), 11.7, 12.5))
  _ = (cleared(job, job.bo, february(3), 12, 14), cleared(job, job.ann, february(4), 11, 12))
  _ = hand_in(job.ann, february(2), 13, 13.2)
  send_back(job.engineer, hand_in(job.bo, february(1), 20, 30))
}

test "each crew's credit is added up by kind, for the season and for a period" with test_tabs {
  play(() => {
    job = start_job()
    work(job)
    tab = job.bo.open_tab("/credit")
    expect tab.texts(css(".stats dd")) == ["4,800 m", "4,000 m", "800 m", "1,200 m"]
    expect rows_in(tab, "main") == [
      "Yak | 3,300 m | 3,000 m | 300 m | 700 m | 0 m | 2",
      "Ibex | 1,500 m | 1,000 m | 500 m | 500 m | 200 m | 1",
    ]
    expect tab.attribute(css("tr:nth-child(2) .shares .buried"), "style") == "width: 12.5%;"

    // What was cleared before the period is still a repeat within it.
    tab.type("Cleared from", "2027-02-03")
    expect tab.texts(css(".stats dd")) == ["1,800 m", "1,000 m", "800 m", "1,200 m"]
    tab.type("Through", "2027-02-03")
    expect rows_in(tab, "main")[1] == "Yak | 0 m | 0 m | 0 m | 0 m | 0 m | 0"

    tab.click("waiting for the engineer")
    expect tab.texts(css("tbody a")) == ["Sheet 4"]
  })
}

test "a period that ends before it begins has a warning, and no credit" with test_tabs {
  play(() => {
    job = start_march_job()
    _ = cleared(job, job.ann, march(2), 0, 5)
    tab = job.ann.open_tab("/credit")
    tab.type("Cleared from", "2027-03-05")
    tab.type("Through", "2027-03-01")
    expect tab.texts(css(".alert")) == ["That period ends before it begins."]
    expect tab.texts(css(".stats dd")) == ["0 m", "0 m", "0 m", "0 m"]
    tab.click("Show all dates")
    expect tab.count(css(".alert")) == 0
    expect tab.texts(css(".stats dd")) == ["5,000 m", "5,000 m", "0 m", "0 m"]
  })
}

test "Credit's download has a row for each accepted sheet in the period" with test_tabs {
  play(() => {
    job = start_job()
    work(job)
    tab = job.engineer.open_tab("/credit?from=2027-02-02")
    tab.click("Download by sheet")
    expect rows_of(tab.downloads()[0].text()) == [
      "2,2027-02-03,Ibex,12,14,1500,1000,500,500,200",
      "3,2027-02-04,Yak,11,12,300,0,300,700,0",
    ]
  })
}

// ## A plain model of the whole server, on a road of twenty kilometers

type Day = Int where 1 <= it <= 3
type Kilometer = Int where 10 <= it <= 14
type Author = ann | bo | engineer

// The engineer's records are blockages. One that doesn't count is returned or struck out.
data Record { author: Author, day: Day, from: Kilometer, to: Kilometer, counts: Bool }

fn enter(job: Job, records: [Record]) {
  var to_accept = List<Int>()
  for record in records {
    (from, to) = (marker_at(record.from * 1_000), marker_at(record.to * 1_000 + 1_000))
    if record.author is :engineer {
      number = block(job.engineer, february(record.day), from, to)
      if not record.counts { strike_out(job.engineer, number) }
    } else {
      number = hand_in(
        if record.author is :ann { job.ann } else { job.bo },
        february(record.day),
        from,
        to,
      )
      if record.counts { to_accept.push(number) } else { send_back(job.engineer, number) }
    }
  }

  for number in reverse to_accept { accept(job.engineer, number) }
}

test "credit and blocked road agree with the model" (drawn: [Record; 10]) {
  set_time_limit(2m)
  var records = List<Record>()
  for it in drawn {
    record = Record { ..it, from: min(it.from, it.to), to: max(it.from, it.to) }

    // The server refuses a crew's double.
    if not records.has(Record { ..record, counts: true }) { records.push(record) }
  }

  var is_blocked = List.filled(30, true), credit = [0, 0]
  for record in records
      .filter(it => it.counts)
      .sorted_by(it => (it.day, it.author is not :engineer)) {
    for at in record.from..=record.to {
      if record.author is not :engineer and is_blocked[at] { credit[Int(record.author)] += 1_000 }
      is_blocked[at] = record.author is :engineer
    }
  }

  play(() => {
    job = start_job()
    enter(job, records)
    expect job.ann.send(Server.credit.totals(none, none)).crews.map(it => it.tally.credited)
      == credit
    expect job.ann.send(Server.pass.standing(none))?.blocked
      == is_blocked[10..].count(it => it) * 1_000
  })
}
