import random
import test_tabs { BrowserTab, css }
import server/scenarios
import ./fixtures { february, march }
import ./job {
  accept, block, cleared, credits, hand_in, send_back, start_job, start_march_job, strike_out,
}
import ./main { play }
import ./register
import ./state { Sheet }

with scenarios, test_tabs

fn earns(tab: BrowserTab) -> Text { tab.texts(css(".earns")).join("") }

test "a sheet tells a repeated claim from road that was buried again, and from winter snow" {
  play(() => {
    job = start_job()
    _ = cleared(job, job.ann, february(1), 10, 13)
    snowfall = block(job.engineer, february(3), 12.5, 13.2)
    tab = job.bo.open_tab("/sheets/{cleared(job, job.bo, february(3), 12, 14)}")
    expect earns(tab) == "Earns 1,500 m of the 2,000 m claimed"
    expect tab.texts(css(".pieces li > div > span")) == [
      "Already cleared by Yak on Feb 1, in sheet 1",
      "Buried again by snowfall 1 on Feb 3",
      "Winter snow",
    ]
    expect tab.texts(css(".pieces small")) == ["km 12 to 12.5", "km 12.5 to 13", "km 13 to 14"]
    expect tab.texts(css(".pieces li > :last-child")) == ["No credit", "500 m", "1,000 m"]
    expect tab.attribute(css(".band.buried"), "style") == "left: 25%; width: 25%;"

    strike_out(job.engineer, snowfall)
    tab.reload()
    expect earns(tab) == "Earns 1,000 m of the 2,000 m claimed"
  })
}

test "on one day the sheet handed in first gets the meter, whichever is accepted first" {
  play(() => {
    job = start_job()
    (first, second) =
      (hand_in(job.ann, february(5), 10, 12), hand_in(job.bo, february(5), 11.5, 14))
    for number in each([first, second], [second, first]) { accept(job.engineer, number) }
    tab = job.ann.open_tab("/sheets")
    expect tab.texts(css("td.earned")) == ["2,000 m", "2,000 m"]
    expect tab.texts(css("td.repeated")) == ["500 m", ""]
  })
}

test "both crews are told what's at stake while the sheet that's ahead is waiting" {
  play(() => {
    job = start_job()
    first = hand_in(job.ann, february(5), 10, 12)
    _ = cleared(job, job.bo, february(5), 11.5, 14)
    (anns, bos) = (job.ann.open_tab("/sheets/1"), job.bo.open_tab("/sheets/2"))
    expect earns(anns) == "Would earn 2,000 m of the 2,000 m claimed"
    expect anns.texts(css(".alert"))
      == ["It would go ahead of sheet 2, and take 500 m of credit that Ibex has now."]
    expect earns(bos) == "Earns 2,500 m of the 2,500 m claimed"
    expect bos.texts(css(".alert"))
      == ["Sheet 1 from Yak is ahead in line. If it's accepted, this earns 500 m less."]

    accept(job.engineer, first)
    bos.reload()
    expect earns(bos) == "Earns 2,000 m of the 2,500 m claimed" and bos.count(css(".alert")) == 0

    send_back(job.engineer, first)
    bos.reload()
    expect earns(bos) == "Earns 2,500 m of the 2,500 m claimed" and bos.count(css(".alert")) == 0
  })
}

test "a returned sheet that's accepted after all goes ahead of the one that repeats it" {
  play(() => {
    job = start_march_job()
    send_back(job.engineer, hand_in(job.ann, march(2), 0, 5))
    again = job.ann.open_tab("/sheets/{cleared(job, job.ann, march(2), 0, 5)}")
    expect earns(again) == "Earns 5,000 m of the 5,000 m claimed"

    accept(job.engineer, 1)
    again.reload()
    expect earns(again) == "Earns 0 m of the 5,000 m claimed" and credits(job) == [5_000, 0]
    first = job.ann.open_tab("/sheets/1")
    expect earns(first) == "Earns 5,000 m of the 5,000 m claimed"
    expect first.texts(css(".alert"))
      == ["It's ahead of sheet 2, for which Yak would otherwise earn 5,000 m more."]
  })
}

test "a sheet takes nothing from one that a snowfall separates it from" {
  play(() => {
    job = start_job()
    _ = (block(job.engineer, february(6), 10, 30), cleared(job, job.bo, february(6), 10, 12))
    outcome = job.ann.send(Server.register.one(hand_in(job.ann, february(5), 10, 12))).outcome
    expect outcome.effect == Effect { earns: 2_000, takes: [] }
  })
}

// ## What's at stake, by replaying the season with a record and without it

// The meters by which `event` changes the sheet's credit.
fn difference(events: [Event], event: Event, sheet: Event) -> Int {
  without = Timeline(events.filter(other => other != event))
  (without.earned_by(sheet) - without.plus([event]).earned_by(sheet)).abs()
}

fn figures(found: [Stake]) -> List<(Int, Int)> { found.map(it => (it.sheet, it.meters)) }

// The road is short and the days are few, so that most records overlap, touch or tie.
test "each stake is the difference that the proved replay finds" (seed: u32) {
  var rng = random.new(seed), db = State {}, counted = List<Event>(), undecided = List<Event>()
  db.crews.put(1, "Yak")
  for number in 1..=rng.below(40) {
    (from, date) = (rng.below(30), february(1 + rng.below(6)))
    stretch = Stretch { from, to: from + 1 + rng.below(30 - from) }
    event = Event {
      kind: if rng.below(3) == 0 { :blockage } else { :sheet },
      number,
      date,
      stretch,
    }

    if rng.below(3) == 0 { undecided.push(event) } else { counted.push(event) }
    db.sheets.put(number, Sheet {
      crew: 1,
      date,
      stretch,
      author_id: "",
      handed_in_at: Clock.now(),
    })
  }

  timeline = Timeline(counted)
  accepted = timeline.events.filter(it => it.kind is :sheet)
  waiting = Timeline(undecided).events.filter(it => it.kind is :sheet)
  for event in counted + undecided {
    taken = accepted.map(sheet => (sheet.number, difference(counted, event, sheet)))
    expect figures(stakes(db, timeline, event)) == taken.filter(it => it.1 != 0)
    if event.kind is :blockage { continue }
    lost = waiting.map(rival => (rival.number, difference(counted, rival, event)))
    expect figures(rivals(db, timeline, waiting, event)) == lost.filter(it => it.1 != 0)
  }
}
