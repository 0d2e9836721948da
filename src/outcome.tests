import test_tabs { BrowserTab, css }
import server/scenarios
import ./job { accept, block, cleared, hand_in, send_back, start_job, strike_out }
import ./main { play }
import ./register

with scenarios, test_tabs

fn earns(tab: BrowserTab) -> Text { tab.texts(css(".earns")).join("") }

test "a sheet tells a repeated claim from road that was buried again, and from winter snow" {
  play(() => {
    job = start_job()
    _ = cleared(job, job.ann, 1, 10, 13)
    snowfall = block(job.engineer, 3, 12.5, 13.2)
    tab = job.bo.open_tab("/sheets/{cleared(job, job.bo, 3, 12, 14)}")
    expect earns(tab) == "Earns 1,500 m of the 2,000 m claimed"
    expect tab.texts(css(".pieces li > div > span")) == [
      "Already cleared by Yak on Feb 1, in sheet 1",
      "Buried again by snowfall 1 on Feb 3",
      "Winter snow",
    ]
    expect tab.texts(css(".pieces small")) == ["km 12 to 12.5", "km 12.5 to 13", "km 13 to 14"]
    expect tab.texts(css(".pieces li > :last-child")) == ["No credit", "500 m", "1,000 m"]
    expect tab.attribute(css(".band.buried"), "style") == "left: 25%; width: 25%;"

    strike_out(job.engineer, snowfall)
    tab.reload()
    expect earns(tab) == "Earns 1,000 m of the 2,000 m claimed"
  })
}

test "on one day the sheet handed in first gets the meter, whichever is accepted first" {
  play(() => {
    job = start_job()
    (first, second) = (hand_in(job.ann, 5, 10, 12), hand_in(job.bo, 5, 11.5, 14))
    for number in each([first, second], [second, first]) { accept(job.engineer, number) }
    tab = job.ann.open_tab("/sheets")
    expect tab.texts(css("td.earned")) == ["2,000 m", "2,000 m"]
    expect tab.texts(css("td.repeated")) == ["500 m", ""]
  })
}

test "both crews are told what's at stake while the sheet that's ahead is waiting" {
  play(() => {
    job = start_job()
    first = hand_in(job.ann, 5, 10, 12)
    _ = cleared(job, job.bo, 5, 11.5, 14)
    (anns, bos) = (job.ann.open_tab("/sheets/1"), job.bo.open_tab("/sheets/2"))
    expect earns(anns) == "Would earn 2,000 m of the 2,000 m claimed"
    expect anns.texts(css(".alert"))
      == ["It would go ahead of sheet 2, and take 500 m of credit that Ibex has now."]
    expect earns(bos) == "Earns 2,500 m of the 2,500 m claimed"
    expect bos.texts(css(".alert"))
      == ["Sheet 1 from Yak is ahead in line. If it's accepted, this earns 500 m less."]

    accept(job.engineer, first)
    bos.reload()
    expect earns(bos) == "Earns 2,000 m of the 2,500 m claimed" and bos.count(css(".alert")) == 0

    send_back(job.engineer, first)
    bos.reload()
    expect earns(bos) == "Earns 2,500 m of the 2,500 m claimed" and bos.count(css(".alert")) == 0
  })
}

test "a sheet takes nothing from one that a snowfall separates it from" {
  play(() => {
    job = start_job()
    _ = (block(job.engineer, 6, 10, 30), cleared(job, job.bo, 6, 10, 12))
    outcome = job.ann.send(Server.register.one(hand_in(job.ann, 5, 10, 12))).outcome
    expect outcome.effect == Effect { earns: 2_000, takes: [] }
  })
}
