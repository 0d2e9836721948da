import test_tabs { BrowserTab, css }
import server/scenarios
import ../share/geography { Pass }
import ./fixtures { february, march, test_pass }
import ./job {
  Job, block, cleared, credits, entry_on, hand_in, start_job, start_march_job, strike_out,
}
import ./main { play }
import ./pass
import ./setup { describe_pass }

with scenarios

test "an engineer records a slide, and strikes it out with a reason" with test_tabs {
  play(() => {
    job = start_job()
    tab = job.engineer.open_tab("/blockages")
    expect tab.has_text(css("main"), "Nothing has fallen since work began.")
    tab.click("Record a blockage")
    tab.type("What fell", "slide")
    tab.type("Date it fell", "2027-02-03")
    tab.type("From marker (km)", "12.4")
    tab.type("To marker (km)", "12")
    tab.type("Note (optional)", "Rock and ice")
    tab.click("Before that day's work")
    tab.click("Record")
    expect tab.texts(css("tbody td"))[..5]
      == ["Slide 1", "Feb 3, 2027", "km 12 to 12.4", "Rock and ice", "Admin"]

    camp = job.ann.open_tab("/blockages")
    expect camp.is_visible("Slide 1") and camp.count(css("main button", text: "Strike out")) == 0
    expect not camp.is_visible("Record a blockage")

    tab.click("Strike out slide 1")
    tab.type("Reason", "Wrong road")
    tab.click("Strike it out")
    expect tab.is_visible("Struck out by Admin: Wrong road") and tab.count(css("del")) == 3
  })
}

test "a crew can't record or strike out a blockage, and none is struck out twice" {
  play(() => {
    job = start_job()
    expect block(job.ann, february(1), 10, 11) fails e and e.kind is :forbidden
    number = block(job.engineer, february(1), 10, 11)
    expect strike_out(job.ann, number) fails e and e.kind is :forbidden
    strike_out(job.engineer, number)
    expect strike_out(job.engineer, number) fails e
      and e.message == "That has already been struck out."
  })
}

test "a blockage can be dated tomorrow, but no later" {
  play(() => {
    engineer = start_job().engineer
    tomorrow = entry_on(march(2), 10, 11)
    expect engineer.send(Server.blockages.record(:slide, :before, tomorrow)) == 1
    later = entry_on(march(3), 10, 11)
    expect engineer.send(Server.blockages.record(:slide, :before, later)) fails e
      and e.message == "The date can't be after 2027-03-02."
  })
}

test "the limits on a blockage's date go by the date that's saved" {
  play(() => {
    engineer = start_march_job(today: march(10)).engineer
    (tomorrows, early) = (entry_on(march(11), 2, 3), entry_on(february(28), 2, 3))
    last = Entry { ..early, date: time.Date.of(9999, 12, 31) else never }
    for entry in [tomorrows, last] {
      expect engineer.send(Server.blockages.record(:slide, :after, entry)) fails e
        and e.message == "It would be saved under the next day, which can't be after 2027-03-11."
    }

    for call in [
      Server.blockages.record(:slide, :before, early),
      Server.blockages.record(:slide, :after, entry_on(february(27), 2, 3)),
    ] {
      expect engineer.send(call) fails e and e.message == "Work on the pass began on 2027-03-01."
    }

    _ = engineer.send(Server.blockages.record(:slide, :before, tomorrows))
    _ = engineer.send(Server.blockages.record(:slide, :after, early))
    expect engineer.send(Server.blockages.list()).map(it => it.date) == [march(11), march(1)]
  })
}

test "the pass can't be changed so as to leave a blockage out" {
  play(() => {
    engineer = start_job().engineer
    _ = block(engineer, february(2), 10, 11)
    later = Pass { ..test_pass(), first_day: february(3) }
    expect describe_pass(engineer, later) fails e
      and e.message == "That would leave out snowfall 1, for km 10 to 11 on 2027-02-02."
  })
}

// Yak has cleared km 0 to 5 today, and the engineer types a slide on it, under the form's own date.
fn type_todays_slide(job: Job) -> BrowserTab {
  _ = cleared(job, job.ann, march(10), 0, 5)
  tab = job.engineer.open_tab("/blockages")
  tab.click("Record a blockage")
  tab.type("What fell", "slide")
  tab.type("From marker (km)", "2")
  tab.type("To marker (km)", "2.3")
  expect tab.value("Date it fell") == "2027-03-10"
  tab
}

test "a slide that fell after the day's work closes the road that was cleared" with test_tabs {
  play(() => {
    job = start_march_job(today: march(10))
    tab = type_todays_slide(job)
    tab.click("Record")
    expect job.engineer.send(Server.blockages.list()).is_empty()

    tab.click("After that day's work")
    expect tab.is_visible("It will be saved under Mar 11, 2027.")
    expect not tab.screen().contains("reported clear")
    tab.click("Record")
    expect tab.texts(css("tbody td"))[..3] == ["Slide 1", "Mar 11, 2027", "km 2 to 2.3"]
    expect job.bo.send(Server.pass.standing(none))?.clear_from_start == 2_000
    expect credits(job) == [5_000, 0]

    // The answer isn't carried over to the next blockage.
    tab.click("Record a blockage")
    expect not tab.is_checked("Before that day's work")
      and not tab.is_checked("After that day's work")
  })
}

test "a slide that fell before the day's work can be recorded, though its road stays clear"
    with test_tabs {
  play(() => {
    job = start_march_job(today: march(10))
    tab = type_todays_slide(job)
    tab.click("Before that day's work")
    expect tab.is_visible("It will be saved under Mar 10, 2027.")
    expect tab.texts(css(".alert")) == ["300 m would still be reported clear, by sheet 1."]
    tab.click("Record")
    expect tab.texts(css("tbody td"))[..3] == ["Slide 1", "Mar 10, 2027", "km 2 to 2.3"]
    expect job.bo.send(Server.pass.standing(none))?.clear_from_start == 5_000
  })
}

test "the road that would stay clear leaves out what was buried later, and a waiting sheet's"
    with test_tabs {
  play(() => {
    job = start_march_job(today: march(10))
    _ = cleared(job, job.ann, march(8), 0, 5)
    _ = block(job.engineer, march(9), 4, 6)
    _ = hand_in(job.bo, march(10), 6, 7)
    tab = job.engineer.open_tab("/blockages")
    tab.click("Record a blockage")
    tab.type("What fell", "slide")
    tab.type("Date it fell", "2027-03-07")
    tab.type("From marker (km)", "3")
    tab.type("To marker (km)", "7")
    tab.click("After that day's work")
    expect tab.is_visible("It will be saved under Mar 8, 2027.")
    expect tab.texts(css(".alert")) == ["1,000 m would still be reported clear, by sheet 1."]
  })
}
