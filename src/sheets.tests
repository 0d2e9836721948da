import calls { Edit }
import tasks
import test_tabs { BrowserTab, css }
import server/scenarios { anonymous, kill, start, wait }
import ../share/geography { Pass }
import ./account { joined }
import ./crews { new_crew, post }
import ./fixtures { february, march, test_pass }
import ./job {
  Job, entry_on, hand_in, handing_in, handing_in_for, start_job, start_march_job, strike_out,
  withdraw,
}
import ./main { play }
import ./register
import ./setup { describe_pass }
import ./blockages

with scenarios

test "a crew hands in a sheet from the far end, after a slip with a marker" with test_tabs {
  play(() => {
    tab = start_job().ann.open_tab("/sheets")
    tab.click("Hand in a sheet")
    expect tab.value("Date cleared") == "2027-03-01"
    tab.type("From marker (km)", "30.5")
    tab.type("To marker (km)", "28.75")
    tab.type("Note (optional)", "Deep drifts")
    tab.click("Hand in")
    expect tab.is_visible("The road runs from km 10 to 30.")
    tab.type("From marker (km)", "30")
    tab.click("Hand in")
    expect tab.address() == "/sheets/1" and tab.is_visible("Deep drifts")
    expect tab.has_text(css("hgroup"), "km 28.75 to 30")
  })
}

test "a sheet needs a day of the season, two markers and a crew" {
  play(() => {
    job = start_job()
    early = entry_on(february(1).plus_days(-1) else never, 10, 11)
    expect job.ann.send(handing_in(job.ann, early)) fails e
      and e.message == "Work on the pass began on 2027-02-01."
    expect hand_in(job.ann, february(1), 12, 12) fails e
      and e.message == "The two markers are the same."
    expect hand_in(job.engineer, february(1), 10, 11) fails e and e.kind is :forbidden
    expect hand_in(joined("cy"), february(1), 10, 11) fails e and e.kind is :forbidden
    expect hand_in(anonymous(), february(1), 10, 11) fails e and e.kind is :signed_out
  })
}

test "a note has up to 500 characters, in any script" with test_tabs {
  play(() => {
    ann = start_march_job().ann
    (tab, letter) = (ann.open_tab("/hand-in"), each("a", "न"))
    tab.type("From marker (km)", "6")
    tab.type("To marker (km)", "7")
    tab.type("Note (optional)", letter.repeat(501))
    tab.click("Hand in")
    expect tab.is_visible("Keep it to 500 characters.")
    expect ann.send(Server.register.list()).is_empty()
    tab.type("Note (optional)", letter.repeat(500))
    tab.click("Hand in")
    expect ann.send(Server.register.one(1)).history[0].remark == letter.repeat(500)
  })
}

test "a day begins at midnight at the pass, and not in UTC" {
  play(() => {
    ann = start_job().ann
    tomorrows = handing_in(ann, entry_on(march(2), 10, 11))

    wait(9h + 25m)
    expect ann.send(tomorrows) fails e and e.message == "The date can't be after 2027-03-01."
    wait(10m)
    expect ann.send(tomorrows) == 1
  })
}

test "when crews hand in at once, each gets its own place, and a crew's double is refused" {
  play(() => {
    job = start_job()
    senders = [job.ann, job.bo, job.ann, job.bo]
    simulate(only: [], () => {
      replies = tasks.map_index(
        4,
        i => senders[i].post_call(handing_in_for(1 + i % 2, entry_on(february(1), 10, 11))),
      )
      expect replies.count(reply => reply.contains("has already handed that in")) == 2
      expect job.ann.send(Server.register.list()).map(it => it.sheet.number) == [1, 2]
    })
  })
}

test "a sheet is saved once over a bad connection, and outlasts a restart" with test_tabs {
  play(() => {
    ann = start_job().ann
    tab = ann.open_tab("/hand-in")
    tab.type("From marker (km)", "10")
    tab.type("To marker (km)", "11")
    tab.set_network(
      each(:lost_request(1), :lost_reply(1), :repeat(5s)),
      only: "/_calls/sheets/hand_in",
    )
    tab.click("Hand in")
    wait(45s)
    expect tab.address() == "/sheets/1"
    kill()
    start([])
    expect ann.send(Server.register.list()).size == 1
  })
}

test "a sheet that's typed in the evening and sent next morning keeps its date" with test_tabs {
  play(() => {
    ann = start_job().ann
    tab = ann.open_tab("/hand-in")
    tab.type("From marker (km)", "10")
    tab.type("To marker (km)", "11")
    wait(18h)
    tab.reload()
    tab.click("Continue here")
    tab.click("Hand in")
    expect ann.send(Server.register.list()).map(it => "{it.sheet.date}") == ["2027-03-01"]
    tab.visit("/hand-in")
    expect (tab.value("Date cleared"), tab.value("From marker (km)")) == ("2027-03-02", "")
  })
}

test "the pass can't be changed so as to leave a sheet out" {
  play(() => {
    job = start_job()
    _ = hand_in(job.ann, february(2), 10, 11)
    var shorter = test_pass()
    shorter.start.marker = 10.5
    expect describe_pass(job.engineer, shorter) fails e
      and e.message == "That would leave out sheet 1, for km 10 to 11 on 2027-02-02."
  })
}

test "a sheet is saved once, with its history, even if the server crashes or its disk fails" {
  set_time_limit(2m)
  play(() => {
    ann = start_job().ann
    same_call = ann.with_header("idempotency-key", "first-sheet")
    _ = simulate(() => same_call.post_call(handing_in_for(1, entry_on(february(1), 10, 11))))
    expect hand_in(same_call, february(1), 10, 11) == 1
    expect ann.send(Server.register.list()).size == 1
    expect ann.send(Server.register.one(1)).history.size == 1
  })
}

test "the time zone can't be changed so as to put a record in the future" {
  play(() => {
    job = start_job()
    wait(9h + 35m)  // It's just after midnight in India, and not yet in Pakistan.
    today = march(2)
    is_sheet = each(true, false)
    can_count = each(true, false)
    if is_sheet {
      _ = hand_in(job.ann, today, 10, 11)
      if not can_count { withdraw(job.ann, 1) }
    } else {
      tomorrows = entry_on(today.plus_days(1) else never, 10, 11)
      _ = job.engineer.send(Server.blockages.record(:slide, :before, tomorrows))
      if not can_count { strike_out(job.engineer, 1) }
    }

    moving = Server.setup.describe(
      Edit.of(some(test_pass()), some(Pass { ..test_pass(), zone: :pakistan }))
    )
    record = if is_sheet { "sheet 1" } else { "slide 1" }
    expect job.engineer.send(moving) fails e
      and e.message.starts_with("That would leave out {record}, for km 10 to 11")
    wait(30m)
    expect job.engineer.send(moving)?.zone == :pakistan
  })
}

fn type_sheet(job: Job) -> BrowserTab {
  tab = job.ann.open_tab("/hand-in")
  tab.resize(390, 800)
  tab.type("From marker (km)", "11")
  tab.type("To marker (km)", "12")
  tab.type("Note (optional)", "The dozer broke.")
  tab
}

fn crews_with_sheets(job: Job) -> List<Text> {
  job.engineer.send(Server.register.list()).map(it => Text(it.sheet.crew.name))
}

fn crew_named(tab: BrowserTab) -> List<Text> { tab.texts(css("form .badge")) }

type Moved = with_form_open | with_page_closed | overnight | with_press_on_its_way

test "a sheet that was typed for one crew goes to another only by a second press" with test_tabs {
  play(() => {
    job = start_job()
    var tab = type_sheet(job)
    moved = Moved.all[each(0..Moved.all.size)]
    if moved is :with_press_on_its_way {
      tab.set_network(:late_request(1s), only: "/_calls/sheets/hand_in")
      tab.click("Hand in")
      post(job.engineer, "ann", 2)
    } else {
      if moved is not :with_form_open { tab.close() }
      post(job.engineer, "ann", 2)
      wait(if moved is :overnight { 18h } else { 5s })
      if moved is not :with_form_open { tab = job.ann.open_tab("/hand-in") }
      if moved is :overnight { tab.click("Continue here") }
      tab.click("Hand in")
    }

    wait(5s)
    expect crews_with_sheets(job) == []
    expect tab.has_text(css("form"), "This was typed for Yak, and you're now in Ibex.")
    expect ["From marker (km)", "To marker (km)", "Note (optional)"].map(it => tab.value(it))
      == ["11", "12", "The dozer broke."]
    expect crew_named(tab) == ["Ibex"]
    tab.click("Hand in")
    expect crews_with_sheets(job) == ["Ibex"] and tab.address() == "/sheets/1"
  })
}

test "a sheet's form names its crew, and renaming that crew doesn't stop Hand in" with test_tabs {
  play(() => {
    job = start_job()
    tab = type_sheet(job)
    expect crew_named(tab) == ["Yak"]
    _ = job.engineer.send(Server.crews.rename(1, Edit.of("Yak", "Snow Yak")))
    if each(false, true) {
      wait(5s)
      if each(false, true) { tab.reload() }
      expect crew_named(tab) == ["Snow Yak"]
    }

    tab.click("Hand in")
    expect crews_with_sheets(job) == ["Snow Yak"]
  })
}

test "a blank form follows a move, and a typed one goes on naming the crew that it was typed for"
    with test_tabs {
  play(() => {
    job = start_job()
    is_typed = each(false, true)
    tab = if is_typed { type_sheet(job) } else { job.ann.open_tab("/hand-in") }
    post(job.engineer, "ann", 2)
    wait(5s)
    if each(false, true) { tab.reload() }
    tab.type("From marker (km)", "13")
    tab.type("To marker (km)", "14")
    expect crew_named(tab) == [if is_typed { "Yak" } else { "Ibex" }]
    tab.double_click("Hand in")
    expect crews_with_sheets(job).size == Int(not is_typed)
  })
}

test "a sheet is refused a second time if its author changes crew again" with test_tabs {
  play(() => {
    job = start_job()
    tab = type_sheet(job)
    post(job.engineer, "ann", 2)
    tab.click("Hand in")
    post(job.engineer, "ann", new_crew(job.engineer, "Tahr"))
    wait(5s)
    tab.reload()
    tab.click("Hand in")
    expect tab.has_text(css("form"), "This was typed for Ibex, and you're now in Tahr.")
    expect crews_with_sheets(job) == [] and crew_named(tab) == ["Tahr"]
  })
}

test "a correction names its crew, and is refused once its author is in another" with test_tabs {
  play(() => {
    job = start_job()
    tab = job.ann.open_tab("/sheets/{hand_in(job.ann, february(1), 10, 11)}/correct")
    tab.type("Note (optional)", "The dozer broke.")
    post(job.engineer, "ann", 2)
    wait(5s)
    tab.click("Hand in the correction")
    expect tab.has_text(css("form"), "This was typed for Yak, and you're now in Ibex.")
    expect crew_named(tab) == ["Yak"] and tab.value("Note (optional)") == "The dozer broke."
    expect crews_with_sheets(job) == ["Yak"]
  })
}
