// Accepting part of a sheet. The pass is km 0 to 20, work began on March 1, and today is March 20.
import calls { Seen }
import tasks
import test_tabs { BrowserTab, css }
import server/scenarios { becomes_true, kill, start, wait }
import ../share/entry { Part }
import ../share/stretch { Marker, Stretch }
import ./credit { Tally }
import ./fixtures { march }
import ./job {
  Job, accept, accept_part, accepting, accepting_part, block, cleared, credits, hand_in, road,
  rows_in, rows_of, seen, send_back, start_march_job,
}
import ./main { play }
import ./outcome { Effect }
import ./people { id_of, invited }
import ./periods { close_through, lines_of }
import ./preview
import ./register
import ./review
import ./statements

with scenarios

// Yak's sheet 1 is waiting, and is 100 m too long. Ibex's sheet 2 is behind it, and is accepted.
fn yak_overshot() -> Job {
  job = start_march_job()
  _ = hand_in(job.ann, march(5), 11, 14.1)
  _ = cleared(job, job.bo, march(5), 12, 15)
  job
}

test "what's left out of a sheet isn't clear, credited or repeated" {
  play(() => {
    job = start_march_job()
    accept_part(job.engineer, hand_in(job.ann, march(2), 0, 5), 0, 4.2)
    expect road(job) == (4_200, 15_800)
    expect job.bo.send(Server.credit.totals(none, none)).all
      == Tally { credited: 4_200, winter: 4_200 }
    expect rows_of(job.bo.send(Server.credit.statement(none, none)))
      == ["1,2027-03-02,Yak,0,4.2,4200,4200,0,0,0"]

    _ = cleared(job, job.bo, march(3), 4, 6)
    expect job.bo.send(Server.register.list()).map(it => (it.earned, it.repeated))
      == [(some(4_200), some(0)), (some(1_800), some(200))]
  })
}

test "a part is at least 1 m of the sheet and not all of it, and takes an engineer and a reason" {
  play(() => {
    job = start_march_job()
    sheet = seen(job.ann, hand_in(job.ann, march(2), 2, 5))
    refused: List<(Marker, Marker, Int, Text)> = [
      (1.999, 4, 2_001, "The part has to be within km 2 to 5."),
      (3, 5.001, 2_001, "The part has to be within km 2 to 5."),
      (3, 3, 0, "The two markers are the same."),
      (2, 5, 3_000, "That's the whole sheet, so use Accept."),
      (5, 2, 3_000, "That's the whole sheet, so use Accept."),
    ]
    for (from, to, earns, why) in refused {
      expect job.engineer.send(Server.preview.part(1, from, to)) == :refused(why)
      effect = Seen.of(Effect { earns, takes: [] })
      call = Server.review.accept_part(sheet, effect, Part { from, to, reason: "Why" })
      expect job.engineer.send(call) fails e and e.message == why
    }

    call = accepting_part(job.engineer, 1, 3, 4)
    expect job.ann.send(call) fails e and e.kind is :forbidden
    var blank = job.engineer.new_call(call)
    blank.body = blank.body.replace("You stopped short.", " ")
    expect blank.send().contains("Give a reason")
    expect seen(job.ann, 1).value == sheet.value

    accept_part(job.engineer, 1, 4.999, 5)
    expect credits(job) == [1, 0]
  })
}

test "a part tells road that was buried again from winter snow, and from a repeat" {
  play(() => {
    job = start_march_job()
    _ = cleared(job, job.ann, march(2), 0, 5)
    _ = block(job.engineer, march(4), 1, 3, cause: :slide)
    accept_part(job.engineer, hand_in(job.bo, march(4), 0, 6), 2, 5.5)
    expect job.bo.send(Server.credit.totals(none, none)).crews[1].tally
      == Tally { credited: 1_500, buried: 1_000, winter: 500, repeated: 2_000 }
    expect road(job).0 == 1_000
  })
}

test "a part is changed by returning the sheet, and both are in its history after a restart" {
  play(() => {
    job = yak_overshot()
    accept_part(job.engineer, 1, 14, 11)
    expect accept_part(job.engineer, 1, 11, 13) fails e and e.kind is :forbidden
    expect accept(job.engineer, 1) fails e and e.kind is :forbidden
    send_back(job.engineer, 1)
    expect credits(job) == [0, 3_000] and seen(job.bo, 1).value.part is none
    accept_part(job.engineer, 1, 11, 13)
    if each(false, true) {
      kill()
      start([])
    }

    expect credits(job) == [2_000, 2_000]
    expect job.ann.send(Server.register.one(1)).history.filter_map(it => it.part?.label())
      == ["km 11 to 14", "km 11 to 13"]

    send_back(job.engineer, 1)
    accept(job.engineer, 1)
    expect credits(job) == [3_100, 900] and seen(job.bo, 1).value.part is none
  })
}

test "a statement and its download give the part's markers" {
  play(() => {
    job = yak_overshot()
    accept_part(job.engineer, 1, 14, 11)
    figures = close_through(job.engineer, 7)
    expect lines_of(figures) == ["work 3000 on 1", "work 1000 on 2"]
    expect figures.lines[0].stretch == Stretch { from: 11_000, to: 14_000 }
    expect rows_of(job.bo.send(Server.statements.download(1)))
      == ["1,Work,1,2027-03-05,Yak,11,14,3000,", "1,Work,2,2027-03-05,Ibex,12,15,1000,"]
  })
}

test "a part isn't accepted once a colleague has changed what it takes, or returned the sheet" {
  play(() => {
    (job, (colleague, _)) = (yak_overshot(), invited("cy", :engineer))
    press = accepting_part(job.engineer, 1, 14, 11)
    returned = each(2, 1)
    send_back(colleague, returned)
    expect job.engineer.send(press) fails e and e.code == "changed_elsewhere"
    expect seen(job.ann, 1).value.status == if returned == 2 { :waiting } else { :returned }
  })
}

test "if two engineers accept a sheet at once, just one's choice is saved" {
  play(() => {
    (job, (colleague, _)) = (yak_overshot(), invited("cy", :engineer))
    engineers = [job.engineer, colleague]
    is_whole = each(false, true)
    theirs = if is_whole { accepting(colleague, 1) } else { accepting_part(colleague, 1, 11, 13) }
    presses = [accepting_part(job.engineer, 1, 11, 14), theirs]
    simulate(only: [], () => {
      worked = tasks.map_index(2, i => engineers[i].post_call(presses[i]).status() == 200)
      expect worked[0] != worked[1]
      expect credits(job)[0] == if worked[0] { 3_000 } else if is_whole { 3_100 } else { 2_000 }
    })
  })
}

test "someone who has been promoted can't accept part of their own sheet" {
  play(() => {
    job = yak_overshot()
    job.engineer.send(Server.people.set_role(id_of(job.engineer, "ann"), :engineer))
    expect accept_part(job.ann, 1, 11, 14) fails e and e.message.starts_with("You handed this")
  })
}

test "a crew can hand in what was left out, but not the same sheet again" {
  play(() => {
    job = yak_overshot()
    accept_part(job.engineer, 1, 11, 14)
    expect hand_in(job.ann, march(5), 11, 14.1) fails e and e.message.ends_with("as sheet 1.")
    expect hand_in(job.ann, march(5), 14, 14.1) == 3
  })
}

// ## The screens

test "every crew sees the part and what was left out, and only its own reads why" with test_tabs {
  play(() => {
    job = yak_overshot()
    accept_part(job.engineer, 1, 14, 11)
    (anns, bos) = (job.ann.open_tab("/sheets/1"), job.bo.open_tab("/sheets/1"))
    for tab in [anns, bos] {
      expect tab.texts(css("hgroup .status")) == ["Accepted in part"]
      expect tab.is_visible("Accepted in part, for km 11 to 14, with 100 m left out.")
      expect tab.texts(css(".earns")) == ["Earns 3,000 m of the 3,000 m in this part"]
      expect tab.texts(css(".bar-ends span")) == ["km 11", "km 14"]
    }

    expect anns.has_text(css(".history"), "Accepted in part by Admin, for km 11 to 14")
    expect anns.texts(css(".history blockquote")) == ["You stopped short."]
    expect not bos.has_text(css("main"), "You stopped")

    bos.visit("/sheets?filter=sheet.status:accepted")
    expect rows_in(bos, "main") == [
      "Sheet 2 | Mar 5, 2027 | Ibex | km 12 to 15 | Accepted | 1,000 m | 2,000 m",
      "Sheet 1 | Mar 5, 2027 | Yak | km 11 to 14.1 | Accepted in part km 11 to 14 | 3,000 m",
    ]

    send_back(job.engineer, 1)
    anns.reload()
    expect anns.texts(css(".earns")) == ["Would earn 3,100 m of the 3,100 m claimed"]
    expect not anns.has_text(css("main"), "left out")
    expect anns.has_text(css(".history"), "Accepted in part by Admin, for km 11 to 14")
  })
}

fn type_markers(tab: BrowserTab, from: Str, to: Str) {
  tab.type("From marker (km)", from)
  tab.type("To marker (km)", to)
}

// Opens the form for sheet 1, and fills it in for km 11 to 14.
fn filled_in(job: Job, address: Str) -> BrowserTab {
  tab = job.engineer.open_tab(address)
  tab.click("Accept part of sheet 1")
  type_markers(tab, "14", "11")
  tab.type("Reason", "You stopped at km 14.")
  tab
}

test "an engineer sees what a part would earn and take, and accepts it in its place in line"
    with test_tabs {
  play(() => {
    job = yak_overshot()
    if each(false, true) { send_back(job.engineer, 1) }
    is_queued = seen(job.ann, 1).value.status is :waiting and each(false, true)
    tab = filled_in(job, if is_queued { "/review" } else { "/sheets/1" })
    expect tab.texts(css("dialog .earns")) == ["Would earn 3,000 m of the 3,000 m in this part"]
    expect tab.texts(css("dialog .alert"))
      == ["It would go ahead of sheet 2, and take 2,000 m of credit that Ibex has now."]
    if each(false, true) {
      tab.click("Accept this part")
    } else {
      tab.press_in("To marker (km)", "enter")
    }

    expect tab.is_visible("Sheet 1 is accepted in part.") and not tab.is_visible("Accept this part")
    expect not tab.is_visible("Accept part of sheet 1") and credits(job) == [3_000, 1_000]
    expect job.ann.open_tab("/sheets/1").is_visible("You stopped at km 14.")
  })
}

test "the form says why a part is refused, and retyping it doesn't stop the press" with test_tabs {
  play(() => {
    job = yak_overshot()
    tab = filled_in(job, "/review")
    for (to, why) in [
      ("11", "The two markers are the same."),
      ("14.1", "That's the whole sheet, so use Accept."),
      ("14.101", "The part has to be within km 11 to 14.1."),
      ("13.0001", "Type two markers, to the meter, to see what that part would earn."),
    ] {
      type_markers(tab, "11", to)
      expect tab.is_visible(why) and tab.is_disabled("Accept this part")
    }

    for to in ["13", "12", "13"] { tab.type("To marker (km)", to) }
    tab.type("Reason", " ")
    tab.click("Accept this part")
    expect tab.is_visible("Give a reason, in up to 500 characters.")
    tab.type("Reason", "You stopped at km 13.")
    tab.click("Accept this part")
    expect credits(job) == [2_000, 2_000]
  })
}

test "a press on a part is refused once if a colleague has changed what it takes" with test_tabs {
  play(() => {
    (job, (colleague, _)) = (yak_overshot(), invited("cy", :engineer))
    tab = filled_in(job, each("/review", "/sheets/1"))
    if each(false, true) {
      send_back(colleague, 2)
      expect becomes_true(5s, () => tab.count(css("dialog .outcome .alert")) == 0)
      wait(1s)
      tab.click("Accept this part")
    } else {
      tab.set_network(:late_request(5s), only: "/_calls/review/accept_part")
      tab.click("Accept this part")
      send_back(colleague, 2)
      tab.set_network(:ok)
    }

    wait(10s)
    expect seen(job.ann, 1).value.status is :waiting
    expect tab.has_text(css("dialog"), "changed") and tab.value("Reason") == "You stopped at km 14."
    tab.click("Accept this part")
    expect credits(job) == [3_000, 0]
  })
}

test "a colleague's step on the sheet stops a press on a part, and a closing doesn't"
    with test_tabs {
  play(() => {
    (job, (colleague, _)) = (yak_overshot(), invited("cy", :engineer))
    tab = filled_in(job, "/sheets/1")
    is_closed = each(false, true)
    if is_closed { _ = close_through(colleague, 7) } else { send_back(colleague, 1) }
    wait(5s)
    expect tab.count(css("dialog .carried")) == Int(is_closed)
    tab.click("Accept this part")
    expect (seen(job.ann, 1).value.status is :accepted) == is_closed
  })
}

test "on a bad connection, a part can't be accepted on another's figures" with test_tabs {
  play(() => {
    job = yak_overshot()
    tab = filled_in(job, "/review")
    tab.set_network(:lost_reply(1_000), only: "/_calls/preview/part")
    type_markers(tab, "11", "13")
    expect tab.is_disabled("Accept this part")
    tab.press_in("To marker (km)", "enter")
    wait(1s)
    expect tab.is_visible("Working out the credit…") and tab.count(css("dialog .earns")) == 0
    expect seen(job.ann, 1).value.status is :waiting
  })
}

test "a part is accepted just once through a lost reply" with test_tabs {
  play(() => {
    job = yak_overshot()
    tab = filled_in(job, "/sheets/1")
    tab.set_network(:lost_reply(1), only: "/_calls/review/accept_part")
    tab.click("Accept this part")
    expect becomes_true(1m, () => not tab.is_visible("Accept this part"))
    expect seen(job.ann, 1).value.steps == 2 and credits(job) == [3_000, 1_000]
  })
}

test "what's typed for one sheet's part isn't offered for another's" with test_tabs {
  play(() => {
    job = yak_overshot()
    _ = hand_in(job.bo, march(6), 10, 15)
    tab = filled_in(job, "/review")
    if each(false, true) { tab.click("Cancel") } else { tab.reload() }
    wait(1s)
    tab.click("Accept part of sheet 3")
    expect tab.value("Reason") == "" and tab.value("To marker (km)") == ""
  })
}
