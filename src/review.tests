import tasks
import test_tabs { css }
import server/scenarios { TestClient, becomes_true, wait }
import ../share/status { Status }
import ./fixtures { february, march }
import ./job {
  accept, accepting, block, cleared, correct, credits, entry_on, hand_in, seen, send_back,
  start_job, start_march_job, strike_out, withdraw,
}
import ./main { play }
import ./people { id_of, invited }

with scenarios

test "a sheet is returned with a reason, corrected and accepted" with test_tabs {
  play(() => {
    job = start_job()
    _ = hand_in(job.ann, february(1), 10, 14.25)
    (office, camp) = (job.engineer.open_tab("/sheets/1"), job.ann.open_tab("/sheets/1"))
    office.click("Return sheet 1")
    office.type("Reason", " ")
    office.click("Return to the crew")
    expect office.is_visible("Give a reason, in up to 500 characters.")
    office.type("Reason", "You stopped at km 12.")
    office.click("Return to the crew")
    expect becomes_true(5s, () => camp.is_visible("Admin returned it: You stopped at km 12."))

    wait(1s)
    camp.click("Correct")
    expect camp.value("To marker (km)").starts_with("14.25")
    camp.type("To marker (km)", "12")
    camp.click("Hand in the correction")
    expect camp.address() == "/sheets/2" and camp.has_text(css("main"), "This corrects sheet 1.")

    office.click("sheet 2")
    office.click("Accept sheet 2")
    expect office.texts(css("hgroup .status")) == ["Accepted"]
    statuses = job.bo.send(Server.register.list()).map(it => it.sheet.status)
    expect statuses == [Status.replaced, :accepted]
    expect office.texts(css(".history li > div")).map(line => Text(line.cut_text("Mar").0.trim()))
      == ["Handed in by ann", "Accepted by Admin"]
    expect not job.bo.open_tab("/sheets/1").has_text(css("main"), "You stopped")
  })
}

test "a crew withdraws a sheet, and can then hand it in afresh" with test_tabs {
  play(() => {
    job = start_job()
    _ = hand_in(job.ann, february(1), 10, 11)
    tab = job.ann.open_tab("/sheets/1")
    tab.click("Withdraw")
    tab.click("Withdraw it")
    expect tab.texts(css("hgroup .status")) == ["Withdrawn"]
    expect accept(job.engineer, 1) fails e and e.message == "The crew has withdrawn this sheet."
    expect hand_in(job.ann, february(1), 10, 11) == 2
  })
}

test "a correction goes to the back of the line, and the sheet that it replaces earns nothing"
    with test_tabs {
  play(() => {
    job = start_march_job()
    _ = (hand_in(job.ann, march(2), 0, 5), hand_in(job.bo, march(2), 4, 6))
    expect correct(job.ann, 1, entry_on(march(2), 0, 4.5)) == 3
    for number in [3, 2] { accept(job.engineer, number) }
    expect credits(job) == [4_000, 2_000]
    tab = job.ann.open_tab("/sheets/1")
    expect tab.texts(css(".alert")) == ["The crew replaced this with sheet 3."]
    expect tab.is_visible("This sheet no longer counts, and earns nothing.")
  })
}

test "a correction that's refused leaves the old sheet as it was" {
  play(() => {
    job = start_job()
    _ = hand_in(job.ann, february(1), 10, 11)
    expect correct(job.ann, 1, entry_on(february(1), 10, 99)) fails _
    expect seen(job.ann, 1).value.status is :waiting
  })
}

fn try_to_make(person: TestClient, next: Status) {
  match next {
    :accepted => accept(person, 1)
    :returned => send_back(person, 1)
    :withdrawn => withdraw(person, 1)
    else => _ = correct(person, 1, entry_on(february(1), 10, 12))
  }
}

test "the page offers each person just what the server allows" {
  play(() => {
    job = start_job()
    _ = hand_in(job.ann, february(1), 10, 11)
    status = each(Status.waiting, :accepted, :returned, :withdrawn)
    if status is :accepted { accept(job.engineer, 1) }
    if status is :returned { send_back(job.engineer, 1) }
    if status is :withdrawn { withdraw(job.ann, 1) }

    who = each(0..3)
    person = copy [job.engineer, job.ann, job.bo][who]
    expected: List<Status> = match (who, status) {
      (0, :waiting) => [:accepted, :returned]
      (0, :accepted) => [:returned]
      (0, :returned) => [:accepted]
      (1, :waiting | :returned) => [:withdrawn, :replaced]
      else => []
    }

    expect person.send(Server.register.one(1)).may_become == expected

    for next in Status.all.filter(it => it is not :waiting and not expected.has(it)) {
      expect try_to_make(person, next) fails e and e.kind is :forbidden
    }
  })
}

test "someone who has been promoted can't decide on their own sheet" {
  play(() => {
    job = start_job()
    _ = (hand_in(job.ann, february(1), 10, 11), hand_in(job.bo, february(1), 11, 12))
    job.engineer.send(Server.people.set_role(id_of(job.engineer, "ann"), :engineer))
    expect accept(job.ann, 1) fails e and e.message.starts_with("You handed this sheet in")
    accept(job.ann, 2)
  })
}

test "Review offers someone who has been promoted every sheet but their own" with test_tabs {
  play(() => {
    job = start_march_job()
    _ = (hand_in(job.ann, march(2), 0, 5), hand_in(job.bo, march(2), 15, 20))
    job.engineer.send(Server.people.set_role(id_of(job.engineer, "ann"), :engineer))
    tab = job.ann.open_tab("/review")
    expect tab.texts(css("article h2")) == ["Sheet 1", "Sheet 2"]
    notice = "You handed this in, so another engineer has to decide on it."
    expect tab.has_text(css("article:first-child"), notice)
    expect tab.count(css("article:first-child button")) == 0
    expect tab.texts(css("article:last-child button")) == ["Return", "Accept part", "Accept"]
    tab.click("Accept sheet 2")
    expect credits(job) == [0, 5_000]
  })
}

test "an engineer who is behind can't accept a sheet that has just been returned" {
  play(() => {
    job = start_job()
    _ = hand_in(job.ann, february(1), 10, 11)
    acceptance = accepting(job.engineer, 1)
    send_back(job.engineer, 1)
    expect job.engineer.send(acceptance) fails e and e.code == "changed_elsewhere"
  })
}

test "an engineer who is behind can't undo a second return, which they haven't read" {
  play(() => {
    job = start_job()
    send_back(job.engineer, hand_in(job.ann, february(1), 10, 11))
    acceptance = accepting(job.engineer, 1)
    accept(job.engineer, 1)
    send_back(job.engineer, 1)
    expect job.engineer.send(acceptance) fails e and e.code == "changed_elsewhere"
  })
}

// Accepts sheet 1 if it's returned, and otherwise returns it.
fn overturn(engineer: TestClient) {
  if seen(engineer, 1).value.status is :returned {
    accept(engineer, 1)
  } else {
    send_back(engineer, 1)
  }
}

test "no decision is taken on a sheet that has taken any step since it was shown" {
  set_time_limit(2m)
  play(() => {
    job = start_job()
    _ = hand_in(job.ann, february(1), 10, 11)
    for _ in 0..each(0..=2) { overturn(job.engineer) }
    (sheet, acceptance) = (seen(job.ann, 1), accepting(job.engineer, 1))
    for _ in 0..each(1..=4) { overturn(job.engineer) }

    before = job.engineer.send(Server.register.one(1))
    _ = job.engineer.post_call(acceptance)
    _ = job.engineer.post_call(Server.review.send_back(sheet, "Late"))
    _ = job.ann.post_call(Server.sheets.withdraw(sheet))
    _ = job.ann.post_call(Server.sheets.correct(sheet, entry_on(february(1), 10, 12)))
    expect job.engineer.send(Server.register.one(1)).history == before.history
  })
}

test "if a crew withdraws a sheet as it's accepted, just one of those happens" {
  play(() => {
    job = start_job()
    _ = hand_in(job.ann, february(1), 10, 11)
    acceptance = accepting(job.engineer, 1)
    withdrawing = Server.sheets.withdraw(seen(job.ann, 1))
    simulate(only: [], () => {
      worked = tasks.map_index(2, i => {
        reply = if i == 0 {
          job.engineer.post_call(acceptance)
        } else {
          job.ann.post_call(withdrawing)
        }

        reply.status() == 200
      })

      expect worked[0] != worked[1]
      expect seen(job.bo, 1).value.status == if worked[0] { Status.accepted } else { :withdrawn }
    })
  })
}

test "an engineer works down the queue, which is in replay order" with test_tabs {
  play(() => {
    job = start_job()
    _ = (
      hand_in(job.ann, february(6), 11, 14),
      hand_in(job.bo, february(5), 10, 12),
      hand_in(job.bo, february(6), 13, 15),
    )
    tab = job.engineer.open_tab("/")
    expect tab.texts(css("nav .count")) == ["3"]
    tab.click("Review them")
    expect tab.texts(css("article h2")) == ["Sheet 2", "Sheet 1", "Sheet 3"]
    expect tab.texts(css(".earns strong")) == ["2,000 m", "3,000 m", "2,000 m"]

    tab.click("Accept sheet 2")
    expect tab.texts(css(".earns strong")) == ["2,000 m", "2,000 m"]
    wait(1s)
    tab.click("Accept sheet 1")
    expect tab.texts(css(".earns strong")) == ["1,000 m"]
    wait(1s)
    tab.click("Accept sheet 3")
    expect tab.is_visible("No sheets are waiting") and tab.count(css("nav .count")) == 0
    expect job.ann.send(Server.review.queue()) fails e and e.kind is :forbidden
  })
}

test "an engineer's own decisions don't stop their next, in any order" with test_tabs {
  play(() => {
    job = start_job()
    _ = (
      hand_in(job.ann, february(1), 10, 12),
      hand_in(job.ann, february(2), 10, 13),
      hand_in(job.bo, february(3), 10, 14),
    )
    tab = job.engineer.open_tab("/review")
    for number in each([1, 2, 3], [3, 2, 1], [2, 1, 3]) {
      tab.click("Accept sheet {number}")
      wait(5s)
      expect seen(job.ann, number).value.status is :accepted
    }
  })
}

test "a sheet isn't accepted if a late snowfall has changed what it earns" {
  play(() => {
    job = start_job()
    _ = cleared(job, job.ann, february(1), 10, 20)
    acceptance = accepting(job.engineer, hand_in(job.bo, february(5), 10, 20))
    _ = block(job.engineer, february(3), 10, 18)
    expect job.engineer.send(acceptance) fails e and e.message.starts_with("What this sheet earns")
  })
}

test "Accept stops once if a colleague's snowfall has changed the figure on the screen"
    with test_tabs {
  play(() => {
    (job, (colleague, _)) = (start_job(), invited("cy", :engineer))
    _ = (cleared(job, job.ann, february(1), 10, 20), hand_in(job.bo, february(5), 10, 20))
    tab = job.engineer.open_tab("/review")
    expect tab.texts(css(".earns strong")) == ["0 m"]
    _ = block(colleague, february(3), 10, 18)
    expect becomes_true(5s, () => tab.texts(css(".earns strong")) == ["8,000 m"])
    wait(1s)
    tab.click("Accept sheet 2")
    expect seen(job.bo, 2).value.status is :waiting
    wait(1s)
    tab.click("Accept sheet 2")
    expect seen(job.bo, 2).value.status is :accepted
  })
}

type Upset = blocks | strikes_out | accepts_ahead | returns_ahead | accepts_behind | elsewhere

test "Accept stops just when someone else has changed what the sheet earns or takes"
    with test_tabs {
  set_time_limit(2m)
  play(() => {
    (job, (colleague, _)) = (start_job(), invited("cy", :engineer))
    number = hand_in(job.bo, february(5), 10, 20)
    (ahead, snowfall) =
      (cleared(job, job.ann, february(1), 10, 14), block(colleague, february(2), 10, 11))
    (rival, behind) = (hand_in(job.ann, february(4), 15, 16), hand_in(job.ann, february(6), 19, 21))
    tab = job.engineer.open_tab(each("/review", "/sheets/1"))
    upset = Upset.all[each(0..Upset.all.size)]
    match upset {
      :blocks => _ = block(colleague, february(3), 11, 12)
      :strikes_out => strike_out(colleague, snowfall)
      :accepts_ahead => accept(colleague, rival)
      :returns_ahead => send_back(colleague, ahead)
      :accepts_behind => accept(colleague, behind)
      :elsewhere => _ = block(colleague, february(3), 25, 26)
    }

    wait(5s)
    tab.click("Accept sheet {number}")
    expect (seen(job.bo, number).value.status is :accepted) == (upset is :elsewhere)
  })
}

test "only its own crew is told that a sheet has come back" with test_tabs {
  play(() => {
    job = start_job()
    send_back(job.engineer, hand_in(job.ann, february(1), 10, 11))
    _ = hand_in(job.ann, february(2), 11, 12)
    expect job.ann.open_tab("/").texts(css(".to-do"))
      == ["Sheet 1 was returned to your crew, to correct or withdraw."]
    expect job.bo.open_tab("/").count(css(".to-do")) == 0
  })
}
