import tasks
import test_tabs { css }
import server/scenarios { becomes_true, wait }
import ../share/stretch { Stretch }
import ./crews { Crew }
import ./fixtures { february, march }
import ./job { accept, cleared, hand_in, send_back, start_march_job }
import ./main { play }
import ./people { invited }
import ./periods {
  close_through, closing_through, first_week_closed, lines_of, proposal, sums_of, three_sheets,
}
import ./statements
import ./credit

with scenarios

test "an engineer closes a period once, through a day of work that's over" {
  play(() => {
    job = three_sheets()
    shown = proposal(job.engineer, 7).shown
    for (through, reason) in [
      (february(28), "Work on the pass began on 2027-03-01."),
      (march(20), "Choose a day before today, which is 2027-03-20 at the pass."),
    ] {
      expect job.engineer.send(Server.closing.close(Seen.of(Shown { ..shown, through }))) fails e
        and e.message == reason
    }

    expect job.ann.send(Server.closing.close(Seen.of(shown))) fails e and e.kind is :forbidden
    expect job.engineer.send(Server.closing.close(Seen.of(shown))) == 1
    page = job.bo.send(Server.statements.one(1))
    expect (page.heading.from, page.heading.through) == (march(1), march(7))
    expect lines_of(page.figures) == ["work 5000 on 1", "work 3000 on 2"]
    line = page.figures.lines[1]
    expect (line.crew, line.date, line.stretch)
      == (Crew { number: 2, name: "Ibex" }, march(3), Stretch { from: 4_000, to: 8_000 })

    expect job.engineer.send(Server.closing.close(Seen.of(shown))) fails e
      and e.message == "Every day through 2027-03-07 is already closed."
  })
}

test "a late sheet leaves the closed statement as it was, and is carried forward once" {
  play(() => {
    job = first_week_closed()
    first = job.bo.send(Server.statements.one(1))
    _ = cleared(job, job.ann, march(2), 5, 7)
    expect job.bo.send(Server.statements.one(1)) == first
    credit = job.bo.send(Server.credit.totals(march(1), march(7)))
    expect credit.crews.map(it => it.tally.credited) == [7_000, 1_000]

    second = close_through(job.engineer, 14)
    expect lines_of(second) == ["adjustment -2000 on 2", "work 2000 on 3", "adjustment 2000 on 4"]
    expect sums_of(second)
      == ["Yak 2000 + 2000 = 4000", "Ibex 0 + -2000 = -2000", "All 2000 + 0 = 2000"]
    expect close_through(job.engineer, 15).lines.is_empty()
    expect job.bo.send(Server.statements.list()).map(it => (it.number, it.from.day, it.through.day))
      == [(1, 1, 7), (2, 8, 14), (3, 15, 15)]
  })
}

test "a waiting sheet is counted, doesn't stop the closing, and is an adjustment later" {
  play(() => {
    job = start_march_job()
    _ = hand_in(job.ann, march(5), 0, 3)
    _ = cleared(job, job.bo, march(5), 2, 4)
    _ = cleared(job, job.bo, march(6), 2, 3)
    expect [4, 5, 7].map(day => proposal(job.engineer, day).waiting) == [0, 1, 1]
    expect lines_of(close_through(job.engineer, 7)) == ["work 2000 on 2", "work 0 on 3"]
    expect proposal(job.engineer, 14).waiting == 1

    accept(job.engineer, 1)
    expect lines_of(close_through(job.engineer, 14))
      == ["adjustment 3000 on 1", "adjustment -1000 on 2"]
  })
}

test "a late Close is refused just if the statement is no longer the one shown" {
  play(() => {
    job = first_week_closed()
    press = closing_through(job.engineer, 14)
    upset = each("returned", "new crew", "accepted later", "handed in")
    match upset {
      "returned" => send_back(job.engineer, 3)
      "new crew" => _ = crews.new_crew(job.engineer, "Tahr")
      "accepted later" => _ = cleared(job, job.bo, march(16), 0, 12)
      else => _ = hand_in(job.bo, march(2), 0, 12)
    }

    if upset is "returned" | "new crew" {
      expect job.engineer.send(press) fails e and e.code == "changed_elsewhere"
      expect job.bo.send(Server.statements.list()).size == 1
    } else {
      expect job.engineer.send(press) == 2
    }
  })
}

test "if two engineers close at once, there's just one new statement" {
  play(() => {
    (job, (colleague, _)) = (first_week_closed(), invited("cy", :engineer))
    engineers = [copy job.engineer, colleague]
    presses = [closing_through(engineers[0], 14), closing_through(engineers[1], each(14, 15))]
    simulate(only: [], () => {
      worked = tasks.map_index(2, i => engineers[i].post_call(presses[i]).status() == 200)
      expect worked[0] != worked[1]
      expect job.bo.send(Server.statements.list()).map(it => it.closed_by)
        == ["Admin", if worked[0] { "Admin" } else { "cy" }]
    })
  })
}

test "an engineer sees the statement and what's waiting, and is asked before closing"
    with test_tabs {
  play(() => {
    job = three_sheets()
    _ = (hand_in(job.bo, march(7), 12, 13), hand_in(job.bo, march(8), 13, 14))
    tab = job.engineer.open_tab("/statements")
    tab.click("Close a period")
    tab.type("Close through", "2027-03-20")
    expect tab.is_visible("Choose a day before today, which is 2027-03-20 at the pass.")
    expect not tab.is_visible("Close this period")

    tab.type("Close through", "2027-03-09")
    expect tab.has_text(css(".alert"), "2 sheets dated through that day are still waiting.")
    tab.type("Close through", "2027-03-07")
    expect tab.has_text(css(".alert"), "1 sheet dated through that day is still waiting.")
    expect tab.texts(css(".stats dd")) == ["8,000 m", "0 m", "8,000 m"]
    tab.click("Close this period")
    expect job.bo.send(Server.statements.list()).is_empty()
    tab.click("Close it")
    expect tab.address() == "/statements/1"
    expect tab.texts(css(".work tbody a")) == ["Sheet 1", "Sheet 2"]

    expect not job.ann.open_tab("/statements").is_visible("Close a period")
    expect not job.ann.open_tab("/statements/close").is_visible("Close through")
  })
}

test "Close stops once if a colleague has changed the statement on the screen" with test_tabs {
  play(() => {
    (job, (colleague, _)) = (first_week_closed(), invited("cy", :engineer))
    tab = job.engineer.open_tab("/statements/close?through=2027-03-14")
    tab.click("Close this period")
    send_back(colleague, 3)
    expect becomes_true(5s, () => tab.count(css(".work tbody a")) == 0)
    wait(2s)
    tab.click("Close it")
    expect job.bo.send(Server.statements.list()).size == 1

    wait(1s)
    tab.click("Close this period")
    tab.click("Close it")
    expect job.bo.send(Server.statements.list()).map(it => it.all.due) == [8_000, 0]
  })
}

test "if Close's reply is lost and it's pressed again, there's just one new statement"
    with test_tabs {
  play(() => {
    job = first_week_closed()
    tab = job.engineer.open_tab("/statements/close?through=2027-03-14")
    again = closing_through(job.engineer, 14)
    tab.click("Close this period")
    tab.set_network(:lost_reply(1), only: "/_calls/closing/close")
    tab.click("Close it")
    expect becomes_true(1m, () => tab.address() == "/statements/2")
    expect job.engineer.send(again) fails e and e.kind is :invalid
    expect job.bo.send(Server.statements.list()).size == 2
  })
}

test "on a bad connection, the statement for another day isn't offered" with test_tabs {
  play(() => {
    tab = three_sheets().engineer.open_tab("/statements/close?through=2027-03-14")
    tab.set_network(:lost_reply(1_000), only: "/_calls/closing/preview")
    tab.type("Close through", "2027-03-07")
    expect tab.is_visible("Working out the statement…") and not tab.is_visible("Close this period")
  })
}
