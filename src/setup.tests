import test_tabs { css }
import server/scenarios { TestClient, kill, start }
import ../share/geography { Landmark, Place, Zone }
import ../share/stretch { marker_at }
import ./account { joined, signed_in }
import ./fixtures { february, march, march_pass, test_pass }
import ./job {
  accept, block, cleared, correct, credits, entry_on, hand_in, send_back, start_march_job,
  strike_out, withdraw,
}
import ./main { play }
import ./pass

with scenarios

// Describes the pass, or changes its description.
pub fn describe_pass(engineer: TestClient, pass: Pass) {
  saved = engineer.send(Server.setup.description())
  _ = engineer.send(Server.setup.describe(Edit.of(saved, some(copy pass))))
}

test "an engineer describes the pass, and is told of a landmark that's off the road"
    with test_tabs {
  play(() => {
    tab = signed_in("admin").open_tab("/setup")
    tab.type("Name of the pass", "Rohtang La")
    tab.type("First day of work", "2027-02-01")
    tab.click("Add a landmark")
    places = [
      ("Near end", "Gulaba", "20.5"), ("Far end", "Koksar", "70"), ("Landmark 1", "Top", "71"),
    ]
    for (title, name, marker) in places {
      tab.type(title, name)
      tab.type("{title} marker", marker)
      tab.type("{title} height", "3000")
    }

    tab.click("Save the pass")
    expect tab.is_visible("Top has to be between the two ends.")
    tab.type("Landmark 1 marker", "51")
    tab.type("Far end marker", "20")
    tab.click("Save the pass")
    expect tab.has_text(css("form"), "The far end needs a higher marker than the near end.")
    tab.type("Far end marker", "70")
    tab.click("Save the pass")
    expect tab.address() == "/" and tab.has_text(css("hgroup"), "Gulaba to Koksar, km 20.5 to 70")
  })
}

test "a member can't describe the pass" {
  play(() => {
    describing = Server.setup.describe(Edit.of(none, some(test_pass())))
    expect joined("ann").send(describing) fails e and e.kind is :forbidden
  })
}

test "the first day can't be in the future, and two landmarks can't share a marker" {
  play(() => {
    engineer = signed_in("admin")
    early = Pass { ..test_pass(), first_day: march(2) }
    expect describe_pass(engineer, early) fails e
      and e.message == "The first day can't be after today."

    var crowded = test_pass()
    crowded.landmarks.push(Landmark {
      id: 2,
      place: Place { name: "Hut", marker: 22, altitude: 1 },
    })

    expect describe_pass(engineer, crowded) fails e
      and e.message == "Another landmark is at that marker."
  })
}

test "a pass has up to 20 landmarks" {
  play(() => {
    engineer = start_march_job().engineer
    var pass = march_pass(20)
    for id in 1..=21 {
      place = Place { name: "Camp", marker: marker_at(id * 500), altitude: 3_000 }
      pass.landmarks.push(Landmark { id, place })
    }

    expect describe_pass(engineer, pass) fails e
      and e.message == "The drawing has room for 20 landmarks."
    pass.landmarks.truncate(20)
    describe_pass(engineer, pass)
    expect engineer.send(Server.setup.description()) == pass
  })
}

// The rules and the code both ask `date_at` what day it is, so no proof would notice a slip there.
test "in each zone, the day changes at its own midnight" {
  (zone, midnight) = each(
    (Zone.india, "2027-02-01T18:30:00Z"),
    (Zone.nepal, "2027-02-01T18:15:00Z"),
    (Zone.bhutan, "2027-02-01T18:00:00Z"),
    (Zone.pakistan, "2027-02-01T19:00:00Z"),
    (Zone.china, "2027-02-01T16:00:00Z"),
  )
  (pass, at) = (Pass { ..test_pass(), zone }, time.parse(midnight) else never)
  expect (pass.date_at(at - 1ms), pass.date_at(at)) == (february(1), february(2))
}

test "a mistyped end can be corrected once the snowfall beyond it is struck out" with test_tabs {
  play(() => {
    job = start_march_job(far_end: 200)
    _ = block(job.engineer, march(2), 0, 200)
    _ = cleared(job, job.bo, march(5), 18, 20)
    expect describe_pass(job.engineer, march_pass(20)) fails e
      and e.message == "That would leave out snowfall 1, for km 0 to 200 on 2027-03-02."
    strike_out(job.engineer, 1)
    describe_pass(job.engineer, march_pass(20))
    if each(false, true) {
      kill()
      start([])
    }

    road = job.bo.send(Server.pass.standing(none)) else panic("no pass")
    expect (road.clear_from_end, road.blocked) == (2_000, 18_000)
    expect credits(job) == [0, 2_000]
    expect job.bo.open_tab("/blockages").texts(css("del"))
      == ["Snowfall 1", "Mar 2, 2027", "km 0 to 200"]
  })
}

test "a returned sheet stops the pass from being corrected, until it's withdrawn" {
  play(() => {
    job = start_march_job(far_end: 200)
    send_back(job.engineer, hand_in(job.ann, march(1), 19, 25))
    for pass in [march_pass(20), Pass { ..march_pass(200), first_day: march(3) }] {
      expect describe_pass(job.engineer, pass) fails e
        and e.message == "That would leave out sheet 1, for km 19 to 25 on 2027-03-01."
    }

    withdraw(job.ann, 1)
    describe_pass(job.engineer, march_pass(20))
    describe_pass(job.engineer, Pass { ..march_pass(20), first_day: march(3) })
    expect accept(job.engineer, 1) fails e and e.message == "The crew has withdrawn this sheet."
    expect correct(job.ann, 1, entry_on(march(3), 19, 20)) fails e
      and e.message == "The crew has withdrawn this sheet."
  })
}

test "a sheet that's left outside the pass is still listed, and its page says so" with test_tabs {
  set_time_limit(2m)
  play(() => {
    job = start_march_job(far_end: 200)
    _ = hand_in(job.ann, march(1), 19, 25, note: "Deep drifts")
    send_back(job.engineer, 1)
    if each(false, true) {
      withdraw(job.ann, 1)
    } else {
      _ = correct(job.ann, 1, entry_on(march(3), 9, 15))
    }

    expect not job.ann.open_tab("/sheets/1").screen().contains("outside the pass")
    later = Pass { ..march_pass(200), first_day: march(3) }
    describe_pass(job.engineer, each(march_pass(20), march_pass(15), later))

    for (person, may_read) in [(job.ann, true), (job.bo, false), (job.engineer, true)] {
      tab = person.open_tab("/sheets")
      expect tab.is_visible("km 19 to 25") and tab.is_visible("Mar 1, 2027")
      tab.click("Sheet 1")
      expect tab.texts(css("section.wide p"))
        == ["This sheet is outside the pass as it's now described, and no longer counts."]
      expect tab.texts(css("blockquote")).join(" ")
        == if may_read { "Deep drifts Check the markers." } else { "" }
      expect tab.count(css("main header :is(button, .button)")) == 0
    }
  })
}
