import test_tabs { css }
import server/scenarios { TestClient }
import ../share/geography { Landmark, Place, Zone }
import ./account { joined, signed_in }
import ./fixtures { february, test_pass }
import ./main { play }

with scenarios

pub fn describe_pass(engineer: TestClient, pass: Pass = test_pass()) {
  _ = engineer.send(Server.setup.describe(Edit.of(none, some(copy pass))))
}

test "an engineer describes the pass, and is told of a landmark that's off the road"
    with test_tabs {
  play(() => {
    tab = signed_in("admin").open_tab("/setup")
    tab.type("Name of the pass", "Rohtang La")
    tab.type("First day of work", "2027-02-01")
    tab.click("Add a landmark")
    places = [
      ("Near end", "Gulaba", "20.5"), ("Far end", "Koksar", "70"), ("Landmark 1", "Top", "71"),
    ]
    for (title, name, marker) in places {
      tab.type(title, name)
      tab.type("{title} marker", marker)
      tab.type("{title} height", "3000")
    }

    tab.click("Save the pass")
    expect tab.is_visible("Top has to be between the two ends.")
    tab.type("Landmark 1 marker", "51")
    tab.type("Far end marker", "20")
    tab.click("Save the pass")
    expect tab.has_text(css("form"), "The far end needs a higher marker than the near end.")
    tab.type("Far end marker", "70")
    tab.click("Save the pass")
    expect tab.address() == "/" and tab.has_text(css("hgroup"), "Gulaba to Koksar, km 20.5 to 70")
  })
}

test "a member can't describe the pass" {
  play(() => {
    describing = Server.setup.describe(Edit.of(none, some(test_pass())))
    expect joined("ann").send(describing) fails e and e.kind is :forbidden
  })
}

test "the first day can't be in the future, and two landmarks can't share a marker" {
  play(() => {
    engineer = signed_in("admin")
    early = Pass { ..test_pass(), first_day: february(28).plus_days(2) else never }
    expect engineer.send(Server.setup.describe(Edit.of(none, some(early)))) fails e
      and e.message == "The first day can't be after today."

    var crowded = test_pass()
    crowded.landmarks.push(Landmark {
      id: 2,
      place: Place { name: "Hut", marker: 22, altitude: 1 },
    })

    expect engineer.send(Server.setup.describe(Edit.of(none, some(crowded)))) fails e
      and e.message == "Another landmark is at that marker."
  })
}

// The rules and the code both ask `date_at` what day it is, so no proof would notice a slip there.
test "in each zone, the day changes at its own midnight" {
  (zone, midnight) = each(
    (Zone.india, "2027-02-01T18:30:00Z"),
    (Zone.nepal, "2027-02-01T18:15:00Z"),
    (Zone.bhutan, "2027-02-01T18:00:00Z"),
    (Zone.pakistan, "2027-02-01T19:00:00Z"),
    (Zone.china, "2027-02-01T16:00:00Z"),
  )
  (pass, at) = (Pass { ..test_pass(), zone }, time.parse(midnight) else never)
  expect (pass.date_at(at - 1ms), pass.date_at(at)) == (february(1), february(2))
}
