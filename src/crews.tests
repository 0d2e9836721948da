import tasks
import test_tabs { css }
import server/scenarios { TestClient, becomes_true, wait }
import ./account { joined, signed_in }
import ./fixtures { test_pass }
import ./main { play }
import ./people { id_of, invited }
import ./setup { describe_pass }

with scenarios

pub fn new_crew(engineer: TestClient, name: Str) -> Int {
  engineer.send(Server.crews.add(Name.of(name) else panic("that's too long")))
}

pub fn post(engineer: TestClient, name: Str, crew: Int?) {
  engineer.send(Server.crews.assign(posting(engineer, name), crew))
}

// Where the person would be on their screen now.
fn posting(engineer: TestClient, name: Str) -> Seen<Posting> {
  person_id = id_of(engineer, name)
  person = engineer.send(Server.people.list()).first_where(it => it.id == person_id)
  Seen.of(Posting { person_id, crew: person?.crew?.number })
}

test "a newcomer sees the pass only while they're in a crew" with test_tabs {
  play(() => {
    engineer = signed_in("admin")
    describe_pass(engineer, test_pass())
    (ann, office) = (joined("ann").open_tab("/"), engineer.open_tab("/people"))
    expect ann.has_text(css("body"), "You aren't in a crew yet.")

    office.type("New crew", "Yak")
    office.click("Add crew")
    office.click("Change ann@example.com")
    office.click("Put in Yak")
    expect office.texts(css(".crews small")) == ["ann"]
    expect becomes_true(5s, () => ann.is_visible("Test La"))

    office.click("Change ann@example.com")
    office.click("Take out of Yak")
    expect becomes_true(5s, () => not ann.is_visible("Test La"))
  })
}

test "a crew can be renamed, but not as another is" with test_tabs {
  play(() => {
    engineer = signed_in("admin")
    for name in ["Yak", "Ibex"] { _ = new_crew(engineer, name) }
    tab = engineer.open_tab("/people")
    tab.click("Rename Ibex")
    tab.type("Name of the crew", " yak")
    tab.click("Save")
    expect tab.has_text(css(".crews"), "Another crew has that name.")
    tab.type("Name of the crew", "Tahr")
    tab.click("Save")
    expect tab.texts(css(".crews .badge")) == ["Yak", "Tahr"]
  })
}

test "an engineer is in no crew, and a member can't choose their own" {
  play(() => {
    (admin, ann) = (signed_in("admin"), joined("ann"))
    (yak, ann_id) = (new_crew(admin, "Yak"), id_of(admin, "ann"))
    expect ann.send(Server.crews.assign(posting(admin, "ann"), yak)) fails e
      and e.kind is :forbidden
    expect post(admin, "ann", 7) fails e and e.message == "There's no such crew."
    post(admin, "ann", yak)
    admin.send(Server.people.set_role(ann_id, :engineer))
    expect ann.send(Server.account.me()).crew is none
    expect post(admin, "ann", yak) fails e and e.message.starts_with("An engineer can't be")
  })
}

test "someone in a crew who is invited again, as an engineer, leaves the crew" {
  play(() => {
    admin = signed_in("admin")
    admin.send(Server.people.invite("cy", "cy@example.com", :member))
    post(admin, "cy", new_crew(admin, "Yak"))
    role = each(Role.member, :engineer, :admin)
    admin.send(Server.people.invite("cy", "cy@example.com", role))
    cy = admin.send(Server.people.list()).first_where(it => it.name == "cy") else never
    expect cy.role == role and (cy.crew is none) == (role is not :member)
  })
}

test "a late press doesn't take someone out of the crew that they've just been moved to"
    with test_tabs {
  play(() => {
    (engineer, (colleague, _), tenzin) =
      (signed_in("admin"), invited("cy", :engineer), joined("Tenzin"))
    (yak, ibex) = (new_crew(engineer, "Yak"), new_crew(engineer, "Ibex"))
    post(engineer, "Tenzin", yak)
    tab = engineer.open_tab("/people")
    tab.click("Change Tenzin@example.com")
    tab.set_network(:late_request(2s), only: "/_calls/crews/assign")
    tab.click("Take out of Yak")
    post(colleague, "Tenzin", ibex)
    wait(3s)
    expect tenzin.send(Server.account.me()).crew?.name == "Ibex"
    expect tab.screen().contains("Tenzin is now in Ibex.")

    // The menu is up to date when it's opened again.
    tab.set_network(:ok)
    tab.click("Change Tenzin@example.com")
    tab.click("Take out of Ibex")
    expect tenzin.send(Server.account.me()).crew is none
  })
}

// A menu that's open may be redrawn just before the press, so this presses by position.
test "a press on People counts just if the person is still where its menu showed them"
    with test_tabs {
  set_time_limit(5m)
  play(() => {
    (engineer, (colleague, _), ann) = (signed_in("admin"), invited("cy", :engineer), joined("ann"))
    _ = (new_crew(engineer, "Yak"), new_crew(engineer, "Ibex"))
    (shown, moved_to) = (each(none, some(1), some(2)), each(none, some(1), some(2)))
    post(engineer, "ann", shown)
    tab = engineer.open_tab("/people")
    tab.click("Change ann@example.com")

    pressed = each(1, 2)
    item = css("[role=menuitem]:nth-of-type({pressed})")
    if each(false, true) {
      tab.set_network(:late_request(2s), only: "/_calls/crews/assign")
      tab.click(item)
      post(colleague, "ann", moved_to)
    } else {
      post(colleague, "ann", moved_to)
      wait(5s)
      tab.click(item)
    }

    wait(3s)
    crew = ann.send(Server.account.me()).crew
    if moved_to == shown {
      expect crew?.number == if shown == pressed { none } else { some(pressed) }
    } else {
      expect crew?.number == moved_to
      expect tab.screen().contains("ann is now in {crew?.name else "no crew"}.")
    }
  })
}

test "if two engineers move one person at once, just one of them does" {
  play(() => {
    engineers = [signed_in("admin"), invited("cy", :engineer).0]
    (ann, admin) = (joined("ann"), engineers[0])
    post(admin, "ann", new_crew(admin, "Yak"))
    (shown, choices) = (posting(admin, "ann"), [some(new_crew(admin, "Ibex")), none])
    _ = admin.send(Server.crews.rename(1, Edit.of("Yak", "Tahr")))  // This alone stops neither.
    simulate(only: [], () => {
      worked = tasks.map_index(2, i => {
        engineers[i].post_call(Server.crews.assign(shown, choices[i])).status() == 200
      })

      expect worked[0] != worked[1]
      expect ann.send(Server.account.me()).crew?.number == choices[if worked[0] { 0 } else { 1 }]
    })
  })
}
