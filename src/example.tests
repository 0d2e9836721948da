// The example in README.md, a step at a time. If a screen changes, change both.
import test_tabs { BrowserTab, css, open_tab }
import server/scenarios { checkpoint, wait }
import ./account { mailed_code, sign_in_by_form }
import ./job { rows_in }
import ./main { play }

with scenarios, test_tabs

fn fill_in(tab: BrowserTab, fields: [(Str, Str)]) {
  for (label, text) in fields { tab.type(label, text) }
}

fn describe_rohtang(office: BrowserTab) {
  office.click("Describe the pass")
  fill_in(office, [("Name of the pass", "Rohtang La"), ("First day of work", "2026-03-01")])
  fill_in(office, [("Near end", "Gulaba"), ("Near end marker", "0"), ("Near end height", "2900")])
  fill_in(office, [("Far end", "Koksar"), ("Far end marker", "20"), ("Far end height", "3140")])
  office.click("Save the pass")
}

// Returns her own window, once she has signed in.
fn invite_ann(office: BrowserTab) -> BrowserTab {
  since = checkpoint()
  office.click("People")
  office.type("New crew", "Yak")
  office.click("Add crew")
  office.click("Invite someone")
  fill_in(office, [("Their name", "Ann"), ("Their email", "ann@example.com")])
  office.click("Invite")
  office.click("Change ann@example.com")
  office.click("Put in Yak")

  camp = open_tab("/reset#{mailed_code("ann", since)}", browser: "private")
  camp.type("Password", "a-password")
  camp.click("Set password")
  camp.click("Sign in with it")
  sign_in_by_form(camp, "ann", "a-password")
  camp
}

fn type_markers(tab: BrowserTab, from: Str, to: Str) {
  fill_in(tab, [("From marker (km)", from), ("To marker (km)", to)])
}

test "the example in README.md gives the credit that it says" {
  set_time_limit(2m)
  play(() => {
    office = open_tab("/")
    sign_in_by_form(office, "admin", "a-password")
    describe_rohtang(office)
    camp = invite_ann(office)
    for (day, from, to) in [(2, "0", "5"), (3, "4", "6"), (5, "1", "3")] {
      camp.click("Pass")
      camp.click("Hand in a sheet")
      camp.type("Date cleared", "2026-03-0{day}")
      type_markers(camp, from, to)
      camp.click("Hand in")
    }

    office.click("Blockages")
    office.click("Record a blockage")
    office.type("Date it fell", "2026-03-04")
    type_markers(office, "2", "4")
    office.click("Before that day's work")
    office.click("Record")
    office.click(css("nav a[href='/review']"))
    for number in 1..=3 {
      wait(1s)
      office.click("Accept sheet {number}")
    }

    office.click("Sheets")
    expect office.texts(css("td.earned")) == ["1,000 m", "1,000 m", "5,000 m"]
    office.click("Credit")
    expect rows_in(office, "main") == ["Yak | 7,000 m | 6,000 m | 1,000 m | 2,000 m | 0 m | 3"]
    office.click("Pass")
    expect office.is_visible("as far as km 3")
  })
}
