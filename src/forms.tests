// The forms in which a date and markers are typed.
import test_tabs { BrowserTab }
import server/scenarios { TestClient, wait }
import ./fixtures { february }
import ./job { hand_in, start_job }
import ./main { play }

with scenarios, test_tabs

table Form   | address: Str        | date_label: Str {
  hand_in    | "/hand-in"          | "Date cleared"
  correction | "/sheets/1/correct" | "Date cleared"
  blockage   | "/blockages"        | "Date it fell"
}

type Absence = none_at_all | reload | link_and_back | closed_tab

fn Form.open_in(self, tab: BrowserTab) {
  if self is :blockage and not tab.is_visible("Date it fell") { tab.click("Record a blockage") }
  if tab.is_visible("Continue here") { tab.click("Continue here") }
}

fn Form.fields_in(self, tab: BrowserTab) -> List<Text> {
  labels = [@date_label, "From marker (km)", "To marker (km)", "Note (optional)"]
  typed = labels.map(label => tab.value(label))
  if self is not :blockage { return typed }
  typed + [tab.value("What fell"), "{tab.is_checked("After that day's work")}"]
}

fn come_back(person: TestClient, take tab: BrowserTab, form: Form, absence: Absence) -> BrowserTab {
  match absence {
    :none_at_all | :reload => {}
    :link_and_back => tab.visit("/credit")
    :closed_tab => tab.close()
  }

  wait(each(1m, 10m))
  match absence {
    :none_at_all => {}
    :reload => tab.reload()
    :link_and_back => tab.back()
    :closed_tab => return person.open_tab(form.address)
  }

  tab
}

test "an unsent sheet isn't shown to the next person on the device" {
  play(() => {
    tab = start_job().ann.open_tab("/hand-in")
    tab.type("Note (optional)", "Deep drifts")
    wait(5s)
    tab.click("Sign out")
    tab.type("Email", "bo@example.com")
    tab.type("Password", "a-password")
    tab.click("Sign in")
    tab.click("Hand in a sheet")
    expect tab.is_visible("Ibex") and not tab.screen().contains("Deep drifts")
    expect not tab.is_visible("Continue here")
  })
}

// Markers under another date are a different claim, which nobody made.
test "what was typed comes back whole, with its date, or not at all" {
  set_time_limit(5m)
  play(() => {
    job = start_job()
    _ = hand_in(job.ann, february(1), 10, 11)
    wait(9h + 25m)  // It's five to midnight at the pass.
    form = each(Form.hand_in, :correction, :blockage)
    person = if form is :blockage { copy job.engineer } else { copy job.ann }
    tab = person.open_tab(form.address)
    form.open_in(tab)
    if form is :blockage {
      tab.type("What fell", "slide")
      tab.click("After that day's work")
    }

    if each(false, true) { tab.type(form.date_label, "2027-02-20") }
    tab.type("From marker (km)", "12.5")
    tab.type("To marker (km)", "14")
    tab.type("Note (optional)", "Deep drifts")
    typed = form.fields_in(tab)

    absence = each(Absence.none_at_all, :reload, :link_and_back, :closed_tab)
    later = come_back(person, tab, form, absence)
    form.open_in(later)
    if later.value("From marker (km)") == "12.5" { expect form.fields_in(later) == typed }
  })
}
