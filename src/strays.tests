// Presses on an Accept that someone else's change has just put in place.
import test_tabs { BrowserTab, css }
import server/scenarios { TestClient, becomes_true, wait }
import ../share/status { Status }
import ./job { Job, accept, accept_part, credits, road, seen, send_back }
import ./main { play }
import ./people { invited }
import ./periods { handed_in, start_on_march_20 }
import ./register

with scenarios, test_tabs

fn statuses(job: Job) -> List<Status> {
  job.bo.send(Server.register.list()).map(it => it.sheet.status)
}

// The engineer's page, on a desk or a phone. Stet drops some presses by itself, but only if the
// pointer was resting there, so this tries both.
fn aiming_at(job: Job, address: Str, button: Str) -> BrowserTab {
  tab = job.engineer.open_tab(address)
  tab.resize(each(1_200, 390), 800)
  _ = tab.bounding_box(button)  // This moves the test to Chromium.
  if each(false, true) { tab.hover(button) }
  wait(2s)
  tab
}

fn until_drawn(tab: BrowserTab, button: Str, is_there: Bool = true) {
  expect becomes_true(5s, () => tab.is_visible(button) == is_there)
}

fn is_told(tab: BrowserTab) -> Bool { tab.screen().contains("The screen has changed") }

// They're for a kilometer each, on March 2 to 5.
fn four_waiting() -> (Job, TestClient) {
  (job, (colleague, _)) = (start_on_march_20(), invited("cy", :engineer))
  _ = (handed_in(job.ann, 2, 0, 1), handed_in(job.ann, 3, 1, 2))
  _ = (handed_in(job.ann, 4, 2, 3), handed_in(job.ann, 5, 3, 4))
  (job, colleague)
}

test "the first press doesn't accept a sheet that has just arrived on top" {
  set_time_limit(2m)
  play(() => {
    job = start_on_march_20()
    accept(job.engineer, handed_in(job.ann, 2, 0, 5))
    _ = handed_in(job.ann, 5, 6, 7)
    tab = aiming_at(job, "/review", "Accept sheet 2")
    _ = handed_in(job.bo, 1, 0, 20)
    until_drawn(tab, "Accept sheet 3")
    wait(100ms)
    tab.click("Accept sheet 3")
    expect statuses(job) == [Status.accepted, :waiting, :waiting] and credits(job) == [5_000, 0]
    expect is_told(tab)
    wait(1s)
    tab.click("Accept sheet 3")
    expect credits(job) == [0, 20_000]
  })
}

test "nor one that has just moved up, and the rest of the queue then takes one press each" {
  set_time_limit(2m)
  play(() => {
    (job, colleague) = four_waiting()
    tab = aiming_at(job, "/review", "Accept sheet 1")
    accept(colleague, 1)
    until_drawn(tab, "Accept sheet 1", is_there: false)
    wait(500ms)
    tab.click("Accept sheet 2")
    expect seen(job.bo, 2).value.status is :waiting and is_told(tab)
    for number in 2..=4 {
      wait(1s)
      tab.click("Accept sheet {number}")
      expect seen(job.bo, number).value.status is :accepted
    }
  })
}

test "a press aimed at Return doesn't accept the sheet that a colleague has just returned" {
  set_time_limit(2m)
  play(() => {
    (job, (colleague, _)) = (start_on_march_20(), invited("cy", :engineer))
    _ = handed_in(job.ann, 2, 0, 20)
    if each(true, false) { accept_part(job.engineer, 1, 0, 5) } else { accept(job.engineer, 1) }
    accept(job.engineer, handed_in(job.bo, 3, 15, 20))
    tab = aiming_at(job, "/sheets/1", "Return sheet 1")
    send_back(colleague, 1)
    until_drawn(tab, "Accept sheet 1")
    wait(2s)
    tab.click("Accept sheet 1")
    expect statuses(job) == [Status.returned, :accepted] and is_told(tab)
    expect credits(job) == [0, 5_000] and road(job).1 == 15_000
    wait(1s)
    tab.click("Accept sheet 1")
    expect credits(job) == [20_000, 0]
  })
}
