// Presses on an Accept that someone else's change has just put in place.
import calls { Edit }
import test_tabs { BrowserTab, css }
import server/scenarios { TestClient, becomes_true, wait }
import ../share/status { Status }
import ../share/stretch { Marker }
import ./crews
import ./fixtures { march }
import ./job {
  Job, accept, accept_part, block, cleared, correct, credits, entry_on, hand_in, road, seen,
  send_back, start_march_job, strike_out, withdraw,
}
import ./main { play }
import ./people { id_of, invited }
import ./periods { close_through }
import ./register

with scenarios, test_tabs

fn statuses(job: Job) -> List<Status> {
  job.bo.send(Server.register.list()).map(it => it.sheet.status)
}

// The engineer's page, on a desk or a phone. Stet drops some presses by itself, but only if the
// pointer was resting there, so this tries both.
fn aiming_at(job: Job, address: Str, button: Str) -> BrowserTab {
  tab = job.engineer.open_tab(address)
  tab.resize(each(1_200, 390), 800)
  _ = tab.bounding_box(button)  // This moves the test to Chromium.
  if each(false, true) { tab.hover(button) }
  wait(2s)
  tab
}

fn until_drawn(tab: BrowserTab, button: Str, is_there: Bool = true) {
  expect becomes_true(5s, () => tab.is_visible(button) == is_there)
}

fn is_told(tab: BrowserTab) -> Bool { tab.screen().contains("The screen has changed") }

// They're for a kilometer each, on March 2 to 5.
fn four_waiting() -> (Job, TestClient) {
  (job, (colleague, _)) = (start_march_job(), invited("cy", :engineer))
  _ = (hand_in(job.ann, march(2), 0, 1), hand_in(job.ann, march(3), 1, 2))
  _ = (hand_in(job.ann, march(4), 2, 3), hand_in(job.ann, march(5), 3, 4))
  (job, colleague)
}

test "the first press doesn't accept a sheet that has just arrived on top" {
  set_time_limit(2m)
  play(() => {
    job = start_march_job()
    _ = cleared(job, job.ann, march(2), 0, 5)
    _ = hand_in(job.ann, march(5), 6, 7)
    tab = aiming_at(job, "/review", "Accept sheet 2")
    _ = hand_in(job.bo, march(1), 0, 20)
    until_drawn(tab, "Accept sheet 3")
    wait(100ms)
    tab.click("Accept sheet 3")
    expect statuses(job) == [Status.accepted, :waiting, :waiting] and credits(job) == [5_000, 0]
    expect is_told(tab)
    wait(1s)
    tab.click("Accept sheet 3")
    expect credits(job) == [0, 20_000]
  })
}

test "the first press doesn't accept a sheet that has just moved up, and the rest take one each" {
  set_time_limit(2m)
  play(() => {
    (job, colleague) = four_waiting()
    tab = aiming_at(job, "/review", "Accept sheet 1")
    accept(colleague, 1)
    until_drawn(tab, "Accept sheet 1", is_there: false)
    wait(500ms)
    tab.click("Accept sheet 2")
    expect seen(job.bo, 2).value.status is :waiting and is_told(tab)
    for number in 2..=4 {
      wait(1s)
      tab.click("Accept sheet {number}")
      expect seen(job.bo, number).value.status is :accepted
    }
  })
}

test "a press aimed at Return doesn't accept the sheet that a colleague has just returned" {
  set_time_limit(2m)
  play(() => {
    (job, (colleague, _)) = (start_march_job(), invited("cy", :engineer))
    _ = hand_in(job.ann, march(2), 0, 20)
    if each(true, false) { accept_part(job.engineer, 1, 0, 5) } else { accept(job.engineer, 1) }
    _ = cleared(job, job.bo, march(3), 15, 20)
    tab = aiming_at(job, "/sheets/1", "Return sheet 1")
    send_back(colleague, 1)
    until_drawn(tab, "Accept sheet 1")
    wait(2s)
    tab.click("Accept sheet 1")
    expect statuses(job) == [Status.returned, :accepted] and is_told(tab)
    expect credits(job) == [0, 5_000] and road(job).1 == 15_000
    wait(1s)
    tab.click("Accept sheet 1")
    expect credits(job) == [20_000, 0]
  })
}

type Upset =
  | new_on_top
  | new_in_middle
  | new_at_foot
  | accepts_first
  | accepts_part_of_first
  | returns_second
  | withdraws_second
  | corrects_first
  | accepts_last
  | accepts_last_when_scrolled
  | strikes_out
  | snows_elsewhere
  | closes

fn bring_about(upset: Upset, job: Job, colleague: TestClient) {
  match upset {
    :new_on_top => _ = hand_in(job.bo, march(1), 10, 11)
    :new_in_middle => _ = hand_in(job.bo, march(3), 10, 11)
    :new_at_foot => _ = hand_in(job.bo, march(9), 10, 11)
    :accepts_first => accept(colleague, 1)
    :accepts_part_of_first => accept_part(colleague, 1, 0, 0.5)
    :returns_second => send_back(colleague, 2)
    :withdraws_second => withdraw(job.ann, 2)
    :corrects_first => _ = correct(job.ann, 1, entry_on(march(2), 0, 0.9))
    :accepts_last | :accepts_last_when_scrolled => accept(colleague, 4)
    :strikes_out => strike_out(colleague, 1)
    :snows_elsewhere => _ = block(colleague, march(2), 15, 16)
    :closes => _ = close_through(colleague, 7)
  }
}

fn queued(tab: BrowserTab) -> List<Int> {
  tab.texts(css("article h2")).filter_map(title => title.strip_prefix("Sheet ")?.to_int())
}

// How far down the window each sheet's Accept is.
fn places(tab: BrowserTab) -> Map<Int, F64> {
  Map.of(queued(tab), number => (number, tab.bounding_box("Accept sheet {number}").y))
}

fn is_accepted_by_press(job: Job, tab: BrowserTab, number: Int) -> Bool {
  tab.click("Accept sheet {number}")
  wait(1s)
  seen(job.bo, number).value.status is :accepted
}

// This goes by where the buttons are drawn, whatever moved them.
test "someone else's change stops one press, and only on an Accept that isn't where it was" {
  set_time_limit(5m)
  play(() => {
    (job, colleague) = four_waiting()
    upset = Upset.all[each(0..Upset.all.size)]
    if upset is :strikes_out {
      // Striking out the slide then makes the first card shorter, and changes no figure.
      accept(colleague, hand_in(job.bo, march(1), 0, 1))
      _ = (block(colleague, march(2), 0.2, 0.4, cause: :slide), block(colleague, march(2), 0, 1))
    }

    tab = job.engineer.open_tab("/review")
    if upset is :accepts_last_when_scrolled { tab.scroll_by(css("h1"), 0, 5_000) }
    wait(1s)
    (before, screen) = (places(tab), tab.screen())
    bring_about(upset, job, colleague)
    expect becomes_true(5s, () => tab.screen() != screen) == (upset is not :snows_elsewhere)
    wait(1s)
    after = places(tab)
    moved = after.keys().filter(number => after.get(number) != before.get(number))
    if upset is :accepts_last_when_scrolled | :strikes_out { expect not moved.is_empty() }

    pressed = after.keys()[each(0, after.size - 1)]
    expect is_accepted_by_press(job, tab, pressed) == not moved.has(pressed)
    expect is_told(tab) == moved.has(pressed)
    if moved.has(pressed) {
      for number in after.keys() { expect is_accepted_by_press(job, tab, number) }
    }
  })
}

test "the first press is stopped on an Accept that a colleague uncovers, by closing a dialog" {
  set_time_limit(2m)
  play(() => {
    (job, colleague) = four_waiting()
    tab = job.engineer.open_tab("/review")
    tab.resize(390, 2_000)
    tab.click(each("Return sheet 4", "Accept part of sheet 4"))
    accept(colleague, 4)
    until_drawn(tab, "Cancel", is_there: false)
    wait(1s)
    expect not is_accepted_by_press(job, tab, 2) and is_accepted_by_press(job, tab, 2)
  })
}

test "the first press is stopped on an Accept that someone else brings onto a sheet's page" {
  set_time_limit(2m)
  play(() => {
    (job, colleague) = four_waiting()
    way = each("returned", "returned again", "promoted", "handed in")
    number = if way == "handed in" { 5 } else { 1 }
    if way == "returned again" { send_back(colleague, 1) }
    tab = (if way == "promoted" { job.bo } else { job.engineer }).open_tab("/sheets/{number}")
    if way == "returned again" { accept(colleague, 1) }
    wait(10s)
    match way {
      "promoted" => job.engineer.send(Server.people.set_role(id_of(colleague, "bo"), :engineer))
      "handed in" => _ = hand_in(job.ann, march(1), 0, 20)
      else => send_back(colleague, 1)
    }

    until_drawn(tab, "Accept sheet {number}")
    wait(1s)
    expect not is_accepted_by_press(job, tab, number) and is_accepted_by_press(job, tab, number)
  })
}

test "a change that both moves sheets and alters their figures stops just one press in all" {
  set_time_limit(2m)
  play(() => {
    (job, (colleague, _)) = (start_march_job(), invited("cy", :engineer))
    for day in 1..=4 {
      _ = hand_in(job.ann, march(day), 0, Marker.units(day * 1_000))
    }

    tab = aiming_at(job, "/review", "Accept sheet 1")
    accept(colleague, 1)
    until_drawn(tab, "Accept sheet 1", is_there: false)
    expect not is_accepted_by_press(job, tab, 2)
    for number in 2..=4 { expect is_accepted_by_press(job, tab, number) }
  })
}

fn accept_part_by_form(tab: BrowserTab, number: Int, from: Str, to: Str) {
  tab.click("Accept part of sheet {number}")
  tab.type("From marker (km)", from)
  tab.type("To marker (km)", to)
  tab.type("Reason", "You stopped short.")
  tab.click("Accept this part")
}

test "once a press on Accept has been stopped, accepting a part takes one press" {
  set_time_limit(2m)
  play(() => {
    (job, (colleague, _)) = (start_march_job(), invited("cy", :engineer))
    _ = (hand_in(job.ann, march(2), 0, 1), hand_in(job.ann, march(3), 0, 3))
    tab = job.engineer.open_tab("/review")
    accept(colleague, 1)
    until_drawn(tab, "Accept sheet 1", is_there: false)
    wait(1s)
    expect not is_accepted_by_press(job, tab, 2) and is_told(tab)
    accept_part_by_form(tab, 2, "0", "2")
    line = copy job.bo.send(Server.register.list())[1]
    expect (line.earned, line.repeated) == (some(1_000), some(1_000))
  })
}

test "a change to a sheet stops its Return or Accept part only if it hasn't stopped its Accept" {
  set_time_limit(2m)
  play(() => {
    (job, colleague) = four_waiting()
    tab = job.engineer.open_tab("/review")
    _ = colleague.send(Server.crews.rename(1, Edit.of("Yak", "Tahr")))
    _ = hand_in(job.bo, march(1), 10, 11)
    until_drawn(tab, "Accept sheet 5")
    wait(1s)
    was_stopped = each(true, false)
    if was_stopped { expect not is_accepted_by_press(job, tab, 1) }
    if each(true, false) { return_by_form(tab, 1) } else { accept_part_by_form(tab, 1, "0", "0.5") }
    expect (seen(job.bo, 1).value.status is :waiting) == not was_stopped
  })
}

test "a second change stops a second press, whether it moves the sheet or alters its figures" {
  set_time_limit(2m)
  play(() => {
    (job, colleague) = four_waiting()
    tab = job.engineer.open_tab("/review")
    accept(colleague, 1)
    until_drawn(tab, "Accept sheet 1", is_there: false)
    expect not is_accepted_by_press(job, tab, 2)
    if each(false, true) {
      _ = hand_in(job.bo, march(1), 10, 11)
    } else {
      accept(colleague, hand_in(job.bo, march(1), 1, 1.5))
    }

    wait(3s)
    expect not is_accepted_by_press(job, tab, 2) and is_accepted_by_press(job, tab, 2)
  })
}

test "a press on a moved Accept is stopped for 5 seconds, however it's made" {
  set_time_limit(2m)
  play(() => {
    (job, colleague) = four_waiting()
    tab = job.engineer.open_tab("/review")
    _ = tab.bounding_box("Accept sheet 1")
    accept(colleague, 1)
    until_drawn(tab, "Accept sheet 1", is_there: false)
    is_late = each(false, true)
    wait(if is_late { 5.5s } else { 4.5s })
    match each("key", "tap", "double click") {
      "key" => tab.press_in("Accept sheet 2", "enter")
      "tap" => tab.tap("Accept sheet 2")
      else => tab.double_click("Accept sheet 2")
    }

    expect (seen(job.bo, 2).value.status is :accepted) == is_late
    if not is_late {
      wait(1s)
      tab.press_in("Accept sheet 2", "enter")
      expect seen(job.bo, 2).value.status is :accepted
    }
  })
}

test "an engineer's own decisions stop no press, even as they bring more sheets onto the screen" {
  set_time_limit(2m)
  play(() => {
    job = start_march_job()
    for at in 0..22 {
      _ = hand_in(job.ann, march(2), Marker.units(at), Marker.units(at + 1))
    }

    tab = job.engineer.open_tab("/review")
    expect tab.is_visible("2 more will appear as you decide on these.")
    match each("accept", "return", "on another device") {
      "accept" => tab.click("Accept sheet 1")
      "return" => return_by_form(tab, 1)
      else => accept(job.engineer, 1)
    }

    until_drawn(tab, "Accept sheet 21")
    wait(1s)
    for number in [21, 2, 22] { expect is_accepted_by_press(job, tab, number) }

    tab.visit("/sheets/2")
    return_by_form(tab, 2)
    wait(1s)
    expect is_accepted_by_press(job, tab, 2)
  })
}

fn return_by_form(tab: BrowserTab, number: Int) {
  tab.click("Return sheet {number}")
  tab.type("Reason", "Check the markers.")
  tab.click("Return to the crew")
}

test "a change that comes with the answer to an engineer's own press is still someone else's" {
  set_time_limit(2m)
  play(() => {
    (job, colleague) = four_waiting()
    tab = job.engineer.open_tab("/review")
    tab.set_network(:late_request(1s), only: "/_calls/review/accept")
    tab.click("Accept sheet 1")
    rival = each(1, 2, 4)
    accept(colleague, rival)
    until_drawn(tab, "Accept sheet 1", is_there: false)
    until_drawn(tab, "Accept sheet {rival}", is_there: false)
    wait(1s)
    expect is_accepted_by_press(job, tab, queued(tab)[0]) == (rival == 4)
  })
}

test "a queue that changes just after Back stops a press, and one that's opened afresh doesn't" {
  set_time_limit(2m)
  play(() => {
    (job, colleague) = four_waiting()
    tab = job.engineer.open_tab("/review")
    tab.click("Blockages")
    accept(colleague, 1)
    wait(10s)
    is_back = each(false, true)
    if is_back { tab.back() } else { tab.click(css("nav a[href='/review']")) }
    expect becomes_true(5s, () => queued(tab) == [2, 3, 4])
    wait(1s)
    expect is_accepted_by_press(job, tab, 2) == not is_back
  })
}
