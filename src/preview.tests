import random
import test_server { NetworkMode }
import test_tabs { css }
import server/scenarios { becomes_true, wait }
import ../share/stretch { Marker }
import ./fixtures { february, march }
import ./job { accepting, block, cleared, entry_on, hand_in, handing_in, start_job, strike_out }
import ./main { play }
import ./pass
import ./periods { close_through, first_week_closed, three_sheets }

with scenarios, test_tabs

test "a crew sees what a sheet would earn as they type it" {
  play(() => {
    job = start_job()
    _ = (cleared(job, job.bo, february(1), 10, 12), hand_in(job.bo, february(2), 12, 12.25))
    tab = job.ann.open_tab("/hand-in")
    expect tab.is_visible("The road runs from km 10 to 30, and is closed from km 12 to 30.")
    tab.type("From marker (km)", "11.5")
    tab.type("To marker (km)", "13")
    expect tab.texts(css(".earns")) == ["Would earn 1,000 m of the 1,500 m claimed"]
    expect tab.has_text(css(".alert"), "If it's accepted, this earns 250 m less.")
    tab.type("To marker (km)", "130")
    expect tab.count(css(".earns")) == 0
    wait(2s)
    expect not tab.is_visible("Working out the credit…")

    correction = job.bo.open_tab("/sheets/2/correct")
    expect correction.texts(css(".earns strong")) == ["250 m"]
      and correction.count(css(".alert")) == 0
  })
}

test "an engineer sees whose credit a late blockage would change" {
  play(() => {
    job = start_job()
    _ = (cleared(job, job.ann, february(1), 10, 14), cleared(job, job.bo, february(5), 11, 13))
    _ = block(job.engineer, february(2), 10, 11.25)
    tab = job.engineer.open_tab("/blockages")
    tab.click("Strike out snowfall 1")
    expect tab.texts(css(".alert")) == ["Ibex loses 250 m of credit, on sheet 2."]
    tab.click("Cancel")

    tab.click("Record a blockage")
    tab.type("From marker (km)", "11")
    tab.type("To marker (km)", "12")
    tab.click("Before that day's work")
    expect tab.count(css(".alert")) == 0
    tab.type("Date it fell", "2027-02-05")
    warnings: List<Text> = [
      "1,000 m would still be reported clear, by sheet 2.",
      "Ibex gains 750 m of credit, on sheet 2.",
    ]
    expect tab.texts(css(".alert")) == warnings

    // It goes by the date that will be saved.
    tab.click("After that day's work")
    expect tab.count(css(".alert")) == 0
    tab.type("Date it fell", "2027-02-01")
    expect tab.texts(css(".alert")) == warnings
  })
}

test "with no signal, the figure for the old markers isn't shown for the new ones" {
  play(() => {
    tab = start_job().ann.open_tab("/hand-in")
    tab.type("From marker (km)", "11.5")
    tab.type("To marker (km)", "13")
    tab.set_network(:offline)
    tab.type("To marker (km)", "23")
    wait(2m)
    expect tab.texts(css(".earns")) == []
  })
}

type Previewed = sheet | correction | blockage | striking

test "on a bad connection, each preview says that it's waiting, and then catches up" {
  set_time_limit(2m)
  play(() => {
    job = start_job()
    _ = (cleared(job, job.ann, february(1), 10, 14), cleared(job, job.bo, february(5), 11, 13))
    _ = (block(job.engineer, february(2), 10, 11.25), hand_in(job.ann, february(6), 20, 21))
    previewed = Previewed.all[each(0..Previewed.all.size)]
    tab = match previewed {
      :sheet => job.ann.open_tab("/hand-in")
      :correction => job.ann.open_tab("/sheets/3/correct")
      else => job.engineer.open_tab("/blockages")
    }

    if previewed is :blockage {
      tab.click("Record a blockage")
      tab.type("Date it fell", "2027-02-04")
      tab.click("Before that day's work")
    }

    if previewed is not :striking {
      tab.type("From marker (km)", "12")
      tab.type("To marker (km)", "15.5")
    }

    wait(5s)
    mode = each(NetworkMode.lost_request(1_000), :lost_reply(1_000), :late_reply(20s))
    query = if previewed is :sheet | :correction { "sheet" } else { "blockage" }
    tab.set_network(mode, only: "/_calls/preview/{query}")
    if previewed is :striking {
      tab.click("Strike out snowfall 1")
    } else {
      tab.press("backspace")  // One key sends that query once.
    }

    wait(700ms)  // Soon after this, the page gets round one late reply by asking again.
    figures = css("form :is(.earns, .alert):not(.still-clear)")
    expect tab.texts(figures) == [] and tab.is_visible("Working out the credit…")

    tab.set_network(:ok)
    expected = match previewed {
      :blockage => "Ibex gains 1,000 m of credit, on sheet 2."
      :striking => "Ibex loses 250 m of credit, on sheet 2."
      else => "Would earn 1,000 m of the 3,000 m claimed"
    }

    expect becomes_true(1m, () => tab.texts(figures) == [expected])
    expect not tab.is_visible("Working out the credit…")
  })
}

type Retyped = marker | date | timing

test "the road that stays clear is never shown for other markers or another date" {
  set_time_limit(2m)
  play(() => {
    job = start_job()
    _ = (cleared(job, job.ann, february(4), 10, 14), cleared(job, job.bo, february(5), 11, 13))
    tab = job.engineer.open_tab("/blockages")
    tab.click("Record a blockage")
    tab.type("Date it fell", "2027-02-04")
    tab.type("From marker (km)", "12")
    tab.click("Before that day's work")
    tab.type("To marker (km)", "13.5")
    warning = css(".still-clear")
    expect tab.texts(warning) == ["1,500 m would still be reported clear, by sheets 1 and 2."]

    mode = each(NetworkMode.lost_request(1_000), :lost_reply(1_000), :late_reply(20s))
    tab.set_network(mode, only: "/_calls/preview/still_clear")
    match each(Retyped.marker, :date, :timing) {
      :marker => tab.press("backspace")
      :date => tab.type("Date it fell", "2027-02-05")
      :timing => tab.click("After that day's work")
    }

    waiting = "Working out whether any of it would stay clear…"
    expect tab.count(warning) == 0 and tab.is_visible(waiting)
    tab.set_network(:ok)
    expect becomes_true(1m, () => tab.texts(css(".still-clear strong")) == ["1,000 m"])
    expect not tab.is_visible(waiting)
  })
}

// Some of the road from km 10 to 10.9, so that every length is written with no comma.
fn draw_markers(edit rng: random.Rng) -> (Marker, Marker) {
  (one, other) = (rng.below(9), rng.below(9))
  (Marker.units(10_000 + min(one, other) * 100), Marker.units(10_100 + max(one, other) * 100))
}

test "no blocked road is reported clear unless the form said so, or it was cleared since" {
  set_time_limit(5m)
  var rng = random.new(each(1..=12))
  is_after = each(false, true)
  play(() => {
    job = start_job()
    var accepted = List<(Int, Marker, Marker)>()
    for _ in 0..8 {
      (day, (from, to)) = (1 + rng.below(4), draw_markers(edit rng))
      if accepted.has((day, from, to)) { continue }
      match rng.below(6) {
        0 => _ = block(job.engineer, february(day), from, to)
        1 => strike_out(job.engineer, block(job.engineer, february(day), from, to))
        2 => _ = job.bo.post_call(handing_in(job.bo, entry_on(february(day), from, to)))
        else => {
          _ = cleared(job, job.ann, february(day), from, to)
          accepted.push((day, from, to))
        }
      }
    }

    (day, (from, to)) = (1 + rng.below(4), draw_markers(edit rng))
    tab = job.engineer.open_tab("/blockages")
    tab.click("Record a blockage")
    tab.type("Date it fell", "2027-02-0{day}")
    tab.type("From marker (km)", "{from}")
    tab.type("To marker (km)", "{to}")
    tab.click(if is_after { "After that day's work" } else { "Before that day's work" })
    warned = tab.texts(css(".still-clear strong"))
    tab.click("Record")
    expect not tab.is_visible("Date it fell")

    road = job.bo.send(Server.pass.standing(none)) else panic("no pass")
    var clear = 0
    for meter in from.units..to.units {
      if not road.pieces.any(it => it.stretch.has(meter) and it.finding is :cleared(_)) { continue }
      clear += 1
      expect accepted.any(((cleared_on, low, high)) => {
        low.units <= meter < high.units
          and (cleared_on > day or (cleared_on == day and not is_after))
      })
    }

    expect warned.join("") == if clear == 0 { "" } else { "{clear} m" }
  })
}

fn carried_on(which: Str) -> List<Text> {
  ["The period is closed for {which}, so that change of credit will be carried forward."]
}

test "accepting a sheet says just which credit would move in a closed period" {
  play(() => {
    job = first_week_closed()

    // These take from a closed sheet, take from an open one, earn nothing, and aren't late.
    _ = (hand_in(job.ann, march(2), 5, 7), hand_in(job.bo, march(7), 8, 9))
    _ = (hand_in(job.bo, march(7), 0, 1), hand_in(job.bo, march(8), 9, 11))
    expect [4, 5, 6, 7].map(it => job.engineer.open_tab("/sheets/{it}").texts(css(".carried")))
      == [carried_on("sheets 2 and 4"), carried_on("sheet 5"), [], []]

    tab = job.engineer.open_tab("/review")
    expect tab.texts(css(".carried")) == carried_on("sheets 2 and 4") + carried_on("sheet 5")
    tab.click("Accept sheet 4")
    tab.visit("/sheets/4")
    expect tab.count(css(".carried")) == 0
  })
}

test "recording or striking out a blockage says which credit would move in a closed period" {
  play(() => {
    tab = first_week_closed().engineer.open_tab("/blockages")
    tab.click("Record a blockage")
    tab.type("Date it fell", "2027-03-03")
    tab.type("From marker (km)", "4")
    tab.type("To marker (km)", "4.6")
    tab.click("After that day's work")
    expect tab.count(css(".carried")) == 0
    tab.click("Before that day's work")
    expect tab.texts(css(".carried")) == carried_on("sheet 2")
    tab.click("Record")
    tab.click("Strike out snowfall 1")
    expect tab.texts(css(".carried")) == carried_on("sheet 2")
  })
}

test "a closing doesn't stop a press on Accept" {
  play(() => {
    job = three_sheets()
    acceptance = accepting(job.engineer, hand_in(job.ann, march(2), 5, 7))
    _ = close_through(job.engineer, 7)
    expect job.engineer.post_call(acceptance).status() == 200
  })
}
