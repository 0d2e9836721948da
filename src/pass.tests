import test_tabs { BrowserTab, css }
import server/scenarios { becomes_true }
import ./account { signed_in }
import ./blockages
import ./fixtures { february, march }
import ./job { block, cleared, entry_on, hand_in, send_back, start_job }
import ./main { play }
import ./season { play_season }

with scenarios, test_tabs

fn reach(tab: BrowserTab) -> Text { tab.texts(css(".reach dd")).join(" | ") }

// Where each blocked piece is drawn, from its first x to its last, out of 100.
fn drawn(tab: BrowserTab, look: Str) -> Text {
  points = (tab.attribute(css("polyline.{look}"), "points") else "").words().list()
  "{points[0].cut(',').0} to {points[points.size - 1].cut(',').0}"
}

test "a new server asks its engineer to describe the pass" {
  play(() => {
    tab = signed_in("admin").open_tab("/")
    tab.click("Describe the pass")
    expect tab.address() == "/setup"
  })
}

test "each link in the header leads to its screen" {
  play(() => {
    tab = start_job().engineer.open_tab("/account")
    for name in ["Review", "Sheets", "Blockages", "Credit", "Statements", "People", "Pass"] {
      tab.click(css("header nav a", text: name))
      expect tab.address() == if name == "Pass" { "/" } else { "/{name.lower_ascii()}" }
      expect tab.texts(css("header nav [aria-current]")) == [name]
    }
  })
}

test "the road is clear from each end up to the first blockage, by accepted sheets alone" {
  play(() => {
    job = start_job()
    tab = job.ann.open_tab("/")
    expect reach(tab) == "0 km | as far as km 10 | 20 km | of 20 km | 0 km | as far as km 30"

    _ = (cleared(job, job.ann, february(1), 10, 16), cleared(job, job.bo, february(2), 30, 27.25))
    _ = (block(job.engineer, february(3), 14, 15), hand_in(job.ann, february(4), 14, 18))
    send_back(job.engineer, hand_in(job.bo, february(4), 20, 28))
    tab.reload()
    expect reach(tab)
      == "4 km | as far as km 14 | 12.25 km | of 20 km | 2.75 km | as far as km 27.25"
    expect tab.texts(css(".blocked div > span")) == ["km 14 to 15", "km 16 to 27.25"]
    expect tab.texts(css(".blocked small"))
      == ["Buried again by snowfall 1 on Feb 3", "Winter snow"]
    expect tab.texts(css(".blocked .number")) == ["1,000 m", "11,250 m"]
    expect (drawn(tab, "buried"), drawn(tab, "winter")) == ("20 to 25", "30 to 86.25")
    expect tab.texts(css(".front")) == ["km 14 →", "← km 27.25"]

    tab.type("Look back", "1")
    expect tab.address() == "/?on=2027-02-02"
    expect reach(tab).starts_with("6 km | as far as km 16 | 11.25 km")
    tab.type("Look back", "28")
    expect tab.address() == "/" and reach(tab).starts_with("4 km")
  })
}

test "an open pass is closed on everyone's screen by an evening slide of one meter" {
  play(() => {
    job = start_job()
    _ = (cleared(job, job.ann, february(1), 10, 22), cleared(job, job.bo, february(1), 22, 30))
    tab = job.bo.open_tab("/")
    expect reach(tab)
      == "20 km | all the way | 0 km | Reported clear from end to end | 20 km | all the way"

    slide = entry_on(march(2), 22, 22.001)
    _ = job.engineer.send(Server.blockages.record(:slide, :before, slide))
    expect becomes_true(5s, () => reach(tab).starts_with("12 km | as far as km 22 | 0.001 km"))
    expect reach(tab).ends_with("7.999 km | as far as km 22.001")
  })
}

test "a month's work adds up as it does by hand, and the drawing has the pass's shape" {
  set_time_limit(2m)
  play(() => {
    tab = play_season().bo.open_tab("/")
    expect reach(tab)
      == "17.4 km | as far as km 37.4 | 17.65 km | of 50 km | 11.5 km | as far as km 58.5"

    // The summit is 31 km along 50 km of road, and the near end is its lowest point.
    line = tab.attribute(css("polyline.road"), "points") else ""
    expect line.starts_with("0,84 ") and line.contains(" 62,30 ")
    expect tab.count(css(".landmark")) == 5

    // Winter snow is cleared to km 41.95 and from km 58.5. Of what was buried again, 4,150 m of the
    // snowfall, the first slide's 1,200 m and 400 m of the second have been cleared.
    tab.visit("/credit")
    expect tab.texts(css(".stats dd"))[..3] == ["39,200 m", "33,450 m", "5,750 m"]
  })
}
