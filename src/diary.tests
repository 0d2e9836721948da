import test_tabs { css }
import server/scenarios
import ./fixtures { february }
import ./job { block, cleared, hand_in, start_job }
import ./main { play }

with scenarios

test "each day shows what was earned and what lay on the road" with test_tabs {
  play(() => {
    job = start_job()
    _ = (cleared(job, job.ann, february(26), 10, 14), cleared(job, job.bo, february(26), 13, 15))
    _ = (block(job.engineer, february(27), 11, 13), cleared(job, job.ann, february(28), 10, 12))
    _ = hand_in(job.bo, february(28), 20, 30)
    tab = job.ann.open_tab("/")
    expect tab.texts(css(".diary .date"))[..4] == ["Mar 1", "Feb 28", "Feb 27", "Feb 26"]
    expect tab.texts(css(".diary .number"))[..5] == ["", "1,000 m", "", "5,000 m", ""]

    bands = ["earned", "buried", "winter"].map(look => {
      tab.attribute(css(".diary > :nth-child(2) .{look}"), "style") else ""
    })

    expect bands == ["left: 5%; width: 5%;", "left: 10%; width: 5%;", "left: 25%; width: 75%;"]

    tab.click(css(".diary > :nth-child(4)"))
    expect tab.address() == "/?on=2027-02-26" and tab.is_visible("as far as km 15")
  })
}

test "the chart turns back to an old day, and stops at the first" with test_tabs {
  play(() => {
    ann = start_job().ann
    dates = ann.open_tab("/?on=2027-02-08").texts(css(".diary .date"))
    expect dates.size == 8 and dates[0] == "Feb 8" and dates[7] == "Feb 1"
    expect ann.send(Server.diary.days(february(1).plus_days(-9) else never)).is_empty()
  })
}
