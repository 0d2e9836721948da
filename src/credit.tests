import test_tabs { css }
import server/scenarios
import ./fixtures { february, march }
import ./job {
  Job, block, cleared, hand_in, rows_in, rows_of, send_back, start_job, start_march_job,
}
import ./main { play }

with scenarios

// Yak earns 3,000 m and then 300 m. Ibex earns 1,000 m of winter snow and 500 m that was buried, of
// which Yak's waiting sheet would take 200 m.
fn work(job: Job) {
  _ = (cleared(job, job.ann, february(1), 10, 13), block(job.engineer, february(3), 11.7, 12.5))
  _ = (cleared(job, job.bo, february(3), 12, 14), cleared(job, job.ann, february(4), 11, 12))
  _ = hand_in(job.ann, february(2), 13, 13.2)
  send_back(job.engineer, hand_in(job.bo, february(1), 20, 30))
}

test "each crew's credit is added up by kind, for the season and for a period" with test_tabs {
  play(() => {
    job = start_job()
    work(job)
    tab = job.bo.open_tab("/credit")
    expect tab.texts(css(".stats dd")) == ["4,800 m", "4,000 m", "800 m", "1,200 m"]
    expect rows_in(tab, "main") == [
      "Yak | 3,300 m | 3,000 m | 300 m | 700 m | 0 m | 2",
      "Ibex | 1,500 m | 1,000 m | 500 m | 500 m | 200 m | 1",
    ]
    expect tab.attribute(css("tr:nth-child(2) .shares .buried"), "style") == "width: 12.5%;"

    // What was cleared before the period is still a repeat within it.
    tab.type("Cleared from", "2027-02-03")
    expect tab.texts(css(".stats dd")) == ["1,800 m", "1,000 m", "800 m", "1,200 m"]
    tab.type("Through", "2027-02-03")
    expect rows_in(tab, "main")[1] == "Yak | 0 m | 0 m | 0 m | 0 m | 0 m | 0"

    tab.click("waiting for the engineer")
    expect tab.texts(css("tbody a")) == ["Sheet 4"]
  })
}

test "a period that ends before it begins has a warning, and no credit" with test_tabs {
  play(() => {
    job = start_march_job()
    _ = cleared(job, job.ann, march(2), 0, 5)
    tab = job.ann.open_tab("/credit")
    tab.type("Cleared from", "2027-03-05")
    tab.type("Through", "2027-03-01")
    expect tab.texts(css(".alert")) == ["That period ends before it begins."]
    expect tab.texts(css(".stats dd")) == ["0 m", "0 m", "0 m", "0 m"]
    tab.click("Show all dates")
    expect tab.count(css(".alert")) == 0
    expect tab.texts(css(".stats dd")) == ["5,000 m", "5,000 m", "0 m", "0 m"]
  })
}

test "Credit's download has a row for each accepted sheet in the period" with test_tabs {
  play(() => {
    job = start_job()
    work(job)
    tab = job.engineer.open_tab("/credit?from=2027-02-02")
    tab.click("Download by sheet")
    expect rows_of(tab.downloads()[0].text()) == [
      "2,2027-02-03,Ibex,12,14,1500,1000,500,500,200",
      "3,2027-02-04,Yak,11,12,300,0,300,700,0",
    ]
  })
}
