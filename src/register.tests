import test_tabs { BrowserTab, css }
import server/scenarios { wait }
import ./fixtures { march }
import ./job { Job, accept_part, cleared, hand_in, send_back, start_march_job }
import ./main { play }

with scenarios, test_tabs

fn two_sheets() -> Job {
  job = start_march_job()
  accept_part(job.engineer, hand_in(job.ann, march(2), 0, 20), 0, 4.25)
  _ = hand_in(job.bo, march(5), 11.35, 14.1)
  job
}

fn found_by(tab: BrowserTab, words: Str) -> List<Text> {
  tab.type(css("input[type=search]"), words)
  wait(1s)
  tab.texts(css("tbody a"))
}

test "the search finds a sheet by its name, its markers and its part" {
  play(() => {
    tab = two_sheets().ann.open_tab("/sheets")
    for words in ["km 11.35", "11.35", "14.1", "Ibex"] {
      expect found_by(tab, words) == ["Sheet 2"]
    }

    expect found_by(tab, "Sheet 2").has("Sheet 2")
    expect found_by(tab, "4.25") == ["Sheet 1"]
    expect found_by(tab, "17.5") == [] and tab.screen().contains("No results")
  })
}

test "the search finds a row by whatever one of its cells shows" {
  play(() => {
    job = two_sheets()
    _ = cleared(job, job.bo, march(6), 3.005, 9)
    send_back(job.engineer, hand_in(job.ann, march(7), 17, 18))
    tab = job.ann.open_tab("/sheets")
    var missed = List<Text>()
    for place, name in found_by(tab, "") {
      _ = found_by(tab, "")
      row = "tbody tr:nth-child({place + 1})"
      for text in tab.texts(css("{row} td:not(:has(.status)), {row} .status, {row} .muted")) {
        if not found_by(tab, text).has(name) { missed.push(text) }
      }
    }

    expect missed == []
  })
}

test "the search finds a date or a figure that's typed as it's saved" {
  play(() => {
    tab = two_sheets().ann.open_tab("/sheets")
    expect found_by(tab, "2027-03-05") == ["Sheet 2"] and found_by(tab, "4250") == ["Sheet 1"]
  })
}
