import calls { Edit }
import test_tabs { css }
import server/scenarios { kill, start }
import ./crews { new_crew }
import ./fixtures { march }
import ./job { block, cleared, rows_in, send_back, start_march_job }
import ./main { play }
import ./periods { close_through, first_week_closed, sums_of }

with scenarios, test_tabs

test "a crew lists the statements, and reads one" {
  play(() => {
    job = first_week_closed()
    _ = cleared(job, job.ann, march(2), 5, 7)
    _ = (close_through(job.engineer, 14), close_through(job.engineer, 15))
    tab = job.bo.open_tab("/")
    tab.click("Statements")
    expect tab.texts(css(".closed td:nth-child(2)"))
      == ["Mar 15, 2027", "Mar 8, 2027 to Mar 14, 2027", "Mar 1, 2027 to Mar 7, 2027"]
    expect tab.texts(css(".closed td:nth-child(5)")) == ["0 m", "2,000 m", "8,000 m"]

    tab.click("Statement 2")
    expect tab.has_text(
      css("hgroup"),
      "Mar 8, 2027 to Mar 14, 2027. Closed by Admin on Mar 20, 2027",
    )
    expect tab.texts(css(".stats dd")) == ["2,000 m", "0 m", "2,000 m"]
    expect rows_in(tab, ".due")
      == ["Yak | 2,000 m | +2,000 m | 4,000 m", "Ibex | 0 m | −2,000 m | −2,000 m"]
    expect rows_in(tab, ".work") == ["Sheet 3 | Yak | Mar 9, 2027 | km 8 to 10 | 2,000 m"]
    expect rows_in(tab, ".adjustments") == [
      "Sheet 2 | Ibex | Mar 3, 2027 | km 4 to 8 | −2,000 m | Sheet 4 accepted",
      "Sheet 4 | Yak | Mar 2, 2027 | km 5 to 7 | +2,000 m | Sheet 4 accepted",
    ]

    tab.visit("/statements/3")
    expect tab.is_visible("No accepted sheet is dated in this period.")
    expect tab.is_visible("There are no adjustments.")
  })
}

test "a season starts with no statement" {
  play(() => {
    tab = start_march_job().bo.open_tab("/statements")
    expect tab.is_visible("No period has been closed yet.")
    tab.visit("/statements/1")
    expect tab.is_visible("There's no statement 1.")
  })
}

test "a statement's download has a row for each line, with plain negatives and no formula" {
  play(() => {
    job = first_week_closed()
    _ = cleared(job, job.ann, march(2), 5, 7)
    _ = block(job.engineer, march(3), 4, 4.6, cause: :slide)
    _ = job.engineer.send(Server.crews.rename(1, Edit.of("Yak", "=Yak")))
    _ = close_through(job.engineer, 14)
    tab = job.bo.open_tab("/statements/2")
    tab.click("Download")
    expect tab.downloads()[0].text().replace("\"", "").replace("\u{feff}", "").lines() == [
      "Statement,Kind,Sheet,Date,Crew,From (km),To (km),Due (m),Why",
      "2,Adjustment,2,2027-03-03,Ibex,4,8,-1400,Sheet 4 accepted; Slide 1 recorded",
      "2,Work,3,2027-03-09,'=Yak,8,10,2000,",
      "2,Adjustment,4,2027-03-02,'=Yak,5,7,2000,Sheet 4 accepted",
    ]
  })
}

test "a statement keeps its names and its download, through a renaming and a restart" {
  play(() => {
    job = first_week_closed()
    (page, rows) =
      (job.bo.send(Server.statements.one(1)), job.bo.send(Server.statements.download(1)))
    _ = job.engineer.send(Server.crews.rename(1, Edit.of("Yak", "Marhi Dozers")))
    _ = new_crew(job.engineer, "Tahr")
    kill()
    start([])
    expect job.bo.send(Server.statements.one(1)) == page
    expect page.figures.crews.map(it => it.crew.name) == ["Yak", "Ibex"]
    expect job.bo.send(Server.statements.download(1)) == rows
    expect sums_of(close_through(job.engineer, 14))[..3]
      == ["Marhi Dozers 2000 + 0 = 2000", "Ibex 0 + 0 = 0", "Tahr 0 + 0 = 0"]
  })
}

test "a crew sees the adjustments to come, until a statement has carried them" {
  play(() => {
    job = first_week_closed()
    _ = cleared(job, job.ann, march(2), 5, 7)
    tab = job.bo.open_tab("/statements")
    expect tab.texts(css(".to-come :is(dt, dd)")) == ["Yak", "+2,000 m", "Ibex", "−2,000 m"]
    expect rows_in(tab, ".to-come") == [
      "Sheet 2 | Ibex | Mar 3, 2027 | km 4 to 8 | −2,000 m | Sheet 4 accepted",
      "Sheet 4 | Yak | Mar 2, 2027 | km 5 to 7 | +2,000 m | Sheet 4 accepted",
    ]

    _ = close_through(job.engineer, 14)
    tab.reload()
    expect tab.is_visible("No adjustment is to come.")
  })
}

test "a sheet's page lists its lines, and any adjustment to come" {
  play(() => {
    job = first_week_closed()
    expect not job.bo.open_tab("/sheets/3").is_visible("On statements")
    _ = cleared(job, job.ann, march(2), 5, 7)
    _ = close_through(job.engineer, 14)
    (tab, lines) = (job.bo.open_tab("/sheets/2"), css(".statement-lines :is(span, small, strong)"))
    closed = "Work on statement 1|3,000 m|Adjustment on statement 2|Sheet 4 accepted|−2,000 m"
    expect tab.texts(lines).join("|") == closed

    send_back(job.engineer, 1)
    tab.reload()
    expect tab.texts(lines).join("|")
      == "{closed}|Adjustment to come|Sheet 1 no longer accepted|+1,000 m"
  })
}
