import test_tabs { css }
import server/scenarios
import ./job { accept }
import ./main { play }
import ./periods { close_through, first_week_closed, handed_in, rows_in, start_on_march_20 }

with scenarios, test_tabs

test "a crew lists the statements, and reads one" {
  play(() => {
    job = first_week_closed()
    accept(job.engineer, handed_in(job.ann, 2, 5, 7))
    _ = (close_through(job.engineer, 14), close_through(job.engineer, 15))
    tab = job.bo.open_tab("/")
    tab.click("Statements")
    expect tab.texts(css(".closed td:nth-child(2)"))
      == ["Mar 15, 2027", "Mar 8, 2027 to Mar 14, 2027", "Mar 1, 2027 to Mar 7, 2027"]
    expect tab.texts(css(".closed td:nth-child(5)")) == ["0 m", "2,000 m", "8,000 m"]

    tab.click("Statement 2")
    expect tab.has_text(
      css("hgroup"),
      "Mar 8, 2027 to Mar 14, 2027. Closed by Admin on Mar 20, 2027",
    )
    expect tab.texts(css(".stats dd")) == ["2,000 m", "0 m", "2,000 m"]
    expect rows_in(tab, ".due")
      == ["Yak | 2,000 m | +2,000 m | 4,000 m", "Ibex | 0 m | −2,000 m | −2,000 m"]
    expect rows_in(tab, ".work") == ["Sheet 3 | Yak | Mar 9, 2027 | km 8 to 10 | 2,000 m"]
    expect rows_in(tab, ".adjustments") == [
      "Sheet 2 | Ibex | Mar 3, 2027 | km 4 to 8 | −2,000 m | Sheet 4 accepted",
      "Sheet 4 | Yak | Mar 2, 2027 | km 5 to 7 | +2,000 m | Sheet 4 accepted",
    ]

    tab.visit("/statements/3")
    expect tab.is_visible("No accepted sheet is dated in this period.")
    expect tab.is_visible("There are no adjustments.")
  })
}

test "a season starts with no statement" {
  play(() => {
    tab = start_on_march_20().bo.open_tab("/statements")
    expect tab.is_visible("No period has been closed yet.")
    tab.visit("/statements/1")
    expect tab.is_visible("There's no statement 1.")
  })
}
