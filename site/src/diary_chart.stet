// One bar for each day, with distance running across. Pressing a day shows the pass as it was then.
import calls
import locale
import time
import ../../share/chart { days_shown }
import ../../share/stretch { Stretch }
import ../../src/diary { Day }
import ./labels { meters }
import ./road_bar { Band }

pub view DiaryChart(road: Stretch, today: time.Date, edit on_day: time.Date?) {
  // The chart turns back a page at a time, so that it holds still while days are pressed.
  live days_back = max(0, time.days_between(@on_day else today, today)) / days_shown * days_shown
  live days = Server.diary.days(today.plus_days(-@days_back) else today)
  live shown = calls.keep_previous(@days)

  <div class="diary">
    for day in @shown.value else [] {
      <DayRow
        road={road}
        day={day}
        aria-pressed={day.date == (@on_day else today)}
        on.click={@on_day = if day.date == today { none } else { day.date }}
      />
    }
  </div>
  <div class="legend">
    <span><span class="swatch earned"></span>"Earned that day"</span>
    <span><span class="swatch clear"></span>"Already clear"</span>
    <span><span class="swatch winter"></span>"Winter snow"</span>
    <span><span class="swatch buried"></span>"Buried again"</span>
  </div>
}

view DayRow(road: Stretch, day: Day, ...button) {
  live earned = day.earned.sum(stretch => stretch.length())

  <button class="plain" ...>
    <span class="date">{locale.date(day.date, :month_and_day)}</span>
    <span class="road-bar">
      for stretch in day.winter key stretch.from {
        <Band whole={road} stretch={stretch} look="winter"/>
      }
      for stretch in day.buried key stretch.from {
        <Band whole={road} stretch={stretch} look="buried"/>
      }
      for stretch in day.earned key stretch.from {
        <Band whole={road} stretch={stretch} look="earned"/>
      }
    </span>
    <span class="number">
      if @earned > 0 { {meters(@earned)} }
    </span>
  </button>
}
