// The first screen, which shows the pass as it stands, or as it stood when an earlier day ended.
import icons { Icon }
import locale
import time
import ../../share/stretch { kilometers }
import ../../src/account
import ../../src/pass { Standing }
import ../../src/register
import ./diary_chart { DiaryChart }
import ./labels { meters }
import ./layout { Shell }
import ./outcome_view { FindingText }
import ./profile { Profile }
import ./road_bar { look_of }

view PassScreen(edit on: time.Date? = none) at "/" in Shell {
  live found = await Server.pass.standing(@on)
  live today = await Server.pass.today()
  live me = await Server.account.me()
  live to_do = await Server.register.to_do()

  if @found is some(standing) {
    pass = standing.pass
    <title>{pass.name}</title>
    <header>
      <hgroup>
        <h1>{pass.name}</h1>
        <p>
          "{pass.start.name} to {pass.end.name}, {pass.road().label()}, "
          if @on is some(date) { "as {locale.date(date)} ended" } else { "as it stands" }
        </p>
      </hgroup>
      if @me.is_engineer {
        <a class="button" href="/setup">"Edit the pass"</a>
      } else {
        <a class="button primary" href="/hand-in">"Hand in a sheet"</a>
      }
    </header>
    <ToDo sheets={@to_do} is_engineer={@me.is_engineer}/>
    <Reach standing={standing}/>
    <Profile standing={standing}/>
    <DaySlider first_day={pass.first_day} today={@today} on_day={edit @on}/>
    <div class="columns">
      <section class="wide">
        <h2>"Day by day"</h2>
        <DiaryChart road={pass.road()} today={@today} on_day={edit @on}/>
      </section>
      <section>
        <h2>"Still blocked"</h2>
        <BlockedList standing={standing}/>
      </section>
    </div>
  } else {
    <div class="empty">
      <Icon name={icons.mountain_snow}/>
      <h1>"The pass hasn't been described yet"</h1>
      <p>"An engineer begins by giving the markers between which winter closed the road."</p>
      if @me.is_engineer {
        <a class="button primary" href="/setup">"Describe the pass"</a>
      }
    </div>
  }
}

view ToDo(sheets: List<Int>, is_engineer: Bool) {
  if not is_engineer {
    for number in sheets {
      <p class="alert warning to-do">
        <span>
          <a href="/sheets/{number}">"Sheet {number}"</a>
          " was returned to your crew, to correct or withdraw."
        </span>
      </p>
    }
  } else if not sheets.is_empty() {
    <p class="alert to-do">
      <span>
        "{sheets.size.with_noun("sheet is", "sheets are")} waiting, and not yet counted here. "
        <a href="/review">
          if sheets.size == 1 { "Review it" } else { "Review them" }
        </a>
      </span>
    </p>
  }
}

view Reach(standing: Standing) {
  road = standing.pass.road()

  <dl class="stats reach">
    <ReachFrom
      end={standing.pass.start.name}
      length={standing.clear_from_start}
      front={if standing.blocked > 0 { some(road.from + standing.clear_from_start) } else { none }}
    />
    <div>
      <dt>"Still blocked"</dt>
      <dd>"{kilometers(standing.blocked)} km"</dd>
      if standing.blocked == 0 {
        <dd class="success">"Reported clear from end to end"</dd>
      } else {
        <dd>"of {kilometers(road.length())} km"</dd>
      }
    </div>
    <ReachFrom
      end={standing.pass.end.name}
      length={standing.clear_from_end}
      front={if standing.blocked > 0 { some(road.to - standing.clear_from_end) } else { none }}
    />
  </dl>
}

// `front` is where the clear road stops, if it does.
view ReachFrom(end: Str, length: Int, front: Int?) {
  <div>
    <dt>"Reported clear from {end}"</dt>
    <dd>"{kilometers(length)} km"</dd>
    <dd>
      if front is some(meter) { "as far as km {kilometers(meter)}" } else { "all the way" }
    </dd>
  </div>
}

// Its last notch is the present, which leaves `on_day` as none.
view DaySlider(first_day: time.Date, today: time.Date, edit on_day: time.Date?) {
  live last = time.days_between(first_day, today)

  if @last > 0 {
    <label class="day-slider">
      <span>"Look back"</span>
      <input
        type="range"
        min="0"
        max={@last}
        aria-label="Look back"
        aria-valuetext={locale.date(@on_day else today)}
        value={time.days_between(first_day, @on_day else today)}
        on.input={@on_day = if value < @last { first_day.plus_days(value) } else { none }}
      />
      <output>
        if @on_day is some(date) { {locale.date(date, :month_and_day)} } else { "Now" }
      </output>
    </label>
  }
}

view BlockedList(standing: Standing) {
  if standing.blocked == 0 {
    <p class="muted">"Nothing. Accepted sheets cover the whole road."</p>
  }
  <ul class="list pieces blocked">
    for piece in standing.pieces if piece.finding is not :cleared(_) key piece.stretch.from {
      <li>
        <span class="swatch {look_of(piece.finding)}"></span>
        <div>
          <span>{piece.stretch.label()}</span>
          <small><FindingText finding={piece.finding}/></small>
        </div>
        <span class="number">{meters(piece.stretch.length())}</span>
      </li>
    }
  </ul>
}
