// The road at the end of each recent day, which shows how the fronts advanced and fell back.
import time
import server/backend { User }
import ../share/chart { days_shown }
import ../share/stretch { Stretch }
import ./access
import ./ledger
import ./replay { Timeline }
import ./state { State }

// `earned` is the road that sheets earned that day. Whatever isn't listed was already clear.
pub data Day {
  key date: time.Date,
  winter: List<Stretch> = [],
  buried: List<Stretch> = [],
  earned: List<Stretch> = [],
}

// The newest day comes first.
export query days(user: User, db: State, through: time.Date) -> List<Day> {
  pass = access.pass(db, access.viewer(db, user))
  timeline = ledger.timeline(db)
  count = (time.days_between(pass.first_day, through) + 1).clamp(0, days_shown)
  List.filled_by(count, back => {
    date = through.plus_days(-back) else panic("that's no earlier than the first day")
    day(db, timeline, pass.road(), date)
  })
}

fn day(db: State, timeline: Timeline, road: Stretch, date: time.Date) -> Day {
  var found = Day { date }
  for run in timeline.survey(road, date).runs {
    match run.cover {
      :winter => found.winter.push(run.stretch)
      :buried(_) => found.buried.push(run.stretch)
      :cleared(number) => if db.sheets.get(number)?.date == date { found.earned.push(run.stretch) }
    }
  }

  found
}
