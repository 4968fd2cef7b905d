// Adds up the pushing load of each week, and finds its sudden increases.
import time
import ./summary { Summary }

// A week is compared with the average of this many before it.
pub const baseline_weeks = 4

pub data Week {
  monday: time.Date,
  sessions: Int = 0,
  distance: Int = 0,
  pushing_time: Duration = 0s,
  pushes: Int = 0,
  lacks_pushes: Bool = false,
}

spec fn pushes_in(season: [Summary], monday: time.Date) -> Int {
  season.sum(session => if session.date.monday() == monday { session.totals.pushes } else { 0 })
}

// Returns the weeks that have a session, earliest first.
pub fn of(season: [Summary]) -> List<Week> {
  claim every week in result { week.pushes == pushes_in(season, week.monday) }

  // No push is lost between two weeks, or counted in both.
  claim result.sum(week => week.pushes) == season.sum(session => session.totals.pushes)

  var weeks = Map<time.Date, Week>()
  for at, session in season {
    invariant weeks.values().sum(week => week.pushes)
      == season[..at].sum(each => each.totals.pushes)
    invariant every day: time.Date {
      (weeks.get(day)?.pushes else 0) == pushes_in(season[..at], day)
    }

    invariant every day, week in weeks { week.monday == day }

    monday = session.date.monday()
    weeks.get_or_insert(monday, Week { monday }).add(session)
  }

  weeks.values().sorted_by(week => week.monday)
}

fn Week.add(edit self, session: Summary) {
  @sessions += 1
  @distance += session.totals.distance
  @pushing_time += session.time_in(:pushing)
  @pushes += session.totals.pushes
  @lacks_pushes = @lacks_pushes or session.lacks_pushes
}

pub fn Week.weeks_since(self, earlier: Week) -> Int {
  time.days_between(earlier.monday, @monday).ceil_div(7)
}

pub type Trend =
  | unknown      // It's the first week, or neither it nor its baseline has any pushes.
  | after_break  // It has pushes and its baseline has none, which is a sudden increase too.
  | change(percent: Int, is_sudden: Bool)

// A week with no sessions is in the baseline with 0 pushes, unless the season hadn't begun.
pub fn trend(weeks: [Week], at: Size, spike_percent: Size) -> Trend {
  if at == 0 { return :unknown }
  week = weeks[at]
  baseline = weeks[..at].sum(earlier => if week.weeks_since(earlier) <= baseline_weeks {
    earlier.pushes
  } else {
    0
  })

  if baseline == 0 {
    return if week.pushes == 0 { :unknown } else { :after_break }
  }

  // Scaling the week up to the baseline's length keeps the comparison exact.
  rise = week.pushes * min(baseline_weeks, week.weeks_since(weeks[0])) - baseline
  percent = rise.mul_div(100, baseline, :half_up) else panic("a season has far fewer pushes")
  :change(percent, rise * 100 > baseline * spike_percent)
}
