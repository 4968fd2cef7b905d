// Adds up the pushing load of each week, and finds its sudden increases.
import time
import ./summary { Summary }

// A week is compared with the average of this many before it.
pub const baseline_weeks = 4

pub data Week {
  monday: time.Date,
  sessions: Int = 0,
  distance: Int = 0,
  pushing_time: Duration = 0s,
  pushes: Int = 0,
  lacks_pushes: Bool = false,
}

spec fn pushes_in(season: [Summary], monday: time.Date) -> Int {
  season.sum(session => if session.date.monday() == monday { session.totals.pushes } else { 0 })
}

// True if the week of `earlier` is one of the four before the week of `monday`.
spec fn is_in_baseline(earlier: time.Date, monday: time.Date) -> Bool {
  1 <= time.days_between(earlier, monday) <= 28
}

spec fn baseline_of(weeks: [Week], monday: time.Date) -> Int {
  weeks.sum(week => if is_in_baseline(week.monday, monday) { week.pushes } else { 0 })
}

spec fn pushes_before(season: [Summary], monday: time.Date) -> Int {
  season.sum(session => if is_in_baseline(session.date.monday(), monday) {
    session.totals.pushes
  } else {
    0
  })
}

spec fn are_in_order(weeks: [Week]) -> Bool {
  every later in 0..weeks.size {
    every at in 0..later { time.days_between(weeks[at].monday, weeks[later].monday) > 0 }
  }
}

// Returns the weeks that have a session, earliest first.
pub fn of(season: [Summary]) -> List<Week> {
  claim every week in result { week.pushes == pushes_in(season, week.monday) }

  // No push is lost between two weeks, or counted in both.
  claim result.sum(week => week.pushes) == season.sum(session => session.totals.pushes)

  // Each week that has a session is listed once, and no other week is.
  claim are_in_order(result)
  claim every session in season {
    any week in result { week.monday == session.date.monday() }
  }

  claim every week in result {
    any session in season { week.monday == session.date.monday() }
  }

  // What `trend` compares a week with is the pushes of the sessions in the four weeks before it.
  claim every monday: time.Date { baseline_of(result, monday) == pushes_before(season, monday) }

  var weeks = Map<time.Date, Week>()
  for at, session in season {
    invariant weeks.values().sum(week => week.pushes)
      == season[..at].sum(each => each.totals.pushes)
    invariant every day: time.Date {
      (weeks.get(day)?.pushes else 0) == pushes_in(season[..at], day)
    }

    invariant every day, week in weeks { week.monday == day }
    invariant every each in season[..at] { weeks.has(each.date.monday()) }
    invariant every day, _ in weeks {
      any each in season { each.date.monday() == day }
    }

    invariant every day: time.Date {
      baseline_of(weeks.values(), day) == pushes_before(season[..at], day)
    }

    monday = session.date.monday()
    spec before = weeks.values()
    weeks.get_or_insert(monday, Week { monday }).add(session)
    prove every day: time.Date {
      baseline_of(weeks.values(), day)
        == baseline_of(before, day)
          + if is_in_baseline(monday, day) { session.totals.pushes } else { 0 }
    }

    prove every day: time.Date {
      pushes_before(season[..at + 1], day)
        == pushes_before(season[..at], day)
          + if is_in_baseline(monday, day) { session.totals.pushes } else { 0 }
    }
  }

  weeks.values().sorted_by(week => week.monday)
}

fn Week.add(edit self, session: Summary) {
  @sessions += 1
  @distance += session.totals.distance
  @pushing_time += session.time_in(:pushing)
  @pushes += session.totals.pushes
  @lacks_pushes = @lacks_pushes or session.lacks_pushes
}

pub fn Week.weeks_since(self, earlier: Week) -> Int {
  time.days_between(earlier.monday, @monday).ceil_div(7)
}

pub type Trend =
  | unknown      // It's the first week, or neither it nor its baseline has any pushes.
  | after_break  // It has pushes and its baseline has none, which is a sudden increase too.
  | change(percent: Int, is_sudden: Bool)

pub spec fn Trend.is_marked(self) -> Bool { self is :after_break | :change(_, true) }

// How many of the four weeks before this one the season had begun by. The first week has none.
spec fn weeks_compared(weeks: [Week], week: Week) -> Int {
  first = weeks.first() else return 0
  [0, 7, 14, 21].count(days => time.days_between(first.monday, week.monday) > days)
}

// A week with no sessions is in the baseline with 0 pushes, unless the season hadn't begun.
pub fn trend(weeks: [Week], at: Size, spike_percent: Size) -> Trend {
  require at < weeks.size
  proved require are_in_order(weeks)

  // It's marked exactly when it's more than `spike_percent` above the average of those weeks.
  claim result.is_marked()
    == (100 * weeks[at].pushes * weeks_compared(weeks, weeks[at])
      > (100 + spike_percent) * baseline_of(weeks, weeks[at].monday))

  if at == 0 { return :unknown }
  week = weeks[at]
  baseline = weeks[..at].sum(earlier => if week.weeks_since(earlier) <= baseline_weeks {
    earlier.pushes
  } else {
    0
  })

  prove baseline == baseline_of(weeks[..at], week.monday)
  prove baseline_of(weeks[at..], week.monday) == 0
  prove baseline == baseline_of(weeks, week.monday)
  if baseline == 0 {
    return if week.pushes > 0 { :after_break } else { :unknown }
  }

  // Scaling the week up to the baseline's length keeps the comparison exact.
  rise = week.pushes * min(baseline_weeks, week.weeks_since(weeks[0])) - baseline
  percent = rise.mul_div(100, baseline, :half_up) else panic("a season has far fewer pushes")
  :change(percent, rise * 100 > baseline * spike_percent)
}
