// Compares the months in which she used the same chair on the same surface.
import time
import ./conditions { Conditions }
import ./efforts { Race }
import ./summary { Summary }
import ./timeline { Totals }

// Less level pushing than this says nothing about a month.
const least_level_time = 1m

pub data Month { month: time.YearMonth, sessions: List<Summary> }

// Lists each of the season's conditions once, by venue, surface and chair.
pub fn conditions_in(season: [Summary]) -> List<Conditions> {
  claim every session in season { result.has(session.conditions) }
  claim result.all_distinct(each => each)

  Set.of(season.map(session => session.conditions))
    .keys()
    .sorted_by(each => (Int(each.venue), each.surface[..], each.chair[..]))
}

// Returns the months that have a session in these conditions, earliest first.
pub fn of(season: [Summary], conditions: Conditions) -> List<Month> {
  claim every month in result {
    every session in month.sessions {
      session.conditions == conditions and session.date.year_month() == month.month
    }
  }

  // No session is left out or repeated, and nor is a month.
  claim every month in result {
    month.sessions.size > 0
      and month.sessions == season.filter(
        session => session.conditions == conditions and session.date.year_month() == month.month
      )
  }

  claim every session in season {
    session.conditions != conditions
      or any month in result { month.month == session.date.year_month() }
  }

  claim every at in 1..result.size { result[at - 1].month < result[at].month }

  alike = season.filter(session => session.conditions == conditions)
  months_in(alike).map(month => Month {
    month,
    sessions: season.filter(
      session => session.conditions == conditions and session.date.year_month() == month
    ),
  })
}

fn months_in(season: [Summary]) -> List<time.YearMonth> {
  claim every session in season { result.has(session.date.year_month()) }
  claim every month in result {
    any session in season { session.date.year_month() == month }
  }

  claim every at in 1..result.size { result[at - 1] < result[at] }

  Set.of(season.map(session => session.date.year_month())).keys().sorted()
}

pub fn Month.level_pushing(self) -> Totals {
  var totals = Totals {}
  for session in @sessions { totals.add(session.level_pushing) }
  totals
}

// Her speed while pushing on level ground, in metres a second, if she did enough of that.
pub fn Month.level_speed(self) -> F64? {
  level = @level_pushing()
  if level.time < least_level_time or level.pushes == 0 or level.distance == 0 { return none }
  F64(level.distance) / F64(level.time.ms())
}

// The percentage by which the level speed rose since the last month that has one.
pub fn speed_change(months: [Month], at: Size) -> F64? {
  before = try months[..at].filter_map(month => month.level_speed()).last()
  ((try months[at].level_speed()) / before - 1.0) * 100.0
}

pub fn Month.best_time(self, race: Race) -> Duration? {
  @sessions
    .filter_map(session => session.efforts.first_where(effort => effort.race == race)?.stretch.time)
    .min()
}
