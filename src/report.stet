// Lays out the review as plain text.
import printf
import ./conditions { Venue }
import ./efforts { Effort, Race }
import ./months { Month }
import ./recording { metre }
import ./show { grid, left, right }
import ./summary { Summary }
import ./weeks { Trend, Week }

pub table Section | title: Str {
  sessions        | "SESSIONS"
  best            | "BEST EFFORTS"
  months          | "MONTH BY MONTH"
  weeks           | "WEEKLY LOAD"
}

pub fn render(
  season: [Summary],
  sections: [Section],
  places: Int,
  spike_percent: Size,
  struck: Size = 0,
) -> Text {
  sections
    .map(section => "{section.title}\n\n{body(section, season, places, spike_percent, struck)}")
    .join("\n")
}

fn body(
  section: Section,
  season: [Summary],
  places: Int,
  spike_percent: Size,
  struck: Size,
) -> Text {
  match section {
    :sessions => session_list(season)
    :best => rankings(season, places) + struck_note(struck)
    :months => month_by_month(season)
    :weeks => weekly_load(season, spike_percent)
  }
}

fn session_list(season: [Summary]) -> Text {
  columns = [
    left("Date"),
    left("Surface"),
    left("Chair"),
    right("km"),
    right("Pushing"),
    right("Coasting"),
    right("Resting"),
    right("Unknown"),
    right("Pushes"),
    right("HR"),
    left("Files"),
  ]
  grid(columns, season.map(session_row)) + uncounted_note(season)
}

fn session_row(session: Summary) -> List<Text> {
  [
    "{session.date}",
    session.conditions.surface_note(),
    session.conditions.chair,
    show.kilometres(session.totals.distance),
    show.clock(session.time_in(:pushing)),
    show.clock(session.time_in(:coasting)),
    show.clock(session.time_in(:resting)),
    show.clock(session.unknown_time()),
    show.pushes(session.totals.pushes, session.lacks_pushes),
    show.count(session.totals.heart_rate()),
    session.files.join(" + "),
  ]
}

fn uncounted_note(season: [Summary]) -> Text {
  if not season.any(session => session.lacks_pushes) { return "" }
  "\nA + after the pushes means that some of the time had no push counter.\n"
}

const downhill_note =
  "A downhill row doesn't count. Its descent, which includes the run-up, is too great.\n"

fn rankings(season: [Summary], places: Int) -> Text {
  fair = season.flat_map(session => session.efforts)
  downhill = season.flat_map(session => session.downhill_runs)
  columns = [
    left("Distance"),
    right("Place"),
    right("Time"),
    right("km/h"),
    right("Descent"),
    right("Pushes/min"),
    right("HR"),
    left("Date"),
    left("Surface"),
    left("Chair"),
  ]
  var blocks = List<Text>(), has_downhill = false
  for venue in Venue.all {
    var rows = List<List<Text>>()
    for race in Race.all {
      ranked = efforts.rank(fair, venue, race)
      for at, effort in ranked.first_items(places) { rows.push(effort_row("{at + 1}", effort)) }

      // This shows her where the time that her watch boasts of has gone.
      run = efforts.rank(downhill, venue, race).first() else continue
      if ranked.all(effort => run.stretch.time < effort.stretch.time) {
        rows.push(effort_row("downhill", run))
        has_downhill = true
      }
    }

    if not rows.is_empty() { blocks.push("{venue.title}\n{grid(columns, rows)}") }
  }

  if has_downhill { blocks.push(downhill_note) }
  unmeasured = season.count(session => session.lacks_heights)
  if unmeasured > 0 {
    blocks.push("Not ranked, for lack of heights: {unmeasured.with_noun("session", "sessions")}.\n")
  }

  if blocks.is_empty() { "No stretch of 100 m counts as an effort.\n" } else { blocks.join("\n") }
}

fn struck_note(struck: Size) -> Text {
  if struck == 0 {
    ""
  } else {
    "\nStruck out: {struck.with_noun("recording", "recordings")}.\n"
  }
}

fn effort_row(place: Str, effort: Effort) -> List<Text> {
  [
    effort.race.title,
    place,
    show.race_time(effort.stretch.time),
    show.speed(effort.race.length, effort.stretch.time),
    show.metres(effort.descent),
    show.count(effort.pushes_per_minute),
    show.count(effort.heart_rate),
    "{effort.date}",
    effort.conditions.surface_note(),
    effort.conditions.chair,
  ]
}

fn month_by_month(season: [Summary]) -> Text {
  var text = ""
  for conditions in months.conditions_in(season) {
    alike = months.of(season, conditions)
    title = printf.replace_control_chars(
      "Surface: {conditions.surface_note()}. Chair: {conditions.chair}."
    )
    text.add("{title}\n{level_table(alike)}\n")
    races = Race.all.filter(race => alike.any(month => month.best_time(race) is not none))
    if not races.is_empty() { text.add("{best_table(alike, races)}\n") }
  }

  text + "The speed, metres per push and heart rate are only from pushing on level ground.\n"
}

fn level_table(alike: [Month]) -> Text {
  columns = [
    left("Month"),
    right("Sessions"),
    right("Level pushing"),
    right("km/h"),
    right("Change"),
    right("m/push"),
    right("HR"),
  ]
  grid(
    columns,
    List.filled_by(alike.size, at => level_row(alike[at], months.speed_change(alike, at))),
  )
}

fn level_row(month: Month, change: F64?) -> List<Text> {
  level = month.level_pushing()
  cells: List<Text> = ["{month.month}", "{month.sessions.size}", show.clock(level.time)]
  if month.level_speed() is none { return cells }
  cells + [
    show.speed(level.distance, level.time),
    change.map(percent => show.change(percent, 1)) else show.blank,
    (F64(level.distance) / F64(level.pushes * metre)).to_fixed(2),
    show.count(level.heart_rate()),
  ]
}

fn best_table(alike: [Month], races: [Race]) -> Text {
  var rows = List<List<Text>>()
  for month in alike {
    times = races.map(race => month.best_time(race).map(show.race_time) else show.blank)
    rows.push(["{month.month}"] + times)
  }

  grid([left("Best of")] + races.map(race => right(race.title)), rows)
}

fn weekly_load(season: [Summary], spike_percent: Size) -> Text {
  loads = weeks.of(season)
  var rows = List<List<Text>>()
  for at, week in loads {
    idle = if at == 0 { 0 } else { week.weeks_since(loads[at - 1]) - 1 }
    if idle > 0 { rows.push(["({idle.with_noun("week", "weeks")})", "0"]) }
    rows.push(week_row(week, weeks.trend(loads, at, spike_percent)))
  }

  columns = [
    left("Week of"),
    right("Sessions"),
    right("km"),
    right("Pushing"),
    right("Pushes"),
    right("Change"),
  ]
  grid(columns, rows)
    + "\nChange compares the pushes with the average of up to {weeks.baseline_weeks} weeks before. "
    + "Above +{spike_percent}% is sudden.\n"
    + uncounted_note(season)
}

fn week_row(week: Week, trend: Trend) -> List<Text> {
  claim result.size == if trend.is_marked() { 7 } else { 6 }
  claim if trend.is_marked() { result[6].starts_with("<< SUDDEN INCREASE") }

  var cells: List<Text> = [
    "{week.monday}",
    "{week.sessions}",
    show.kilometres(week.distance),
    show.clock(week.pushing_time),
    show.pushes(week.pushes, week.lacks_pushes),
  ]
  match trend {
    :unknown => cells.push(show.blank)
    :after_break => cells.append([show.blank, "<< SUDDEN INCREASE, from none"])
    :change(percent, is_sudden) => {
      cells.push(show.change(F64(percent), 0))
      if is_sudden { cells.push("<< SUDDEN INCREASE") }
    }
  }

  cells
}
