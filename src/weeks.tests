import server/scenarios { CommandResult, run_command, write_file }
import ./helpers { Leg, cruise, csv_of, day, record, rippled }
import ./seasons
import ./thresholds { Thresholds }
import ./tool { sprint, with_tool }

// Each session is its day, counting from a Monday, and its pushes.
fn weeks_of(sessions: [(Int, Int)]) -> List<Week> {
  recordings = sessions.map(((days, pushes)) => record([Leg { pushes }], days * day))
  of(seasons.summarize(recordings, Thresholds {}))
}

fn last_trend(sessions: [(Int, Int)]) -> Trend {
  weeks = weeks_of(sessions)
  trend(weeks, weeks.size - 1, 30)
}

test "a week runs from Monday to Sunday, even over New Year" {
  weeks = weeks_of([(7, 4), (6, 2), (0, 1), (269, 8), (270, 16), (0, 1)])
  expect weeks.map(week => "{week.monday} {week.sessions} {week.pushes}")
    == ["2026-04-06 2 3", "2026-04-13 1 4", "2026-12-28 2 24"]
  expect weeks_of([]).is_empty()
}

test "a week adds up its sessions, and lacks pushes if any of them does" {
  legs = [Leg { steps: 2 }, Leg { pushes: 0 }, Leg { steps: 4 }]
  rides = List.filled_by(3, at => record([legs[at]], at * day))
  week = of(seasons.summarize(rides, Thresholds {}))[0]
  expect (week.distance, week.pushing_time, week.pushes, week.lacks_pushes) == (35_000, 6s, 6, true)
}

test "an increase is sudden once it's above the threshold" {
  expect last_trend([(0, 1000)]) == :unknown
  expect last_trend([(0, 1000), (7, 1300)]) == :change(30, false)
  expect last_trend([(0, 1000), (7, 1301)]) == :change(30, true)
  expect last_trend([(0, 1000), (7, 500)]) == :change(-50, false)
}

test "the baseline is four calendar weeks, including empty ones" {
  expect last_trend([(0, 9000), (7, 100), (14, 200), (21, 300), (28, 200), (35, 200)])
    == :change(0, false)
  expect last_trend([(0, 1000), (14, 1000)]) == :change(100, true)
  expect last_trend([(0, 1000), (28, 1000)]) == :change(300, true)
  expect last_trend([(0, 1000), (each(35, 2_000_000), 10)]) == :after_break
  expect last_trend([(0, 0), (7, 0)]) == :unknown
}

type Day = Int where 0 <= it <= 69
type Few = Int where 0 <= it <= 5

test "matches a calendar that has a total for every week" (sessions: Map<Day, Few>, spike: Few) {
  var calendar = List.filled(10, 0), first = 10
  for days, pushes in sessions {
    calendar[days / 7] += pushes
    first = min(first, days / 7)
  }

  weeks = weeks_of(sessions.map((days, pushes) => (Int(days), Int(pushes))))
  for at, week in weeks {
    number = first + week.weeks_since(weeks[0])
    before = calendar[first..number].last_items(4)
    is_sudden = calendar[number] * before.size * 4 > before.sum() * (4 + spike)
    expect week.pushes == calendar[number]
    expect (trend(weeks, at, spike * 25) is :after_break | :change(_, true)) == is_sudden
  }
}

test "totals each week, and highlights sudden increases" with scenarios {
  with_tool(() => {
    write_file("log/back.csv", csv_of("roller", sprint, 50 * day))
    expected = """
      WEEKLY LOAD

      Week of     Sessions   km  Pushing  Pushes  Change
      2026-04-06         1  0.3     0:30      45       -
      2026-04-13         1  0.2     0:30      75    +67%  << SUDDEN INCREASE
      (5 weeks)          0
      2026-05-25         1  0.2     0:30      75       -  << SUDDEN INCREASE, from none

      Change compares the pushes with the average of up to 4 weeks before. Above +30% is sudden.

      """
    expect run_command("log --show weeks") == CommandResult { stdout: expected }
    expect run_command("log log/track.csv --show weeks").stdout == expected
    expect run_command("log --show weeks --spike 67").stdout.contains("+67%\n")
  })
}

test "a ride past Sunday midnight is in its own week, and just --spike isn't sudden"
    with scenarios {
  with_tool(() => {
    ride = Leg { ..cruise, steps: 4 }
    write_file("a.csv", csv_of("road", rippled([ride])))
    late = csv_of("road", rippled([Leg { ..ride, pushes: 15 }]), 13 * day + 15 * 3600 - 20)
    write_file("sunday.csv", late.replace("Z,", "+02:00,"))
    harder = [Leg { ..cruise, pushes: 12 }, Leg { ..cruise, steps: 3, pushes: 13 }]
    write_file("b.csv", csv_of("road", rippled(harder), 21 * day))
    write_file("c.csv", csv_of("road", rippled([Leg { ..ride, pushes: 5 }]), 56 * day))
    expected = """
      WEEKLY LOAD

      Week of     Sessions   km  Pushing  Pushes  Change
      2026-04-06         1  0.2     0:40      40       -
      2026-04-13         1  0.2     0:40      60    +50%
      (1 week)           0
      2026-04-27         1  0.2     0:40      51    +53%  << SUDDEN INCREASE
      (4 weeks)          0
      2026-06-01         1  0.2     0:40      20       -  << SUDDEN INCREASE, from none

      Change compares the pushes with the average of up to 4 weeks before. Above +50% is sudden.

      """
    expect run_command("a.csv sunday.csv b.csv c.csv --show weeks --spike 50")
      == CommandResult { stdout: expected }
  })
}
