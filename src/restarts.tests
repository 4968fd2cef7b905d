import server/scenarios { CommandResult, run_command, write_file }
import ./conditions { Venue }
import ./helpers {
  Leg, Moves, cruise, csv_of, day, legs_of, record, rippled, summary_of, with_blanks,
  without_heights,
}
import ./hills { Hills }
import ./recording { Stretch }
import ./seasons { summarize }
import ./thresholds { Thresholds }
import ./tool { with_tool }

// 25 m down at 54 km/h, and then a level road on which she slows from 45 to 18 km/h.
const descent = [Leg { steps: 5, seconds: 5, mm: 75_000, rise: -5000, pushes: 5 }]

const foot = [Leg { steps: 2, seconds: 8, mm: 100_000, pushes: 8 }, Leg { ..cruise, steps: 12 }]

test "a new file at the foot of a hill doesn't make the hill's speed a best" with scenarios {
  with_tool(() => {
    write_file("hill.csv", csv_of("road", descent))
    write_file("foot.csv", csv_of("road", foot, 25))
    expected = """
      SESSIONS

      Date        Surface  Chair    km  Pushing  Coasting  Resting  Unknown  Pushes   HR  Files
      2026-04-06  road     carbon  0.4     0:25      0:00     0:00     0:00      25  150  hill.csv
      2026-04-06  road     carbon  0.8     2:16      0:00     0:00     0:00     136  150  foot.csv

      BEST EFFORTS

      Road
      Distance     Place    Time  km/h  Descent  Pushes/min   HR  Date        Surface  Chair
      100 m            1  0:20.0  18.0    0.0 m          60  150  2026-04-06  road     carbon
      100 m     downhill  0:06.7  54.0   10.0 m          60  150  2026-04-06  road     carbon
      200 m            1  0:40.0  18.0    0.0 m          60  150  2026-04-06  road     carbon
      200 m     downhill  0:13.4  54.0   15.0 m          60  150  2026-04-06  road     carbon
      400 m     downhill  0:56.0  25.7   25.0 m          60  150  2026-04-06  road     carbon
      800 m     downhill  2:16.0  21.2   25.0 m          60  150  2026-04-06  road     carbon

      A downhill row doesn't count. Its descent, which includes the run-up, is too great.

      """
    expect run_command("hill.csv foot.csv --show sessions --show best")
      == CommandResult { stdout: expected }
  })
}

test "a hill counts if its recording ended 120 s before the session, but not 121 s" with scenarios {
  with_tool(() => {
    write_file("hill.csv", csv_of("road", descent))
    write_file("after120s.csv", csv_of("road", foot, 25 + 120))
    write_file("hill2.csv", csv_of("road", descent, day))
    write_file("after121s.csv", csv_of("road", foot, day + 25 + 121))
    expected = """
      BEST EFFORTS

      Road
      Distance     Place    Time  km/h  Descent  Pushes/min   HR  Date        Surface  Chair
      100 m            1  0:08.0  45.0    0.0 m          60  150  2026-04-07  road     carbon
      100 m            2  0:20.0  18.0    0.0 m          60  150  2026-04-06  road     carbon
      100 m     downhill  0:06.7  54.0   10.0 m          60  150  2026-04-06  road     carbon
      200 m            1  0:16.0  45.0    0.0 m          60  150  2026-04-07  road     carbon
      200 m            2  0:40.0  18.0    0.0 m          60  150  2026-04-06  road     carbon
      200 m     downhill  0:13.4  54.0   15.0 m          60  150  2026-04-06  road     carbon
      400 m            1  0:56.0  25.7    0.0 m          60  150  2026-04-07  road     carbon
      800 m            1  2:16.0  21.2    0.0 m          60  150  2026-04-07  road     carbon

      A downhill row doesn't count. Its descent, which includes the run-up, is too great.

      """
    expect run_command("hill.csv after120s.csv hill2.csv after121s.csv --show best")
      == CommandResult { stdout: expected }
  })
}

test "a struck hill counts after a restart, and a track's hill not against rollers" with scenarios {
  with_tool(() => {
    write_file("hill.csv", csv_of("road", [Leg { ..cruise, steps: 2, mm: 150_000, rise: -10_000 }]))
    slowing = [Leg { ..cruise, mm: 100_000 }, Leg { ..cruise, steps: 13 }]
    write_file(
      "foot.csv",
      csv_of("road", rippled(slowing).map(leg => Leg { ..leg, rise: -leg.rise }), 30),
    )
    rollers = csv_of("roller", [Leg { ..cruise, steps: 3, mm: 80_000 }], day)
    write_file("rollers.csv", with_blanks(rollers, :height, 0, 3))
    watch = csv_of("track", [Leg { ..cruise, steps: 3, rise: -2000 }], day)
    write_file("watch.csv", with_blanks(watch, :pushes, 0, 3))
    expected = """
      BEST EFFORTS

      Road
      Distance  Place    Time  km/h  Descent  Pushes/min   HR  Date        Surface  Chair
      100 m         1  0:20.0  18.0    0.1 m          60  150  2026-04-06  road     carbon
      200 m         1  0:40.0  18.0    0.1 m          60  150  2026-04-06  road     carbon

      Indoor roller
      Distance  Place    Time  km/h  Descent  Pushes/min   HR  Date        Surface  Chair
      100 m         1  0:12.5  28.8    0.0 m          60  150  2026-04-07  roller   carbon
      200 m         1  0:25.0  28.8    0.0 m          60  150  2026-04-07  roller   carbon

      Struck out: 1 recording.

      """
    expect run_command("hill.csv foot.csv rollers.csv watch.csv --show best --strike hill.csv")
      == CommandResult {
        stdout: expected,
        stderr: "season: watch.csv overlaps rollers.csv but has other notes, which were ignored\n",
      }
  })
}

type Pause = Int where 0 <= it <= 120

test "a restart hides no hill from an effort or from level ground" (
  before: Moves,
  after: Moves,
  pause: Pause,
) {
  onward = legs_of(after).map(leg => Leg { ..leg, rise: 0 })
  whole = record(legs_of(before) + onward)
  stopped = before.sum(move => move.seconds)
  var files: List<Recording> = [
    record(legs_of(before), 0, "first"),
    record(onward, stopped + pause, "second", each(Venue.road, :track)),
  ]

  // A false start in between is a session of its own.
  if pause > 0 and each(true, false) { files.push(record([Leg { mm: 0 }], stopped)) }
  season = summarize(files, Thresholds {}, [each("first", "none")])
  expect season.size == files.size
  found = season[season.size - 1]
  for effort in found.efforts {
    (first, last) = (before.size + effort.stretch.first, before.size + effort.stretch.last)
    unsplit = Hills([whole], 0, Thresholds {}.allowed_descent(effort.race.length), Thresholds {})
    expect unsplit.allow(Stretch { ..effort.stretch, first, last })
  }

  levels = hills.level_steps([whole], 0, Thresholds {})[before.size..]
  expect found.level_pushing.pushes <= levels.count(is_level => is_level)
}

test "each recording's own end says whether its hill counts, and it gives nothing else" {
  ended = each(9, 10)
  hill = record([Leg { steps: ended, rise: -1000, pushes: 0 }], venue: :track)
  counter = without_heights(record([Leg { steps: 100 }], venue: :track))
  sensor = Recording { ..record([Leg { steps: 120 }], 130, venue: :track), profile: [] }
  found = summarize([hill, counter, sensor], Thresholds {})[1]
  expect found.level_pushing.time == if ended == 10 { 20s } else { 120s }
  expect found.efforts.size == if ended == 10 { 1 } else { 3 }
  expect found.totals == summary_of([sensor]).totals and found.files.size == 1
}
