import server/scenarios { CommandResult, run_command, write_file }
import ./helpers {
  Column, Leg, cruise, csv_of, day, record, summary_of, with_blanks, without_heights,
}
import ./recording_file
import ./tool { with_tool }

test "a distance that stalls gives no false best" with scenarios {
  with_tool(() => {
    stall = [Leg { steps: 30 }, Leg { steps: 5, mm: 0 }, Leg { mm: 30_000 }, Leg { steps: 24 }]
    write_file("stall.csv", csv_of("road", stall))
    expected = """
      BEST EFFORTS

      Road
      Distance  Place    Time  km/h  Descent  Pushes/min   HR  Date        Surface  Chair
      100 m         1  0:20.0  18.0    0.0 m          60  150  2026-04-06  road     carbon
      200 m         1  0:40.0  18.0    0.0 m          60  150  2026-04-06  road     carbon

      """
    expect run_command("stall.csv --show best") == CommandResult { stdout: expected }
  })
}

test "a standing start counts, at up to 15 km/h in its first step" with scenarios {
  with_tool(() => {
    start = [
      Leg { seconds: 10, mm: 0, pushes: 0 },
      Leg { seconds: 6, mm: 25_000, pushes: 9 },
      Leg { seconds: 5, mm: 35_000, pushes: 9 },
      Leg { seconds: 5, mm: 40_000, pushes: 9 },
    ]
    write_file("start.csv", csv_of("track", start))
    expected = """
      BEST EFFORTS

      Track
      Distance  Place    Time  km/h  Descent  Pushes/min   HR  Date        Surface  Chair
      100 m         1  0:16.0  22.5    0.0 m         101  150  2026-04-06  track    carbon

      """
    expect run_command("start.csv --show best") == CommandResult { stdout: expected }
  })
}

test "a downhill row doesn't start in a stall either" with scenarios {
  with_tool(() => {
    legs = [Leg {}, Leg { steps: 5, mm: 0, rise: -1000 }, Leg { mm: 30_000 }, Leg { steps: 14 }]
    write_file("a", csv_of("road", legs))
    expect run_command("a --show best").stdout.contains("100 m     downhill  0:20.0")
  })
}

test "the first distance after a blank one is no stall" with scenarios {
  with_tool(() => {
    write_file("a", with_blanks(csv_of("road", [Leg { steps: 21 }]), :distance, 0, 0))
    expect run_command("a --show best").stdout.contains("100 m         1  0:20.0")
  })
}

test "a blank distance doesn't split a stall" with scenarios {
  with_tool(() => {
    legs = [Leg {}, Leg { steps: 2, mm: 0 }, Leg { mm: 15_000 }, Leg { steps: 17 }]
    write_file("a", with_blanks(csv_of("road", legs), :distance, 2, 2))
    expect run_command("a --show best").stdout.contains("100 m         1  0:20.0")
  })
}

test "no effort starts in a stall that began between two rows, or has blank heights"
    with scenarios {
  with_tool(() => {
    five = Leg { seconds: 5, mm: 25_000, pushes: 5 }
    write_file("between.csv", csv_of("road", [
      Leg { ..five, steps: 4 },
      Leg { ..five, mm: 5000 },
      Leg { ..five, steps: 2, mm: 0 },
      Leg { ..five, mm: 95_000 },
      Leg { ..five, steps: 2 },
    ]))
    two = Leg { seconds: 2, mm: 10_000, pushes: 2 }
    legs = [
      Leg { ..two, steps: 5 },
      Leg { ..two, steps: 3, mm: 0 },
      Leg { ..two, mm: 40_000 },
      Leg { ..two, steps: 10 },
    ]
    write_file("blank.csv", with_blanks(csv_of("road", legs, day), :height, 5, 7))
    expected = """
      BEST EFFORTS

      Road
      Distance  Place    Time  km/h  Descent  Pushes/min   HR  Date        Surface  Chair
      100 m         1  0:20.0  18.0    0.0 m          60  150  2026-04-06  road     carbon
      100 m         2  0:20.0  18.0    0.0 m          60  150  2026-04-07  road     carbon
      200 m         1  0:40.0  18.0    0.0 m          60  150  2026-04-06  road     carbon

      """
    expect run_command("between.csv blank.csv --show best") == CommandResult { stdout: expected }
  })
}

type Lag = Int where 0 <= it <= 5000  // Millimetres.
type Repeats = Int where 1 <= it <= 5
type Blanks = Int where 0 <= it <= 6

// After a true row, the distance sticks `lag` short of the next, repeats, and then is true again.
// The first `blanks` of the stalled rows have a blank cell.
data Stall { lag: Lag, repeats: Repeats, blanks: Blanks }

type Stalls = List<Stall> where it.size <= 6

test "wherever a distance sticks, and whatever is blank, no time is faster than she rode" (
  stalls: Stalls,
) {
  var legs = List<Leg>(), blanks = List<(Int, Int)>()
  for stall in stalls {
    first = legs.sum(leg => leg.steps) + 2
    blanks.push((first, first + min(stall.blanks - 1, stall.repeats)))
    legs.append([
      Leg {},
      Leg { mm: 5000 - stall.lag },
      Leg { steps: stall.repeats, mm: 0 },
      Leg { mm: 5000 * (stall.repeats + 1) + stall.lag },
    ])
  }

  (column, rise) = (each(Column.height, :pushes), each(0, -200))
  var file = csv_of("road", (legs + [Leg { steps: 20 }]).map(leg => Leg { ..leg, rise }))
  for (first, last) in blanks { file = with_blanks(file, column, first, last) }
  found = summary_of([recording_file.parse("a", file)])
  timed = found.efforts + found.downhill_runs
  expect timed.any(effort => effort.race == :m100)
  expect timed.all(effort => 5 * effort.stretch.time.ms() >= effort.race.length)
}

test "a distance that updates every 5 s is taken to have rolled evenly" with scenarios {
  with_tool(() => {
    write_file("april.csv", csv_of("road", [Leg { ..cruise, steps: 8 }]))
    slow = List.filled_by(105, at => Leg {
      mm: if at % 5 == 4 { 25_000 } else { 0 },
      pushes: 1 - at % 2,
    })

    write_file("slow.csv", csv_of("road", slow, 30 * day))
    expected = """
      SESSIONS

      Date        Surface  Chair    km  Pushing  Coasting  Resting  Unknown  Pushes   HR  Files
      2026-04-06  road     carbon  0.4     1:20      0:00     0:00     0:00      80  150  april.csv
      2026-05-06  road     carbon  0.5     1:45      0:00     0:00     0:00      53  150  slow.csv

      MONTH BY MONTH

      Surface: road. Chair: carbon.
      Month    Sessions  Level pushing  km/h  Change  m/push   HR
      2026-04         1           1:20  18.0       -    5.00  150
      2026-05         1           1:45  18.0    0.0%    9.91  150

      Best of   100 m   200 m   400 m
      2026-04  0:20.0  0:40.0  1:20.0
      2026-05  0:20.0  0:40.0  1:20.0

      The speed, metres per push and heart rate are only from pushing on level ground.

      """
    expect run_command("april.csv slow.csv --show sessions --show months")
      == CommandResult { stdout: expected }
  })
}

// The distance moves once, at the end of these seconds. The rows before that, from the one at which
// it last moved, may have blank heights.
type Wait = Int where 1 <= it <= 6

data Update { seconds: Wait, is_blank: Bool }
type Updates = List<Update> where it.size <= 12

test "however often its distance updates, a steady ride has its true speed and no rest" (
  drawn: Updates,
) {
  has_counter = each(true, false)
  updates = drawn + [Update { seconds: 1, is_blank: false }]
  var legs: List<Leg> = [Leg {}]
  for update in updates {
    legs.append([Leg { steps: update.seconds - 1, mm: 0 }, Leg { mm: 5000 * update.seconds }])
  }

  var file = csv_of("road", legs), second = 1
  if not has_counter { file = file.replace("pushes", "other") }
  for update in updates {
    if update.is_blank {
      file = with_blanks(file, :height, second + 1, second + update.seconds - 1)
    }

    second += update.seconds
  }

  // A sensor with no heights has its ground from a phone, whose own distance has no say.
  watch = recording_file.parse("watch", file)
  sensor = without_heights(record([Leg { steps: second }]))
  found = summary_of([watch])
  long = updates.filter(update => update.seconds > 5)
  measured = if has_counter { second - long.sum(update => update.seconds) } else { 0 }
  expect (found.level_pushing.time, found.level_pushing.distance)
    == (1s * measured, 5000 * measured)
  expect (found.totals.distance, found.elapsed) == (5000 * second, 1s * second)
  expect found.time_in(:resting)
    == if has_counter { 0s } else { 5s * long.count(each => not each.is_blank) }
  if not has_counter {
    expect summary_of([watch, sensor]).level_pushing.time == 1s * second
  }
}

test "a standstill that only rows with a blank show is left out of level pushing" {
  legs = [
    Leg { steps: 10 },
    Leg { steps: 6, mm: 0 },
    Leg { seconds: 2, mm: 40_000 },
    Leg { steps: 10 },
  ]
  file = with_blanks(csv_of("road", legs), each(Column.height, :pushes), 10, 15)
  level = summary_of([recording_file.parse("a", file)]).level_pushing
  expect (level.time, level.distance) == (19s, 95_000)
}
