import server/scenarios { CommandResult, run_command, write_file }
import ./helpers {
  Column, Leg, Move, Moves, csv_of, csv_with_rows, day, legs_of, summary_of, with_blanks,
}
import ./recording { metre }
import ./recording_file
import ./tool { with_tool }
import ./trust { knows_terrain }

fn stuck_warning(file: Str) -> Text {
  "season: {file}: the altimeter seems stuck, so this recording gives no efforts\n"
}

test "a road with one height for 2 km isn't ranked, but one of 1,999 m is" with scenarios {
  with_tool(() => {
    level = Leg { steps: 24, seconds: 10, mm: 80_000, pushes: 10 }
    write_file("zero.csv", csv_of("road", [Leg { steps: 16, seconds: 10, mm: 125_000 }]))
    write_file("short.csv", csv_of("road", [level, Leg { ..level, steps: 1, mm: 79_000 }], day))
    expected = """
      BEST EFFORTS

      Road
      Distance  Place    Time  km/h  Descent  Pushes/min   HR  Date        Surface  Chair
      100 m         1  0:12.5  28.8    0.0 m          60  150  2026-04-07  road     carbon
      200 m         1  0:25.0  28.8    0.0 m          60  150  2026-04-07  road     carbon
      400 m         1  0:50.0  28.8    0.0 m          60  150  2026-04-07  road     carbon
      800 m         1  1:40.0  28.8    0.0 m          60  150  2026-04-07  road     carbon
      1500 m        1  3:07.5  28.8    0.0 m          60  150  2026-04-07  road     carbon

      Not ranked, for lack of heights: 1 session.

      """
    expect run_command("zero.csv short.csv --show best")
      == CommandResult { stdout: expected, stderr: stuck_warning("zero.csv") }
  })
}

test "a watch that sticks partway doesn't overrule the phone's descent" with scenarios {
  with_tool(() => {
    fast = Leg { seconds: 10, mm: 150_000 }
    write_file("watch.csv", csv_of("road", [Leg { ..fast, rise: -500 }, Leg { ..fast, steps: 15 }]))
    write_file("phone.csv", csv_of("road", [Leg { ..fast, steps: 16, rise: -10_000, pushes: 0 }]))
    expected = """
      BEST EFFORTS

      Road
      Distance     Place    Time  km/h  Descent  Pushes/min   HR  Date        Surface  Chair
      100 m     downhill  0:06.7  54.0   10.0 m           6  150  2026-04-06  road     carbon
      200 m     downhill  0:13.4  54.0   20.0 m           6  150  2026-04-06  road     carbon
      400 m     downhill  0:26.7  54.0   30.0 m           6  150  2026-04-06  road     carbon
      800 m     downhill  0:53.4  54.0   60.0 m           6  150  2026-04-06  road     carbon
      1500 m    downhill  1:40.0  54.0  100.0 m           6  150  2026-04-06  road     carbon

      A downhill row doesn't count. Its descent, which includes the run-up, is too great.

      """
    expect run_command("watch.csv phone.csv --show best")
      == CommandResult { stdout: expected, stderr: stuck_warning("watch.csv") }
  })
}

test "an altimeter that sticks anywhere gives no time and no level ground" (
  before: Moves,
  hidden: Moves,
  after: Moves,
) {
  stuck = legs_of(hidden + List.filled(8, Move.fast)).map(leg => Leg { ..leg, rise: 0 })
  file = csv_of("road", legs_of(before) + stuck + legs_of(after))
  (first, last) = (before.size, before.size + stuck.size)
  watch = recording_file.parse(
    "watch",
    each(
      file,
      with_blanks(file, :pushes, first, last),
      with_blanks(file, each(Column.distance, :height), first + 1, last - 1),
    ),
  )

  // A device that measured a track makes a session look again at which ones have heights.
  phone = recording_file.parse("phone", csv_of("track", [Leg { rise: 100, pushes: 0 }]))
  for devices in 1..=2 {
    found = summary_of([watch, phone][..devices])
    expect found.efforts.is_empty() and found.downhill_runs.is_empty()
    expect found.lacks_heights and found.level_pushing.time == 0s
  }
}

test "a push counter that never moves is no counter" {
  expect not recording_file.parse("a", csv_with_rows(["0,1,,7", "5,1,,7"])).has_pushes
}

test "rows with blanks are left out, and no push is lost" {
  samples = recording_file.parse("a", csv_with_rows([
    ",,,0", "5,9,,2", "10,,,3", "15,9,,", "20,8,,6", ",8,,9",
  ])).samples
  expect samples.map(s => (s.distance / metre, Int(s.pushes), s.is_partial))
    == [(5, 0, true), (5, 2, false), (20, 6, false), (20, 9, true)]
}

test "only a road can be stuck, and only from 2 km on" {
  (surface, metres) = (each("road, wet", "track", "roller"), each("2099.999", "2100"))
  found = recording_file.parse(
    "a",
    csv_with_rows(["0,8,,0", "100,9,,1", "{metres},9,,2", "2200,8,,3"], surface),
  )
  expect found.is_stuck == (surface == "road, wet" and metres == "2100")
  expect knows_terrain(found, []) == not found.is_stuck
}

table Reading | cell: Str {
  low         | "0"
  high        | "0.001"
  blank       | ""
}

type Kilometres = Int where 0 <= it <= 1
data Line { further: Kilometres, has_distance: Bool, height: Reading }

test "a road is stuck just when some two rows show it" (drawn: List<Line>) {
  lines = [Line { further: 0, has_distance: true, height: :blank }; 2].map(line => line) + drawn
  var rows = List<Text>(), metres = List<Int?>(), total = 0
  for line in lines {
    total += 1000 * line.further
    metres.push(if line.has_distance { total } else { none })
    rows.push("{if line.has_distance { "{total}" } else { "" }},{line.height.cell},,")
  }

  var is_stuck = false
  for last, line in lines {
    for first in 0..last {
      if line.height == :blank or lines[first].height != line.height { continue }
      if lines[first..last].any(row => row.height != :blank and row.height != line.height) {
        continue
      }

      known = metres[first..last + 1].filter_map(cell => cell)
      if known.any(later => later - known[0] >= 2000) { is_stuck = true }
    }
  }

  expect recording_file.parse("a", csv_with_rows(rows.map(row => row[..]))).is_stuck == is_stuck
}
