import server/scenarios { CommandResult, run_command, write_file }
import ./conditions { Venue }
import ./helpers {
  Column, Leg, Moves, cruise, csv_of, legs_of, record, ride_on, summary_of, with_blanks,
}
import ./recording_file
import ./seasons { summarize }
import ./tool { with_tool }

test "the ground is level again 500 m after a hill" {
  hill = Leg { rise: each(-2000, 2000) }
  levels = level_steps([record([Leg { steps: 10 }, hill, Leg { steps: 110 }])], 0, Thresholds {})
  expect levels == List.filled(10, true) + List.filled(101, false) + List.filled(10, true)
}

test "a stretch at the foot of the other device's hill is shown as downhill" with scenarios {
  with_tool(() => {
    write_file("a", csv_of("road", [Leg { steps: 8, mm: 10_000, rise: -1000 }, Leg {}]))
    write_file("b", csv_of("road", [Leg { steps: 10, mm: 10_000 }], 8))
    expect run_command("b --show best").stdout.contains("100 m         1  0:10.0  36.0    0.0 m")
    printed = run_command("a b").stdout
    expect printed.contains("100 m     downhill  0:10.0  36.0    8.0 m")
    expect printed.count("0:10.0") == 1
  })
}

test "a hill counts, though its rows have no distance or no push count" with scenarios {
  with_tool(() => {
    bridge = [Leg { steps: 20, rise: 400 }, Leg { steps: 10, rise: -800 }]
    file = csv_of("road", bridge + [Leg { steps: 10, mm: 10_000 }])
    for column in [Column.distance, :pushes] {
      write_file("a", with_blanks(file, column, 1, 29))
      expect run_command("a --show best").stdout
        .contains("100 m     downhill  0:10.0  36.0    8.0 m")
    }
  })
}

test "no blank cells let an effort past a hill" (before: Moves, blank: Moves, after: Moves) {
  file = csv_of("road", legs_of(before + blank + after))
  blanked =
    with_blanks(file, each(Column.distance, :pushes), before.size, before.size + blank.size - 1)
  whole = [recording_file.parse("a", file)]
  for effort in summary_of([recording_file.parse("a", blanked)]).efforts {
    var stretch = copy effort.stretch
    if stretch.first >= before.size { stretch.first += blank.size }
    if stretch.last >= before.size { stretch.last += blank.size }
    hills = Hills(whole, 0, Thresholds {}.allowed_descent(effort.race.length), Thresholds {})
    expect hills.allow(stretch)
  }
}

test "a watch's drifting height doesn't make the rollers downhill" with scenarios {
  with_tool(() => {
    write_file("rollers.csv", csv_of("roller", [Leg { ..cruise, steps: 3 }]))
    write_file("watch.csv", csv_of("road", [Leg { ..cruise, steps: 3, rise: -1000, pushes: 0 }]))
    expected = """
      BEST EFFORTS

      Indoor roller
      Distance  Place    Time  km/h  Descent  Pushes/min   HR  Date        Surface  Chair
      100 m         1  0:20.0  18.0    0.0 m          60  150  2026-04-06  roller   carbon

      """
    expect run_command("rollers.csv watch.csv --show best") == CommandResult {
      stdout: expected,
      stderr: "season: watch.csv overlaps rollers.csv but has other notes, which were ignored\n",
    }
  })
}

test "no other recording's heights change a roller session's results" (own: Moves, other: Moves) {
  rollers = Recording { ..ride_on(:roller, own), profile: [] }
  legs = legs_of(other).map(leg => Leg { ..leg, pushes: 0 })
  start = each(0, -other.sum(move => move.seconds))
  watch = record(legs, start, "watch", each(Venue.road, :track))
  season = summarize([watch, rollers], Thresholds {}, [each("watch", "none")])
  (found, alone) = (season[season.size - 1], summary_of([rollers]))
  expect found.efforts == alone.efforts and found.downhill_runs.is_empty()
  expect found.level_pushing == alone.level_pushing and not found.lacks_heights
}
