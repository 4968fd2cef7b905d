import server/scenarios { CommandResult, run_command, write_file }
import ./grouping { group }
import ./helpers { Leg, cruise, csv_of, day, record, summary_of, with_blanks }
import ./tool { with_tool }

test "a ride in two files has both, beside a counter that ran through them" with scenarios {
  with_tool(() => {
    write_file("first.csv", csv_of("road", [Leg { ..cruise, steps: 10, pushes: 0 }]))
    write_file("second.csv", csv_of("road", [Leg { ..cruise, steps: 8, pushes: 0 }], 120))
    write_file(
      "counter.csv",
      with_blanks(csv_of("road", [Leg { ..cruise, steps: 20, mm: 0 }]), :height, 0, 20),
    )
    write_file(
      "out.csv",
      with_blanks(csv_of("road", [Leg { ..cruise, steps: 10 }], day), :height, 0, 10),
    )
    write_file(
      "back.csv",
      with_blanks(csv_of("road", [Leg { ..cruise, steps: 9 }], day + 110), :height, 0, 9),
    )
    frozen = [Leg { ..cruise, steps: 6 }, Leg { ..cruise, steps: 14, pushes: 0 }]
    write_file("frozen.csv", csv_of("road", frozen, day))
    expected = """
      SESSIONS

      Date        Surface  Chair    km  Pushing  Coasting  Resting  Unknown  Pushes   HR  Files
      2026-04-06  road     carbon  0.9     3:20      0:00     0:00     0:00     200  150  counter.csv + first.csv + second.csv
      2026-04-07  road     carbon  1.0     1:00      2:20     0:00     0:00     190  150  frozen.csv + out.csv + back.csv

      """
    files = "first.csv second.csv counter.csv out.csv back.csv frozen.csv"
    expect run_command("{files} --show sessions") == CommandResult { stdout: expected }
  })
}

test "a longer recording whose counter failed takes away none of the other's pushes" {
  failed = record([Leg { steps: 10 }, Leg { steps: 90, pushes: 0 }])
  expect summary_of([failed, record([Leg { steps: 95 }], 5)]).totals.pushes == 95
}

type Few = Int where 0 <= it <= 9
data File { start: Few, length: Few, pushes: Few, metres: Few }
type Files = List<File> where it.size <= 6

test "a device that undercounts leaves a session the most that any files apart give" (
  drawn: Files,
) {
  files = drawn.map(
    file => record(
      [Leg { steps: file.length + 1, mm: file.metres * 1000, pushes: file.pushes }],
      file.start,
    )
  )

  // This tries every set of the files.
  var pushes = 1, distance = 0
  for set in 0..2.pow(files.size) {
    var chosen = List<Recording>()
    for at, file in files {
      if set / 2.pow(at) % 2 == 1 { chosen.push(file) }
    }

    if group(chosen).size < chosen.size { continue }
    pushes = max(pushes, chosen.sum(file => file.pushes()))
    distance = max(distance, chosen.sum(file => file.distance()))
  }

  frozen = record([Leg { mm: 0 }, Leg { steps: 20, mm: 0, pushes: 0 }])
  totals = summary_of([frozen] + files).totals
  expect (totals.pushes, totals.distance) == (pushes, distance)
}
