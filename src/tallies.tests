import server/scenarios { CommandResult, run_command, write_file }
import ./helpers { Leg, cruise, csv_of, day, with_blanks }
import ./tool { with_tool }

test "a ride in two files has both, beside a counter that ran through them" with scenarios {
  with_tool(() => {
    write_file("first.csv", csv_of("road", [Leg { ..cruise, steps: 10, pushes: 0 }]))
    write_file("second.csv", csv_of("road", [Leg { ..cruise, steps: 8, pushes: 0 }], 120))
    write_file(
      "counter.csv",
      with_blanks(csv_of("road", [Leg { ..cruise, steps: 20, mm: 0 }]), :height, 0, 20),
    )
    write_file(
      "out.csv",
      with_blanks(csv_of("road", [Leg { ..cruise, steps: 10 }], day), :height, 0, 10),
    )
    write_file(
      "back.csv",
      with_blanks(csv_of("road", [Leg { ..cruise, steps: 9 }], day + 110), :height, 0, 9),
    )
    frozen = [Leg { ..cruise, steps: 6 }, Leg { ..cruise, steps: 14, pushes: 0 }]
    write_file("frozen.csv", csv_of("road", frozen, day))
    expected = """
      SESSIONS

      Date        Surface  Chair    km  Pushing  Coasting  Resting  Unknown  Pushes   HR  Files
      2026-04-06  road     carbon  0.9     3:20      0:00     0:00     0:00     200  150  counter.csv + first.csv + second.csv
      2026-04-07  road     carbon  1.0     1:00      2:20     0:00     0:00     190  150  frozen.csv + out.csv + back.csv

      """
    files = "first.csv second.csv counter.csv out.csv back.csv frozen.csv"
    expect run_command("{files} --show sessions") == CommandResult { stdout: expected }
  })
}
