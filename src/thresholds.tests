import server/scenarios { CommandResult, run_command, write_file }
import ./helpers { Leg, csv_of, day, rippled }
import ./tool { sprint, with_tool }

test "the options move the limits on efforts" with scenarios {
  with_tool(() => {
    expect not run_command("log --descent 45").stdout.contains("downhill")
    expect run_command("log --descent 44.99").stdout.contains("200 m     downhill")
    expect not run_command("log --height-noise 9.8").stdout.contains("downhill")
    expect run_command("log --show best --max-gap 9s").stdout
      == "BEST EFFORTS\n\nNo stretch of 100 m counts as an effort.\n"

    write_file("log/again.csv", csv_of("track", sprint, 8 * day))
    expect run_command("log --show best").stdout.contains("2026-04-14")
    expect not run_command("log --show best --top 1").stdout.contains("2026-04-14")
  })
}

test "an effort may have just the gap and the descent that the options allow" with scenarios {
  with_tool(() => {
    last = Leg { seconds: 5, mm: 25_000, pushes: 5 }
    gap = Leg { seconds: 15, mm: 75_000, pushes: 15 }
    write_file("gap15.csv", csv_of("road", rippled([gap, last])))
    longer = [
      Leg { seconds: 16, mm: 96_000, pushes: 16 },
      Leg { seconds: 4, mm: 24_000, pushes: 4 },
    ]
    write_file("gap16.csv", csv_of("road", rippled(longer), day))
    for (name, days, seconds, fall) in [("fall70.csv", 2, 8, 700), ("fall71.csv", 3, 5, 710)] {
      down = Leg { seconds, mm: 50_000, rise: -fall, pushes: seconds }
      write_file(name, csv_of("road", [down, Leg { ..down, rise: fall }], days * day))
    }

    expected = """
      BEST EFFORTS

      Road
      Distance     Place    Time  km/h  Descent  Pushes/min   HR  Date        Surface  Chair
      100 m            1  0:16.0  22.5    0.7 m          60  150  2026-04-08  road     carbon
      100 m            2  0:20.0  18.0    0.1 m          60  150  2026-04-06  road     carbon
      100 m     downhill  0:10.0  36.0    0.7 m          60  150  2026-04-09  road     carbon

      A downhill row doesn't count. Its descent, which includes the run-up, is too great.

      """
    options = "--show best --max-gap 15s --descent 2 --height-noise 0.5"
    expect run_command("gap15.csv gap16.csv fall70.csv fall71.csv {options}")
      == CommandResult { stdout: expected }
  })
}
