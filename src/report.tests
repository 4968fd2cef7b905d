import server/scenarios { CommandResult, run_command, write_file }
import ./helpers { Leg, cruise, csv_of, day, rippled, with_blanks }
import ./tool { sprint, with_tool }

test "prints all four sections, with unlike conditions apart" with scenarios {
  with_tool(() => {
    minute = Leg { ..cruise, steps: 6 }
    write_file("road.csv", csv_of("road", rippled([minute])))
    write_file("may.csv", csv_of("road", rippled([Leg { ..minute, mm: 60_000 }]), 28 * day, 155))
    wet = csv_of("Road, Wet", rippled([Leg { ..cruise, steps: 3, mm: 40_000 }]), 29 * day)
    write_file("alu.csv", wet.replace("carbon", "Alu"))
    track = csv_of("track", [Leg { ..cruise, steps: 2, mm: 80_000 }], day, 170)
    write_file("track.csv", with_blanks(track, :height, 0, 2))
    rollers = csv_of("roller", [Leg { ..cruise, mm: 100_000 }], 2 * day, 160)
    write_file("rollers.csv", with_blanks(rollers, :height, 0, 1))
    expected = """
      SESSIONS

      Date        Surface    Chair    km  Pushing  Coasting  Resting  Unknown  Pushes   HR  Files
      2026-04-06  road       carbon  0.3     1:00      0:00     0:00     0:00      60  150  road.csv
      2026-04-07  track      carbon  0.2     0:20      0:00     0:00     0:00      20  170  track.csv
      2026-04-08  roller     carbon  0.1     0:10      0:00     0:00     0:00      10  160  rollers.csv
      2026-05-04  road       carbon  0.4     1:00      0:00     0:00     0:00      60  155  may.csv
      2026-05-05  road, wet  alu     0.1     0:30      0:00     0:00     0:00      30  150  alu.csv

      BEST EFFORTS

      Track
      Distance  Place    Time  km/h  Descent  Pushes/min   HR  Date        Surface  Chair
      100 m         1  0:12.5  28.8    0.0 m          60  170  2026-04-07  track    carbon

      Road
      Distance  Place    Time  km/h  Descent  Pushes/min   HR  Date        Surface  Chair
      100 m         1  0:16.7  21.6    0.1 m          60  155  2026-05-04  road     carbon
      200 m         1  0:33.4  21.6    0.1 m          60  155  2026-05-04  road     carbon

      Indoor roller
      Distance  Place    Time  km/h  Descent  Pushes/min   HR  Date        Surface  Chair
      100 m         1  0:10.0  36.0    0.0 m          60  160  2026-04-08  roller   carbon

      MONTH BY MONTH

      Surface: track. Chair: carbon.
      Month    Sessions  Level pushing  km/h  Change  m/push  HR
      2026-04         1           0:20

      Best of   100 m
      2026-04  0:12.5

      Surface: road. Chair: carbon.
      Month    Sessions  Level pushing  km/h  Change  m/push   HR
      2026-04         1           1:00  18.0       -    5.00  150
      2026-05         1           1:00  21.6  +20.0%    6.00  155

      Best of   100 m   200 m
      2026-04  0:20.0  0:40.0
      2026-05  0:16.7  0:33.4

      Surface: road, wet. Chair: alu.
      Month    Sessions  Level pushing  km/h  Change  m/push  HR
      2026-05         1           0:30

      Best of   100 m
      2026-05  0:25.0

      Surface: roller. Chair: carbon.
      Month    Sessions  Level pushing  km/h  Change  m/push  HR
      2026-04         1           0:10

      Best of   100 m
      2026-04  0:10.0

      The speed, metres per push and heart rate are only from pushing on level ground.

      WEEKLY LOAD

      Week of     Sessions   km  Pushing  Pushes  Change
      2026-04-06         3  0.6     1:30      90       -
      (3 weeks)          0
      2026-05-04         2  0.5     1:30      90   +300%  << SUDDEN INCREASE

      Change compares the pushes with the average of up to 4 weeks before. Above +30% is sudden.

      """
    expect run_command("road.csv may.csv alu.csv track.csv rollers.csv --top 1")
      == CommandResult { stdout: expected }
  })
}

test "lists each session once" with scenarios {
  with_tool(() => {
    expected = """
      SESSIONS

      Date        Surface  Chair    km  Pushing  Coasting  Resting  Unknown  Pushes   HR  Files
      2026-04-06  road     carbon  0.3     0:30      0:10     0:08     0:00      45  150  log/watch.csv + log/phone/a.CSV
      2026-04-13  track    carbon  0.2     0:30      0:00     0:00     0:00      75  150  log/track.csv

      """
    expect run_command("log --show sessions") == CommandResult { stdout: expected }
  })
}

test "ranks each venue, and shows the downhill time that doesn't count" with scenarios {
  with_tool(() => {
    expected = """
      BEST EFFORTS

      Track
      Distance  Place    Time  km/h  Descent  Pushes/min   HR  Date        Surface  Chair
      100 m         1  0:12.5  28.8    0.0 m         150  150  2026-04-13  track    carbon
      200 m         1  0:25.0  28.8    0.0 m         150  150  2026-04-13  track    carbon

      Road
      Distance     Place    Time  km/h  Descent  Pushes/min   HR  Date        Surface  Chair
      100 m            1  0:20.0  18.0    0.0 m          90  150  2026-04-06  road     carbon
      100 m     downhill  0:13.4  27.0    5.0 m          60  150  2026-04-06  road     carbon
      200 m     downhill  0:20.0  36.0   10.0 m          45  150  2026-04-06  road     carbon

      A downhill row doesn't count. Its descent, which includes the run-up, is too great.

      """
    expect run_command("log --show best") == CommandResult { stdout: expected }
  })
}

test "a downhill time is shown only if it beats the ranked ones" with scenarios {
  with_tool(() => {
    write_file("a", csv_of("road", [Leg { steps: 20, rise: -500 }], day))
    write_file("b", csv_of("road", [Leg { steps: 20, mm: 6000 }], 2 * day))
    expect run_command("a --show best").stdout.contains("100 m     downhill  0:20.0")
    expect not run_command("a b --show best").stdout.contains("downhill")
  })
}

test "says why a road with no heights isn't ranked" with scenarios {
  with_tool(() => {
    write_file("a", csv_of("road", sprint).replace("height", "other"))
    expect run_command("a --show best").stdout
      == "BEST EFFORTS\n\nNot ranked, for lack of heights: 1 session.\n"
  })
}

test "marks pushes that weren't counted" with scenarios {
  with_tool(() => {
    write_file("a", csv_of("road", [Leg { pushes: 0 }]))
    printed = run_command("a --show sessions").stdout
    expect printed.contains("0:01      0+") and printed.contains("had no push counter")
  })
}
