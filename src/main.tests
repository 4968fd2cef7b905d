// These tests run the real main on a simulated machine.
import time
import server/scenarios { CommandResult, run_command, write_file }
import ./helpers {
  Column, Leg, Move, Moves, activity_of, at_second, csv_of, day, export_of, legs_of, part_of,
  record, summary_of, with_blanks, without_heights,
}
import ./hills { Hills }

// 150 m of level pushing, 150 m of coasting downhill at three times that speed, and a rest.
const hill = [
  Leg { steps: 3, seconds: 10, mm: 50_000, pushes: 15 },
  Leg { steps: 2, seconds: 5, mm: 75_000, rise: -5000, pushes: 0 },
  Leg { seconds: 8, mm: 0, pushes: 0 },
]

const sprint = [Leg { steps: 3, seconds: 10, mm: 80_000, pushes: 25 }]

fn with_tool(scene: fn()) {
  scenarios.run(main, autostart: false, () => {
    write_file("log/watch.csv", csv_of("road", hill))
    write_file("log/phone/a.CSV", csv_of("road", hill[..2]))
    write_file("log/track.csv", csv_of("track", sprint, 7 * day))
    write_file("log/._watch.csv", "not a recording")
    write_file("log/plan.txt", "not a recording")
    scene()
  })
}

test "lists each session once" with scenarios {
  with_tool(() => {
    expected = """
      SESSIONS

      Date        Surface  Chair    km  Pushing  Coasting  Resting  Unknown  Pushes   HR  Files
      2026-04-06  road     carbon  0.3     0:30      0:10     0:08     0:00      45  150  log/watch.csv + log/phone/a.CSV
      2026-04-13  track    carbon  0.2     0:30      0:00     0:00     0:00      75  150  log/track.csv

      """
    expect run_command("log --show sessions") == CommandResult { stdout: expected }
  })
}

test "ranks each venue, and shows the downhill time that doesn't count" with scenarios {
  with_tool(() => {
    expected = """
      BEST EFFORTS

      Track
      Distance  Place    Time  km/h  Descent  Pushes/min   HR  Date        Surface  Chair
      100 m         1  0:12.5  28.8    0.0 m         150  150  2026-04-13  track    carbon
      200 m         1  0:25.0  28.8    0.0 m         150  150  2026-04-13  track    carbon

      Road
      Distance     Place    Time  km/h  Descent  Pushes/min   HR  Date        Surface  Chair
      100 m            1  0:20.0  18.0    0.0 m          90  150  2026-04-06  road     carbon
      100 m     downhill  0:13.4  27.0    5.0 m          60  150  2026-04-06  road     carbon
      200 m     downhill  0:20.0  36.0   10.0 m          45  150  2026-04-06  road     carbon

      A downhill row doesn't count. Its descent, which includes the run-up, is too great.

      """
    expect run_command("log --show best") == CommandResult { stdout: expected }
  })
}

test "a downhill time is shown only if it beats the ranked ones" with scenarios {
  with_tool(() => {
    write_file("a", csv_of("road", [Leg { steps: 20, rise: -500 }], day))
    write_file("b", csv_of("road", [Leg { steps: 20, mm: 6000 }], 2 * day))
    expect run_command("a --show best").stdout.contains("100 m     downhill  0:20.0")
    expect not run_command("a b --show best").stdout.contains("downhill")
  })
}

test "a stretch at the foot of the other device's hill is shown as downhill" with scenarios {
  with_tool(() => {
    write_file("a", csv_of("road", [Leg { steps: 8, mm: 10_000, rise: -1000 }, Leg {}]))
    write_file("b", csv_of("road", [Leg { steps: 10, mm: 10_000 }], 8))
    expect run_command("b --show best").stdout.contains("100 m         1  0:10.0  36.0    0.0 m")
    printed = run_command("a b").stdout
    expect printed.contains("100 m     downhill  0:10.0  36.0    8.0 m")
    expect printed.count("0:10.0") == 1
  })
}

test "the options move the limits on efforts" with scenarios {
  with_tool(() => {
    expect not run_command("log --descent 45").stdout.contains("downhill")
    expect run_command("log --descent 44.99").stdout.contains("200 m     downhill")
    expect not run_command("log --height-noise 9.8").stdout.contains("downhill")
    expect run_command("log --show best --max-gap 9s").stdout
      == "BEST EFFORTS\n\nNo stretch of 100 m counts as an effort.\n"

    write_file("log/again.csv", csv_of("track", sprint, 8 * day))
    expect run_command("log --show best").stdout.contains("2026-04-14")
    expect not run_command("log --show best --top 1").stdout.contains("2026-04-14")
  })
}

test "says why a road with no heights isn't ranked" with scenarios {
  with_tool(() => {
    write_file("a", csv_of("road", sprint).replace("height", "other"))
    expect run_command("a --show best").stdout
      == "BEST EFFORTS\n\nNot ranked, for lack of heights: 1 session.\n"
  })
}

test "compares like conditions across months" with scenarios {
  with_tool(() => {
    april = Leg { steps: 6, seconds: 10, mm: 60_000, pushes: 15 }
    write_file("a", csv_of("road, wet", [april]))
    write_file("b", csv_of("Road,Wet", [Leg { ..april, mm: 69_000 }], 30 * day))
    expected = """
      MONTH BY MONTH

      Surface: road. Chair: carbon.
      Month    Sessions  Level pushing  km/h  Change  m/push  HR
      2026-04         1           0:30

      Best of   100 m   200 m
      2026-04  0:12.5  0:25.0

      Surface: road, wet. Chair: carbon.
      Month    Sessions  Level pushing  km/h  Change  m/push   HR
      2026-04         1           1:00  21.6       -    4.00  150
      2026-05         1           1:00  24.8  +15.0%    4.60  150

      Best of   100 m   200 m   400 m
      2026-04  0:16.7  0:33.4       -
      2026-05  0:14.5  0:29.0  0:58.0

      The speed, metres per push and heart rate are only from pushing on level ground.

      """
    write_file("c", csv_of("road", sprint, day))
    expect run_command("b a c --show months") == CommandResult { stdout: expected }
  })
}

test "totals each week, and highlights sudden increases" with scenarios {
  with_tool(() => {
    write_file("log/back.csv", csv_of("roller", sprint, 50 * day))
    expected = """
      WEEKLY LOAD

      Week of     Sessions   km  Pushing  Pushes  Change
      2026-04-06         1  0.3     0:30      45       -
      2026-04-13         1  0.2     0:30      75    +67%  << SUDDEN INCREASE
      (5 weeks)          0
      2026-05-25         1  0.2     0:30      75       -  << SUDDEN INCREASE, from none

      Change compares the pushes with the average of up to 4 weeks before. Above +30% is sudden.

      """
    expect run_command("log --show weeks") == CommandResult { stdout: expected }
    expect run_command("log log/track.csv --show weeks").stdout == expected
    expect run_command("log --show weeks --spike 67").stdout.contains("+67%\n")
  })
}

test "says when two devices' notes disagree" with scenarios {
  with_tool(() => {
    write_file("other", csv_of("track", sprint))
    outcome = run_command("other log/watch.csv")
    expect outcome.exit_code == 0
    expect outcome.stderr
      == "season: other overlaps log/watch.csv but has other notes, which were ignored\n"
  })
}

test "marks pushes that weren't counted" with scenarios {
  with_tool(() => {
    write_file("a", csv_of("road", [Leg { pushes: 0 }]))
    printed = run_command("a --show sessions").stdout
    expect printed.contains("0:01      0+") and printed.contains("had no push counter")
  })
}

test "names every file that it can't read, and prints no review" with scenarios {
  with_tool(() => {
    write_file("log/bad.csv", csv_of("road", hill).replace(",150,30", ",150,3"))
    write_file("empty/plan.txt", "")
    expected = """
      season: log/bad.csv: line 6: the pushes are a running total, so they can't fall
      season: nowhere: no such file or folder
      season: empty: this folder has no .csv files or .tcx exports to review

      """
    expect run_command("log/ nowhere empty") == CommandResult { exit_code: 1, stderr: expected }
  })
}

test "a wrong command line exits with 2" with scenarios {
  with_tool(() => {
    for arguments in ["", "log --show all", "log --max-gap 0s", "log --descent=-1", "log --top 0"] {
      expect run_command(arguments).exit_code == 2
    }
  })
}

test "an effort doesn't span a run of blank cells, or begin at one" with scenarios {
  with_tool(() => {
    // 100 m in 20 s, with a row each second.
    file = csv_of("road", [Leg { steps: 20 }])
    for column in [Column.distance, :height, :pushes] {
      for (first, last, counts) in [(5, 13, true), (5, 14, false), (0, 0, false), (20, 20, false)] {
        write_file("a", with_blanks(file, column, first, last))
        outcome = run_command("a --show best")
        expect outcome.exit_code == 0 and outcome.stdout.contains("0:20.0") == counts
      }
    }
  })
}

test "a hill counts, though its rows have no distance or no push count" with scenarios {
  with_tool(() => {
    bridge = [Leg { steps: 20, rise: 400 }, Leg { steps: 10, rise: -800 }]
    file = csv_of("road", bridge + [Leg { steps: 10, mm: 10_000 }])
    for column in [Column.distance, :pushes] {
      write_file("a", with_blanks(file, column, 1, 29))
      expect run_command("a --show best").stdout
        .contains("100 m     downhill  0:10.0  36.0    8.0 m")
    }
  })
}

test "no blank cells let an effort past a hill" (before: Moves, blank: Moves, after: Moves) {
  file = csv_of("road", legs_of(before + blank + after))
  blanked =
    with_blanks(file, each(Column.distance, :pushes), before.size, before.size + blank.size - 1)
  whole = [recording_file.parse("a", file)]
  for effort in summary_of([recording_file.parse("a", blanked)]).efforts {
    var stretch = copy effort.stretch
    if stretch.first >= before.size { stretch.first += blank.size }
    if stretch.last >= before.size { stretch.last += blank.size }
    hills = Hills(whole, 0, Thresholds {}.allowed_descent(effort.race.length), Thresholds {})
    expect hills.allow(stretch)
  }
}

test "marks the pushes of a session whose push sensor died" with scenarios {
  with_tool(() => {
    write_file("a", with_blanks(csv_of("road", [Leg { steps: 200 }]), :pushes, 51, 200))
    expect run_command("a --show sessions --show weeks").stdout.count(" 50+") == 2
  })
}

test "pushes get a + just when she rolled for over a minute with no counter" (
  before: Moves,
  counted: Moves,
  after: Moves,
) {
  legs = legs_of(before + counted + after)
  (first, last) = (before.size, before.size + counted.size)
  file = csv_of("road", legs)
  whole = recording_file.parse("whole", file)
  patchy = with_blanks(with_blanks(file, :pushes, 0, first - 1), :pushes, last + 1, legs.size)
  sensor = recording_file.parse("sensor", each(patchy, with_blanks(patchy, :height, first, last)))
  phone = recording_file.parse("phone", with_blanks(file, :pushes, 0, legs.size))
  is_lacking = (before + after).sum(move => move.seconds) > 60
  expect summary_of([sensor]).lacks_pushes == is_lacking
  expect summary_of([sensor, phone]).lacks_pushes == is_lacking
  expect summary_of([part_of(whole, first, counted.size), phone]).lacks_pushes == is_lacking
  expect not summary_of([sensor, part_of(whole, 1, legs.size - 1)]).lacks_pushes
}

fn stuck_warning(file: Str) -> Text {
  "season: {file}: the altimeter seems stuck, so this recording gives no efforts\n"
}

test "a road with one height for 2 km isn't ranked, but one of 1,999 m is" with scenarios {
  with_tool(() => {
    level = Leg { steps: 24, seconds: 10, mm: 80_000, pushes: 10 }
    write_file("zero.csv", csv_of("road", [Leg { steps: 16, seconds: 10, mm: 125_000 }]))
    write_file("short.csv", csv_of("road", [level, Leg { ..level, steps: 1, mm: 79_000 }], day))
    expected = """
      BEST EFFORTS

      Road
      Distance  Place    Time  km/h  Descent  Pushes/min   HR  Date        Surface  Chair
      100 m         1  0:12.5  28.8    0.0 m          60  150  2026-04-07  road     carbon
      200 m         1  0:25.0  28.8    0.0 m          60  150  2026-04-07  road     carbon
      400 m         1  0:50.0  28.8    0.0 m          60  150  2026-04-07  road     carbon
      800 m         1  1:40.0  28.8    0.0 m          60  150  2026-04-07  road     carbon
      1500 m        1  3:07.5  28.8    0.0 m          60  150  2026-04-07  road     carbon

      Not ranked, for lack of heights: 1 session.

      """
    expect run_command("zero.csv short.csv --show best")
      == CommandResult { stdout: expected, stderr: stuck_warning("zero.csv") }
  })
}

test "a watch that sticks partway doesn't overrule the phone's descent" with scenarios {
  with_tool(() => {
    fast = Leg { seconds: 10, mm: 150_000 }
    write_file("watch.csv", csv_of("road", [Leg { ..fast, rise: -500 }, Leg { ..fast, steps: 15 }]))
    write_file("phone.csv", csv_of("road", [Leg { ..fast, steps: 16, rise: -10_000, pushes: 0 }]))
    expected = """
      BEST EFFORTS

      Road
      Distance     Place    Time  km/h  Descent  Pushes/min   HR  Date        Surface  Chair
      100 m     downhill  0:06.7  54.0   10.0 m           6  150  2026-04-06  road     carbon
      200 m     downhill  0:13.4  54.0   20.0 m           6  150  2026-04-06  road     carbon
      400 m     downhill  0:26.7  54.0   30.0 m           6  150  2026-04-06  road     carbon
      800 m     downhill  0:53.4  54.0   60.0 m           6  150  2026-04-06  road     carbon
      1500 m    downhill  1:40.0  54.0  100.0 m           6  150  2026-04-06  road     carbon

      A downhill row doesn't count. Its descent, which includes the run-up, is too great.

      """
    expect run_command("watch.csv phone.csv --show best")
      == CommandResult { stdout: expected, stderr: stuck_warning("watch.csv") }
  })
}

test "an altimeter that sticks anywhere gives no time and no level ground" (
  before: Moves,
  hidden: Moves,
  after: Moves,
) {
  stuck = legs_of(hidden + List.filled(8, Move.fast)).map(leg => Leg { ..leg, rise: 0 })
  file = csv_of("road", legs_of(before) + stuck + legs_of(after))
  (first, last) = (before.size, before.size + stuck.size)
  watch = recording_file.parse(
    "watch",
    each(
      file,
      with_blanks(file, :pushes, first, last),
      with_blanks(file, each(Column.distance, :height), first + 1, last - 1),
    ),
  )

  // A device that measured a track makes a session look again at which ones have heights.
  phone = recording_file.parse("phone", csv_of("track", [Leg { rise: 100, pushes: 0 }]))
  for devices in 1..=2 {
    found = summary_of([watch, phone][..devices])
    expect found.efforts.is_empty() and found.downhill_runs.is_empty()
    expect found.lacks_heights and found.level_pushing.time == 0s
  }
}

test "a stuck watch is trusted after a phone with heights, but its hill still counts" {
  ride = [Leg { steps: 10, seconds: 10, mm: 200_000 }, Leg { steps: 8, rise: -1000 }, Leg {}]
  watch = recording_file.parse("watch", csv_of("road", ride))
  phone = recording_file.parse("phone", csv_of("road", [Leg { steps: 20, rise: 10 }], 108))
  found = summary_of([watch, phone])
  expect found.files == ["phone", "watch"] and found.efforts.is_empty()
  expect found.downhill_runs.map(run => run.descent) == [8000] and found.level_pushing.time == 0s
}

test "a distance that stalls gives no false best" with scenarios {
  with_tool(() => {
    stall = [Leg { steps: 30 }, Leg { steps: 5, mm: 0 }, Leg { mm: 30_000 }, Leg { steps: 24 }]
    write_file("stall.csv", csv_of("road", stall))
    expected = """
      BEST EFFORTS

      Road
      Distance  Place    Time  km/h  Descent  Pushes/min   HR  Date        Surface  Chair
      100 m         1  0:20.0  18.0    0.0 m          60  150  2026-04-06  road     carbon
      200 m         1  0:40.0  18.0    0.0 m          60  150  2026-04-06  road     carbon

      """
    expect run_command("stall.csv --show best") == CommandResult { stdout: expected }
  })
}

test "a standing start counts, at up to 15 km/h in its first step" with scenarios {
  with_tool(() => {
    start = [
      Leg { seconds: 10, mm: 0, pushes: 0 },
      Leg { seconds: 6, mm: 25_000, pushes: 9 },
      Leg { seconds: 5, mm: 35_000, pushes: 9 },
      Leg { seconds: 5, mm: 40_000, pushes: 9 },
    ]
    write_file("start.csv", csv_of("track", start))
    expected = """
      BEST EFFORTS

      Track
      Distance  Place    Time  km/h  Descent  Pushes/min   HR  Date        Surface  Chair
      100 m         1  0:16.0  22.5    0.0 m         101  150  2026-04-06  track    carbon

      """
    expect run_command("start.csv --show best") == CommandResult { stdout: expected }
  })
}

test "a downhill row doesn't start in a stall either" with scenarios {
  with_tool(() => {
    legs = [Leg {}, Leg { steps: 5, mm: 0, rise: -1000 }, Leg { mm: 30_000 }, Leg { steps: 14 }]
    write_file("a", csv_of("road", legs))
    expect run_command("a --show best").stdout.contains("100 m     downhill  0:20.0")
  })
}

test "the first distance after a blank one is no stall" with scenarios {
  with_tool(() => {
    write_file("a", with_blanks(csv_of("road", [Leg { steps: 21 }]), :distance, 0, 0))
    expect run_command("a --show best").stdout.contains("100 m         1  0:20.0")
  })
}

test "a blank distance doesn't split a stall" with scenarios {
  with_tool(() => {
    legs = [Leg {}, Leg { steps: 2, mm: 0 }, Leg { mm: 15_000 }, Leg { steps: 17 }]
    write_file("a", with_blanks(csv_of("road", legs), :distance, 2, 2))
    expect run_command("a --show best").stdout.contains("100 m         1  0:20.0")
  })
}

const stride = Leg { seconds: 10, mm: 60_000, pushes: 10 }

// A minute of pushing, and then this many steps of 10 s with no push counted.
fn freezing(steps: Int) -> List<Leg> {
  [Leg { ..stride, steps: 6 }, Leg { ..stride, steps, pushes: 0 }]
}

test "a counter that stands still for over 15 minutes of coasting has failed" with scenarios {
  with_tool(() => {
    write_file("frozen.csv", csv_of("track", freezing(91)))
    write_file("pass.csv", csv_of("road", freezing(90).map(leg => Leg { ..leg, rise: -3000 }), day))
    expected = """
      SESSIONS

      Date        Surface  Chair    km  Pushing  Coasting  Resting  Unknown  Pushes   HR  Files
      2026-04-06  track    carbon  5.8     1:00      0:00     0:00    15:10     60+  150  frozen.csv
      2026-04-07  road     carbon  5.8     1:00     15:00     0:00     0:00      60  150  pass.csv

      A + after the pushes means that some of the time had no push counter.

      """
    expect run_command("frozen.csv pass.csv --show sessions") == CommandResult { stdout: expected }
  })
}

test "a working counter is trusted before a longer recording's frozen one" with scenarios {
  with_tool(() => {
    write_file("frozen.csv", csv_of("track", freezing(114)))
    write_file("good.csv", csv_of("track", [Leg { ..stride, steps: 118 }], 10))
    expected = """
      SESSIONS

      Date        Surface  Chair    km  Pushing  Coasting  Resting  Unknown  Pushes   HR  Files
      2026-04-06  track    carbon  7.2    19:50      0:00     0:00     0:10   1,190  150  good.csv + frozen.csv

      """
    expect run_command("frozen.csv good.csv --show sessions") == CommandResult { stdout: expected }
  })
}

test "the step that ends a standstill keeps the ground that the phone didn't measure"
    with scenarios {
  with_tool(() => {
    steady = Leg { steps: 10, seconds: 10, mm: 50_000, pushes: 10 }
    tunnel = [Leg { seconds: 200, mm: 0, pushes: 0 }, Leg { ..steady, steps: 1, mm: 1_050_000 }]
    write_file("watch.csv", csv_of("track", [steady] + tunnel + [Leg { ..steady, steps: 19 }]))
    write_file("phone.csv", csv_of("track", [Leg { ..steady, steps: 50, pushes: 0 }], 200))
    expect run_command("watch.csv phone.csv --show sessions").stdout
      .contains("3.5     4:50      0:00     0:00     6:50    300+  150  watch.csv + phone.csv")
  })
}

test "a watch that dies in the phone's gap loses none of what the phone counted" with scenarios {
  with_tool(() => {
    gap = Leg { seconds: 250, mm: 1_500_000, pushes: 250 }
    write_file("watch.csv", csv_of("track", [Leg { ..stride, steps: 30 }]))
    write_file("phone.csv", csv_of("track", [stride, gap, stride], 280))
    expect run_command("watch.csv phone.csv --show sessions").stdout
      .contains("3.3     5:10      0:00     0:00     4:00     550  150  watch.csv + phone.csv")
  })
}

const diary_header = "from,to,surface,chair\n"

fn without_notes(file: Str) -> Text {
  file.lines().filter(line => not line.starts_with("#")).join("\n")
}

test "a CSV takes the notes that it lacks from the diary, by its own offset" with scenarios {
  with_tool(() => {
    write_file("diary", diary_header + "2026-04-06 09:00,,roller,alu\n2026-04-06 09:01,,road,old")
    file = csv_of("track", hill).replace("Z,", "-11:00,")
    write_file("a", without_notes(file).replace(",-5,", ",rain,"))
    write_file("b", file.replace("# chair: carbon", ""))
    expect run_command("a --diary diary").stdout.contains("2026-04-06  roller   alu ")
    expect run_command("b --diary diary").stdout.contains("2026-04-06  track    alu ")
  })
}

test "the diary is never read as a recording, however it's named" with scenarios {
  with_tool(() => {
    expected = run_command("log")
    write_file("log/diary.csv", diary_header)
    expect run_command("log --diary log/diary.csv") == expected
    expect run_command("log log/diary.csv --diary ./log/diary.csv") == expected
    expect run_command("log").exit_code == 1
  })
}

test "a diary that's bad or missing is named, even if no recording needs it" with scenarios {
  with_tool(() => {
    write_file("diary", diary_header + "2026-04-07,2026-04-06,road,alu")
    expect run_command("log --diary diary") == CommandResult {
      exit_code: 1,
      stderr: "season: diary: line 2: this line ends before it begins\n",
    }

    expect run_command("log --diary lost")
      == CommandResult { exit_code: 1, stderr: "season: lost: no such file or folder\n" }
  })
}

const season_diary = "from,to,surface,chair\n2026-03-01,2026-10-31,road,carbon\n"

fn moment(written: Str) -> Moment { time.parse(written) else panic("that's a time") }

// 100 m in 20 s.
fn dash_at(start: Str) -> Text {
  activity_of(["0,0,500,140,60", "10,50,500,140,60", "20,100,500,140,60"], moment(start))
}

test "names each recording that has no notes, with its local time" with scenarios {
  with_tool(() => {
    write_file("diary.csv", season_diary)
    starts = ["2026-10-31T23:00:00Z", "2026-10-31T22:59:59Z", "2026-12-01T08:30:00-05:00"]
    write_file("log/late.Tcx", export_of(starts.map(start => dash_at(start))))
    write_file("log/old.csv", without_notes(csv_of("road", hill, -40 * day)))
    expected = """
      season: log/late.Tcx#1: no note or diary line gives a surface or chair for 2026-11-01 00:00
      season: log/late.Tcx#3: no note or diary line gives a surface or chair for 2026-12-01 14:30
      season: log/old.csv: no note or diary line gives a surface or chair for 2026-02-25 09:00

      """
    expect run_command("log --diary diary.csv") == CommandResult { exit_code: 1, stderr: expected }
  })
}

test "an export that was cut short is named, and gives no review" with scenarios {
  with_tool(() => {
    write_file("diary.csv", season_diary)
    write_file("cut.tcx", export_of([dash_at("2026-04-06T07:00:00Z")]).cut_text("</Activities>").0)
    expect run_command("log cut.tcx --diary diary.csv") == CommandResult {
      exit_code: 1,
      stderr: "season: cut.tcx: line 7: this isn't well-formed XML: the document ends too soon\n",
    }
  })
}

test "if every activity is skipped, the review is empty" with scenarios {
  with_tool(() => {
    write_file("new/a.tcx", export_of([activity_of([])]))
    outcome = run_command("new")
    expect outcome.exit_code == 0 and outcome.stdout.contains("WEEKLY LOAD")
    expect outcome.stderr
      == "season: new/a.tcx: this activity has under two rows, and was skipped\n"
  })
}

test "an unknown zone exits with 2" with scenarios {
  with_tool(() => {
    outcome = run_command("log --zone Europe/Nottwil")
    expect outcome.exit_code == 2 and outcome.stdout == "" and outcome.stderr.contains("Nottwil")
  })
}

test "reviews an export's laps as one recording" with scenarios {
  with_tool(() => {
    rows = [0, 1, 2, 3, 4, 4, 5, 6, 7, 8].map(at => "{5 * at},{30 * at},500.{at % 2},150,90")
    laps = [0, 5].map(at => activity_of(rows[at..at + 5].map(row => row[..])))
    write_file("ride.tcx", export_of(laps).replace("</Activity>\n<Activity>", ""))
    write_file("diary.csv", season_diary)
    expected = """
      SESSIONS

      Date        Surface  Chair    km  Pushing  Coasting  Resting  Unknown  Pushes   HR  Files
      2026-04-06  road     carbon  0.2     0:40      0:00     0:00     0:00      60  150  ride.tcx

      BEST EFFORTS

      Road
      Distance  Place    Time  km/h  Descent  Pushes/min   HR  Date        Surface  Chair
      100 m         1  0:16.7  21.6    0.1 m          90  150  2026-04-06  road     carbon
      200 m         1  0:33.4  21.6    0.1 m          89  150  2026-04-06  road     carbon

      """
    expect run_command("ride.tcx --diary diary.csv --show sessions --show best")
      == CommandResult { stdout: expected }
  })
}

test "numbers an export's activities, and gives each its own diary line" with scenarios {
  with_tool(() => {
    write_file("s/april.TCX", export_of([
      dash_at("2026-04-07T13:59:00Z"),
      activity_of(["0,0,500,140,60"], moment("2026-01-01T10:00:00Z")),
      dash_at("2026-04-07T14:00:00Z"),
      activity_of(["0,,,140,90", "10,,,140,90", "20,,,140,90"], moment("2026-04-08T07:00:00Z")),
      dash_at("2026-04-09T21:59:50Z"),
    ]))
    lines = """
      2026-04-09,,track,old
      2026-04-01,2026-04-09,road,carbon
      2026-04-07,,Track,carbon
      2026-04-07 16:00,,"road, wet",alu
      2026-04-08,,roller,alu
      """
    write_file("s/diary.csv", diary_header + lines)
    expected = """
      SESSIONS

      Date        Surface    Chair    km  Pushing  Coasting  Resting  Unknown  Pushes   HR  Files
      2026-04-07  track      carbon  0.1     0:20      0:00     0:00     0:00      20  140  s/april.TCX#1
      2026-04-07  road, wet  alu     0.1     0:20      0:00     0:00     0:00      20  140  s/april.TCX#3
      2026-04-08  roller     alu     0.0     0:20      0:00     0:00     0:00      30  140  s/april.TCX#4
      2026-04-09  road       carbon  0.1     0:20      0:00     0:00     0:00      20  140  s/april.TCX#5

      """
    expect run_command("s --diary s/diary.csv --show sessions") == CommandResult {
      stdout: expected,
      stderr: "season: s/april.TCX#2: this activity has under two rows, and was skipped\n",
    }
  })
}

test "an export's day follows the zone's summer time, and a CSV's its own offset" with scenarios {
  with_tool(() => {
    write_file("winter.tcx", export_of([dash_at("2026-03-22T22:30:00Z")]))
    write_file("summer.tcx", export_of([dash_at("2026-03-29T22:30:00Z")]))
    away = """
      # surface: track
      time,distance,height,heart_rate,pushes
      2026-04-19T20:00:00-04:00,0,10,140,0
      2026-04-19T20:00:10-04:00,50,10,140,10
      2026-04-19T20:00:20-04:00,100,10,140,20
      """
    write_file("away.csv", away)
    write_file(
      "diary.csv",
      "from;to;surface;chair\n2026-03-22;;road, wet;alu\n2026-03-30;2026-04-19;road;carbon\n",
    )
    expected = """
      SESSIONS

      Date        Surface    Chair    km  Pushing  Coasting  Resting  Unknown  Pushes   HR  Files
      2026-03-22  road, wet  alu     0.1     0:20      0:00     0:00     0:00      20  140  winter.tcx
      2026-03-30  road       carbon  0.1     0:20      0:00     0:00     0:00      20  140  summer.tcx
      2026-04-19  track      carbon  0.1     0:20      0:00     0:00     0:00      20  140  away.csv

      """
    expect run_command("winter.tcx summer.tcx away.csv --diary diary.csv --show sessions")
      == CommandResult { stdout: expected }
  })
}

test "a counter speaks for its own time, and the watch's cadence for the rest" with scenarios {
  with_tool(() => {
    rows = List.filled_by(7, at => "{10 * at},{50 * at},500.{at % 2},130,60")
    write_file("watch.tcx", export_of([activity_of(rows.map(row => row[..]))]))
    wheel = csv_of("road", [Leg { steps: 2, seconds: 10, mm: 50_000, pushes: 12 }], 20)
    write_file("wheel.csv", with_blanks(wheel, :height, 0, 2))
    write_file("diary.csv", season_diary)
    expected = """
      SESSIONS

      Date        Surface  Chair    km  Pushing  Coasting  Resting  Unknown  Pushes   HR  Files
      2026-04-06  road     carbon  0.3     1:00      0:00     0:00     0:00      64  137  wheel.csv + watch.tcx

      """
    expect run_command("watch.tcx wheel.csv --diary diary.csv --show sessions")
      == CommandResult { stdout: expected }
  })
}

test "an export's descent doesn't count, and is dated in --zone" with scenarios {
  with_tool(() => {
    rows = List.filled_by(5, at => "{5 * at},{50 * at},{560.0 - 2.5 * F64(at)},120,30")
    write_file("hill.tcx", export_of([
      activity_of(rows.map(row => row[..]), moment("2026-04-20T01:00:00Z")),
    ]))
    write_file("diary.csv", season_diary)
    expected = """
      BEST EFFORTS

      Road
      Distance     Place    Time  km/h  Descent  Pushes/min   HR  Date        Surface  Chair
      100 m     downhill  0:10.0  36.0    5.0 m          30  120  2026-04-19  road     carbon
      200 m     downhill  0:20.0  36.0   10.0 m          30  120  2026-04-19  road     carbon

      A downhill row doesn't count. Its descent, which includes the run-up, is too great.

      """
    expect run_command("hill.tcx --diary diary.csv --zone America/New_York --show best")
      == CommandResult { stdout: expected }
  })
}

test "a lapse in the cadence adds no pushes, and gets a +" with scenarios {
  with_tool(() => {
    rows = List.filled_by(8, at => "{at},{5 * at},500,140,50") + [
      "17,85,500,140,0", "137,685,500,140,80", "141,705,500,140,", "147,735,500,140,80",
      "148,740,500,140,50",
    ]
    write_file("ride.tcx", export_of([activity_of(rows.map(row => row[..]))]))
    write_file("diary.csv", season_diary)
    expected = """
      SESSIONS

      Date        Surface  Chair    km  Pushing  Coasting  Resting  Unknown  Pushes   HR  Files
      2026-04-06  road     carbon  0.7     0:17      0:11     0:00     2:00     20+  140  ride.tcx

      A + after the pushes means that some of the time had no push counter.

      """
    expect run_command("ride.tcx --diary diary.csv --show sessions")
      == CommandResult { stdout: expected }
    expect run_command("ride.tcx --diary diary.csv --max-gap 2m").stdout.contains(" 180  140 ")
  })
}

// 6 m/s, but for three seconds of GPS drift.
const drift = [
  Leg { steps: 10, mm: 6000 },
  Leg { steps: 3, mm: 30_000 },
  Leg { steps: 12, mm: 6000 },
]

const clean = [Leg { steps: 9, seconds: 5, mm: 25_000, pushes: 5 }]

test "a struck recording gives no best effort and no downhill row" with scenarios {
  with_tool(() => {
    downhill = [Leg { steps: 5, seconds: 2, mm: 30_000, rise: -2000 }]
    write_file("rides/clean.csv", csv_of("road", clean, day))
    expected = """
      BEST EFFORTS

      Road
      Distance  Place    Time  km/h  Descent  Pushes/min   HR  Date        Surface  Chair
      100 m         1  0:20.0  18.0    0.0 m          60  150  2026-04-07  road     carbon
      200 m         1  0:40.0  18.0    0.0 m          60  150  2026-04-07  road     carbon

      Struck out: 1 recording.

      """
    for (file, boast) in [
      (csv_of("road", drift), "0:04.7"),
      (csv_of("road", downhill), "downhill"),
    ] {
      write_file("rides/bad.csv", file)
      expect run_command("rides --show best").stdout.contains(boast)
      for twice in ["", "--strike rides/bad.csv", "rides/bad.csv"] {
        expect run_command("rides --show best --strike rides/bad.csv {twice}".trim())
          == CommandResult { stdout: expected }
      }
    }
  })
}

test "a struck recording counts in everything but its month's best times" with scenarios {
  with_tool(() => {
    onward = Leg { steps: 11, seconds: 5, mm: 30_000, pushes: 5 }
    write_file("drift.csv", csv_of("road", [
      drift[0],
      drift[1],
      Leg { steps: 2, mm: 6000 },
      onward,
    ]))
    write_file("clean.csv", csv_of("road", clean, day))
    expected = """
      SESSIONS

      Date        Surface  Chair    km  Pushing  Coasting  Resting  Unknown  Pushes   HR  Files
      2026-04-06  road     carbon  0.5     1:10      0:00     0:00     0:00      70  150  drift.csv
      2026-04-07  road     carbon  0.2     0:45      0:00     0:00     0:00      45  150  clean.csv

      MONTH BY MONTH

      Surface: road. Chair: carbon.
      Month    Sessions  Level pushing  km/h  Change  m/push   HR
      2026-04         2           1:55  22.4       -    6.23  150

      Best of   100 m   200 m
      2026-04  0:20.0  0:40.0

      The speed, metres per push and heart rate are only from pushing on level ground.

      WEEKLY LOAD

      Week of     Sessions   km  Pushing  Pushes  Change
      2026-04-06         2  0.7     1:55     115       -

      Change compares the pushes with the average of up to 4 weeks before. Above +30% is sudden.

      """
    sections = "--show sessions --show months --show weeks"
    expect run_command("drift.csv clean.csv {sections} --strike drift.csv")
      == CommandResult { stdout: expected }
  })
}

test "the phone times a stretch that the struck watch timed before" with scenarios {
  with_tool(() => {
    write_file("watch.csv", csv_of("road", drift))
    phone = csv_of("road", [Leg { steps: 10, seconds: 2, mm: 12_000, pushes: 0 }], 2)
    write_file("phone.csv", phone.replace("heart_rate", "other"))
    expected = """
      BEST EFFORTS

      Road
      Distance  Place    Time  km/h  Descent  Pushes/min   HR  Date        Surface  Chair
      100 m         1  0:16.7  21.6    0.0 m          60  150  2026-04-06  road     carbon

      Struck out: 1 recording.

      """
    expect run_command("watch.csv phone.csv --show best --strike watch.csv")
      == CommandResult { stdout: expected }
  })
}

test "an activity is struck by its number, and all of them by the export's name" with scenarios {
  with_tool(() => {
    fast = activity_of(
      ["0,0,,140,60", "10,80,,140,60", "20,160,,140,60"],
      moment("2026-04-08T08:00:00Z"),
    )
    write_file("watch.tcx", export_of([dash_at("2026-04-07T08:00:00Z"), fast]))
    write_file("diary.csv", diary_header + "2026-04-01,2026-04-30,track,carbon")
    expected = """
      BEST EFFORTS

      Track
      Distance  Place    Time  km/h  Descent  Pushes/min   HR  Date        Surface  Chair
      100 m         1  0:20.0  18.0    0.0 m          60  140  2026-04-07  track    carbon

      Struck out: 1 recording.

      """
    command = "watch.tcx --diary diary.csv --show best"
    expect run_command("{command} --strike watch.tcx#2") == CommandResult { stdout: expected }
    expect run_command("{command} --strike watch.tcx --strike watch.tcx#1") == CommandResult {
      stdout: "BEST EFFORTS\n\nNo stretch of 100 m counts as an effort.\n\nStruck out: 2 recordings.\n",
    }
  })
}

test "a strike leaves the warnings and the count that lack heights, and its line comes last"
    with scenarios {
  with_tool(() => {
    write_file("stuck", csv_of("road", [Leg { steps: 16, seconds: 10, mm: 125_000 }]))
    write_file("other", csv_of("track", sprint))
    plain = run_command("stuck other")
    expect plain.stderr.lines().size == 2
    expect run_command("stuck other --strike stuck --strike other").stderr == plain.stderr
    expect run_command("stuck --strike stuck").stdout
      .contains("lack of heights: 1 session.\n\nStruck out: 1 recording.\n\nMONTH BY MONTH")
  })
}

test "a name with an invisible mark is struck with it, or as the Files column shows it"
    with scenarios {
  with_tool(() => {
    write_file("new/\u{200e}may.csv", csv_of("road", drift))
    expect run_command("new").stdout.contains("  new/may.csv\n")
    for name in ["new/may.csv", "new/\u{200e}may.csv"] {
      expect run_command("new --strike {name}").stdout.contains("an effort.\n\nStruck out: 1 ")
    }
  })
}

fn no_match(name: Str) -> Text {
  "season: --strike {name} matches no recording's name in the Files column\n"
}

test "each name that matches no recording is named, with exit code 2" with scenarios {
  with_tool(() => {
    write_file("diary.csv", season_diary)
    write_file("log/one.tcx", export_of([dash_at("2026-04-07T08:00:00Z")]))
    write_file("a#1", csv_of("road", clean, 2 * day))
    command = "log a#1 --diary diary.csv --strike log/one.tcx"
    for name in ["watch.csv", "./log/watch.csv", "log/Watch.csv", "log", "log/one.tcx#1", "a"] {
      expect run_command("{command} --strike {name}")
        == CommandResult { exit_code: 2, stderr: no_match(name) }
    }

    expect run_command("{command} --strike x --strike y --strike x").stderr
      == no_match("x") + no_match("y")
    write_file("log/two.tcx", export_of([dash_at("2026-04-09T08:00:00Z"), activity_of([])]))
    expect run_command("{command} --strike log/two.tcx#2").exit_code == 2
  })
}

test "a damaged file comes before any strike, even its own" with scenarios {
  with_tool(() => {
    write_file("bad.csv", csv_of("road", clean).replace(",50,", ",4,"))
    expect run_command("log bad.csv --strike bad.csv --strike nowhere") == CommandResult {
      exit_code: 1,
      stderr: "season: bad.csv: line 6: the distance is a running total, so it can't fall\n",
    }
  })
}

// 25 m down at 54 km/h, and then a level road on which she slows from 45 to 18 km/h.
const descent = [Leg { steps: 5, seconds: 5, mm: 75_000, rise: -5000, pushes: 5 }]
const foot = [Leg { steps: 2, seconds: 8, mm: 100_000, pushes: 8 }, Leg { ..cruise, steps: 12 }]
const cruise = Leg { seconds: 10, mm: 50_000, pushes: 10 }

test "a new file at the foot of a hill doesn't make the hill's speed a best" with scenarios {
  with_tool(() => {
    write_file("hill.csv", csv_of("road", descent))
    write_file("foot.csv", csv_of("road", foot, 25))
    expected = """
      SESSIONS

      Date        Surface  Chair    km  Pushing  Coasting  Resting  Unknown  Pushes   HR  Files
      2026-04-06  road     carbon  0.4     0:25      0:00     0:00     0:00      25  150  hill.csv
      2026-04-06  road     carbon  0.8     2:16      0:00     0:00     0:00     136  150  foot.csv

      BEST EFFORTS

      Road
      Distance     Place    Time  km/h  Descent  Pushes/min   HR  Date        Surface  Chair
      100 m            1  0:20.0  18.0    0.0 m          60  150  2026-04-06  road     carbon
      100 m     downhill  0:06.7  54.0   10.0 m          60  150  2026-04-06  road     carbon
      200 m            1  0:40.0  18.0    0.0 m          60  150  2026-04-06  road     carbon
      200 m     downhill  0:13.4  54.0   15.0 m          60  150  2026-04-06  road     carbon
      400 m     downhill  0:56.0  25.7   25.0 m          60  150  2026-04-06  road     carbon
      800 m     downhill  2:16.0  21.2   25.0 m          60  150  2026-04-06  road     carbon

      A downhill row doesn't count. Its descent, which includes the run-up, is too great.

      """
    expect run_command("hill.csv foot.csv --show sessions --show best")
      == CommandResult { stdout: expected }
  })
}

test "a hill counts if its recording ended 120 s before the session, but not 121 s" with scenarios {
  with_tool(() => {
    write_file("hill.csv", csv_of("road", descent))
    write_file("after120s.csv", csv_of("road", foot, 25 + 120))
    write_file("hill2.csv", csv_of("road", descent, day))
    write_file("after121s.csv", csv_of("road", foot, day + 25 + 121))
    expected = """
      BEST EFFORTS

      Road
      Distance     Place    Time  km/h  Descent  Pushes/min   HR  Date        Surface  Chair
      100 m            1  0:08.0  45.0    0.0 m          60  150  2026-04-07  road     carbon
      100 m            2  0:20.0  18.0    0.0 m          60  150  2026-04-06  road     carbon
      100 m     downhill  0:06.7  54.0   10.0 m          60  150  2026-04-06  road     carbon
      200 m            1  0:16.0  45.0    0.0 m          60  150  2026-04-07  road     carbon
      200 m            2  0:40.0  18.0    0.0 m          60  150  2026-04-06  road     carbon
      200 m     downhill  0:13.4  54.0   15.0 m          60  150  2026-04-06  road     carbon
      400 m            1  0:56.0  25.7    0.0 m          60  150  2026-04-07  road     carbon
      800 m            1  2:16.0  21.2    0.0 m          60  150  2026-04-07  road     carbon

      A downhill row doesn't count. Its descent, which includes the run-up, is too great.

      """
    expect run_command("hill.csv after120s.csv hill2.csv after121s.csv --show best")
      == CommandResult { stdout: expected }
  })
}

test "a watch's drifting height doesn't make the rollers downhill" with scenarios {
  with_tool(() => {
    write_file("rollers.csv", csv_of("roller", [Leg { ..cruise, steps: 3 }]))
    write_file("watch.csv", csv_of("road", [Leg { ..cruise, steps: 3, rise: -1000, pushes: 0 }]))
    expected = """
      BEST EFFORTS

      Indoor roller
      Distance  Place    Time  km/h  Descent  Pushes/min   HR  Date        Surface  Chair
      100 m         1  0:20.0  18.0    0.0 m          60  150  2026-04-06  roller   carbon

      """
    expect run_command("rollers.csv watch.csv --show best") == CommandResult {
      stdout: expected,
      stderr: "season: watch.csv overlaps rollers.csv but has other notes, which were ignored\n",
    }
  })
}

test "no effort starts in a stall that began between two rows, or has blank heights"
    with scenarios {
  with_tool(() => {
    five = Leg { seconds: 5, mm: 25_000, pushes: 5 }
    write_file("between.csv", csv_of("road", [
      Leg { ..five, steps: 4 },
      Leg { ..five, mm: 5000 },
      Leg { ..five, steps: 2, mm: 0 },
      Leg { ..five, mm: 95_000 },
      Leg { ..five, steps: 2 },
    ]))
    two = Leg { seconds: 2, mm: 10_000, pushes: 2 }
    legs = [
      Leg { ..two, steps: 5 },
      Leg { ..two, steps: 3, mm: 0 },
      Leg { ..two, mm: 40_000 },
      Leg { ..two, steps: 10 },
    ]
    write_file("blank.csv", with_blanks(csv_of("road", legs, day), :height, 5, 7))
    expected = """
      BEST EFFORTS

      Road
      Distance  Place    Time  km/h  Descent  Pushes/min   HR  Date        Surface  Chair
      100 m         1  0:20.0  18.0    0.0 m          60  150  2026-04-06  road     carbon
      100 m         2  0:20.0  18.0    0.0 m          60  150  2026-04-07  road     carbon
      200 m         1  0:40.0  18.0    0.0 m          60  150  2026-04-06  road     carbon

      """
    expect run_command("between.csv blank.csv --show best") == CommandResult { stdout: expected }
  })
}

type Lag = Int where 0 <= it <= 5000  // Millimetres.
type Repeats = Int where 1 <= it <= 5
type Blanks = Int where 0 <= it <= 6

// After a true row, the distance sticks `lag` short of the next, repeats, and then is true again.
// The first `blanks` of the stalled rows have a blank cell.
data Stall { lag: Lag, repeats: Repeats, blanks: Blanks }
type Stalls = List<Stall> where it.size <= 6

test "wherever a distance sticks, and whatever is blank, no time is faster than she rode" (
  stalls: Stalls,
) {
  var legs = List<Leg>(), blanks = List<(Int, Int)>()
  for stall in stalls {
    first = legs.sum(leg => leg.steps) + 2
    blanks.push((first, first + min(stall.blanks - 1, stall.repeats)))
    legs.append([
      Leg {},
      Leg { mm: 5000 - stall.lag },
      Leg { steps: stall.repeats, mm: 0 },
      Leg { mm: 5000 * (stall.repeats + 1) + stall.lag },
    ])
  }

  (column, rise) = (each(Column.height, :pushes), each(0, -200))
  var file = csv_of("road", (legs + [Leg { steps: 20 }]).map(leg => Leg { ..leg, rise }))
  for (first, last) in blanks { file = with_blanks(file, column, first, last) }
  found = summary_of([recording_file.parse("a", file)])
  timed = found.efforts + found.downhill_runs
  expect timed.any(effort => effort.race == :m100)
  expect timed.all(effort => 5 * effort.stretch.time.ms() >= effort.race.length)
}

test "a distance that updates every 5 s is taken to have rolled evenly" with scenarios {
  with_tool(() => {
    write_file("april.csv", csv_of("road", [Leg { ..cruise, steps: 8 }]))
    slow = List.filled_by(105, at => Leg {
      mm: if at % 5 == 4 { 25_000 } else { 0 },
      pushes: 1 - at % 2,
    })

    write_file("slow.csv", csv_of("road", slow, 30 * day))
    expected = """
      SESSIONS

      Date        Surface  Chair    km  Pushing  Coasting  Resting  Unknown  Pushes   HR  Files
      2026-04-06  road     carbon  0.4     1:20      0:00     0:00     0:00      80  150  april.csv
      2026-05-06  road     carbon  0.5     1:45      0:00     0:00     0:00      53  150  slow.csv

      MONTH BY MONTH

      Surface: road. Chair: carbon.
      Month    Sessions  Level pushing  km/h  Change  m/push   HR
      2026-04         1           1:20  18.0       -    5.00  150
      2026-05         1           1:45  18.0    0.0%    9.91  150

      Best of   100 m   200 m   400 m
      2026-04  0:20.0  0:40.0  1:20.0
      2026-05  0:20.0  0:40.0  1:20.0

      The speed, metres per push and heart rate are only from pushing on level ground.

      """
    expect run_command("april.csv slow.csv --show sessions --show months")
      == CommandResult { stdout: expected }
  })
}

test "a tunnel, and a counter with no distance, are left out of a month's speed" with scenarios {
  with_tool(() => {
    write_file("april.csv", csv_of("road", [Leg { ..cruise, steps: 7 }]))
    tunnel: List<Leg> = [Leg { ..cruise, steps: 7, mm: 0 }, Leg { ..cruise, mm: 400_000 }]
    legs = [Leg { ..cruise, steps: 6 }] + tunnel + [Leg { ..cruise, steps: 3 }]
    write_file("tunnel.csv", csv_of("road", legs, 30 * day))
    write_file("phone.csv", csv_of("road", [Leg { ..cruise, steps: 7, pushes: 0 }], 31 * day))
    write_file("counter.csv", with_blanks(csv_of("road", tunnel[..1], 31 * day), :height, 0, 7))
    expected = """
      MONTH BY MONTH

      Surface: road. Chair: carbon.
      Month    Sessions  Level pushing  km/h  Change  m/push   HR
      2026-04         1           1:10  18.0       -    5.00  150
      2026-05         2           1:30  18.0    0.0%    5.00  150

      Best of   100 m   200 m
      2026-04  0:20.0  0:40.0
      2026-05  0:20.0  0:40.0

      The speed, metres per push and heart rate are only from pushing on level ground.

      """
    expect run_command("april.csv tunnel.csv phone.csv counter.csv --show months")
      == CommandResult { stdout: expected }
  })
}

// The distance moves once, at the end of these seconds. The rows before that, from the one at which
// it last moved, may have blank heights.
type Wait = Int where 1 <= it <= 6
data Update { seconds: Wait, is_blank: Bool }
type Updates = List<Update> where it.size <= 12

test "however often its distance updates, a steady ride has its true speed and no rest" (
  drawn: Updates,
) {
  has_counter = each(true, false)
  updates = drawn + [Update { seconds: 1, is_blank: false }]
  var legs: List<Leg> = [Leg {}]
  for update in updates {
    legs.append([Leg { steps: update.seconds - 1, mm: 0 }, Leg { mm: 5000 * update.seconds }])
  }

  var file = csv_of("road", legs), second = 1
  if not has_counter { file = file.replace("pushes", "other") }
  for update in updates {
    if update.is_blank {
      file = with_blanks(file, :height, second + 1, second + update.seconds - 1)
    }

    second += update.seconds
  }

  // A sensor with no heights has its ground from a phone, whose own distance has no say.
  watch = recording_file.parse("watch", file)
  sensor = without_heights(record([Leg { steps: second }]))
  found = summary_of([watch])
  long = updates.filter(update => update.seconds > 5)
  measured = if has_counter { second - long.sum(update => update.seconds) } else { 0 }
  expect (found.level_pushing.time, found.level_pushing.distance)
    == (1s * measured, 5000 * measured)
  expect (found.totals.distance, found.elapsed) == (5000 * second, 1s * second)
  expect found.time_in(:resting)
    == if has_counter { 0s } else { 5s * long.count(each => not each.is_blank) }
  if not has_counter {
    expect summary_of([watch, sensor]).level_pushing.time == 1s * second
  }
}

test "a standstill that only rows with a blank show is left out of level pushing" {
  legs = [
    Leg { steps: 10 },
    Leg { steps: 6, mm: 0 },
    Leg { seconds: 2, mm: 40_000 },
    Leg { steps: 10 },
  ]
  file = with_blanks(csv_of("road", legs), each(Column.height, :pushes), 10, 15)
  level = summary_of([recording_file.parse("a", file)]).level_pushing
  expect (level.time, level.distance) == (19s, 95_000)
}

test "a ride in two files has both, beside a counter that ran through them" with scenarios {
  with_tool(() => {
    write_file("first.csv", csv_of("road", [Leg { ..cruise, steps: 10, pushes: 0 }]))
    write_file("second.csv", csv_of("road", [Leg { ..cruise, steps: 8, pushes: 0 }], 120))
    write_file(
      "counter.csv",
      with_blanks(csv_of("road", [Leg { ..cruise, steps: 20, mm: 0 }]), :height, 0, 20),
    )
    write_file(
      "out.csv",
      with_blanks(csv_of("road", [Leg { ..cruise, steps: 10 }], day), :height, 0, 10),
    )
    write_file(
      "back.csv",
      with_blanks(csv_of("road", [Leg { ..cruise, steps: 9 }], day + 110), :height, 0, 9),
    )
    frozen = [Leg { ..cruise, steps: 6 }, Leg { ..cruise, steps: 14, pushes: 0 }]
    write_file("frozen.csv", csv_of("road", frozen, day))
    expected = """
      SESSIONS

      Date        Surface  Chair    km  Pushing  Coasting  Resting  Unknown  Pushes   HR  Files
      2026-04-06  road     carbon  0.9     3:20      0:00     0:00     0:00     200  150  counter.csv + first.csv + second.csv
      2026-04-07  road     carbon  1.0     1:00      2:20     0:00     0:00     190  150  frozen.csv + out.csv + back.csv

      """
    files = "first.csv second.csv counter.csv out.csv back.csv frozen.csv"
    expect run_command("{files} --show sessions") == CommandResult { stdout: expected }
  })
}

test "a catch-up after a gap that the other device recorded counts once" with scenarios {
  with_tool(() => {
    (out, gap) = (Leg { ..cruise, steps: 10 }, Leg { seconds: 60, mm: 300_000, pushes: 0 })
    write_file("lag.csv", csv_of("road", [
      out,
      gap,
      Leg { ..cruise, pushes: 70 },
      Leg { ..cruise, steps: 3 },
    ]))
    write_file("other.csv", csv_of("road", [Leg { ..cruise, steps: 18 }], 10))
    behind = [Leg { seconds: 210, mm: 450_000, pushes: 210 }, Leg { ..cruise, mm: 650_000 }]
    write_file("behind.csv", csv_of("road", behind, day))
    write_file(
      "ahead.csv",
      csv_of("road", [Leg { seconds: 190, mm: 950_000, pushes: 190 }], day + 20),
    )
    write_file("paused.csv", csv_of("road", [out, gap, Leg { ..cruise, steps: 4 }], 2 * day))
    write_file("spare.csv", csv_of("road", [Leg { ..cruise, steps: 18 }], 2 * day + 10))
    expected = """
      SESSIONS

      Date        Surface  Chair    km  Pushing  Coasting  Resting  Unknown  Pushes   HR  Files
      2026-04-06  road     carbon  1.0     3:20      0:00     0:00     0:00     200  150  lag.csv + other.csv
      2026-04-07  road     carbon  1.1     0:00      0:00     0:00     3:40     220    -  behind.csv + ahead.csv
      2026-04-08  road     carbon  1.0     3:20      0:00     0:00     0:00     200  150  paused.csv + spare.csv

      """
    files = "lag.csv other.csv behind.csv ahead.csv paused.csv spare.csv"
    expect run_command("{files} --show sessions") == CommandResult { stdout: expected }
  })
}

// The same legs, on ground that's 0.1 m higher at every other row.
fn rippled(legs: [Leg]) -> List<Leg> {
  steps = legs.flat_map(leg => List.filled(leg.steps, Leg { ..leg, steps: 1 }))
  List.filled_by(steps.size, at => Leg { ..steps[at], rise: if at % 2 == 0 { 100 } else { -100 } })
}

test "prints all four sections, with unlike conditions apart" with scenarios {
  with_tool(() => {
    minute = Leg { ..cruise, steps: 6 }
    write_file("road.csv", csv_of("road", rippled([minute])))
    write_file("may.csv", csv_of("road", rippled([Leg { ..minute, mm: 60_000 }]), 28 * day, 155))
    wet = csv_of("Road, Wet", rippled([Leg { ..cruise, steps: 3, mm: 40_000 }]), 29 * day)
    write_file("alu.csv", wet.replace("carbon", "Alu"))
    track = csv_of("track", [Leg { ..cruise, steps: 2, mm: 80_000 }], day, 170)
    write_file("track.csv", with_blanks(track, :height, 0, 2))
    rollers = csv_of("roller", [Leg { ..cruise, mm: 100_000 }], 2 * day, 160)
    write_file("rollers.csv", with_blanks(rollers, :height, 0, 1))
    expected = """
      SESSIONS

      Date        Surface    Chair    km  Pushing  Coasting  Resting  Unknown  Pushes   HR  Files
      2026-04-06  road       carbon  0.3     1:00      0:00     0:00     0:00      60  150  road.csv
      2026-04-07  track      carbon  0.2     0:20      0:00     0:00     0:00      20  170  track.csv
      2026-04-08  roller     carbon  0.1     0:10      0:00     0:00     0:00      10  160  rollers.csv
      2026-05-04  road       carbon  0.4     1:00      0:00     0:00     0:00      60  155  may.csv
      2026-05-05  road, wet  alu     0.1     0:30      0:00     0:00     0:00      30  150  alu.csv

      BEST EFFORTS

      Track
      Distance  Place    Time  km/h  Descent  Pushes/min   HR  Date        Surface  Chair
      100 m         1  0:12.5  28.8    0.0 m          60  170  2026-04-07  track    carbon

      Road
      Distance  Place    Time  km/h  Descent  Pushes/min   HR  Date        Surface  Chair
      100 m         1  0:16.7  21.6    0.1 m          60  155  2026-05-04  road     carbon
      200 m         1  0:33.4  21.6    0.1 m          60  155  2026-05-04  road     carbon

      Indoor roller
      Distance  Place    Time  km/h  Descent  Pushes/min   HR  Date        Surface  Chair
      100 m         1  0:10.0  36.0    0.0 m          60  160  2026-04-08  roller   carbon

      MONTH BY MONTH

      Surface: track. Chair: carbon.
      Month    Sessions  Level pushing  km/h  Change  m/push  HR
      2026-04         1           0:20

      Best of   100 m
      2026-04  0:12.5

      Surface: road. Chair: carbon.
      Month    Sessions  Level pushing  km/h  Change  m/push   HR
      2026-04         1           1:00  18.0       -    5.00  150
      2026-05         1           1:00  21.6  +20.0%    6.00  155

      Best of   100 m   200 m
      2026-04  0:20.0  0:40.0
      2026-05  0:16.7  0:33.4

      Surface: road, wet. Chair: alu.
      Month    Sessions  Level pushing  km/h  Change  m/push  HR
      2026-05         1           0:30

      Best of   100 m
      2026-05  0:25.0

      Surface: roller. Chair: carbon.
      Month    Sessions  Level pushing  km/h  Change  m/push  HR
      2026-04         1           0:10

      Best of   100 m
      2026-04  0:10.0

      The speed, metres per push and heart rate are only from pushing on level ground.

      WEEKLY LOAD

      Week of     Sessions   km  Pushing  Pushes  Change
      2026-04-06         3  0.6     1:30      90       -
      (3 weeks)          0
      2026-05-04         2  0.5     1:30      90   +300%  << SUDDEN INCREASE

      Change compares the pushes with the average of up to 4 weeks before. Above +30% is sudden.

      """
    expect run_command("road.csv may.csv alu.csv track.csv rollers.csv --top 1")
      == CommandResult { stdout: expected }
  })
}

test "a ride past Sunday midnight is in its own week, and just --spike isn't sudden"
    with scenarios {
  with_tool(() => {
    ride = Leg { ..cruise, steps: 4 }
    write_file("a.csv", csv_of("road", rippled([ride])))
    late = csv_of("road", rippled([Leg { ..ride, pushes: 15 }]), 13 * day + 15 * 3600 - 20)
    write_file("sunday.csv", late.replace("Z,", "+02:00,"))
    harder = [Leg { ..cruise, pushes: 12 }, Leg { ..cruise, steps: 3, pushes: 13 }]
    write_file("b.csv", csv_of("road", rippled(harder), 21 * day))
    write_file("c.csv", csv_of("road", rippled([Leg { ..ride, pushes: 5 }]), 56 * day))
    expected = """
      WEEKLY LOAD

      Week of     Sessions   km  Pushing  Pushes  Change
      2026-04-06         1  0.2     0:40      40       -
      2026-04-13         1  0.2     0:40      60    +50%
      (1 week)           0
      2026-04-27         1  0.2     0:40      51    +53%  << SUDDEN INCREASE
      (4 weeks)          0
      2026-06-01         1  0.2     0:40      20       -  << SUDDEN INCREASE, from none

      Change compares the pushes with the average of up to 4 weeks before. Above +50% is sudden.

      """
    expect run_command("a.csv sunday.csv b.csv c.csv --show weeks --spike 50")
      == CommandResult { stdout: expected }
  })
}

test "an effort may have just the gap and the descent that the options allow" with scenarios {
  with_tool(() => {
    last = Leg { seconds: 5, mm: 25_000, pushes: 5 }
    gap = Leg { seconds: 15, mm: 75_000, pushes: 15 }
    write_file("gap15.csv", csv_of("road", rippled([gap, last])))
    longer = [
      Leg { seconds: 16, mm: 96_000, pushes: 16 },
      Leg { seconds: 4, mm: 24_000, pushes: 4 },
    ]
    write_file("gap16.csv", csv_of("road", rippled(longer), day))
    for (name, days, seconds, fall) in [("fall70.csv", 2, 8, 700), ("fall71.csv", 3, 5, 710)] {
      down = Leg { seconds, mm: 50_000, rise: -fall, pushes: seconds }
      write_file(name, csv_of("road", [down, Leg { ..down, rise: fall }], days * day))
    }

    expected = """
      BEST EFFORTS

      Road
      Distance     Place    Time  km/h  Descent  Pushes/min   HR  Date        Surface  Chair
      100 m            1  0:16.0  22.5    0.7 m          60  150  2026-04-08  road     carbon
      100 m            2  0:20.0  18.0    0.1 m          60  150  2026-04-06  road     carbon
      100 m     downhill  0:10.0  36.0    0.7 m          60  150  2026-04-09  road     carbon

      A downhill row doesn't count. Its descent, which includes the run-up, is too great.

      """
    options = "--show best --max-gap 15s --descent 2 --height-noise 0.5"
    expect run_command("gap15.csv gap16.csv fall70.csv fall71.csv {options}")
      == CommandResult { stdout: expected }
  })
}

test "a slow distance can fail a counter, so that the other device is trusted" with scenarios {
  with_tool(() => {
    var slow = List<Leg>()
    for update in 0..184 {
      (pushes, rise) = (if update < 2 { 1 } else { 0 }, [0, 100, 0, -100][update % 4])
      slow.append([Leg { seconds: 4, mm: 0, pushes: 4 * pushes }, Leg { mm: 25_000, rise, pushes }])
    }

    write_file("slow.csv", csv_of("road", slow))
    write_file("spare.csv", csv_of("road", rippled([Leg { ..cruise, steps: 6 }])))
    expected = """
      SESSIONS

      Date        Surface  Chair    km  Pushing  Coasting  Resting  Unknown  Pushes   HR  Files
      2026-04-06  road     carbon  4.6     1:00      0:00     0:00    14:20     60+  150  spare.csv + slow.csv

      A + after the pushes means that some of the time had no push counter.

      """
    expect run_command("slow.csv spare.csv --show sessions") == CommandResult { stdout: expected }
  })
}

test "two catch-ups each lose just what the phone has of their pause" with scenarios {
  with_tool(() => {
    pause = Leg { seconds: 300, mm: 0, pushes: 0 }
    catch_up = Leg { seconds: 10, mm: 1_550_000, pushes: 310 }
    watch = [
      Leg { ..cruise, steps: 20 },
      pause,
      catch_up,
      Leg { ..cruise, steps: 9 },
      pause,
      catch_up,
      cruise,
    ]
    write_file("watch.csv", csv_of("road", rippled(watch)))
    phone = [Leg { ..cruise, steps: 35 }, Leg { seconds: 250, mm: 1_250_000, pushes: 250 }]
    write_file("phone.csv", with_blanks(csv_of("road", phone, 150), :height, 0, 36))
    expected = """
      SESSIONS

      Date        Surface  Chair    km  Pushing  Coasting  Resting  Unknown  Pushes   HR  Files
      2026-04-06  road     carbon  4.6    10:00      0:00     0:00     5:20     920  150  watch.csv + phone.csv

      """
    expect run_command("watch.csv phone.csv --show sessions") == CommandResult { stdout: expected }
  })
}

test "a struck hill counts after a restart, and a track's hill not against rollers" with scenarios {
  with_tool(() => {
    write_file("hill.csv", csv_of("road", [Leg { ..cruise, steps: 2, mm: 150_000, rise: -10_000 }]))
    slowing = [Leg { ..cruise, mm: 100_000 }, Leg { ..cruise, steps: 13 }]
    write_file(
      "foot.csv",
      csv_of("road", rippled(slowing).map(leg => Leg { ..leg, rise: -leg.rise }), 30),
    )
    rollers = csv_of("roller", [Leg { ..cruise, steps: 3, mm: 80_000 }], day)
    write_file("rollers.csv", with_blanks(rollers, :height, 0, 3))
    watch = csv_of("track", [Leg { ..cruise, steps: 3, rise: -2000 }], day)
    write_file("watch.csv", with_blanks(watch, :pushes, 0, 3))
    expected = """
      BEST EFFORTS

      Road
      Distance  Place    Time  km/h  Descent  Pushes/min   HR  Date        Surface  Chair
      100 m         1  0:20.0  18.0    0.1 m          60  150  2026-04-06  road     carbon
      200 m         1  0:40.0  18.0    0.1 m          60  150  2026-04-06  road     carbon

      Indoor roller
      Distance  Place    Time  km/h  Descent  Pushes/min   HR  Date        Surface  Chair
      100 m         1  0:12.5  28.8    0.0 m          60  150  2026-04-07  roller   carbon
      200 m         1  0:25.0  28.8    0.0 m          60  150  2026-04-07  roller   carbon

      Struck out: 1 recording.

      """
    expect run_command("hill.csv foot.csv rollers.csv watch.csv --show best --strike hill.csv")
      == CommandResult {
        stdout: expected,
        stderr: "season: watch.csv overlaps rollers.csv but has other notes, which were ignored\n",
      }
  })
}

test "a lapse gets a + only if a counter leaves over a minute of it" with scenarios {
  with_tool(() => {
    rows = List.filled_by(
      19,
      at => "{10 * at},{50 * at},500.{at % 2},140,{if 3 < at < 15 { "" } else { "60" }}",
    )
    activities = [0, day].map(start => activity_of(rows.map(row => row[..]), at_second(start)))
    write_file("watch.tcx", export_of(activities))
    write_file("monday.csv", csv_of("road", rippled([Leg { ..cruise, steps: 6 }]), 30))
    write_file("tuesday.csv", csv_of("road", rippled([Leg { ..cruise, steps: 5 }]), day + 30))
    write_file("diary.csv", diary_header + "2026-04-06,2026-04-07,road,carbon\n")
    expected = """
      SESSIONS

      Date        Surface  Chair    km  Pushing  Coasting  Resting  Unknown  Pushes   HR  Files
      2026-04-06  road     carbon  0.9     2:00      0:00     0:00     1:00     120  145  monday.csv + watch.tcx#1
      2026-04-07  road     carbon  0.9     1:50      0:00     0:00     1:10    110+  145  tuesday.csv + watch.tcx#2

      A + after the pushes means that some of the time had no push counter.

      WEEKLY LOAD

      Week of     Sessions   km  Pushing  Pushes  Change
      2026-04-06         2  1.8     3:50    230+       -

      Change compares the pushes with the average of up to 4 weeks before. Above +30% is sudden.

      A + after the pushes means that some of the time had no push counter.

      """
    options = "--show sessions --show weeks --diary diary.csv"
    expect run_command("watch.tcx monday.csv tuesday.csv {options}")
      == CommandResult { stdout: expected }
  })
}

test "a diary's bad line is named, though a good one comes before it" with scenarios {
  with_tool(() => {
    write_file("ride.csv", csv_of("road", rippled([Leg { ..cruise, steps: 2 }])))
    lines = "2026-04-01,2026-10-31,road,carbon\n2026-04-09,2026-04-08,track,carbon\n"
    write_file("diary.csv", diary_header + lines)
    expect run_command("ride.csv --diary diary.csv") == CommandResult {
      exit_code: 1,
      stderr: "season: diary.csv: line 3: this line ends before it begins\n",
    }
  })
}
