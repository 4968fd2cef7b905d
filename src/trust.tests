import server/scenarios { CommandResult, run_command, write_file }
import ./helpers {
  Leg, activity_of, cruise, csv_of, export_of, freezing, pushes_in_steps, record, rippled,
  season_diary, sessions_of, stride, summary_of, with_blanks, without_heights,
}
import ./recording { Export }
import ./recording_file
import ./tool { sprint, with_tool }

test "a working counter is trusted before a longer recording's frozen one" with scenarios {
  with_tool(() => {
    write_file("frozen.csv", csv_of("track", freezing(114)))
    write_file("good.csv", csv_of("track", [Leg { ..stride, steps: 118 }], 10))
    expected = """
      SESSIONS

      Date        Surface  Chair    km  Pushing  Coasting  Resting  Unknown  Pushes   HR  Files
      2026-04-06  track    carbon  7.2    19:50      0:00     0:00     0:10   1,190  150  good.csv + frozen.csv

      """
    expect run_command("frozen.csv good.csv --show sessions") == CommandResult { stdout: expected }
  })
}

test "a slow distance can fail a counter, so that the other device is trusted" with scenarios {
  with_tool(() => {
    var slow = List<Leg>()
    for update in 0..184 {
      (pushes, rise) = (if update < 2 { 1 } else { 0 }, [0, 100, 0, -100][update % 4])
      slow.append([Leg { seconds: 4, mm: 0, pushes: 4 * pushes }, Leg { mm: 25_000, rise, pushes }])
    }

    write_file("slow.csv", csv_of("road", slow))
    write_file("spare.csv", csv_of("road", rippled([Leg { ..cruise, steps: 6 }])))
    expected = """
      SESSIONS

      Date        Surface  Chair    km  Pushing  Coasting  Resting  Unknown  Pushes   HR  Files
      2026-04-06  road     carbon  4.6     1:00      0:00     0:00    14:20     60+  150  spare.csv + slow.csv

      A + after the pushes means that some of the time had no push counter.

      """
    expect run_command("slow.csv spare.csv --show sessions") == CommandResult { stdout: expected }
  })
}

test "a counter speaks for its own time, and the watch's cadence for the rest" with scenarios {
  with_tool(() => {
    rows = List.filled_by(7, at => "{10 * at},{50 * at},500.{at % 2},130,60")
    write_file("watch.tcx", export_of([activity_of(rows.map(row => row[..]))]))
    wheel = csv_of("road", [Leg { steps: 2, seconds: 10, mm: 50_000, pushes: 12 }], 20)
    write_file("wheel.csv", with_blanks(wheel, :height, 0, 2))
    write_file("diary.csv", season_diary)
    expected = """
      SESSIONS

      Date        Surface  Chair    km  Pushing  Coasting  Resting  Unknown  Pushes   HR  Files
      2026-04-06  road     carbon  0.3     1:00      0:00     0:00     0:00      64  137  wheel.csv + watch.tcx

      """
    expect run_command("watch.tcx wheel.csv --diary diary.csv --show sessions")
      == CommandResult { stdout: expected }
  })
}

test "a stuck watch is trusted after a phone with heights, but its hill still counts" {
  ride = [Leg { steps: 10, seconds: 10, mm: 200_000 }, Leg { steps: 8, rise: -1000 }, Leg {}]
  watch = recording_file.parse("watch", csv_of("road", ride))
  phone = recording_file.parse("phone", csv_of("road", [Leg { steps: 20, rise: 10 }], 108))
  found = summary_of([watch, phone])
  expect found.files == ["phone", "watch"] and found.efforts.is_empty()
  expect found.downhill_runs.map(run => run.descent) == [8000] and found.level_pushing.time == 0s
}

test "says when two devices' notes disagree" with scenarios {
  with_tool(() => {
    write_file("other", csv_of("track", sprint))
    outcome = run_command("other log/watch.csv")
    expect outcome.exit_code == 0
    expect outcome.stderr
      == "season: other overlaps log/watch.csv but has other notes, which were ignored\n"
  })
}

test "the device with a push counter is trusted, and then the longer recording" {
  watch = record([Leg { steps: 100, pushes: 0 }], file: "watch")
  short = record([Leg { steps: 50, pushes: 3 }], 20, file: "short")
  long = record([Leg { steps: 80, pushes: 2 }], 10, file: "long")
  recordings = each([watch, short, long], [long, watch, short], [short, long, watch])
  expect sessions_of(recordings)[0].recordings.map(each => each.file) == ["long", "short", "watch"]
  expect pushes_in_steps(recordings) == [160]
}

test "heights are trusted before length, and then more samples before a name" {
  long = without_heights(record([Leg { steps: 20 }], file: "a"))
  sparse = record([Leg { steps: 5, seconds: 2 }], file: "b")
  dense = record([Leg { steps: 10 }], file: "c")
  expect sessions_of([long, sparse, dense])[0].recordings.map(each => each.file) == ["c", "b", "a"]
}

test "a failed counter is trusted after a working one and before none, whatever else they have" {
  working = without_heights(record([Leg {}], file: "working"))
  frozen = record([Leg { steps: 91, seconds: 10, pushes: 0 }, Leg {}], file: "failed")
  missing = record([Leg { steps: 100, seconds: 10, pushes: 0 }], file: "missing")
  recordings = sessions_of([missing, without_heights(frozen), working])[0].recordings
  expect recordings.map(each => each.file) == ["working", "failed", "missing"]
}

test "a working cadence is trusted after a working counter, and a failed one like any other" {
  estimated: Export? = Export { file: "export" }
  counted: Export? = none
  counter = without_heights(record([Leg {}], file: "counter"))
  cadence = Recording { ..record([Leg { steps: 2 }], file: "cadence"), export: estimated }
  frozen = Leg { steps: 91, seconds: 10, pushes: 0 }
  (export, other) = each((estimated, counted), (counted, estimated))
  long = Recording { ..record([frozen, Leg { steps: 2 }], file: "long"), export }
  short = Recording { ..record([frozen, Leg {}], file: "short"), export: other }
  missing = Recording { ..record([frozen, frozen], file: "missing"), export }
  expect sessions_of([missing, short, long, cadence, counter])[0].recordings.map(each => each.file)
    == ["counter", "cadence", "long", "short", "missing"]
}

test "a watch that measured a track is trusted before rollers that measured no heights" {
  rollers = Recording { ..record([Leg { steps: 2 }], venue: :roller), profile: [] }
  expect sessions_of([rollers, record([Leg { rise: 1 }], venue: :track)])[0].conditions().venue
    == :track
}
