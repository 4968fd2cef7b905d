import random
import time
import server/scenarios { CommandResult, run_command, write_file }
import ./diary_file
import ./helpers { activity_of, at_second, dash_at, diary_header, export_of, moment, season_diary }
import ./recording_file
import ./report { Section }
import ./seasons
import ./thresholds { Thresholds }
import ./tool { with_tool }

// The rows are as `activity_of` takes them, and begin on line 3.
fn read(rows: [Str], surface: Str = "road") -> Recording? {
  entries = diary_file.parse("from,to,surface,chair\n2026-04-06,,{surface},carbon")
  to_recording(
    "a",
    "a",
    tcx.activities(export_of([activity_of(rows)]))[0],
    entries,
    Zone.new_utc(),
    10s,
  )
}

fn damage_in(rows: [Str], surface: Str = "road") -> Damage? {
  _ = read(rows, surface) catch Damage(damage) { return damage }
  none
}

test "a trackpoint that repeats the time before is passed over, whatever it holds" {
  expect read(["0,0,1,90,", "1,5,1,90,", "1,2,x,,", "1,9,,,", "2,10,1,90,"])
    == read(["0,0,1,90,", "1,5,1,90,", "2,10,1,90,"])
}

test "an activity with under two rows is no recording, and needs no notes" {
  expect read([]) is none
  expect read(["86400,0,1,90,", "86400,5,1,90,"]) is none
}

test "an activity with no distances has 0 throughout, but just one is too few" {
  found = read(["0,,,90,", "1,,,90,", "2, ,,90,"]) else panic("it has rows")
  expect found.samples.size == 3
    and found.samples.all(each => each.distance == 0 and not each.is_partial)
  expect damage_in(["0,,,90,", "1,5,,90,"]) == RowProblem.too_short.at(2)
}

test "a bad cadence, or a value that a CSV would refuse, is refused with its line" {
  (row, problem) = each(
    ("6,-1,1,90,", RowProblem.bad_distance),
    ("6,9,NaN,90,", RowProblem.bad_height),
    ("6,9,1,301,", RowProblem.bad_heart_rate),
    ("6,9,1,90,255", RowProblem.bad_cadence),
    ("6,9,1,90,-1", RowProblem.bad_cadence),
    ("6,9,1,90,60.5", RowProblem.bad_cadence),
    ("6,4,1,90,", RowProblem.distance_fell),
    (",9,1,90,", RowProblem.bad_time),
    ("4,9,1,90,60", RowProblem.time_not_later),
    ("43206,9,1,90,", RowProblem.long_silence),
  )
  expect damage_in(["5,5,1,90,60", row]) == problem.at(4)
}

test "rollers' heights are ignored, as in a CSV" {
  expect damage_in(["0,0,1,90,", "1,5,NaN,90,"], "roller") is none
}

// Returns the whole review without any +, and whether it had one.
fn review(recording: Recording) -> (Text, Bool) {
  var season = seasons.summarize([recording], Thresholds {})
  had_plus = replace(edit season[0].lacks_pushes, false)
  (report.render(season, Section.all, 3, 30), had_plus)
}

fn sometimes_blank(value: Int, edit rng: random.Rng) -> Text {
  if rng.below(12) == 0 { "" } else { "{value}" }
}

test "an export has the review of a CSV with the same rows and counts, but for the +" (seed: Int) {
  surface = each("road", "track", "roller")
  var rng = random.new(seed), rows = List<Text>()
  var sheet = "# surface: {surface}\n# chair: carbon\ntime,distance,height,heart_rate,pushes\n"
  var second = 0, metres = 0, height = 500, sixtieths = 0, last_read = -99
  for _ in 0..80 {
    seconds = if rng.below(20) == 0 { 10 + rng.below(30) } else { 1 + rng.below(4) }
    second += seconds
    metres += seconds * rng.below(12)
    if rng.below(15) == 0 { height += rng.below(5) - 2 }
    cells =
      [metres, height, 70 * rng.below(3)].map(value => sometimes_blank(value, edit rng)).join(",")
    written = sometimes_blank(127 * rng.below(3), edit rng)
    var count = ""
    if written.to_int() is some(rate) {
      if second - last_read <= 10 { sixtieths += rate * (second - last_read) }
      last_read = second
      count = "{sixtieths / 60}"
    }

    rows.push("{second},{cells},{written}")
    sheet.add("{time.format(at_second(second))},{cells},{count}\n")
  }

  exported = review(read(rows.map(row => row[..]), surface) else panic("it has rows"))
  typed = review(recording_file.parse("a", sheet))
  expect exported.0 == typed.0
  expect exported.1 or not typed.1
}

test "reviews an export's laps as one recording" with scenarios {
  with_tool(() => {
    rows = [0, 1, 2, 3, 4, 4, 5, 6, 7, 8].map(at => "{5 * at},{30 * at},500.{at % 2},150,90")
    laps = [0, 5].map(at => activity_of(rows[at..at + 5].map(row => row[..])))
    write_file("ride.tcx", export_of(laps).replace("</Activity>\n<Activity>", ""))
    write_file("diary.csv", season_diary)
    expected = """
      SESSIONS

      Date        Surface  Chair    km  Pushing  Coasting  Resting  Unknown  Pushes   HR  Files
      2026-04-06  road     carbon  0.2     0:40      0:00     0:00     0:00      60  150  ride.tcx

      BEST EFFORTS

      Road
      Distance  Place    Time  km/h  Descent  Pushes/min   HR  Date        Surface  Chair
      100 m         1  0:16.7  21.6    0.1 m          90  150  2026-04-06  road     carbon
      200 m         1  0:33.4  21.6    0.1 m          89  150  2026-04-06  road     carbon

      """
    expect run_command("ride.tcx --diary diary.csv --show sessions --show best")
      == CommandResult { stdout: expected }
  })
}

test "numbers an export's activities, and gives each its own diary line" with scenarios {
  with_tool(() => {
    write_file("s/april.TCX", export_of([
      dash_at("2026-04-07T13:59:00Z"),
      activity_of(["0,0,500,140,60"], moment("2026-01-01T10:00:00Z")),
      dash_at("2026-04-07T14:00:00Z"),
      activity_of(["0,,,140,90", "10,,,140,90", "20,,,140,90"], moment("2026-04-08T07:00:00Z")),
      dash_at("2026-04-09T21:59:50Z"),
    ]))
    lines = """
      2026-04-09,,track,old
      2026-04-01,2026-04-09,road,carbon
      2026-04-07,,Track,carbon
      2026-04-07 16:00,,"road, wet",alu
      2026-04-08,,roller,alu
      """
    write_file("s/diary.csv", diary_header + lines)
    expected = """
      SESSIONS

      Date        Surface    Chair    km  Pushing  Coasting  Resting  Unknown  Pushes   HR  Files
      2026-04-07  track      carbon  0.1     0:20      0:00     0:00     0:00      20  140  s/april.TCX#1
      2026-04-07  road, wet  alu     0.1     0:20      0:00     0:00     0:00      20  140  s/april.TCX#3
      2026-04-08  roller     alu     0.0     0:20      0:00     0:00     0:00      30  140  s/april.TCX#4
      2026-04-09  road       carbon  0.1     0:20      0:00     0:00     0:00      20  140  s/april.TCX#5

      """
    expect run_command("s --diary s/diary.csv --show sessions") == CommandResult {
      stdout: expected,
      stderr: "season: s/april.TCX#2: this activity has under two rows, and was skipped\n",
    }
  })
}

test "if every activity is skipped, the review is empty" with scenarios {
  with_tool(() => {
    write_file("new/a.tcx", export_of([activity_of([])]))
    outcome = run_command("new")
    expect outcome.exit_code == 0 and outcome.stdout.contains("WEEKLY LOAD")
    expect outcome.stderr
      == "season: new/a.tcx: this activity has under two rows, and was skipped\n"
  })
}

test "an export's day follows the zone's summer time, and a CSV's its own offset" with scenarios {
  with_tool(() => {
    write_file("winter.tcx", export_of([dash_at("2026-03-22T22:30:00Z")]))
    write_file("summer.tcx", export_of([dash_at("2026-03-29T22:30:00Z")]))
    away = """
      # surface: track
      time,distance,height,heart_rate,pushes
      2026-04-19T20:00:00-04:00,0,10,140,0
      2026-04-19T20:00:10-04:00,50,10,140,10
      2026-04-19T20:00:20-04:00,100,10,140,20
      """
    write_file("away.csv", away)
    write_file(
      "diary.csv",
      "from;to;surface;chair\n2026-03-22;;road, wet;alu\n2026-03-30;2026-04-19;road;carbon\n",
    )
    expected = """
      SESSIONS

      Date        Surface    Chair    km  Pushing  Coasting  Resting  Unknown  Pushes   HR  Files
      2026-03-22  road, wet  alu     0.1     0:20      0:00     0:00     0:00      20  140  winter.tcx
      2026-03-30  road       carbon  0.1     0:20      0:00     0:00     0:00      20  140  summer.tcx
      2026-04-19  track      carbon  0.1     0:20      0:00     0:00     0:00      20  140  away.csv

      """
    expect run_command("winter.tcx summer.tcx away.csv --diary diary.csv --show sessions")
      == CommandResult { stdout: expected }
  })
}

test "an export's descent doesn't count, and is dated in --zone" with scenarios {
  with_tool(() => {
    rows = List.filled_by(5, at => "{5 * at},{50 * at},{560.0 - 2.5 * F64(at)},120,30")
    write_file("hill.tcx", export_of([
      activity_of(rows.map(row => row[..]), moment("2026-04-20T01:00:00Z")),
    ]))
    write_file("diary.csv", season_diary)
    expected = """
      BEST EFFORTS

      Road
      Distance     Place    Time  km/h  Descent  Pushes/min   HR  Date        Surface  Chair
      100 m     downhill  0:10.0  36.0    5.0 m          30  120  2026-04-19  road     carbon
      200 m     downhill  0:20.0  36.0   10.0 m          30  120  2026-04-19  road     carbon

      A downhill row doesn't count. Its descent, which includes the run-up, is too great.

      """
    expect run_command("hill.tcx --diary diary.csv --zone America/New_York --show best")
      == CommandResult { stdout: expected }
  })
}
