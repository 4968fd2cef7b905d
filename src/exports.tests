import random
import time
import ./diary_file
import ./helpers { activity_of, at_second, export_of }
import ./recording_file
import ./report { Section }
import ./seasons
import ./thresholds { Thresholds }

// The rows are as `activity_of` takes them, and begin on line 3.
fn read(rows: [Str], surface: Str = "road") -> Recording? {
  entries = diary_file.parse("from,to,surface,chair\n2026-04-06,,{surface},carbon")
  to_recording(
    "a",
    "a",
    tcx.activities(export_of([activity_of(rows)]))[0],
    entries,
    Zone.new_utc(),
    10s,
  )
}

fn damage_in(rows: [Str], surface: Str = "road") -> Damage? {
  _ = read(rows, surface) catch Damage(damage) { return damage }
  none
}

test "a trackpoint that repeats the time before is passed over, whatever it holds" {
  expect read(["0,0,1,90,", "1,5,1,90,", "1,2,x,,", "1,9,,,", "2,10,1,90,"])
    == read(["0,0,1,90,", "1,5,1,90,", "2,10,1,90,"])
}

test "an activity with under two rows is no recording, and needs no notes" {
  expect read([]) is none
  expect read(["86400,0,1,90,", "86400,5,1,90,"]) is none
}

test "an activity with no distances has 0 throughout, but just one is too few" {
  found = read(["0,,,90,", "1,,,90,", "2, ,,90,"]) else panic("it has rows")
  expect found.samples.size == 3
    and found.samples.all(each => each.distance == 0 and not each.is_partial)
  expect damage_in(["0,,,90,", "1,5,,90,"]) == RowProblem.too_short.at(2)
}

test "a bad cadence, or a value that a CSV would refuse, is refused with its line" {
  (row, problem) = each(
    ("6,-1,1,90,", RowProblem.bad_distance),
    ("6,9,NaN,90,", RowProblem.bad_height),
    ("6,9,1,301,", RowProblem.bad_heart_rate),
    ("6,9,1,90,255", RowProblem.bad_cadence),
    ("6,9,1,90,-1", RowProblem.bad_cadence),
    ("6,9,1,90,60.5", RowProblem.bad_cadence),
    ("6,4,1,90,", RowProblem.distance_fell),
    (",9,1,90,", RowProblem.bad_time),
    ("4,9,1,90,60", RowProblem.time_not_later),
    ("43206,9,1,90,", RowProblem.long_silence),
  )
  expect damage_in(["5,5,1,90,60", row]) == problem.at(4)
}

test "rollers' heights are ignored, as in a CSV" {
  expect damage_in(["0,0,1,90,", "1,5,NaN,90,"], "roller") is none
}

// Returns the whole review without any +, and whether it had one.
fn review(recording: Recording) -> (Text, Bool) {
  var season = seasons.summarize([recording], Thresholds {})
  had_plus = replace(edit season[0].lacks_pushes, false)
  (report.render(season, Section.all, 3, 30), had_plus)
}

fn sometimes_blank(value: Int, edit rng: random.Rng) -> Text {
  if rng.below(12) == 0 { "" } else { "{value}" }
}

test "an export has the review of a CSV with the same rows and counts, but for the +" (seed: Int) {
  surface = each("road", "track", "roller")
  var rng = random.new(seed), rows = List<Text>()
  var sheet = "# surface: {surface}\n# chair: carbon\ntime,distance,height,heart_rate,pushes\n"
  var second = 0, metres = 0, height = 500, sixtieths = 0, last_read = -99
  for _ in 0..80 {
    seconds = if rng.below(20) == 0 { 10 + rng.below(30) } else { 1 + rng.below(4) }
    second += seconds
    metres += seconds * rng.below(12)
    if rng.below(15) == 0 { height += rng.below(5) - 2 }
    cells =
      [metres, height, 70 * rng.below(3)].map(value => sometimes_blank(value, edit rng)).join(",")
    written = sometimes_blank(127 * rng.below(3), edit rng)
    var count = ""
    if written.to_int() is some(rate) {
      if second - last_read <= 10 { sixtieths += rate * (second - last_read) }
      last_read = second
      count = "{sixtieths / 60}"
    }

    rows.push("{second},{cells},{written}")
    sheet.add("{time.format(at_second(second))},{cells},{count}\n")
  }

  exported = review(read(rows.map(row => row[..]), surface) else panic("it has rows"))
  typed = review(recording_file.parse("a", sheet))
  expect exported.0 == typed.0
  expect exported.1 or not typed.1
}
