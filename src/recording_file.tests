import ./conditions { Conditions }
import ./recording { Point, Sample, metre }
import ./trust { knows_ground }

const header = "time,distance,height,heart_rate,pushes"

// A file whose rows, which begin on line 4, are a second apart and have these other cells.
fn csv_with_rows(rows: [Str], surface: Str = "road") -> Text {
  var text = "# surface: {surface}\n# chair: carbon\n{header}\n"
  for second, row in rows {
    text.add("2026-04-06T09:{(second / 60).zero_pad(2)}:{(second % 60).zero_pad(2)}Z,{row}\n")
  }

  text
}

fn damage_in(text: Str) -> Damage? {
  _ = parse("a.csv", text) catch Damage(damage) { return damage }
  none
}

test "reads notes and samples" {
  found = parse("a.csv", csv_with_rows(["0,504.2,0,0", "6.2504,-3,141,2"], "Road, WET"))
  expect found.conditions == Conditions { venue: :road, surface: "wet", chair: "carbon" }
  expect found.has_heights() and found.has_pushes
  start = time.parse("2026-04-06T09:00:00Z") else panic("that's a time")
  expect found.samples == [
    Sample { time: start, distance: 0, pushes: 0 },
    Sample { time: start + 1s, distance: 6250, pushes: 2, heart_rate: 141 },
  ]
  expect found.profile
    == [Point { time: start, height: 504_200 }, Point { time: start + 1s, height: -3000 }]
}

test "reads a spreadsheet's file, and dates it by its own clock" {
  found = parse(
    "a.csv",
    "\u{feff}# Chair: Grün;;\r\n# windy\r\n\r\n# surface: track;;\r\nDistance;Time;Heart rate;Lap\r\n"
      + "0;2026-04-06T00:30:00+02:00;99;1\r\n5;2026-04-06T00:30:01+02:00;;1\r\n",
  )
  expect found.conditions == Conditions { venue: :track, surface: "", chair: "grün" }
  expect "{found.date}" == "2026-04-06"
  expect found.samples[0].heart_rate == 99
  expect not found.has_pushes
}

test "a recording that passes midnight has the date that it began" {
  text = csv_with_rows(["0,1,90,0", "5,1,90,1"])
    .replace("06T09:00:00", "06T23:59:59")
    .replace("06T09:00:01", "07T00:00:01")
  expect "{parse("a", text).date}" == "2026-04-06"
}

test "only a road needs heights, and rollers ignore them" {
  expect not knows_ground(parse("a", csv_with_rows(["0,,,0", "5,,,1"], "road")), [])
  expect knows_ground(parse("a", csv_with_rows(["0,,,0", "5,,,1"], "track")), [])
  expect parse("a", csv_with_rows(["0,9,,0", "5,2,,1"], "track")).profile[1].height == 2000
  expect parse("a", csv_with_rows(["0,9,,0", "5,2,,1"], "roller")).profile.is_empty()
}

test "a push counter that never moves is no counter" {
  expect not parse("a", csv_with_rows(["0,1,,7", "5,1,,7"])).has_pushes
}

test "rows with blanks are left out, and no push is lost" {
  samples =
    parse("a", csv_with_rows([",,,0", "5,9,,2", "10,,,3", "15,9,,", "20,8,,6", ",8,,9"])).samples
  expect samples.map(s => (s.distance / metre, Int(s.pushes), s.is_partial))
    == [(5, 0, true), (5, 2, false), (20, 6, false), (20, 9, true)]
}

test "a bad row is refused with its line" {
  (row, problem) = each(
    ("x,1,90,5", RowProblem.bad_distance),
    ("-1,1,90,5", RowProblem.bad_distance),
    ("1e300,1,90,5", RowProblem.bad_distance),
    ("9,NaN,90,5", RowProblem.bad_height),
    ("9,10001,90,5", RowProblem.bad_height),
    ("9,1,301,5", RowProblem.bad_heart_rate),
    ("9,1,x,5", RowProblem.bad_heart_rate),
    ("9,1,90,-1", RowProblem.bad_pushes),
    ("9,1,90,5.5", RowProblem.bad_pushes),
    ("4,1,90,5", RowProblem.distance_fell),
    ("9,1,90,4", RowProblem.pushes_fell),
  )
  expect damage_in(csv_with_rows(["5,1,90,5", row])) == problem.at(5)
}

test "bad notes, times and tables are refused" {
  good = csv_with_rows(["0,1,90,0", "5,1,90,1"])
  expect damage_in("") == CsvProblem.missing_column.at(1)
  expect damage_in(good.replace("road", "gravel")) == CsvProblem.bad_surface.at(1)
  expect damage_in("# chair: old\n" + good) == CsvProblem.repeated_note.at(3)
  expect damage_in(good.replace("distance", "km")) == CsvProblem.missing_column.at(3)
  expect damage_in(good.replace(":01Z", ":01")) == RowProblem.bad_time.at(5)
  expect damage_in(good.replace(":01Z", ":00Z")) == RowProblem.time_not_later.at(5)
  expect damage_in(good.replace("09:00:01", "21:00:01")) == RowProblem.long_silence.at(5)
  expect damage_in(good.replace("09:00:01", "21:00:00")) is none
  expect damage_in(csv_with_rows([])) == RowProblem.too_short.at(3)
  expect damage_in(csv_with_rows(["0,1,90,0"])) == RowProblem.too_short.at(3)
  expect damage_in(csv_with_rows(["0,1,90,0", "5,1"]))?.line == 5
}

test "with no diary, a file is refused if a note is missing or blank" {
  (word, other, lacking) = each(
    ("surface", "ground", "surface"),
    ("road", "", "surface"),
    ("chair", "seat", "chair"),
    ("carbon", "", "chair"),
  )
  var message = ""
  _ = parse(
    "a",
    csv_with_rows(["0,1,90,0", "5,1,90,1"]).replace(word, other),
  ) catch MissingNotes(e) {
    message = e.message()
  }

  expect message == "no note or diary line gives a {lacking} for 2026-04-06 09:00"
}

test "only a road can be stuck, and only from 2 km on" {
  (surface, metres) = (each("road, wet", "track", "roller"), each("2099.999", "2100"))
  found = parse("a", csv_with_rows(["0,8,,0", "100,9,,1", "{metres},9,,2", "2200,8,,3"], surface))
  expect found.is_stuck == (surface == "road, wet" and metres == "2100")
  expect knows_ground(found, []) == not found.is_stuck
}

table Reading | cell: Str {
  low         | "0"
  high        | "0.001"
  blank       | ""
}

type Kilometres = Int where 0 <= it <= 1
data Line { further: Kilometres, has_distance: Bool, height: Reading }

test "a road is stuck just when some two rows show it" (drawn: List<Line>) {
  lines = [Line { further: 0, has_distance: true, height: :blank }; 2].map(line => line) + drawn
  var rows = List<Text>(), metres = List<Int?>(), total = 0
  for line in lines {
    total += 1000 * line.further
    metres.push(if line.has_distance { total } else { none })
    rows.push("{if line.has_distance { "{total}" } else { "" }},{line.height.cell},,")
  }

  var is_stuck = false
  for last, line in lines {
    for first in 0..last {
      if line.height == :blank or lines[first].height != line.height { continue }
      if lines[first..last].any(row => row.height != :blank and row.height != line.height) {
        continue
      }

      known = metres[first..last + 1].filter_map(cell => cell)
      if known.any(later => later - known[0] >= 2000) { is_stuck = true }
    }
  }

  expect parse("a", csv_with_rows(rows.map(row => row[..]))).is_stuck == is_stuck
}
