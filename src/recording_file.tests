import ./conditions { Conditions }
import ./helpers { csv_with_rows }
import ./recording { Point, Sample }
import ./trust { knows_terrain }

fn damage_in(text: Str) -> Damage? {
  _ = parse("a.csv", text) catch Damage(damage) { return damage }
  none
}

test "reads notes and samples" {
  found = parse("a.csv", csv_with_rows(["0,504.2,0,0", "6.2504,-3,141,2"], "Road, WET"))
  expect found.conditions == Conditions { venue: :road, surface: "wet", chair: "carbon" }
  expect found.has_heights() and found.has_pushes
  start = time.parse("2026-04-06T09:00:00Z") else panic("that's a time")
  expect found.samples == [
    Sample { time: start, distance: 0, pushes: 0 },
    Sample { time: start + 1s, distance: 6250, pushes: 2, heart_rate: 141 },
  ]
  expect found.profile
    == [Point { time: start, height: 504_200 }, Point { time: start + 1s, height: -3000 }]
}

test "reads a spreadsheet's file, and dates it by its own clock" {
  found = parse(
    "a.csv",
    "\u{feff}# Chair: Grün;;\r\n# windy\r\n\r\n# surface: track;;\r\nDistance;Time;Heart rate;Lap\r\n"
      + "0;2026-04-06T00:30:00+02:00;99;1\r\n5;2026-04-06T00:30:01+02:00;;1\r\n",
  )
  expect found.conditions == Conditions { venue: :track, surface: "", chair: "grün" }
  expect "{found.date}" == "2026-04-06"
  expect found.samples[0].heart_rate == 99
  expect not found.has_pushes
}

test "a recording that passes midnight has the date that it began" {
  text = csv_with_rows(["0,1,90,0", "5,1,90,1"])
    .replace("06T09:00:00", "06T23:59:59")
    .replace("06T09:00:01", "07T00:00:01")
  expect "{parse("a", text).date}" == "2026-04-06"
}

test "only a road needs heights, and rollers ignore them" {
  expect not knows_terrain(parse("a", csv_with_rows(["0,,,0", "5,,,1"], "road")), [])
  expect knows_terrain(parse("a", csv_with_rows(["0,,,0", "5,,,1"], "track")), [])
  expect parse("a", csv_with_rows(["0,9,,0", "5,2,,1"], "track")).profile[1].height == 2000
  expect parse("a", csv_with_rows(["0,9,,0", "5,2,,1"], "roller")).profile.is_empty()
}

test "a bad row is refused with its line" {
  (row, problem) = each(
    ("x,1,90,5", RowProblem.bad_distance),
    ("-1,1,90,5", RowProblem.bad_distance),
    ("1e300,1,90,5", RowProblem.bad_distance),
    ("9,NaN,90,5", RowProblem.bad_height),
    ("9,10001,90,5", RowProblem.bad_height),
    ("9,1,301,5", RowProblem.bad_heart_rate),
    ("9,1,x,5", RowProblem.bad_heart_rate),
    ("9,1,90,-1", RowProblem.bad_pushes),
    ("9,1,90,5.5", RowProblem.bad_pushes),
    ("4,1,90,5", RowProblem.distance_fell),
    ("9,1,90,4", RowProblem.pushes_fell),
  )
  expect damage_in(csv_with_rows(["5,1,90,5", row])) == problem.at(5)
}

test "bad notes, times and tables are refused" {
  good = csv_with_rows(["0,1,90,0", "5,1,90,1"])
  expect damage_in("") == CsvProblem.missing_column.at(1)
  expect damage_in(good.replace("road", "gravel")) == CsvProblem.bad_surface.at(1)
  expect damage_in("# chair: old\n" + good) == CsvProblem.repeated_note.at(3)
  expect damage_in(good.replace("distance", "km")) == CsvProblem.missing_column.at(3)
  expect damage_in(good.replace(":01Z", ":01")) == RowProblem.bad_time.at(5)
  expect damage_in(good.replace(":01Z", ":00Z")) == RowProblem.time_not_later.at(5)
  expect damage_in(good.replace("09:00:01", "21:00:01")) == RowProblem.long_silence.at(5)
  expect damage_in(good.replace("09:00:01", "21:00:00")) is none
  expect damage_in(csv_with_rows([])) == RowProblem.too_short.at(3)
  expect damage_in(csv_with_rows(["0,1,90,0"])) == RowProblem.too_short.at(3)
  expect damage_in(csv_with_rows(["0,1,90,0", "5,1"]))?.line == 5
}

test "with no diary, a file is refused if a note is missing or blank" {
  (word, other, lacking) = each(
    ("surface", "ground", "surface"),
    ("road", "", "surface"),
    ("chair", "seat", "chair"),
    ("carbon", "", "chair"),
  )
  var message = ""
  _ = parse(
    "a",
    csv_with_rows(["0,1,90,0", "5,1,90,1"]).replace(word, other),
  ) catch MissingNotes(e) {
    message = e.message()
  }

  expect message == "no note or diary line gives a {lacking} for 2026-04-06 09:00"
}
