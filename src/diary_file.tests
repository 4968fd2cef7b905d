import server/scenarios { CommandResult, run_command, write_file }
import ./helpers { Leg, cruise, csv_of, diary_header, rippled }
import ./tool { with_tool }

fn damage_in(text: Str) -> Damage? {
  _ = parse(text) catch damage { return damage }
  none
}

test "reads a diary with commas, or a spreadsheet's with semicolons" {
  [entry] = parse(
    each(
      "from,to,surface,chair\n2026-04-07 16:00,,\"road, wet\",grün\n",
      "\u{feff}From;To;Surface;Chair;Mood\r\n\r\n2026-04-07T16:00:00;2026-04-07; Road, WET ;GRÜN;\r\n",
    )
  ) else panic("it has one line")
  expect "{entry.from.date} {entry.from.time.hour} {entry.to}" == "2026-04-07 16 2026-04-07"
  expect entry.surface == Surface { venue: :road, detail: "wet" } and entry.chair == "grün"
}

test "a bad line is refused with its number" {
  (line, problem) = each(
    (",2026-04-07,road,alu", DiaryProblem.bad_from),
    ("2026-02-30,,road,alu", DiaryProblem.bad_from),
    ("2026-04-07 24:00,,road,alu", DiaryProblem.bad_from),
    ("2026-04-07T16:00Z,,road,alu", DiaryProblem.bad_from),
    ("2026-04-07,2026-04-07 18:00,road,alu", DiaryProblem.bad_to),
    ("2026-04-07,2026-04-06,road,alu", DiaryProblem.ends_too_soon),
    ("2026-04-07,,,alu", DiaryProblem.bad_surface),
    ("2026-04-07,,gravel,alu", DiaryProblem.bad_surface),
    ("2026-04-07,,road, ", DiaryProblem.blank_chair),
  )
  expect damage_in("from,to,surface,chair\n2026-04-01,,road,alu\n\n{line}\n") == problem.at(4)
}

test "a diary needs its columns, but no lines" {
  expect damage_in(each("", "from,surface,chair\n")) == DiaryProblem.missing_column.at(1)
  expect damage_in("from,to,surface,chair\n2026-04-07,,road, wet,alu\n")?.line == 2
  expect parse("from,to,surface,chair\n").is_empty()
}

test "a diary that's bad or missing is named, even if no recording needs it" with scenarios {
  with_tool(() => {
    write_file("diary", diary_header + "2026-04-07,2026-04-06,road,alu")
    expect run_command("log --diary diary") == CommandResult {
      exit_code: 1,
      stderr: "season: diary: line 2: this line ends before it begins\n",
    }

    expect run_command("log --diary lost")
      == CommandResult { exit_code: 1, stderr: "season: lost: no such file or folder\n" }
  })
}

test "a diary's bad line is named, though a good one comes before it" with scenarios {
  with_tool(() => {
    write_file("ride.csv", csv_of("road", rippled([Leg { ..cruise, steps: 2 }])))
    lines = "2026-04-01,2026-10-31,road,carbon\n2026-04-09,2026-04-08,track,carbon\n"
    write_file("diary.csv", diary_header + lines)
    expect run_command("ride.csv --diary diary.csv") == CommandResult {
      exit_code: 1,
      stderr: "season: diary.csv: line 3: this line ends before it begins\n",
    }
  })
}
