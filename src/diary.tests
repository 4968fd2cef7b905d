import server/scenarios { CommandResult, run_command, write_file }
import ./diary_file
import ./helpers { csv_of, dash_at, day, diary_header, export_of, season_diary, without_notes }
import ./tool { hill, with_tool }

const sample = """
  from,to,surface,chair
  2026-04-09,,roller,old
  2026-04-01,2026-10-31,road,carbon
  2026-04-07,,track,carbon
  2026-04-07 16:00,,"road, wet",alu
  2026-05-01 16:00,2026-05-02,roller,alu
  """

fn notes_at(written: Str, own: Notes = Notes {}) -> Text {
  start = zone.parse_iso8601(written)?.local_time() else panic("that's a time")
  entries = diary_file.parse(sample)
  found = complete(own, entries, start) catch missing { return missing.message() }
  "{found.surface_note()}/{found.chair}"
}

test "a recording takes the last line that holds its start" {
  expect notes_at("2026-04-01T00:00") == "road/carbon"
  expect notes_at("2026-04-07T15:59:59.999") == "track/carbon"
  expect notes_at("2026-04-07T16:00") == "road, wet/alu"
  expect notes_at("2026-04-08T00:00") == "road/carbon"
  expect notes_at("2026-04-09T12:00") == "road/carbon"
  expect notes_at("2026-05-02T09:00") == "roller/alu"
  expect notes_at("2026-10-31T23:59:59.999") == "road/carbon"
}

const track = Surface { venue: :track, detail: "" }

test "a recording's own notes win, and each is taken whole" {
  expect notes_at("2026-04-07T17:00", Notes { surface: track }) == "track/alu"
  expect notes_at("2026-04-07T17:00", Notes { chair: "old" }) == "road, wet/old"
  expect notes_at("2030-01-01T00:00", Notes { surface: track, chair: "old" }) == "track/old"
}

test "says which notes are missing, and for when" {
  (own, lacking) = each(
    (Notes {}, "surface or chair"),
    (Notes { surface: track }, "chair"),
    (Notes { chair: "old" }, "surface"),
  )
  start = each("2026-03-31 23:59", "2026-11-01 00:00")
  expect notes_at(start, own) == "no note or diary line gives a {lacking} for {start}"
}

test "a CSV takes the notes that it lacks from the diary, by its own offset" with scenarios {
  with_tool(() => {
    write_file("diary", diary_header + "2026-04-06 09:00,,roller,alu\n2026-04-06 09:01,,road,old")
    file = csv_of("track", hill).replace("Z,", "-11:00,")
    write_file("a", without_notes(file).replace(",-5,", ",rain,"))
    write_file("b", file.replace("# chair: carbon", ""))
    expect run_command("a --diary diary").stdout.contains("2026-04-06  roller   alu ")
    expect run_command("b --diary diary").stdout.contains("2026-04-06  track    alu ")
  })
}

test "names each recording that has no notes, with its local time" with scenarios {
  with_tool(() => {
    write_file("diary.csv", season_diary)
    starts = ["2026-10-31T23:00:00Z", "2026-10-31T22:59:59Z", "2026-12-01T08:30:00-05:00"]
    write_file("log/late.Tcx", export_of(starts.map(start => dash_at(start))))
    write_file("log/old.csv", without_notes(csv_of("road", hill, -40 * day)))
    expected = """
      season: log/late.Tcx#1: no note or diary line gives a surface or chair for 2026-11-01 00:00
      season: log/late.Tcx#3: no note or diary line gives a surface or chair for 2026-12-01 14:30
      season: log/old.csv: no note or diary line gives a surface or chair for 2026-02-25 09:00

      """
    expect run_command("log --diary diary.csv") == CommandResult { exit_code: 1, stderr: expected }
  })
}
