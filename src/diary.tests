import ./diary_file

const sample = """
  from,to,surface,chair
  2026-04-09,,roller,old
  2026-04-01,2026-10-31,road,carbon
  2026-04-07,,track,carbon
  2026-04-07 16:00,,"road, wet",alu
  2026-05-01 16:00,2026-05-02,roller,alu
  """

fn notes_at(written: Str, own: Notes = Notes {}) -> Text {
  start = zone.parse_iso8601(written)?.local_time() else panic("that's a time")
  entries = diary_file.parse(sample)
  found = complete(own, entries, start) catch missing { return missing.message() }
  "{found.surface_note()}/{found.chair}"
}

test "a recording takes the last line that holds its start" {
  expect notes_at("2026-04-01T00:00") == "road/carbon"
  expect notes_at("2026-04-07T15:59:59.999") == "track/carbon"
  expect notes_at("2026-04-07T16:00") == "road, wet/alu"
  expect notes_at("2026-04-08T00:00") == "road/carbon"
  expect notes_at("2026-04-09T12:00") == "road/carbon"
  expect notes_at("2026-05-02T09:00") == "roller/alu"
  expect notes_at("2026-10-31T23:59:59.999") == "road/carbon"
}

const track = Surface { venue: :track, detail: "" }

test "a recording's own notes win, and each is taken whole" {
  expect notes_at("2026-04-07T17:00", Notes { surface: track }) == "track/alu"
  expect notes_at("2026-04-07T17:00", Notes { chair: "old" }) == "road, wet/old"
  expect notes_at("2030-01-01T00:00", Notes { surface: track, chair: "old" }) == "track/old"
}

test "says which notes are missing, and for when" {
  (own, lacking) = each(
    (Notes {}, "surface or chair"),
    (Notes { surface: track }, "chair"),
    (Notes { chair: "old" }, "surface"),
  )
  start = each("2026-03-31 23:59", "2026-11-01 00:00")
  expect notes_at(start, own) == "no note or diary line gives a {lacking} for {start}"
}
