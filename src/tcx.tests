import server/scenarios { CommandResult, run_command, write_file }
import ./helpers { dash_at, export_of, season_diary }
import ./tool { with_tool }

fn damage_in(file: [u8]) -> Damage? {
  _ = activities(file) catch damage { return damage }
  none
}

const sample = """
  <?xml version="1.0" encoding="UTF-8"?>
  <t:TrainingCenterDatabase xmlns:t="urn:example:tcx" xmlns="urn:example:other">
  <Courses><Activity/><Track><Trackpoint><Time>course</Time></Trackpoint></Track></Courses>
  <t:Activities><t:Activity Sport="Other"><Notes>Zürich &amp; back</Notes>
  <Lap><DistanceMeters>9999</DistanceMeters><Cadence>200</Cadence><Track>
  <t:Trackpoint>
    <t:Time>07:00</t:Time><Position><AltitudeMeters>9</AltitudeMeters></Position>
    <HeartRateBpm><t:Value>150</t:Value><Zone>3</Zone></HeartRateBpm><Cadence>9&#48;</Cadence>
    <DistanceMeters><![CDATA[1]]><!-- m -->2</DistanceMeters><AltitudeMeters>5</AltitudeMeters>
    <Extensions><undeclared:TPX/><Cadence>7</Cadence></Extensions><Value>1</Value>
  </t:Trackpoint></Track><Track><Trackpoint><HeartRateBpm/><Time>b</Time></Trackpoint></Track></Lap>
  <Lap><Track><Trackpoint/></Track><Extensions><Trackpoint/><Activity/></Extensions></Lap>
  </t:Activity><Trackpoint><Time>outside</Time></Trackpoint>
  <MultiSportSession><FirstSport><Activity/></FirstSport></MultiSportSession>
  </t:Activities></t:TrainingCenterDatabase>
  """

test "finds each activity's trackpoints, and ignores all else" {
  first = Trackpoint {
    line: 6,
    time: "07:00",
    distance: "12",
    height: "5",
    heart_rate: "150",
    cadence: "90",
  }

  expect activities(sample) == [
    Activity {
      line: 4,
      trackpoints: [first, Trackpoint { line: 11, time: "b" }, Trackpoint { line: 12 }],
    },
    Activity { line: 14, trackpoints: [] },
  ]
}

test "reads the encoding that the file declares" {
  latin = sample.char_list().map(letter => u8(Int(letter)))
  wide = ("\u{feff}" + sample.replace("UTF-8", "UTF-16")).to_utf16()
    .flat_map(unit => copy unit.le_bytes()[..])
  expect activities("\u{feff}" + sample) == activities(sample)
  expect activities(wide) == activities(sample)
  expect activities(latin.replace("UTF-8", "ISO-8859-1")) == activities(sample)
  expect damage_in(latin) == TcxProblem.bad_encoding.at(1)
}

test "a file that's cut short anywhere is refused" {
  for size in 0..sample.size { expect damage_in(sample.bytes[..size]) is not none }
}

test "XML that isn't well-formed is refused with its line, even where it's ignored" {
  expect damage_in(sample.replace("course</Time>", "course</time>"))?.line == 3
  expect damage_in(sample.replace("&amp;", "&"))?.line == 4
  expect damage_in(sample + "\n<More/>")?.line == 16
}

test "a file with no activity is refused" {
  expect damage_in(sample.replace("Activity", "Workout")) == TcxProblem.no_activity.at(1)
}

test "an export that was cut short is named, and gives no review" with scenarios {
  with_tool(() => {
    write_file("diary.csv", season_diary)
    write_file("cut.tcx", export_of([dash_at("2026-04-06T07:00:00Z")]).cut_text("</Activities>").0)
    expect run_command("log cut.tcx --diary diary.csv") == CommandResult {
      exit_code: 1,
      stderr: "season: cut.tcx: line 7: this isn't well-formed XML: the document ends too soon\n",
    }
  })
}
