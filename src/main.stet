// season [OPTIONS] PATH...
//
// Reads the recordings, and prints their review. Only this module uses ports.
import cli
import file_details
import io
import system
import tzdata
import zone { Zone }
import ./damage { Damage }
import ./diary { Entry, MissingNotes }
import ./diary_file
import ./exports
import ./recording { Recording }
import ./recording_file
import ./report { Section }
import ./seasons
import ./strikes
import ./summary { Summary }
import ./tcx
import ./thresholds { Thresholds }

// Reviews a wheelchair racer's training season.
data Options {
  paths: Paths,  // a recording, or a folder with .csv or .tcx files anywhere below it
  diary: cli.File?,  // a CSV of from,to,surface,chair, for the notes that recordings lack
  zone: Text = "Europe/Zurich",  // the time zone of the exports
  show: List<Section>,  // print just this section, and repeat it for more
  strike: List<Text>,  // take no efforts from the recording of this name, and repeat it for more
  max_gap: Gap = 10s,  // a longer time between two samples is a gap
  descent: Metres = 1,  // an effort may descend this far for each kilometre
  height_noise: Metres = 1,  // and this much further, for the altimeter's error
  top: Places = 3,  // rank this many efforts at each distance
  spike: Percent = 30,  // a greater rise in weekly pushes is sudden
}

type Paths = List<cli.File> where it.size > 0, "name at least one recording or folder"
type Gap = Duration where it > 0s, "must be more than 0s"
type Metres = Decimal(2) where 0 <= it <= 1000
type Percent = Int where 0 <= it <= 1000
type Places = Int where it >= 1

Options is cli.Cli {
  paths as "PATH",
  zone as "--zone NAME",
  show as "--show",
  strike as "--strike NAME",
  descent as "--descent METRES",
  height_noise as "--height-noise METRES"

  spike as "--spike PERCENT"
}

fn Options.thresholds(self) -> Thresholds {
  Thresholds {
    max_gap: @max_gap,
    descent_per_km: millimetres(@descent),
    height_noise: millimetres(@height_noise),
  }
}

fn millimetres(length: Metres) -> Size { length.units * 10 }

// What it takes to read a recording, besides its file.
data Context { diary_file: cli.File?, diary: List<Entry> = [], zone: Zone, max_gap: Duration }

fn Context.recording_of(self, file: Str, name: Str, activity: tcx.Activity) -> Recording? {
  exports.to_recording(file, name, activity, @diary, @zone, @max_gap)
}

// The name is all there is to go by for a link that leads outside its folder. If another path can't
// be looked at, the attempt to read it says so.
fn Context.is_diary(self, name: Str, path: Path) -> Bool {
  file = @diary_file else return false
  name == file.text() or (io.is_same_file(path, file.path()) catch _ { false })
}

// The recordings that were read, a problem for each file that couldn't be, and a warning for each
// link or activity that was skipped.
data Loaded {
  recordings: List<Recording> = [],
  problems: List<Text> = [],
  warnings: List<Text> = [],
}

fn Loaded.add_path(edit self, named: cli.File, context: Context) {
  if io.stat(named.path())?.kind != :folder {
    if not context.is_diary(named.text(), named.path()) {
      @add_file(named.text(), named.path(), context)
    }

    return
  }

  var has_recordings = false
  for entry in io.walk(named.path(), below => not is_hidden(below)) {
    if entry.stat.kind == :folder or is_hidden(entry.name) { continue }
    name = "{named.text().trim_suffix("/")}/{entry.name}"
    if link_warning(entry) is some(warning) {
      @warnings.push("{name}: {warning}")
    } else if is_recording(entry.name) and not context.is_diary(name, entry.path) {
      @add_file(name, entry.path, context)
      has_recordings = true
    }
  }

  if not has_recordings {
    @problems.push("{named.text()}: this folder has no .csv files or .tcx exports to review")
  }
}

// If a link that's named like a recording can't be followed, the attempt to read it says so.
fn link_warning(entry: io.WalkEntry) -> Str? {
  if entry.stat.kind != :link { return none }
  match leads_to_folder(entry) {
    some(true) => "this link to a folder was skipped"
    none if not is_recording(entry.name) => "this link was skipped, and may lead to a folder"
    else => none
  }
}

// None if we can't tell. The limits forbid a look outside the named folder, so we don't try one.
fn leads_to_folder(link: io.WalkEntry) -> Bool? {
  target = file_details.link_target(link.path).utf8_lossy() catch _ { return none }
  if target.starts_with("/") or target.count("..") > link.name.count("/") { return none }
  found = io.stat(link.path) catch _ { return none }
  found?.kind == :folder
}

fn is_hidden(path: Str) -> Bool { path.starts_with(".") or path.contains("/.") }
fn is_recording(path: Str) -> Bool { path.lower_ascii().ends_with(".csv") or is_export(path) }
fn is_export(path: Str) -> Bool { path.lower_ascii().ends_with(".tcx") }

fn Loaded.add_file(edit self, name: Str, path: Path, context: Context) {
  @read_file(name, path, context) catch e {
    @problems.push(match e {
      Damage(damage) => damage.in_file(name)
      MissingNotes(missing) => "{name}: {missing.message()}"
      io.Error(failure) => "{failure.unquoted()}"
    })
  }
}

fn Loaded.read_file(edit self, name: Str, path: Path, context: Context) {
  if is_export(name) {
    @add_activities(name, tcx.activities(io.read(path)), context)
  } else {
    @recordings.push(recording_file.parse(name, io.read_text(path), context.diary))
  }
}

fn Loaded.add_activities(edit self, file: Str, activities: [tcx.Activity], context: Context) {
  for at, activity in activities {
    name: Text = if activities.size == 1 { file } else { "{file}#{at + 1}" }
    found = context.recording_of(file, name, activity) catch MissingNotes(missing) {
      @problems.push("{name}: {missing.message()}")
      continue
    }

    match take found {
      some(recording) => @recordings.push(recording)
      none => @warnings.push("{name}: this activity has under two rows, and was skipped")
    }
  }
}

fn load(options: Options, local: Zone) -> Loaded {
  var loaded = Loaded {}
  var context = Context { diary_file: options.diary, zone: local, max_gap: options.max_gap }
  if options.diary is some(file) {
    context.diary = diary_file.parse(io.read_text(file.path())) catch e {
      loaded.problems.push(match e {
        Damage(damage) => damage.in_file(file.text())
        io.Error(failure) => "{failure.unquoted()}"
      })

      // Going on would bury this under a line for each recording with no notes.
      return loaded
    }
  }

  for named in options.paths {
    loaded.add_path(named, context) catch e { loaded.problems.push("{e.unquoted()}") }
  }

  loaded
}

fn warn(message: Str) { io.print_error("season: {system.unquoted_line(message)}") }

fn warn_of_stuck_altimeters(recordings: [Recording]) {
  for recording in recordings {
    if recording.is_stuck {
      warn("{recording.file}: the altimeter seems stuck, so this recording gives no efforts")
    }
  }
}

fn warn_of_disputes(season: [Summary]) {
  for session in season {
    for file in session.disputed_files {
      warn("{file} overlaps {session.files[0]} but has other notes, which were ignored")
    }
  }
}

fn main() -> u8 {
  options = cli.read<Options>("season") catch e { return cli.report(e) }
  local = tzdata.load(options.zone) else return cli.report(
    cli.invalid("season", "--zone {options.zone} isn't a known time zone, such as Europe/Zurich")
  )

  Loaded { recordings, problems, warnings } = take load(options, local)
  for warning in warnings { warn(warning) }

  // A review with a session missing would show a false dip in one week and a false rise in the
  // next.
  for problem in problems { warn(problem) }
  if not problems.is_empty() { return 1 }

  unmatched = strikes.unmatched(options.strike, recordings)
  for name in unmatched {
    warn("--strike {name} matches no recording's name in the Files column")
  }

  if not unmatched.is_empty() { return 2 }

  warn_of_stuck_altimeters(recordings)
  struck = strikes.struck(options.strike, recordings)
  season = seasons.summarize(recordings, options.thresholds(), struck)
  warn_of_disputes(season)
  sections = Section.all.filter(section => options.show.is_empty() or options.show.has(section))
  review = report.render(season, sections, options.top, options.spike, struck.size)
  io.with_stdout(add => add(review)) catch e {
    return io.report(3, "season: the output is incomplete: {e}")
  }

  0
}
