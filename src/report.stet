// Lays out the review as plain text.
import ./show { grid, left, right }
import ./summary { Summary }

pub table Section | title: Str {
  sessions        | "SESSIONS"
}

pub fn render(season: [Summary], sections: [Section]) -> Text {
  sections.map(section => "{section.title}\n\n{body(section, season)}").join("\n")
}

fn body(section: Section, season: [Summary]) -> Text {
  match section {
    :sessions => session_list(season)
  }
}

fn session_list(season: [Summary]) -> Text {
  columns = [
    left("Date"),
    left("Surface"),
    left("Chair"),
    right("km"),
    right("Pushing"),
    right("Coasting"),
    right("Resting"),
    right("Unknown"),
    right("Pushes"),
    right("HR"),
    left("Files"),
  ]
  grid(columns, season.map(session_row)) + uncounted_note(season)
}

fn session_row(session: Summary) -> List<Text> {
  [
    "{session.date}",
    session.conditions.surface_note(),
    session.conditions.chair,
    show.kilometres(session.totals.distance),
    show.clock(session.time_in(:pushing)),
    show.clock(session.time_in(:coasting)),
    show.clock(session.time_in(:resting)),
    show.clock(session.unknown_time()),
    show.pushes(session.totals.pushes, session.lacks_pushes),
    show.count(session.totals.heart_rate()),
    session.files.join(" + "),
  ]
}

fn uncounted_note(season: [Summary]) -> Text {
  if not season.any(session => session.lacks_pushes) { return "" }
  "\nA + after the pushes means that some of the time had no push counter.\n"
}
