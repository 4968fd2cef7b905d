// The terms that a summary's claims use. None of this runs.
part of summary

// True if what the summary says is true of its own session.
pub spec fn is_faithful(summary: Summary, thresholds: Thresholds) -> Bool {
  session = summary.session
  summary.date == session.date
    and summary.conditions == session.recordings[0].conditions
    and summary.files == session.recordings.map(each => each.file)
    and summary.totals.pushes == session.pushes.total
    and summary.totals.distance == session.distance.total
    and is_level_pushing_of(summary.level_pushing, session.steps)
    and are_efforts_of(summary.efforts, session, summary.lineup, thresholds)
    and every run in summary.downhill_runs { run.source < summary.lineup.standing.size }
}

// True if they differ in nothing that the review shows, but for their efforts and downhill runs.
pub spec fn have_same_load(a: Summary, b: Summary) -> Bool {
  (a.date, a.conditions, a.files, a.disputed_files)
      == (b.date, b.conditions, b.files, b.disputed_files)
    and (a.elapsed, a.totals, a.level_pushing, a.phase_times)
      == (b.elapsed, b.totals, b.level_pushing, b.phase_times)
    and (a.lacks_pushes, a.lacks_heights) == (b.lacks_pushes, b.lacks_heights)
}

// True if it has just the ground of the level pushing steps that have one, and no more than their
// time.
spec fn is_level_pushing_of(level: Totals, steps: [Step]) -> Bool {
  level.time.micros()
      <= steps.sum(step => if is_in_speed(step) { (step.end - step.start).micros() } else { 0 })
    and level.distance == steps.sum(step => if is_in_speed(step) { step.ground else 0 } else { 0 })
}

spec fn is_in_speed(step: Step) -> Bool {
  step.phase == :pushing and step.is_level == true and step.ground is not none
}
