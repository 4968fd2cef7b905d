// What the review keeps of each session.
import time
import ./conditions { Conditions }
import ./efforts { Effort, are_efforts_of }
import ./grouping { are_apart, group, is_joined }
import ./lapses
import ./lineup { Lineup, is_lineup_of }
import ./recording { Recording }
import ./restarts { is_just_before, just_before }
import ./sessions { Session }
import ./thresholds { Thresholds }
import ./timeline { Phase, Step, Totals }
import ./trust

// Two devices are never started at once, so this much movement without a counter isn't remarked on.
const uncounted_grace = 1m

pub data Summary {
  session: ProofOnly<Session>,  // Only claims can read this, so its samples take no memory.
  lineup: ProofOnly<Lineup>,
  date: time.Date,
  conditions: Conditions,
  files: List<Text>,
  disputed_files: List<Text>,  // Those whose notes differ from the first's.
  elapsed: Duration,
  totals: Totals,
  level_pushing: Totals,
  phase_times: List<Duration>,  // In the order of Phase.all.
  lacks_pushes: Bool,           // Some of it had no push counter.
  lacks_heights: Bool,
  efforts: List<Effort>,
  downhill_runs: List<Effort>,
}

pub fn Summary.time_in(self, phase: Phase) -> Duration { @phase_times[Int(phase)] }

// The time in pauses, in gaps, and moving with no push counter.
pub fn Summary.unknown_time(self) -> Duration {
  @elapsed - @time_in(:pushing) - @time_in(:coasting) - @time_in(:resting)
}

// True if what the summary says is true of its own session.
spec fn is_faithful(summary: Summary, thresholds: Thresholds) -> Bool {
  session = summary.session
  summary.date == session.date
    and summary.conditions == session.recordings[0].conditions
    and summary.files == session.recordings.map(each => each.file)
    and summary.totals.pushes == session.pushes.total
    and summary.totals.distance == session.distance.total
    and is_level_pushing_of(summary.level_pushing, session.steps)
    and are_efforts_of(summary.efforts, session, summary.lineup, thresholds)
    and every run in summary.downhill_runs { run.source < summary.lineup.standing.size }
}

// True if the efforts were found from the session's own recordings, which keep their order of trust
// unless one is struck.
spec fn is_lined_up(summary: Summary, struck: [Text]) -> Bool {
  recordings = summary.session.recordings
  is_lineup_of(summary.lineup, recordings, struck)
    and (summary.lineup.standing == recordings or any each in recordings { struck.has(each.file) })
}

// True if the other hills that count against its efforts are those of just the recordings that
// ended two minutes or less before it.
spec fn looks_back(summary: Summary, season: [Recording]) -> Bool {
  own = summary.session.recordings
  earlier = summary.lineup.earlier + summary.lineup.struck_earlier
  (every each in earlier { is_just_before(each, own) })
    and every each in season { not is_just_before(each, own) or earlier.has(each) }
}

spec fn is_unstruck(effort: Effort, summary: Summary, struck: [Text]) -> Bool {
  summary.lineup.standing.get(effort.source) is some(timer) and not struck.has(timer.file)
}

// True if it has just the ground of the level pushing steps that have one, and no more than their
// time.
spec fn is_level_pushing_of(level: Totals, steps: [Step]) -> Bool {
  level.time.micros()
      <= steps.sum(step => if is_in_speed(step) { (step.end - step.start).micros() } else { 0 })
    and level.distance == steps.sum(step => if is_in_speed(step) { step.ground else 0 } else { 0 })
}

spec fn is_in_speed(step: Step) -> Bool {
  step.phase == :pushing and step.is_level == true and step.ground is not none
}

spec fn recordings_of(summary: Summary) -> List<Recording> { summary.session.recordings }

// Returns a summary for each session, earliest first. The recordings that `struck` names count in
// everything but the efforts.
pub fn summarize(
  take recordings: List<Recording>,
  thresholds: Thresholds,
  struck: [Text] = [],
) -> List<Summary> {
  claim every summary in result { is_faithful(summary, thresholds) }
  claim every summary in result { is_lined_up(summary, struck) }
  claim every summary in result { looks_back(summary, old recordings) }

  // A struck recording times nothing.
  claim every summary in result {
    (every effort in summary.efforts { is_unstruck(effort, summary, struck) })
      and every run in summary.downhill_runs { is_unstruck(run, summary, struck) }
  }

  // Nothing else depends on what's struck.
  claim result.size == group(old recordings).size
  claim every at in 0..result.size {
    have_same_load(
      result[at],
      load_of(session_of(group(old recordings), at, thresholds), thresholds),
    )
  }

  // Each recording is in exactly one summary, along with just those that it's joined to in time.
  claim is_permutation(result.flat_map(recordings_of), old recordings)
  claim are_apart(result.map(recordings_of))
  claim every summary in result { is_joined(recordings_of(summary)) }

  groups = group(recordings)
  var summaries = List<Summary>()
  for at, members in groups {
    invariant summaries.size == at
    invariant is_permutation(summaries.flat_map(recordings_of), groups[..at].flat_map(each => each))

    invariant every done, summary in summaries {
      have_same_load(summary, load_of(session_of(groups, done, thresholds), thresholds))
    }

    invariant every summary in summaries { looks_back(summary, old recordings) }

    // A session reorders its group, but keeps the times that make it joined and apart.
    invariant every done, summary in summaries {
      have_same_times(recordings_of(summary), groups[done])
    }

    earlier = just_before(groups, at)
    lineup = Lineup(members, struck, thresholds, earlier)
    summary = Summary(session_of(groups, at, thresholds), lineup, thresholds)
    proof stays_lined_up(summary, members, struck)
    proof times_are_kept(recordings_of(summary), members)
    proof still_looks_back(summary, members, earlier, groups, old recordings)
    summaries.push(summary)
  }

  prove every at, summary in summaries { is_joined(recordings_of(summary)) } by {
    stays_joined(recordings_of(summary), groups[at])
  }

  proof stay_apart(summaries.map(recordings_of), groups)
  summaries
}

fn session_of(groups: [List<Recording>], at: Size, thresholds: Thresholds) -> Session {
  require at < groups.size

  Session(groups[at], thresholds, just_before(groups, at))
}

// True if they differ in nothing that the review shows, but for their efforts and downhill runs.
spec fn have_same_load(a: Summary, b: Summary) -> Bool {
  (a.date, a.conditions, a.files, a.disputed_files)
      == (b.date, b.conditions, b.files, b.disputed_files)
    and (a.elapsed, a.totals, a.level_pushing, a.phase_times)
      == (b.elapsed, b.totals, b.level_pushing, b.phase_times)
    and (a.lacks_pushes, a.lacks_heights) == (b.lacks_pushes, b.lacks_heights)
}

pub proof fn striking_keeps_the_load(
  recordings: List<Recording>,
  thresholds: Thresholds,
  struck: [Text],
) {
  claim if summarize(recordings, thresholds) returns plain {
    if summarize(recordings, thresholds, struck) returns season {
      season.size == plain.size
        and every at, summary in season { have_same_load(summary, plain[at]) }
    }
  }
}

proof fn stays_lined_up(summary: Summary, members: [Recording], struck: [Text]) {
  require is_lineup_of(summary.lineup, members, struck)
  require is_permutation(recordings_of(summary), members)
  require summary.lineup.standing == summary.session.recordings
    or any each in members { struck.has(each.file) }
  claim is_lined_up(summary, struck)
}

proof fn still_looks_back(
  summary: Summary,
  members: [Recording],
  earlier: [Recording],
  groups: [List<Recording>],
  season: [Recording],
) {
  require is_permutation(recordings_of(summary), members)
  require is_permutation(summary.lineup.earlier + summary.lineup.struck_earlier, earlier)
  require is_permutation(groups.flat_map(each => each), season)
  require every each in earlier { is_just_before(each, members) }
  require every others in groups {
    every each in others { not is_just_before(each, members) or earlier.has(each) }
  }

  claim looks_back(summary, season)

  times_are_kept(recordings_of(summary), members)
  prove have_same_times(summary.session.recordings, members)
  prove every each in season {
    any others in groups { others.has(each) }
  }
}

spec fn is_timed_as_one_of(recording: Recording, others: [Recording]) -> Bool {
  any other in others {
    other.start() == recording.start() and other.end() == recording.end()
  }
}

spec fn have_same_times(a: [Recording], b: [Recording]) -> Bool {
  (every each in a { is_timed_as_one_of(each, b) })
    and every each in b { is_timed_as_one_of(each, a) }
}

proof fn times_are_kept(kept: [Recording], given: [Recording]) {
  require is_permutation(kept, given)
  claim have_same_times(kept, given)
}

proof fn stays_joined(kept: [Recording], given: [Recording]) {
  require have_same_times(kept, given) and is_joined(given)
  claim is_joined(kept)
}

proof fn stay_apart(kept: [List<Recording>], given: [List<Recording>]) {
  require kept.size == given.size and are_apart(given)
  require every at in 0..kept.size { have_same_times(kept[at], given[at]) }
  claim are_apart(kept)
}

fn Summary.new(session: Session, lineup: Lineup, thresholds: Thresholds) -> Summary {
  claim result.session == session and result.lineup == lineup and is_faithful(result, thresholds)
  claim have_same_load(result, load_of(session, thresholds))

  Summary {
    ..load_of(session, thresholds),
    lineup: proof_only(lineup),
    efforts: efforts.best_efforts(session, lineup, thresholds),
    downhill_runs: efforts.downhill_runs(session, lineup, thresholds),
  }
}

// A summary with no efforts, which is the part that no strike can change.
fn load_of(session: Session, thresholds: Thresholds) -> Summary {
  conditions = session.conditions()
  totals = Totals {
    ..Totals.of(session.steps, _ => true),
    pushes: session.pushes.total,
    distance: session.distance.total,
  }

  Summary {
    session: proof_only(session),
    lineup: proof_only(Lineup {}),
    date: session.date,
    conditions,
    files: session.recordings.map(each => each.file),
    disputed_files: session.recordings.filter_map(each => if each.conditions == conditions {
      none
    } else {
      some(each.file)
    }),
    elapsed: session.elapsed(),
    totals,
    level_pushing: level_pushing(session.steps),
    lacks_pushes: totals.uncounted > uncounted_grace
      or (lapses.uncounted_time(session, thresholds) is some(rolled) and rolled > uncounted_grace)
      or not session.recordings.any(each => each.has_pushes),
    phase_times: Phase.all.map(phase => Totals.of(session.steps, step => step.phase == phase).time),
    lacks_heights: not session.recordings.any(
      each => each.conditions.venue == conditions.venue
        and trust.knows_ground(each, session.recordings)
    ),
    efforts: [],
    downhill_runs: [],
  }
}

fn level_pushing(steps: [Step]) -> Totals {
  claim is_level_pushing_of(result, steps)

  level = steps.filter(
    step => step.phase == :pushing and step.is_level == true and step.ground is not none
  )
  Totals { ..Totals.of(level, _ => true), distance: level.sum(step => step.ground else 0) }
}
