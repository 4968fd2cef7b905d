// Joins the recordings that overlap in time into one session, in which each moment counts once.
import time
import ./conditions { Conditions }
import ./hills
import ./ledger { Ledger, are_counted_by, counts_once, less_catch_up, loses_nothing }
import ./recording { Recording }
import ./thresholds { Thresholds }
import ./timeline {
  Step, Totals, between, distance_in, in_order, is_counted_by, ends_no_standstill, pushes_in,
}
import ./trust { by_trust }

// A restart that takes no longer than this may leave her with the speed of the last recording's
// hill.
const longest_restart = 2m

pub type Session {
  pub readonly date: time.Date,
  pub readonly recordings: List<Recording>,  // The most trusted is first.
  pub readonly steps: List<Step>,
  // For each recording, those that others cover in part.
  pub readonly split_gaps: List<List<Step>>,
  pub readonly pushes: Ledger,
  pub readonly distance: Ledger,
} where recordings.size > 0
  claim in_order(@steps)
  claim any earliest in @recordings {
    @date == earliest.date and every each in @recordings { earliest.start() <= each.start() }
  }

  // A lone recording's session has just what it counted, and another device takes none of it away.
  claim if @recordings.size == 1 {
    pushes_in(@steps) == @recordings[0].pushes()
      and distance_in(@steps) == @recordings[0].distance()
      and @pushes.remainders.is_empty()
      and @distance.remainders.is_empty()
  }

  claim pushes_in(@steps) >= @recordings[0].pushes()
  claim distance_in(@steps) >= @recordings[0].distance()

  // Two devices' counts for the same time are never added together.
  claim are_unmixed(@steps, @recordings)
  claim counts_once(@pushes, :pushes, @recordings, @steps)
  claim counts_once(@distance, :distance, @recordings, @steps)

  claim loses_nothing(@pushes, :pushes, @recordings)
  claim loses_nothing(@distance, :distance, @recordings)

  claim if every each in @recordings { ends_no_standstill(each) } { none_ends_standstill(@steps) }

spec fn are_unmixed(steps: [Step], recordings: [Recording]) -> Bool {
  every step in steps {
    step.phase == :gap or any recording in recordings { is_counted_by(step, recording) }
  }
}

spec fn none_ends_standstill(steps: [Step]) -> Bool {
  every step in steps { not step.ends_standstill() }
}

// If the devices' notes disagree, the most trusted one's stand.
pub fn Session.conditions(self) -> Conditions { @recordings[0].conditions }

pub fn Session.elapsed(self) -> Duration {
  if @steps.is_empty() { 0s } else { @steps[@steps.size - 1].end - @steps[0].start }
}

// Sorts recordings into a group for each session, earliest first.
pub fn group(take recordings: List<Recording>) -> List<List<Recording>> {
  claim is_permutation(result.flat_map(members => members), old recordings)
  claim every members in result { members.size > 0 and is_joined(members) }

  // Two recordings of the same moment are never in different sessions.
  claim are_apart(result)

  recordings.sort_by(recording => recording.start())
  spec sorted = recordings
  var groups = List<List<Recording>>(), end = Moment.epoch()
  for at, recording in take recordings {
    invariant every members in groups { ends_by(members, end) }
    invariant every closed in 0..groups.size - 1 {
      every next in at..sorted.size { ends_by(groups[closed], sorted[next].start()) }
    }

    invariant groups.flat_map(members => members) == sorted[..at]
    invariant every members in groups { members.size > 0 and is_joined(members) }
    invariant every members in groups {
      every member in members {
        every next in at..sorted.size { member.start() <= sorted[next].start() }
      }
    }

    invariant groups.is_empty() or any member in groups[groups.size - 1] { member.end() == end }

    is_new = groups.is_empty() or end <= recording.start()
    end = if groups.is_empty() { recording.end() } else { max(end, recording.end()) }
    if is_new { groups.push([recording]) } else { groups[groups.size - 1].push(recording) }
  }

  groups
}

spec fn ends_by(members: [Recording], moment: Moment) -> Bool {
  every member in members { member.end() <= moment }
}

// True if each recording but the earliest began while another was running.
pub spec fn is_joined(members: [Recording]) -> Bool {
  every member in members {
    (every other in members { member.start() <= other.start() })
      or any other in members { other.start() < member.start() < other.end() }
  }
}

pub spec fn are_apart(groups: [List<Recording>]) -> Bool {
  every later in 0..groups.size {
    every at in 0..later {
      every member in groups[later] { ends_by(groups[at], member.start()) }
    }
  }
}

// True if the recording ended two minutes or less before the first of these began.
pub spec fn is_just_before(recording: Recording, members: [Recording]) -> Bool {
  (every member in members { recording.end() <= member.start() })
    and any member in members { member.start() - recording.end() <= 120s }
}

// Returns the other sessions' recordings whose hills count against the session of group `at`.
pub fn just_before(groups: [List<Recording>], at: Size) -> List<Recording> {
  require at < groups.size
  claim every each in result { is_just_before(each, groups[at]) }
  claim if are_apart(groups) and every members in groups { members.size > 0 } {
    every members in groups {
      every each in members { not is_just_before(each, groups[at]) or result.has(each) }
    }
  }

  start = groups[at].map(member => member.start()).min() else panic("a group isn't empty")
  since = start - longest_restart
  first = groups[..at].find_last_where(members => members.all(each => each.end() < since)) else 0
  spec is_season = are_apart(groups) and every members in groups { members.size > 0 }
  prove if is_season and first > 0 { groups[first][0].start() < since }
  prove every other in 0..first {
    every each in groups[other] { not is_season or each.end() < since }
  }

  prove every other in at..groups.size {
    every each in groups[other] { not is_season or each.end() > start }
  }

  groups[first..at].flat_map(members => members.filter(each => since <= each.end() <= start))
}

// The most trusted device speaks for the time that it recorded, and the others fill in the rest.
// The `earlier` recordings give it nothing but their hills.
pub fn Session.new(
  take recordings: List<Recording>,
  thresholds: Thresholds,
  earlier: [Recording] = [],
) -> Session {
  claim is_permutation(result.recordings, old recordings)
  claim result.recordings == by_trust(old recordings, thresholds)

  ranked = by_trust(recordings, thresholds)
  date = ranked.min_by(recording => recording.start())?.date else panic("a group isn't empty")
  (steps, split_gaps) = merge(ranked, earlier, thresholds)
  Session {
    date,
    pushes: Ledger(:pushes, ranked, steps, split_gaps),
    distance: Ledger(:distance, ranked, steps, split_gaps),
    recordings: ranked,
    steps,
    split_gaps,
  }
}

// Returns the session's steps, and each recording's gaps that more trusted ones cover only in part.
fn merge(
  recordings: [Recording],
  earlier: [Recording],
  thresholds: Thresholds,
) -> (List<Step>, List<List<Step>>) {
  require recordings.size > 0
  claim in_order(result.0) and are_counted_by(result.1, recordings)
  claim pushes_in(result.0) >= recordings[0].pushes()
  claim distance_in(result.0) >= recordings[0].distance()
  claim if recordings.size == 1 {
    pushes_in(result.0) == recordings[0].pushes()
      and distance_in(result.0) == recordings[0].distance()
      and every gaps in result.1 { gaps.is_empty() }
  }

  claim are_unmixed(result.0, recordings)
  claim if every each in recordings { ends_no_standstill(each) } { none_ends_standstill(result.0) }

  witnesses = recordings + earlier
  levels =
    List.filled_by(recordings.size, source => levels_of(recordings, witnesses, source, thresholds))
  var steps = timeline.steps_of(recordings[0], levels[0], thresholds)
  var split_gaps: List<List<Step>> = [[]]
  for source in 1..recordings.size {
    others = timeline.steps_of(recordings[source], levels[source], thresholds)
    kept = improve(steps, others)
    split_gaps.push(others.filter(step => step.phase == :gap and is_partly_covered(step, kept)))
    steps = fill_in(kept, others)
  }

  for gaps in split_gaps {
    if not gaps.is_empty() { steps = add_time_of(gaps, steps) }
  }

  (steps, split_gaps)
}

// Level steps make up a month's speed, so a recording of another venue, or of no distance, has
// none. One that doesn't know its ground leaves the question to the other devices.
fn levels_of(
  recordings: [Recording],
  witnesses: [Recording],
  source: Size,
  thresholds: Thresholds,
) -> List<Bool>? {
  recording = recordings[source]
  if not trust.knows_ground(recording, recordings) { return none }
  if recording.conditions.venue == recordings[0].conditions.venue and recording.has_odometer() {
    hills.level_steps(witnesses, source, thresholds)
  } else {
    List.filled(recording.samples.size - 1, false)
  }
}

// Adds what the other device knows about the time that the kept steps cover.
fn improve(kept: [Step], others: [Step]) -> List<Step> {
  proved require in_order(kept) and in_order(others)
  claim in_order(result)
  claim pushes_in(result) >= pushes_in(kept) and distance_in(result) >= distance_in(kept)
  claim every step in result {
    step.phase == :gap or others.has(step) or counts_as_in(step, kept)
  }

  claim if none_ends_standstill(kept) and none_ends_standstill(others) {
    none_ends_standstill(result)
  }

  var steps = List<Step>()
  for at, step in kept {
    invariant every done in steps {
      every next in at..kept.size { done.end <= kept[next].start }
    }

    invariant pushes_in(steps) >= pushes_in(kept[..at])
    invariant distance_in(steps) >= distance_in(kept[..at])

    other = first_overlap(others, step)
    improved = Step {
      ..step,
      heart_rate: step.heart_rate else other?.heart_rate,
      is_level: step.is_level else other?.is_level,
    }

    if step.phase == :gap {
      steps.append(fill_gap(improved, others, steps))
    } else {
      steps.push(improved)
    }
  }

  steps
}

spec fn counts_as_in(step: Step, steps: [Step]) -> Bool {
  any each in steps {
    (each.start, each.end, each.phase, each.pushes, each.distance, each.ground)
      == (step.start, step.end, step.phase, step.pushes, step.distance, step.ground)
  }
}

// The other device's steps replace a gap if they have more of one count and no less of the other.
// Otherwise it stays a gap, with the higher of each count. What the first of them catches up on
// from the session's `earlier` steps is no part of their counts.
fn fill_gap(gap: Step, others: [Step], earlier: [Step]) -> List<Step> {
  proved require in_order(others)
  claim in_order(result)
    and every step in result { gap.start <= step.start and step.end <= gap.end }
  claim every step in result { step.phase == gap.phase or others.has(step) }
  spec within = between(others, gap.start, gap.end)
  claim gap.pushes <= pushes_in(result) <= max(gap.pushes, pushes_in(within))
  claim gap.distance <= distance_in(result) <= max(gap.distance, distance_in(within))
  claim pushes_in(result) >= pushes_in(within) - (within.first()?.push_catch_up?.count else 0)
  claim distance_in(result)
    >= distance_in(within) - (within.first()?.distance_catch_up?.count else 0)
  claim if not gap.ends_standstill() and none_ends_standstill(others) {
    none_ends_standstill(result)
  }

  inside = between(others, gap.start, gap.end)
  first = inside.first() else return [gap]
  pushes = less_catch_up(first, :pushes, earlier) + inside[1..].sum(step => step.pushes)
  distance = less_catch_up(first, :distance, earlier) + inside[1..].sum(step => step.distance)
  is_same = pushes == gap.pushes and distance == gap.distance
  if pushes >= gap.pushes and distance >= gap.distance and not is_same { return inside }
  moved = inside.first_where(step => step.distance > 0)
  seen = Totals.of(inside, _ => true)
  uncounted = max(0s, gap.uncounted - (seen.time - seen.uncounted))
  [
    Step {
      ..gap,
      pushes: max(gap.pushes, pushes),
      distance: max(gap.distance, distance),
      last_moved: if distance > gap.distance and moved is some(step) {
        step.last_moved
      } else {
        gap.last_moved
      },
      uncounted,
    },
  ]
}

// Returns the first of the other device's steps that overlaps this one, unless that's a gap.
fn first_overlap(others: [Step], step: Step) -> Step? {
  other = try others.get(others.partition_point(each => each.end <= step.start))
  if other.start < step.end and other.phase != :gap { other } else { none }
}

// Adds those of the other device's steps that overlap none of the kept ones.
fn fill_in(kept: [Step], others: [Step]) -> List<Step> {
  proved require in_order(kept) and in_order(others)
  claim in_order(result)
  claim every step in kept { result.has(step) }
  claim pushes_in(result) >= pushes_in(kept) and distance_in(result) >= distance_in(kept)

  // Nothing is made up, and no time that only the other device recorded is left out.
  claim every step in result { kept.has(step) or others.has(step) }
  claim every step in others {
    result.has(step) or any each in kept { each.start < step.end and step.start < each.end }
  }

  var steps = List<Step>(), at: Size = 0, other: Size = 0
  while at < kept.size or other < others.size {
    invariant every done in steps { at == kept.size or done.end <= kept[at].start }
    invariant every done in steps { other == others.size or done.end <= others[other].start }
    invariant pushes_in(steps) >= pushes_in(kept[..at])
    invariant distance_in(steps) >= distance_in(kept[..at])
    invariant every step in others[..other] {
      steps.has(step) or any each in kept { each.start < step.end and step.start < each.end }
    }

    if other == others.size or (at < kept.size and kept[at].end <= others[other].start) {
      steps.push(kept[at])
      at += 1
    } else {
      if at == kept.size or others[other].end <= kept[at].start { steps.push(others[other]) }
      other += 1
    }
  }

  steps
}

fn is_partly_covered(gap: Step, kept: [Step]) -> Bool {
  covering = timeline.overlapping(kept, gap.start, gap.end)
  not covering.is_empty() and not uncovered_parts([gap], covering).is_empty()
}

// Adds the time in these gaps that no step has, but none of their counts. A gap with pushes shows
// that a counter was running, even where a step's own device had none.
fn add_time_of(gaps: [Step], kept: [Step]) -> List<Step> {
  proved require in_order(kept)
  claim in_order(result)
  claim pushes_in(result) >= pushes_in(kept) and distance_in(result) >= distance_in(kept)
  claim every step in result { step.phase == :gap or counts_as_in(step, kept) }
  claim if none_ends_standstill(kept) { none_ends_standstill(result) }

  counted = kept.map(step => Step {
    ..step,
    uncounted: min(step.uncounted, step.duration() - time_counted(step, gaps)),
  })

  fill_in(counted, uncovered_parts(gaps, kept))
}

// How much of the step's time is in gaps that have pushes.
fn time_counted(step: Step, gaps: [Step]) -> Duration {
  var total = 0s
  for gap in timeline.overlapping(gaps, step.start, step.end) {
    if gap.pushes > 0 { total += min(step.end, gap.end) - max(step.start, gap.start) }
  }

  total
}

fn uncovered_parts(gaps: [Step], kept: [Step]) -> List<Step> {
  claim in_order(result)
  claim every part in result {
    part.phase == :gap and part.pushes == 0 and part.distance == 0
  }

  var parts = List<Step>()
  var reached = gaps.first()?.start else return parts
  for gap in gaps {
    reached = max(reached, gap.start)
    for step in timeline.overlapping(kept, gap.start, gap.end) {
      invariant every part in parts { part.end <= reached }

      if reached < step.start { parts.push(empty_part(gap, reached, step.start)) }
      reached = max(reached, step.end)
    }

    if reached < gap.end { parts.push(empty_part(gap, reached, gap.end)) }
    reached = max(reached, gap.end)
  }

  parts
}

fn empty_part(gap: Step, start: Moment, end: Moment) -> Step {
  uncounted = min(gap.uncounted, end - start)
  Step { ..gap, start, end, phase: :gap, pushes: 0, distance: 0, uncounted }
}
