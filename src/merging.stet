// Pieces a session together from its recordings' steps, so that each moment counts once. The most
// trusted device speaks for the time that it recorded, and the others fill in the rest.
import ./hills
import ./ledger { are_counted_by, less_catch_up }
import ./recording { Recording }
import ./split_gaps { is_split, uncovered_parts }
import ./thresholds { Thresholds }
import ./timeline {
  Step, between, distance_in, ends_no_standstill, in_order, is_counted_by, pushes_in,
}
import ./trust

pub spec fn are_unmixed(steps: [Step], recordings: [Recording]) -> Bool {
  every step in steps {
    step.phase == :gap or any recording in recordings { is_counted_by(step, recording) }
  }
}

pub spec fn none_ends_standstill(steps: [Step]) -> Bool {
  every step in steps { not step.ends_standstill() }
}

pub data Merged {
  steps: Frozen<List<Step>>,            // A lone recording's are shared with `own_steps`.
  own_steps: List<Frozen<List<Step>>>,  // All of each recording's, used or not.
  split_gaps: List<List<Step>>,         // Those of them that are split gaps.
}

pub fn merge(recordings: [Recording], earlier: [Recording], thresholds: Thresholds) -> Merged {
  require recordings.size > 0
  claim in_order(result.steps) and are_counted_by(result.split_gaps, recordings)
  claim pushes_in(result.steps) >= recordings[0].pushes()
  claim distance_in(result.steps) >= recordings[0].distance()
  claim if recordings.size == 1 {
    pushes_in(result.steps) == recordings[0].pushes()
      and distance_in(result.steps) == recordings[0].distance()
      and every gaps in result.split_gaps { gaps.is_empty() }
  }

  claim are_unmixed(result.steps, recordings)
  claim if every each in recordings { ends_no_standstill(each) } {
    none_ends_standstill(result.steps)
  }

  // Joining the two lists copies every sample, and most sessions have nothing just before them.
  witnesses: [Recording] = if earlier.is_empty() { recordings } else { recordings + earlier }
  own_steps = List.filled_by(recordings.size, source => {
    levels = levels_of(recordings, witnesses, source, thresholds)
    Frozen.of(timeline.steps_of(recordings[source], source, levels, thresholds))
  })

  var steps = own_steps[0]
  var split_gaps: List<List<Step>> = [[]]
  for source in 1..recordings.size {
    others = own_steps[source]
    kept = improve(steps, others)
    split_gaps.push(others.filter(step => is_split(step, kept)))
    steps = Frozen.of(fill_in(kept, others))
  }

  for gaps in split_gaps {
    if not gaps.is_empty() {
      steps = Frozen.of(fill_in(steps, uncovered_parts(gaps, steps)))
    }
  }

  Merged { steps, own_steps, split_gaps }
}

// Level steps make up a month's speed, so a recording of another venue, or of no distance, has
// none. One that doesn't know its terrain leaves the question to the other devices.
fn levels_of(
  recordings: [Recording],
  witnesses: [Recording],
  source: Size,
  thresholds: Thresholds,
) -> List<Bool>? {
  recording = recordings[source]
  if not trust.knows_terrain(recording, recordings) { return none }
  if recording.conditions.venue == recordings[0].conditions.venue and recording.has_odometer() {
    hills.level_steps(witnesses, source, thresholds)
  } else {
    List.filled(recording.samples.size - 1, false)
  }
}

// Adds what the other device knows about the time that the kept steps cover.
fn improve(kept: [Step], others: [Step]) -> List<Step> {
  proved require in_order(kept) and in_order(others)
  claim in_order(result)
  claim pushes_in(result) >= pushes_in(kept) and distance_in(result) >= distance_in(kept)
  claim every step in result {
    step.phase == :gap or others.has(step) or counts_as_in(step, kept)
  }

  claim if none_ends_standstill(kept) and none_ends_standstill(others) {
    none_ends_standstill(result)
  }

  var steps = List<Step>()
  for at, step in kept {
    invariant every done in steps {
      every next in at..kept.size { done.end <= kept[next].start }
    }

    invariant pushes_in(steps) >= pushes_in(kept[..at])
    invariant distance_in(steps) >= distance_in(kept[..at])

    other = first_overlap(others, step)
    improved = Step {
      ..step,
      heart_rate: step.heart_rate else other?.heart_rate,
      is_level: step.is_level else other?.is_level,
    }

    if step.phase == :gap {
      steps.append(fill_gap(improved, others, steps))
    } else {
      steps.push(improved)
    }
  }

  steps
}

spec fn counts_as_in(step: Step, steps: [Step]) -> Bool {
  any each in steps {
    (each.start, each.end, each.phase, each.pushes, each.distance, each.ground)
      == (step.start, step.end, step.phase, step.pushes, step.distance, step.ground)
  }
}

// The other device's steps replace a gap if they have more of one count and no less of the other.
// Otherwise it stays a gap, with the higher of each count. If the first of them is a catch-up,
// what the session's `earlier` steps have of that is no part of their counts.
fn fill_gap(gap: Step, others: [Step], earlier: [Step]) -> List<Step> {
  proved require in_order(others)
  claim in_order(result)
    and every step in result { gap.start <= step.start and step.end <= gap.end }
  claim every step in result { step.phase == gap.phase or others.has(step) }
  spec within = between(others, gap.start, gap.end)
  claim gap.pushes <= pushes_in(result) <= max(gap.pushes, pushes_in(within))
  claim gap.distance <= distance_in(result) <= max(gap.distance, distance_in(within))
  claim pushes_in(result) >= pushes_in(within) - (within.first()?.push_catch_up?.count else 0)
  claim distance_in(result)
    >= distance_in(within) - (within.first()?.distance_catch_up?.count else 0)
  claim if not gap.ends_standstill() and none_ends_standstill(others) {
    none_ends_standstill(result)
  }

  inside = between(others, gap.start, gap.end)
  first = inside.first() else return [gap]
  pushes = less_catch_up(first, :pushes, earlier) + inside[1..].sum(step => step.pushes)
  distance = less_catch_up(first, :distance, earlier) + inside[1..].sum(step => step.distance)
  is_same = pushes == gap.pushes and distance == gap.distance
  if pushes >= gap.pushes and distance >= gap.distance and not is_same { return inside }
  moved = inside.first_where(step => step.distance > 0)
  [
    Step {
      ..gap,
      pushes: max(gap.pushes, pushes),
      distance: max(gap.distance, distance),
      last_moved: if distance > gap.distance and moved is some(step) {
        step.last_moved
      } else {
        gap.last_moved
      },
    },
  ]
}

// Returns the first of the other device's steps that overlaps this one, unless that's a gap.
fn first_overlap(others: [Step], step: Step) -> Step? {
  other = try others.get(others.partition_point(each => each.end <= step.start))
  if other.start < step.end and other.phase != :gap { other } else { none }
}

// Adds those of the other device's steps that overlap none of the kept ones.
fn fill_in(kept: [Step], others: [Step]) -> List<Step> {
  proved require in_order(kept) and in_order(others)
  claim in_order(result)
  claim every step in kept { result.has(step) }
  claim pushes_in(result) >= pushes_in(kept) and distance_in(result) >= distance_in(kept)

  // Nothing is made up, and no time that only the other device recorded is left out.
  claim every step in result { kept.has(step) or others.has(step) }
  claim every step in others {
    result.has(step) or any each in kept { each.start < step.end and step.start < each.end }
  }

  var steps = List<Step>(), at: Size = 0, other: Size = 0
  while at < kept.size or other < others.size {
    invariant every done in steps { at == kept.size or done.end <= kept[at].start }
    invariant every done in steps { other == others.size or done.end <= others[other].start }
    invariant pushes_in(steps) >= pushes_in(kept[..at])
    invariant distance_in(steps) >= distance_in(kept[..at])
    invariant every step in others[..other] {
      steps.has(step) or any each in kept { each.start < step.end and step.start < each.end }
    }

    if other == others.size or (at < kept.size and kept[at].end <= others[other].start) {
      steps.push(kept[at])
      at += 1
    } else {
      if at == kept.size or others[other].end <= kept[at].start { steps.push(others[other]) }
      other += 1
    }
  }

  steps
}
