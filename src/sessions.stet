// Joins the recordings that overlap in time into one session, in which each moment counts once.
import time
import ./conditions { Conditions }
import ./recording { Recording }
import ./thresholds { Thresholds }
import ./timeline { Step, Totals, in_order }

pub type Session {
  pub readonly date: time.Date,
  pub readonly recordings: List<Recording>,  // The most trusted is first.
  pub readonly steps: List<Step>,
} where recordings.size > 0
  claim in_order(@steps)

// If the devices' notes disagree, the most trusted one's stand.
pub fn Session.conditions(self) -> Conditions { @recordings[0].conditions }

pub fn Session.elapsed(self) -> Duration {
  if @steps.is_empty() { 0s } else { @steps[@steps.size - 1].end - @steps[0].start }
}

// Sorts recordings into a group for each session, earliest first.
pub fn group(take recordings: List<Recording>) -> List<List<Recording>> {
  claim result.sum(members => members.size) == (old recordings).size

  // Two recordings of the same moment are never in different sessions.
  claim are_apart(result)

  recordings.sort_by(recording => recording.start())
  spec sorted = recordings
  var groups = List<List<Recording>>(), end = Moment.epoch()
  for at, recording in take recordings {
    invariant every members in groups { ends_by(members, end) }
    invariant every closed in 0..groups.size - 1 {
      every next in at..sorted.size { ends_by(groups[closed], sorted[next].start()) }
    }

    is_new = groups.is_empty() or end <= recording.start()
    end = if groups.is_empty() { recording.end() } else { max(end, recording.end()) }
    if is_new { groups.push([recording]) } else { groups[groups.size - 1].push(recording) }
  }

  groups
}

spec fn ends_by(members: [Recording], moment: Moment) -> Bool {
  every member in members { member.end() <= moment }
}

spec fn are_apart(groups: [List<Recording>]) -> Bool {
  every later in 0..groups.size {
    every at in 0..later {
      every member in groups[later] { ends_by(groups[at], member.start()) }
    }
  }
}

// The most trusted device speaks for the time that it recorded, and the others fill in the rest.
pub fn Session.new(take recordings: List<Recording>, thresholds: Thresholds) -> Session {
  doubt_level_track(edit recordings)
  recordings.sort_by(
    recording => (
      not recording.has_pushes,
      not recording.has_heights,
      -(recording.end() - recording.start()).ms(),
      -recording.samples.size,
      recording.file[..],
    )
  )

  date = recordings.min_by(recording => recording.start())?.date else panic("a group isn't empty")
  var steps = List<Step>()
  for recording in recordings {
    others = timeline.steps_of(recording, thresholds)
    steps = fill_in(improve(steps, others), others)
  }

  Session { date, recordings, steps }
}

// A track with no heights is taken to be level, but not if another device measured the ground.
fn doubt_level_track(edit recordings: List<Recording>) {
  if not recordings.any(each => each.conditions.venue == :track and each.has_altimeter()) { return }
  for edit each in recordings { each.has_heights = each.has_altimeter() }
}

// Adds the heart rate and the ground where only the other device has them, and opens up each gap
// in which it counted more.
fn improve(kept: [Step], others: [Step]) -> List<Step> {
  proved require in_order(kept)
  claim in_order(result)

  var steps = List<Step>()
  for at, step in kept {
    invariant every done in steps {
      every next in at..kept.size { done.end <= kept[next].start }
    }

    if step.phase == :gap and counted_more(others, step) { continue }
    other = first_overlap(others, step)
    steps.push(Step {
      ..step,
      heart_rate: step.heart_rate else other?.heart_rate,
      is_level: step.is_level else other?.is_level,
    })
  }

  steps
}

fn counted_more(others: [Step], gap: Step) -> Bool {
  inside = Totals.of(timeline.between(others, gap.start, gap.end), _ => true)
  (inside.pushes, inside.distance) > (Int(gap.pushes), Int(gap.distance))
}

// Returns the first of the other device's steps that overlaps this one, unless that's a gap.
fn first_overlap(others: [Step], step: Step) -> Step? {
  other = try others.get(others.partition_point(each => each.end <= step.start))
  if other.start < step.end and other.phase != :gap { other } else { none }
}

// Adds those of the other device's steps that overlap none of the kept ones.
fn fill_in(kept: [Step], others: [Step]) -> List<Step> {
  proved require in_order(kept) and in_order(others)
  claim in_order(result)
  claim every step in kept { result.has(step) }

  var steps = List<Step>(), at: Size = 0, other: Size = 0
  while at < kept.size or other < others.size {
    invariant every done in steps { at == kept.size or done.end <= kept[at].start }
    invariant every done in steps { other == others.size or done.end <= others[other].start }

    if other == others.size or (at < kept.size and kept[at].end <= others[other].start) {
      steps.push(kept[at])
      at += 1
    } else {
      if at == kept.size or others[other].end <= kept[at].start { steps.push(others[other]) }
      other += 1
    }
  }

  steps
}
