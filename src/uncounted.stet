// Decides the + after a session's pushes, which says that she made more than were counted.
import ./sessions { Session }
import ./spans { Span, total_time, without }
import ./timeline { Step, between, overlapping }

// Two devices are never started at once, so this much rolling without a counter isn't remarked on.
const grace = 1m

pub fn lacks_pushes(session: Session) -> Bool {
  not session.recordings.any(each => each.has_pushes) or uncounted_time(session) > grace
}

// How long she rolled with no device counting. A lapse's rows give no samples, so the session's
// steps can't say when in it she was rolling, and a session with one is also weighed by the clock.
pub fn uncounted_time(session: Session) -> Duration {
  in_steps = uncounted_in_steps(session)
  if session.recordings.all(each => each.lapses().is_empty()) { return in_steps }
  max(in_steps, uncounted_with_lapses(session))
}

// Each of the session's uncounted steps adds the time in it that no other device vouches for.
fn uncounted_in_steps(session: Session) -> Duration {
  var total = 0s
  for step in session.steps {
    if not step.is_uncounted { continue }
    vouched = max(counted_inside(step, session), time_in_gaps_with_pushes(step, session))
    total += max(0s, step.duration() - vouched)
  }

  total
}

// A gap was weighed against the steps that each less trusted device has inside it, so their counted
// time is added up. The uncovered part of a split gap, which has no counts, never was.
fn counted_inside(gap: Step, session: Session) -> Duration {
  if gap.phase != :gap or (gap.pushes == 0 and gap.distance == 0) { return 0s }
  var total = 0s
  for own in session.own_steps[gap.source + 1..] {
    total += total_time(spans_of(between(own, gap.start, gap.end), step => not step.is_uncounted))
  }

  total
}

// A split gap with pushes shows that a counter was running. This goes by the device that has the
// most of the step's time in such gaps.
fn time_in_gaps_with_pushes(step: Step, session: Session) -> Duration {
  var most = 0s
  for gaps in session.split_gaps {
    var total = 0s
    for gap in overlapping(gaps, step.start, step.end) {
      if gap.pushes > 0 { total += min(step.end, gap.end) - max(step.start, gap.start) }
    }

    most = max(most, total)
  }

  most
}

// The time in which any device saw her roll in a lapse or in an uncounted step, less the time in
// which a device that the session uses was counting.
fn uncounted_with_lapses(session: Session) -> Duration {
  var rolled = session.recordings.flat_map(each => each.export?.rolled_in_lapses else [])
  for own in session.own_steps { rolled.append(spans_of(own, step => step.is_uncounted)) }
  for source, recording in session.recordings {
    if not recording.has_pushes { continue }
    own = session.own_steps[source]
    counted = spans_of(own, step => not step.is_uncounted and is_used(step, session))
    rolled = without(rolled, without(counted, recording.lapses()))
  }

  total_time(rolled)
}

fn spans_of(steps: [Step], include: fn(Step) -> Bool) -> List<Span> {
  steps.filter_map(step => if include(step) {
    some(Span { start: step.start, end: step.end })
  } else {
    none
  })
}

// False if the session left out a device's step for straddling the end of a more trusted one.
fn is_used(step: Step, session: Session) -> Bool {
  overlapping(session.steps, step.start, step.end).any(kept => is_within(step, kept))
    or (step.phase == :gap and session.split_gaps.any(own => own.any(gap => is_within(step, gap))))
}

fn is_within(step: Step, other: Step) -> Bool {
  other.start <= step.start and step.end <= other.end
}
