// Weighs the lapses in an export's cadence, for the + after a session's pushes. A lapse's rows give
// no samples, so a session's steps can't say when in it she was rolling.
import ./recording { Recording }
import ./sessions { Session }
import ./spans { Span, total_time, without }
import ./thresholds { Thresholds }
import ./timeline { Step }

// How long she rolled with no device counting, in the lapses and elsewhere. Returns none if the
// session has no lapse.
pub fn uncounted_time(session: Session, thresholds: Thresholds) -> Duration? {
  if session.recordings.all(each => each.lapses.is_empty()) { return none }

  steps = session.recordings.map(each => steps_of(each, thresholds))
  var uncounted = session.recordings.flat_map(each => each.rolled_in_lapses)
  for own in steps { uncounted.append(spans_of(own, step => step.uncounted > 0s)) }
  for source, recording in session.recordings {
    if not recording.has_pushes { continue }
    counted = spans_of(steps[source], step => step.uncounted == 0s and is_used(step, session))
    uncounted = without(uncounted, without(counted, recording.lapses))
  }

  total_time(uncounted)
}

fn steps_of(recording: Recording, thresholds: Thresholds) -> List<Step> {
  timeline.steps_of(recording, none, thresholds)
}

fn spans_of(steps: [Step], include: fn(Step) -> Bool) -> List<Span> {
  steps.filter(include).map(step => Span { start: step.start, end: step.end })
}

// False if the session left out a device's step for straddling the end of a more trusted one.
fn is_used(step: Step, session: Session) -> Bool {
  timeline.overlapping(session.steps, step.start, step.end).any(kept => is_within(step, kept))
    or (step.phase == :gap and session.split_gaps.any(own => own.any(gap => is_within(step, gap))))
}

fn is_within(step: Step, other: Step) -> Bool {
  other.start <= step.start and step.end <= other.end
}
