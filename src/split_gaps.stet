// A split gap is one that more trusted devices cover only in part. It can't be one of the session's
// steps, so the session takes just its uncovered time, and the ledger weighs its counts.
import ./timeline { Step, in_order }

pub fn is_split(gap: Step, kept: [Step]) -> Bool {
  if gap.phase != :gap { return false }
  covering = timeline.overlapping(kept, gap.start, gap.end)
  not covering.is_empty() and not uncovered_parts([gap], covering).is_empty()
}

// Returns a gap with no counts for each stretch of these that no kept step has.
pub fn uncovered_parts(gaps: [Step], kept: [Step]) -> List<Step> {
  claim in_order(result)
  claim every part in result {
    part.phase == :gap and part.pushes == 0 and part.distance == 0
  }

  var parts = List<Step>()
  var reached = gaps.first()?.start else return parts
  for gap in gaps {
    reached = max(reached, gap.start)
    for step in timeline.overlapping(kept, gap.start, gap.end) {
      invariant every part in parts { part.end <= reached }

      if reached < step.start { parts.push(empty_part(gap, reached, step.start)) }
      reached = max(reached, step.end)
    }

    if reached < gap.end { parts.push(empty_part(gap, reached, gap.end)) }
    reached = max(reached, gap.end)
  }

  parts
}

fn empty_part(gap: Step, start: Moment, end: Moment) -> Step {
  Step { ..gap, start, end, phase: :gap, pushes: 0, distance: 0 }
}
