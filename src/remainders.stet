// Finds what a device adds to a session from a gap that more trusted ones cover only in part.
import ./catch_ups
import ./recording { Recording }
import ./timeline { Step, in_order, is_counted_by, overlapping }

// What a device counted in a gap, beyond what the session has for that time. It isn't a step, since
// it may belong anywhere in the gap.
pub data Remainder { gap: Step, pushes: Size, distance: Size }

// True if each remainder is from a device's gap, and has just the pushes that are left of that gap
// by the steps and the earlier remainders that overlap it, less at most its own catch-up.
pub spec fn are_left_by(remainders: [Remainder], steps: [Step], recordings: [Recording]) -> Bool {
  every at, remainder in remainders {
    (any each in recordings { is_counted_by(remainder.gap, each) })
      and is_left_by(remainder, steps, remainders[..at])
  }
}

spec fn left_by(gap: Step, steps: [Step], earlier: [Remainder]) -> Int {
  counted = steps.sum(step => if share_time(step, gap) { step.pushes } else { 0 })
    + earlier.sum(other => if share_time(other.gap, gap) { other.pushes } else { 0 })
  max(0, gap.pushes - counted)
}

spec fn is_left_by(remainder: Remainder, steps: [Step], earlier: [Remainder]) -> Bool {
  gap = remainder.gap
  left = left_by(gap, steps, earlier)
  left - (gap.push_catch_up?.count else 0) <= remainder.pushes <= left
    and remainder.distance <= gap.distance
}

spec fn share_time(a: Step, b: Step) -> Bool { max(a.start, b.start) < min(a.end, b.end) }

// `gaps` lists each recording's partly covered ones. The steps must be the whole session's, since a
// less trusted device may have counted in a gap too.
pub fn of(recordings: [Recording], gaps: [List<Step>], steps: [Step]) -> List<Remainder> {
  proved require in_order(steps) and are_counted_by(gaps, recordings)
  claim are_left_by(result, steps, recordings)
  claim result.size == gaps.sum(own => own.size)

  var found = List<Remainder>()
  if gaps.all(own => own.is_empty()) { return found }
  ground = Ground(steps)
  for source, own in gaps {
    for gap in own {
      net = catch_ups.net_step(gap, steps, found)
      found.push(Remainder {
        gap,
        pushes: pushes_left(net, steps, found),
        distance: ground.left_of(net, recordings[source], found),
      })
    }
  }

  found
}

pub spec fn are_counted_by(gaps: [List<Step>], recordings: [Recording]) -> Bool {
  gaps.size <= recordings.size and every source, own in gaps {
    every gap in own { is_counted_by(gap, recordings[source]) }
  }
}

fn pushes_left(gap: Step, steps: [Step], earlier: [Remainder]) -> Size {
  proved require in_order(steps)
  claim result == left_by(gap, steps, earlier)

  counted = overlapping(steps, gap.start, gap.end).sum(step => step.pushes)
    + earlier.sum(other => if overlaps(other.gap, gap) { other.pushes } else { 0 })
  max(0, gap.pushes - counted)
}

fn overlaps(a: Step, b: Step) -> Bool { a.start < b.end and b.start < a.end }

// A session's steps, each with just the distance that it adds to the total.
data Ground { steps: List<Step>, standstill_ends: List<Step> }

fn Ground.new(counted: [Step]) -> Ground {
  steps = List.filled_by(counted.size, at => Step {
    ..counted[at],
    distance: counted[at].distance - timeline.repeated_in(counted, at),
  })

  Ground { standstill_ends: steps.filter(step => step.ends_standstill()), steps }
}

fn Ground.left_of(self, gap: Step, own: Recording, earlier: [Remainder]) -> Size {
  claim result <= gap.distance

  if gap.distance == 0 { return 0 }
  in_steps = overlapping(@steps, gap.last_moved, gap.end).sum(step => step.distance)
  in_others = earlier.sum(other => if shares_ground(other.gap, gap) { other.distance } else { 0 })
  max(0, gap.distance - in_steps - in_others - @repeated_after(gap, own))
}

// A standstill that ends after the gap may hold some of its ground. That's what the session has
// from the gap to the standstill's end, beyond what the gap's own device measured in that time.
fn Ground.repeated_after(self, gap: Step, own: Recording) -> Size {
  last = @standstill_ends.last_where(step => step.last_moved < gap.end <= step.start) else return 0
  counted = timeline.between(@steps, gap.end, last.end).sum(step => step.distance)
  max(0, counted - (own.distance_at(last.end) - own.distance_at(gap.end)))
}

fn shares_ground(a: Step, b: Step) -> Bool { a.last_moved < b.end and b.last_moved < a.end }
