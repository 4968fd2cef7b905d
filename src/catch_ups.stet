// Takes off what a device caught up on after a gap, if the session has it from another device.
import ./remainders { Remainder }
import ./timeline { CatchUp, Step, repeated_in }

// True if `net` is the step with less of a count only where that's a catch-up after a gap.
pub spec fn is_net_of(net: Step, step: Step) -> Bool {
  net == Step { ..step, pushes: net.pushes, distance: net.distance }
    and is_within_catch_up(step.pushes - net.pushes, step.push_catch_up)
    and is_within_catch_up(step.distance - net.distance, step.distance_catch_up)
}

spec fn is_within_catch_up(lost: Int, catch_up: CatchUp?) -> Bool {
  0 <= lost <= (catch_up?.count else 0)
}

pub spec fn are_net_of(net: [Step], steps: [Step]) -> Bool {
  net.size == steps.size and every at, step in steps { is_net_of(net[at], step) }
}

// Returns the steps, each without what the session already has for the gap before it.
pub fn net_steps(steps: [Step], remainders: [Remainder]) -> List<Step> {
  claim are_net_of(result, steps)

  var done = List<Step>()
  done.reserve(steps.size)
  for step in steps { done.push(net_step(step, done, remainders)) }
  done
}

// The `others` have had their own catch-ups taken off, so that nothing comes off twice.
pub fn net_step(step: Step, others: [Step], remainders: [Remainder]) -> Step {
  claim is_net_of(result, step)

  var net = step
  if step.push_catch_up is some(catch_up) {
    (pushes, _) = counted_in_gap(catch_up.since, step.start, others, remainders)
    net.pushes -= min(step.pushes, repeated(catch_up, pushes))
  }

  // If the distance stood still in the gap, `repeated_in` takes all of this off already.
  if step.distance_catch_up is some(catch_up) and not step.ends_standstill() {
    (_, distance) = counted_in_gap(catch_up.since, step.start, others, remainders)
    net.distance -= min(step.distance, repeated(catch_up, distance))
  }

  net
}

// How much of the catch-up is already in the session, which has `counted` for its gap.
fn repeated(catch_up: CatchUp, counted: Int) -> Size {
  min(catch_up.count, max(0, counted - catch_up.in_gap))
}

// The pushes and the distance that the session has in steps and remainders that end in this time.
fn counted_in_gap(
  start: Moment,
  end: Moment,
  steps: [Step],
  remainders: [Remainder],
) -> (Int, Int) {
  var pushes = 0, distance = 0
  first = steps.partition_point(step => step.end <= start)
  for at in first..steps.partition_point(step => step.end <= end) {
    pushes += steps[at].pushes
    distance += steps[at].distance - repeated_in(steps, at)
  }

  for remainder in remainders {
    if not start < remainder.gap.end <= end { continue }
    pushes += remainder.pushes
    distance += remainder.distance
  }

  (pushes, distance)
}
