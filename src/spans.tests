import ./helpers { at_second }

type Second = Int where 0 <= it < 12

fn span(start: Int, end: Int) -> Span { Span { start: at_second(start), end: at_second(end) } }

test "agrees with a count of the seconds" (drawn: List<(Second, Second)>, is_hole: [Bool; 12]) {
  spans = drawn.map(((start, length)) => span(start, start + length))
  var holes = List<Span>(), left = 0
  for at in 0..12 {
    if is_hole[at] { holes.push(span(2 * at, 2 * at + 2)) }
  }

  for second in 0..24 {
    if not is_hole[second / 2] and spans.any(each => each.start <= at_second(second) < each.end) {
      left += 1
    }
  }

  expect total_time(without(spans, holes)) == 1s * left
}
