// Stretches of time, and the arithmetic on lists of them.

pub data Span { start: Moment, end: Moment }

// Returns the parts of the spans that are in none of the holes, which must be in order and apart.
pub fn without(spans: [Span], holes: [Span]) -> List<Span> {
  var parts = List<Span>()
  for span in spans {
    var start = span.start
    for hole in holes[holes.partition_point(each => each.end <= span.start)..] {
      if hole.start >= span.end { break }
      if start < hole.start { parts.push(Span { start, end: hole.start }) }
      start = hole.end
    }

    if start < span.end { parts.push(Span { start, end: span.end }) }
  }

  parts
}

// Time that's in several of the spans counts once.
pub fn total_time(spans: [Span]) -> Duration {
  sorted = spans.sorted_by(span => span.start)
  var total = 0s, reached = sorted.first()?.start else return 0s
  for span in sorted {
    if span.end <= reached { continue }
    total += span.end - max(span.start, reached)
    reached = span.end
  }

  total
}
