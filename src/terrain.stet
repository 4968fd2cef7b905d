// Finds the falls in a series of heights.
import ./recording { Height, Point, metre }

// A racing chair takes about this far to lose the speed that a hill gave it.
pub const run_up = 500 * metre

// True if no height from first to last is more than `allowed` below an earlier one of them.
pub spec fn is_gentle(heights: [Height], first: Int, last: Int, allowed: Int) -> Bool {
  every high in first..=last {
    every low in high..=last { heights[high] - heights[low] <= allowed }
  }
}

// True if gentle ground that ends at `last` can't begin any earlier than `first`.
pub spec fn is_after_fall(heights: [Height], first: Int, last: Int, allowed: Int) -> Bool {
  first == 0 or any low in first..=last { heights[first - 1] - heights[low] > allowed }
}

// For each height, finds the earliest one since which there's been no fall of more than `allowed`.
pub fn gentle_since(heights: [Height], allowed: Size) -> List<Size> {
  claim result.size == heights.size
  claim every last, first in result { first <= last and is_gentle(heights, first, last, allowed) }
  claim every last, first in result { is_after_fall(heights, first, last, allowed) }

  var found = List<Size>(), first: Size = 0
  var top = heights.first() else return found
  for last, height in heights {
    invariant every at in first..last { heights[at] <= top }
    invariant is_gentle(heights, first, last - 1, allowed)

    if top - height > allowed {
      earliest = first
      first = last
      top = height
      while first > earliest and heights[first - 1] - height <= allowed {
        first -= 1
        top = max(top, heights[first])
      }
    }

    top = max(top, height)
    found.push(first)
  }

  found
}

// The greatest fall from one point to a later one.
pub fn greatest_fall(points: [Point]) -> Int {
  var top = points.first()?.height else return 0
  var greatest = 0
  for point in points {
    top = max(top, point.height)
    greatest = max(greatest, top - point.height)
  }

  greatest
}
