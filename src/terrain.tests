type Small = Int where 0 <= it <= 6

fn has_fall(heights: [Height], allowed: Int) -> Bool {
  for at, high in heights {
    if heights[at..].any(low => high - low > allowed) { return true }
  }

  false
}

test "finds just how far back the gentle ground reaches" (drawn: List<Small>, allowed: Small) {
  heights = drawn.map(height => Height(height))
  for last, first in gentle_since(heights, allowed) {
    expect not has_fall(heights[first..last + 1], allowed)
    expect first == 0 or has_fall(heights[first - 1..last + 1], allowed)
  }
}

test "a dip is a fall, though it ends as high as it began" {
  expect gentle_since([5, 3, 1, 3, 5], 3) == [0, 0, 1, 1, 1]
}
