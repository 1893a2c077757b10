// Finds the declines in a series of line counts, or of text sizes.

// A decline only starts above `floor`, and ends once it's `rise` above its lowest save.
pub table Measure | floor: Size | rise: Size {
  lines           | 0           | 5
  bytes           | 1000        | 250
}

// A save's lines or its text size. If it has a limit, it starts no decline that's deeper.
pub data Point { amount: Size, limit: Size? = none }

// The decline that a save starts. If it starts none, the depth is 0.
pub data Decline { depth: Size = 0, is_going_on: Bool = false }

// Returns the decline that each point starts.
pub fn find(points: [Point], measure: Measure) -> List<Decline> {
  var found = List.filled(points.size, Decline {}), at = 0
  while at < points.size {
    start = points[at]
    if start.amount > measure.floor and start.limit != 0 {
      (depth, end) = follow(points, at, measure)
      if depth <= (start.limit else depth) {
        found[at] = Decline { depth, is_going_on: depth > 0 and end == points.size }
        at = end
        continue
      }
    }

    at += 1
  }

  found
}

// Returns the depth of a decline from `start`, and the position of the point that ends it, or else
// the number of points.
fn follow(points: [Point], start: Size, measure: Measure) -> (Size, Size) {
  top = points[start].amount
  var lowest = top, end = start + 1
  while end < points.size and points[end].amount < min(top, lowest + measure.rise) {
    lowest = min(lowest, points[end].amount)
    end += 1
  }

  (top - lowest, end)
}
