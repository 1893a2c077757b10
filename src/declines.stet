// Finds the declines in a series of line counts, or of text sizes.

// A decline only starts above `floor`, and ends once it's `rise` above its lowest save.
pub table Measure | floor: Size | rise: Size {
  lines           | 0           | 5
  bytes           | 1000        | 250
}

// A save's lines or its text size. If it has a limit, it starts no decline that's deeper.
pub data Point { amount: Size, limit: Size? = none }

// The decline that a save starts. If it starts none, the depth is 0.
pub data Decline { depth: Size = 0, is_going_on: Bool = false }

// Whether a decline from `start` is still going on at `at`.
pub spec fn lasts(points: [Point], start: Int, at: Int, rise: Int) -> Bool {
  0 <= start < at < points.size and every later in start + 1..at + 1 {
    points[later].amount < points[start].amount
      and every earlier in start..later { points[later].amount < points[earlier].amount + rise }
  }
}

// Whether the next point is lower, and no decline is going on already.
pub spec fn is_start(points: [Point], at: Int, floor: Int, rise: Int) -> Bool {
  lasts(points, at, at + 1, rise) and points[at].amount > floor and not any earlier in 0..at {
    points[earlier].amount > floor and lasts(points, earlier, at, rise)
  }
}

// This is why `is_start` needn't ask whether the earlier point is a start too.
pub proof fn inner_decline_ends_first(points: [Point], outer: Int, inner: Int, at: Int, rise: Int) {
  require lasts(points, outer, inner, rise), lasts(points, inner, at, rise)
  claim lasts(points, outer, at, rise)
}

// Whether `decline` is as deep as any that starts at `start`, and is going on if that one is.
pub spec fn covers(decline: Decline, points: [Point], start: Int, floor: Int, rise: Int) -> Bool {
  not is_start(points, start, floor, rise) or every at in start + 1..points.size {
    if lasts(points, start, at, rise) {
      decline.depth >= points[start].amount - points[at].amount
        and (decline.is_going_on or at < points.size - 1)
    }
  }
}

// Returns the decline that each point starts.
pub fn find(points: [Point], measure: Measure) -> List<Decline> {
  claim result.size == points.size
  claim every at, point in points {
    if point.limit is none { covers(result[at], points, at, measure.floor, measure.rise) }
  }

  var found = List.filled(points.size, Decline {}), at = 0
  while at < points.size {
    // The points that are skipped are inside a decline, so none of them is a start.
    invariant every done in 0..at {
      if points[done].limit is none {
        covers(found[done], points, done, measure.floor, measure.rise)
      }
    }

    start = points[at]
    if start.amount > measure.floor and start.limit != 0 {
      (depth, end) = follow(points, at, measure)
      if depth <= (start.limit else depth) {
        found[at] = Decline { depth, is_going_on: depth > 0 and end == points.size }
        at = end
        continue
      }
    }

    at += 1
  }

  found
}

// Returns the depth of a decline from `start`, and the position of the point that ends it, or else
// the number of points.
fn follow(points: [Point], start: Size, measure: Measure) -> (Size, Size) {
  require start < points.size
  claim start < result.1 <= points.size
  claim every at in start + 1..points.size {
    lasts(points, start, at, measure.rise) == (at < result.1)
  }

  claim every at in start..result.1 { result.0 >= points[start].amount - points[at].amount }

  top = points[start].amount
  var lowest = top, end = start + 1
  while end < points.size and points[end].amount < min(top, lowest + measure.rise) {
    invariant every at in start..end { lowest <= points[at].amount }
    invariant any at in start..end { lowest == points[at].amount }

    lowest = min(lowest, points[end].amount)
    end += 1
  }

  (top - lowest, end)
}
