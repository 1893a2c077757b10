import ./samples { draft, history_of }

// Follows saves that are given by their minute and their number of lines. Returns the starts by
// minute, each with its depth in lines and whether it's going on.
fn Course.starts(
  edit self,
  saves: [(Int, Int)],
  doomed: [Int] = [],
  unread: Int? = none,
) -> List<(Int, Int, Bool)> {
  var history = history_of(saves.map(((minute, count)) => (minute, draft(0, count))))
  history.first_unread = unread.map(minute => Order { major: minute })
  _ = @follow(edit history)
  self = @with_marks_for(history.states, Set.of(doomed.map(minute => "{minute}")))
  history.states
    .filter(state => state.start != Start {})
    .map(state => (state.save.order.major, Int(state.start.depths.lines), state.start.is_going_on))
}

test "a decline starts at the last of its repeats, and passes over an empty save" {
  var course = Course {}
  expect course.starts([(0, 16), (1, 16), (2, 14), (3, 0), (4, 12)]) == [(1, 4, true)]
}

test "a gap hides neither a decline's lowest save nor its end" {
  var course = Course {}
  _ = course.starts([(0, 100), (1, 80), (2, 90), (3, 85)], doomed: [1])
  expect course.starts([(0, 100), (2, 90), (3, 85), (4, 70)]) == [(0, 20, false), (2, 20, true)]
}

test "a gap doesn't join shallow declines into a deep one" {
  var course = Course {}
  _ = course.starts([(0, 100), (1, 90), (2, 95), (3, 80), (4, 85)], doomed: [1, 2, 3])
  expect course.starts([(0, 100), (4, 85)]) == [(0, 10, false)]
}

test "a save in the middle of a decline doesn't start one when the start has been deleted" {
  var course = Course {}
  _ = course.starts([(0, 100), (1, 90), (2, 80), (3, 85)], doomed: [0])
  expect course.starts([(1, 90), (2, 80), (3, 85)]) == []
}

test "a doomed save that's still there, or one that takes its name, counts in place of its mark" {
  var course = Course {}
  _ = course.starts([(0, 100), (1, 110), (2, 120)], doomed: [1])
  expect course.starts([(0, 100), (1, each(100, 110)), (2, 120)]) == []
  expect course.marks.is_empty()
}

test "a save that turns up inside a gap takes its place among the marks" {
  var course = Course {}
  _ = course.starts([(0, 90), (2, 91), (3, 92), (4, 93)], doomed: [2, 3])
  expect course.starts([(0, 90), (1, 120), (4, 93)]) == [(1, 29, true)]
}

test "a depth is remembered when someone else removes the lowest save, and passes to a repeat" {
  var course = Course {}
  _ = course.starts([(0, 100), (1, 70)])
  expect course.starts([(0, 100), (2, 100)]) == [(2, 30, false)]
  expect course.starts([(2, 100), (3, 101)]) == [(2, 30, false)]
}

test "when someone else removes a start, the next save that's left takes its place" {
  var course = Course {}
  _ = course.starts([(0, 100), (1, 90), (2, 80)], doomed: [1])
  expect course.starts([(2, 80), (3, 70)]) == [(2, 10, true)]
}

test "the marks after the last real save wait until a later save is back" {
  var course = Course {}
  _ = course.starts([(0, 100), (1, 90), (2, 95), (3, 96)], doomed: [1, 2])
  expect course.starts([(0, 100)]) == [(0, 10, false)]
  expect course.starts([(0, 100), (3, 96), (4, 80)]) == [(0, 10, false), (3, 16, true)]
}

test "a decline is followed no further than the real save before one that can't be read yet" {
  var course = Course {}
  expect course.starts([(0, 100), (1, 90), (3, 96), (4, 50)], unread: 2) == [(0, 10, true)]
  expect course.starts([(0, 100), (1, 90), (3, 90)], unread: 2) == [(0, 10, true)]
  expect course.depths.size == 1
}

test "repeats that only an unreadable save divides don't learn each other's depths" {
  var course = Course {}
  saves = [(0, 100), (1, 70), (2, 100), (3, 101)]
  _ = course.starts(saves)
  _ = course.starts([(0, 100), (2, 100), (3, 101)], unread: 1)
  expect course.starts(saves) == [(0, 30, false)]
}
