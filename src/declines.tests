fn points_of(amounts: [Size]) -> List<Point> { amounts.map(amount => Point { amount }) }

fn depths(amounts: [Size], measure: Measure = :lines) -> List<Size> {
  find(points_of(amounts), measure).map(decline => decline.depth)
}

fn going_on(amounts: [Size]) -> Size? {
  find(points_of(amounts), :lines).find_where(decline => decline.is_going_on)
}

test "a decline starts at the last save before a smaller one, and is as deep as its lowest" {
  expect depths([90, 100, 100, 90, 90, 80, 82]) == [0, 0, 20, 0, 0, 0, 0]
  expect depths([100, 99]) == [1, 0]
  expect depths([100]) == [0] and depths([]) == []
}

test "a decline ends 5 lines above its lowest save, and that save may start the next" {
  expect depths([100, 90, 94, 80]) == [20, 0, 0, 0]
  expect depths([100, 90, 95, 80]) == [10, 0, 15, 0]
  expect depths([100, 90, 93, 95, 80]) == [10, 0, 0, 15, 0]
}

test "a decline ends when it's back at its start" {
  expect depths([100, 98, 99, 90]) == [10, 0, 0, 0]
  expect depths([100, 98, 100, 90]) == [2, 0, 10, 0]
}

test "a decline in size starts above 1,000 bytes, and ends 250 above its lowest save" {
  expect depths([1000, 1, 1001, 1], :bytes) == [0, 0, 1000, 0]
  expect depths([4000, 3400, 3649, 3000], :bytes) == [1000, 0, 0, 0]
  expect depths([4000, 3400, 3650, 3000], :bytes) == [600, 0, 650, 0]
}

test "a decline is going on until a save ends it" {
  expect going_on([100, 101, 90, 94]) == 1
  expect going_on([100, 101, 90, 95]) is none
  expect going_on([100, 100]) is none
}

test "a decline that's too deep for a point's limit starts at the next point that allows it" {
  for (limit, expected) in [(30, [30, 0, 0, 0]), (29, [0, 0, 10, 0]), (0, [0, 0, 10, 0])] {
    points = [Point { amount: 100, limit: Size(limit) }, Point { amount: 90, limit: 0 }]
      + points_of([80, 70])
    expect find(points, :lines).map(decline => Int(decline.depth)) == expected
  }
}
