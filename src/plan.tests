import ./samples { at_minute, draft, history_of, usual }

fn survivors(pieces: [List<(Int, Text)>], allowance: Int) -> List<Int> {
  plan = decide(pieces.map(saves => history_of(saves)), usual, at_minute(10_000), allowance)
  plan.kept.map(ranked => ranked.save.order.major).sorted()
}

// Every line takes 9 bytes. The saves take 18, 27, 27, 36 and 45, and the fourth ends a session.
fn cape() -> List<(Int, Text)> {
  [
    (0, draft(10, 12)),
    (5, draft(10, 13)),
    (10, draft(10, 13)),
    (15, draft(10, 14)),
    (90, draft(10, 15)),
  ]
}

test "saves go in order of worth, and only until the rest fit" {
  expect survivors([cape()], 153) == [0, 5, 10, 15, 90]
  expect survivors([cape()], 152) == [0, 10, 15, 90]
  expect survivors([cape()], 125) == [0, 15, 90]
  expect survivors([cape()], 98) == [15, 90]
  expect survivors([cape()], 80) == [90]
  expect survivors([cape()], 0) == [90]
}

test "the pieces share one allowance, and each keeps its newest save" {
  hood: List<(Int, Text)> = [(1, draft(10, 13)), (6, draft(10, 14))]
  expect survivors([cape(), hood], 144) == [1, 6, 15, 90]
  expect survivors([cape(), hood], 0) == [6, 90]
}

test "empty saves, however large, don't change which real ones stay" (allowance: u8) {
  padding = " ".repeat(100)
  var with_empties = cape()
  with_empties.insert(1, (3, padding))
  with_empties.push((99, padding))
  expect survivors([with_empties], allowance).filter(minute => minute is not 3 | 99)
    == survivors([cape()], allowance)
}

test "no saves make an empty plan" { expect survivors([[]], 0) == [] }

test "a save of nothing but white space doesn't displace a real one, whatever the space" {
  space = each("\u{a0}\n", "\u{3000}", "\u{b}", "\u{200b}")
  expect survivors([[(0, "a"), (5, space)]], 1) == [0, 5]
}
