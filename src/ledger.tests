import ./ranking { Reason }
import ./samples { draft }
import ./shelf { Shelf }

fn shelf_of(saves: [(Int, Text)]) -> Shelf { Shelf { saves: Map.of_pairs(saves) } }

test "an abandoned save stays when the saves that showed it up are gone" {
  var shelf = shelf_of([(0, "a"), (5, "a\nb"), (10, "a"), (15, "a\nc")])
  expected = Map.of_pairs([(5, Reason.abandoned(1)), (15, Reason.newest)])
  expect shelf.thin(0) == expected
  expect shelf.thin(0) == expected
}

test "a gap that thinning left isn't a pause or a large deletion" {
  var shelf = Shelf {}
  for step in 0..20 {
    shelf.saves[step * 5] = draft(100 + 2 * step, 300 + 2 * step)
  }

  expect shelf.thin(4000).size == 2
  expect shelf.thin(4000)[0] == :progress(202)
}

test "a gap that thinning left isn't a large drop in size" {
  var shelf = Shelf {}
  for step in 0..4 {
    shelf.saves[step * 5] = draft(0, 10) + "M".repeat(2000 - 600 * step)
  }

  expect shelf.thin(2400).keys().sorted() == [0, 15]
  expect shelf.thin(0)
    == Map.of_pairs([(0, Reason.before_gradual_drop(1800, 2070)), (15, Reason.newest)])
}

test "when a protected save is removed by hand, the one before it takes its place" {
  var shelf = shelf_of([(0, draft(0, 100)), (5, draft(0, 101)), (10, draft(50, 101))])
  _ = shelf.thin(1_000_000)
  _ = shelf.saves.swap_remove(5)
  expect shelf.thin(0)[0] == :before_large_deletion(50, 100)
}

test "a save that was away for one run is still protected when it's back" {
  var shelf = shelf_of([(0, "a"), (5, "a\nb"), (10, "a"), (15, "a\nc")])
  _ = shelf.thin(0)
  _ = shelf.saves.swap_remove(5)
  _ = shelf.thin(0)
  shelf.saves[5] = "a\nb"
  expect shelf.thin(0)[5] == :abandoned(1)
}

test "a pause that was only a missing save is taken back when it turns up" {
  var shelf = shelf_of([(0, "a"), (40, "a\nb\nc")])
  expect shelf.thin(1_000_000)[0] == :session_end(40m)
  shelf.saves[20] = "a\nb"
  expect shelf.thin(1_000_000)[0] == :progress(1)
}

test "a save that turns up late, or is rewritten, is measured afresh" {
  var shelf = shelf_of([(0, draft(0, 100)), (10, draft(0, 101)), (20, draft(0, 102))])
  _ = shelf.thin(1_000_000)
  minute = each(5, 10)
  shelf.saves[minute] = draft(500, 600)
  reasons = shelf.thin(0)
  expect reasons[0] == :before_large_deletion(100, 100)
  expect reasons[minute] == :abandoned(100)
}

test "a return is seen once the save that it went back to turns up" {
  var shelf = shelf_of([(0, "a"), (10, "a\nb\nc"), (15, "a\nb"), (20, "a\nb\nd")])
  _ = shelf.thin(1_000_000)
  shelf.saves[5] = "a\nb"
  expect shelf.thin(0).get(10) == :abandoned(1)
}

test "neighbors that no run has seen together are measured, though each has a note" {
  var shelf = shelf_of([(5, draft(50, 100)), (10, draft(0, 200))])
  _ = shelf.thin(1_000_000)
  _ = shelf.saves.swap_remove(5)
  shelf.saves[0] = draft(0, 100)
  _ = shelf.thin(1_000_000)
  shelf.saves[5] = draft(50, 100)
  expect shelf.thin(0).get(0) == :before_large_deletion(50, 100)
}

test "a ledger that's damaged or cut short is refused" (position: u16, flipped: u8) {
  var shelf = shelf_of([(0, "a"), (5, "a\nb")])
  _ = shelf.thin(0)
  var contents = shelf.ledger.encode()
  at = Int(position) % contents.size
  if flipped == 0 { contents.truncate(at) } else { contents[at] ^= flipped }
  expect decode(contents) is none
}

test "thinning along the way changes no survivor's reason, and loses no protected save" (
  events: List<(samples.Edit, u16?)>,
) {
  var whole = Shelf {}, thinned = Shelf {}, work = samples.Work {}
  for (change, allowance) in events {
    text = work.save_after(change)
    whole.saves[work.minute] = text
    thinned.saves[work.minute] = text
    if allowance is some(size) { _ = thinned.thin(size) }
  }

  expected = whole.thin(Int.max_value())
  for minute, reason in thinned.thin(Int.max_value()) { expect reason == expected[minute] }
  for minute, reason in expected {
    if ranking.tier_of(reason) is :protected { expect thinned.saves.has(minute) }
  }
}
