import ./course { Course }
import ./samples { at_minute, draft, history_of, usual }

fn reasons_in(history: History, keep_last: Int = 1) -> List<Reason> {
  rank(history, Rules { ..usual, keep_last }, at_minute(10_000))
    .sorted_by(ranked => ranked.save.order)
    .map(ranked => ranked.reason)
}

fn reasons(saves: [(Int, Text)]) -> List<Reason> { reasons_in(history_of(saves)) }

fn reason_before_losing(lost: Int, line_count: Int) -> Reason {
  reasons([(0, draft(0, line_count)), (5, draft(lost, line_count) + "new")])[0]
}

test "each kind of save gets its reason" {
  found = reasons([
    (0, draft(0, 100)),
    (5, draft(0, 102)),
    (10, draft(0, 102)),
    (35, draft(0, 104)),
    (40, draft(0, 110)),
    (45, draft(0, 104)),
    (50, ""),
    (55, draft(20, 104)),
  ])

  expect found == [
    :progress(100),
    :repeat,
    :session_end(30m),
    :progress(2),
    :abandoned(6),
    :before_large_deletion(20, 104),
    :empty,
    :newest,
  ]
}

test "a deletion is large from 20 lines, or from a quarter of the save and 3 lines" {
  expect reason_before_losing(20, 1000) == :before_large_deletion(20, 1000)
  expect reason_before_losing(19, 1000) == :progress(1019)
  expect reason_before_losing(10, 40) == :before_large_deletion(10, 40)
  expect reason_before_losing(10, 41) == :progress(51)
  expect reason_before_losing(3, 3) == :before_large_deletion(3, 3)
  expect reason_before_losing(2, 3) == :progress(5)
}

test "a return or a loss of many lines is the reason, though the size drops too" {
  outline = "M".repeat(2000)
  expect reasons([(0, "a\n{outline}"), (5, ""), (10, "a")])[0] == :before_large_drop(2000, 2001)
  expect reasons([(0, "a"), (5, "a\n{outline}"), (10, "a")])[1] == :abandoned(1)
  expect reasons([(0, "a\nb\n{outline}"), (5, "c")])[0] == :before_large_deletion(3, 3)
}

test "a long line that's replaced by one as long is a small change" {
  expect reasons([(0, "M".repeat(5000)), (5, "L".repeat(5000))])[0] == :progress(2)
}

test "a pause just short of the limit doesn't end a session" {
  expect reasons([(0, "a"), (29, "a\nb")]) == [:progress(1), :newest]
}

test "an empty save doesn't take the place of the newest real one" {
  expect reasons([(0, "a"), (5, ""), (10, "\n")]) == [:newest, :empty, :newest_but_empty]
  expect reasons([(0, ""), (5, "")]) == [:empty, :newest_but_empty]
  expect reasons([]) == []
}

test "a save from the future doesn't expose the one that was really written last" {
  expect reasons([(0, "a"), (5, "a\nb"), (9_000_000, "a\nc")])
    == [:progress(1), :last_written, :newest]
}

test "the save that was written last stays, even if its name sorts earlier" {
  var history = history_of([(0, "a"), (5, "a"), (10, "a\nb")])
  history.states[0].repeats[0].written = at_minute(60)
  expect reasons_in(history) == [:last_written, :progress(1), :newest]
}

test "the save that was written last stays, even if this machine's clock is behind the disk's" {
  var history = history_of([(0, "a"), (5, "a\nb"), (10, "a\nb\nc")])
  history.states[0].save.written = at_minute(10_001)
  expect reasons_in(history) == [:last_written, :progress(1), :newest]
}

test "an empty save that was written last stays, beside the real one that was" {
  var history = history_of([(0, "a"), (5, ""), (10, ""), (15, "a\nb")])
  history.states[0].save.written = at_minute(60)
  history.empties[0].written = at_minute(65)
  expect reasons_in(history) == [:last_written, :newest_but_empty, :empty, :newest]
}

test "of saves that were all written at once, only the newest stays" {
  var history = history_of([(0, "a"), (5, "a\nb"), (10, "a\nb\nc")])
  for edit state in history.states { state.save.written = at_minute(60) }
  expect reasons_in(history) == [:progress(1), :progress(1), :newest]
}

test "from the last real save before one that can't be read yet, they all stay" {
  history = history_of([(0, "a"), (5, "b"), (10, "b"), (15, ""), (25, "c"), (30, "c"), (35, "d")])
  expect reasons_in(History { ..history, first_unread: Order { major: 20 } })
    == [:progress(2), :repeat, :awaits_unread, :empty, :awaits_unread, :awaits_unread, :newest]
  expect reasons_in(History { ..history, first_unread: Order { major: 40 } }) == reasons_in(history)
}

fn followed(take history: History) -> History {
  var course = Course {}
  _ = course.follow(edit history)
  history
}

// Returns the reason of the first of some saves, which have these numbers of lines.
fn first_reason(counts: [Int]) -> Reason {
  saves = List.filled_by(counts.size, at => (Int(at), draft(0, counts[at])))
  reasons_in(followed(history_of(saves)))[0]
}

test "a decline is a gradual deletion from 20 lines, or from a quarter of its start and 3 lines" {
  expect first_reason([100, 90, 80]) == :before_gradual_deletion(20, 100)
  expect first_reason([100, 90, 81]) == :shrinking
  expect first_reason([40, 35, 30]) == :before_gradual_deletion(10, 40)
  expect first_reason([41, 36, 31]) == :shrinking
  expect first_reason([4, 2, 1]) == :before_gradual_deletion(3, 4)
  expect first_reason([3, 2, 1]) == :shrinking
}

test "the start of a shallow decline is ranked as any other save once that has ended" {
  expect first_reason([100, 90, 81, 86]) == :progress(110)
}

test "a gradual deletion is labeled by lines if it can be, and otherwise by size" {
  (count, expected) = each(
    (80, Reason.before_gradual_deletion(20, 101)),
    (81, Reason.before_gradual_drop(1552, 2790)),
  )

  history = history_of([
    (0, draft(0, 100) + "M".repeat(2000)),
    (5, draft(0, 90) + "M".repeat(1300)),
    (10, draft(0, count) + "M".repeat(600)),
  ])

  expect reasons_in(followed(history))[0] == expected
}

test "a start that always stays for another reason is labeled with that" {
  expect first_reason([100, 80, 70]) == :before_large_deletion(20, 100)

  var history = history_of([(0, draft(0, 100)), (5, draft(0, 90)), (10, draft(0, each(80, 85)))])
  history.states[0].save.written = at_minute(60)
  expect reasons_in(followed(history))[0] == :last_written
}

test "the last saves stay, and those in a row with the same contents count as one" {
  history = history_of([(0, "a"), (5, "b"), (10, "b"), (60, "c"), (65, "c")])
  expect reasons_in(history, keep_last: 2) == [:progress(2), :repeat, :recent(2), :repeat, :newest]

  count = each(3, 4, Int.max_value())
  expect reasons_in(history, count) == [:recent(count), :repeat, :recent(count), :repeat, :newest]
}

test "an empty save isn't one of the last saves, and doesn't part two that are the same" {
  history = history_of([(0, "a"), (5, "b"), (10, "c"), (15, ""), (20, "c"), (25, " "), (30, "")])
  expect reasons_in(history, keep_last: 2)
    == [:progress(2), :recent(2), :repeat, :empty, :newest, :empty, :newest_but_empty]
}

test "a return to earlier contents counts as another of the last saves" {
  history = history_of([(0, "a"), (5, "b"), (10, "c"), (15, "b")])
  expect reasons_in(history, keep_last: 3) == [:progress(2), :recent(3), :abandoned(1), :newest]
}

test "one of the last saves that always stays for another reason is labeled with that" {
  var history = history_of([(0, "a"), (5, "b"), (10, "c"), (15, "d"), (25, "e")])
  history.states[2].save.written = at_minute(60)
  history.first_unread = Order { major: 20 }
  expect reasons_in(history, keep_last: 4)
    == [:progress(2), :recent(4), :last_written, :awaits_unread, :newest]

  history.is_out_of_order = true
  expect reasons_in(history, keep_last: 4).all(reason => reason is :out_of_order)

  declining = history_of([(0, draft(0, 100)), (5, draft(0, 90)), (10, draft(0, 80))])
  expect reasons_in(followed(declining), keep_last: 3)
    == [:before_gradual_deletion(20, 100), :recent(3), :newest]
}

test "reasons rank from empty saves up to those that always stay" {
  ascending: List<Reason> = [
    :empty,
    :repeat,
    :progress(1),
    :progress(1_000_000),
    :session_end(30m),
    :session_end(48h),
    :abandoned(1),
  ]

  worths = ascending.map(reason => Ranked { save: samples.save_at(0, ""), reason }.worth())
  for at in 1..worths.size { expect worths[at - 1] < worths[at] }
}

test "a large deletion is seen in saves whose lines end with a carriage return alone" {
  found = reasons([(0, draft(0, 100).replace("\n", "\r")), (5, draft(0, 1).replace("\n", "\r"))])
  expect found == [:before_large_deletion(99, 100), :newest]
}
