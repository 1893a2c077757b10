import ./lines
import ./samples { draft }

// Takes the steps to the texts at these positions, and returns which are returns.
fn Walk.visit(edit self, texts: [Text], positions: [Int]) -> List<Bool> {
  var left_at = Order { major: -1 }, verdicts = List<Bool>()
  for at in positions {
    order = Order { major: at }
    verdicts.push(@step(left_at, order, lines.digest_of(texts[at]), lines.of(texts[at])).is_return)
    left_at = order
  }

  verdicts
}

fn all_positions(texts: [Text]) -> List<Int> { List.filled_by(texts.size, at => Int(at)) }

fn returns(texts: [Text]) -> List<Bool> {
  var walk = Walk.new(Trail {})
  walk.visit(texts, all_positions(texts))
}

test "the very same contents are a return, however little was undone" {
  expect returns(["hem 2", "hem 3", "hem 4", "hem 2"]) == [false, false, false, true]
  expect returns(["a\nb", "b\na", "a\nb"]) == [false, false, true]
}

test "an undo with a little new work on top is a return" {
  base = draft(0, 100)
  expect returns([base, draft(0, 104), draft(0, 108), base + draft(200, 202)])
    == [false, false, false, true]
}

test "the new work may be as large as what was undone, and no larger" {
  base = draft(0, 100)
  expect returns([base, draft(0, 103), base + draft(200, 203)])[2]
  expect not returns([base, draft(0, 103), base + draft(200, 204)])[2]
}

test "steady work, a finished line and a deletion of old lines aren't returns" {
  expect not returns([draft(0, 10), draft(0, 20), draft(0, 30)]).has(true)
  expect not returns(["a", "a\nhem", "a\nhem 2cm"]).has(true)
  expect not returns([draft(0, 50), draft(0, 60), draft(30, 60)]).has(true)
}

test "a return is recognized after the earlier state's save is gone" {
  texts: List<Text> = [draft(0, 100), draft(0, 108), draft(0, 100) + each("", "one more")]
  var first = Walk.new(Trail {})
  _ = first.visit(texts, [0, 1])

  var second = Walk.new(first.trail)
  expect second.visit(texts, [1, 2]) == [false, true]
  expect second.trail.footprints.map(footprint => footprint.order.major) == [0, 1, 2]
}

test "saves that are restored from a backup aren't returns to themselves" {
  texts: List<Text> = [draft(0, 10), draft(0, 20), draft(0, 30)]
  var first = Walk.new(Trail {})
  _ = first.visit(texts, [0, 1, 2])

  var second = Walk.new(first.trail)
  expect second.visit(texts, [0, 1, 2]) == [false, false, false]
  expect second.trail == first.trail
}

type Word = dart | hem | notch | seam
data Sample { words: List<Word>, is_in_first_walk: Bool, is_in_second_walk: Bool }

test "the gaps are those that comparing every pair of saves gives" (samples: List<Sample>) {
  texts = samples.map(sample => sample.words.map(word => word.name).join("\n"))
  var first = Walk.new(Trail {})
  _ = first.visit(texts, all_positions(texts).filter(at => samples[at].is_in_first_walk))

  var second = Walk.new(first.trail)
  _ = second.visit(texts, all_positions(texts).filter(at => samples[at].is_in_second_walk))
  expect second.gaps == second.trail.footprints.map(footprint => {
    lines.compare(lines.of(texts[footprint.order.major]), second.current).change().total()
  })
}

test "trails that are joined keep their footprints' lines, whichever are left out" (
  samples: List<Sample>,
  left_out: List<u8>,
) {
  texts = samples.map(sample => sample.words.map(word => word.name).join("\n"))
  var joined = Trail {}
  for is_first in [true, false] {
    var part = Walk.new(Trail {})
    _ = part.visit(
      texts,
      all_positions(texts).filter(at => samples[at].is_in_first_walk == is_first),
    )
    orders = part.trail.footprints.map(footprint => {
      if left_out.any(at => at % samples.size == footprint.order.major) {
        none
      } else {
        footprint.order
      }
    })

    start = joined.footprints.size
    joined.append(part.trail, orders)
    expect joined.footprints[start..].map(footprint => footprint.order)
      == orders.filter_map(order => order)
  }

  var walk = Walk.new(joined)
  _ = walk.visit(texts, all_positions(texts).filter(at => samples[at].is_in_second_walk))
  expect walk.gaps == walk.trail.footprints.map(footprint => {
    lines.compare(lines.of(texts[footprint.order.major]), walk.current).change().total()
  })
}
