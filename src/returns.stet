// Recognizes a return to an earlier state of a piece. A save seldom catches the very moment after
// an undo, so a return with a little new work on top counts too.
import ./lines { Difference, Digest, Line }

// Below this, going back can't be told from finishing a line that was half typed.
const least_lines_undone = 3

// Whether a step that changed `step` lines went back to a state that it's now `gap` lines from.
fn is_near_return(step: Int, gap: Int) -> Bool {
  gap <= step / 2 and step - gap >= least_lines_undone
}

// The states that a piece has been through. They're numbered from 0, in order.
pub type Trail {
  digests: Set<Digest> = Set(),

  // For each state, the lines that it and the latest state don't share.
  gaps: List<Int> = [],

  // For each line, the states in which it came, went, came again and so on.
  turns: Map<Line, List<Size>> = Map(),
}

pub fn Trail.new() -> Trail { Trail {} }

// Adds the next state, which differs from the latest, and returns whether it's a return.
pub fn Trail.step(edit self, digest: Digest, difference: Difference) -> Bool {
  // Comparing with each earlier save in turn would be slow. But a line that comes or goes moves
  // every gap by one, the same way for whole runs of states. So note where each run begins, as the
  // change from the state before, and add them all up in one pass.
  var shifts = List.filled(@gaps.size + 1, 0)
  for line in difference.added { @turn(line, 1, edit shifts) }
  for line in difference.lost { @turn(line, -1, edit shifts) }

  var shift = 0, nearest = Int.max_value()
  for at, edit gap in @gaps {
    shift += shifts[at]
    gap += shift
    nearest = min(nearest, gap)
  }

  is_exact = @digests.has(digest)
  @digests.add(digest)
  @gaps.push(0)
  is_exact or is_near_return(difference.change().total(), nearest)
}

// `widening` is what the line adds to the gap of a state that doesn't have it.
fn Trail.turn(edit self, line: Line, widening: Int, edit shifts: [Int]) {
  edit turns = @turns.get_or_insert(line, [])
  shifts[0] += widening
  for count, state in turns {
    came = count % 2 == 0
    shifts[state] += if came { -2 * widening } else { 2 * widening }
  }

  turns.push(@gaps.size)
}
