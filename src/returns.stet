// Recognizes a return to an earlier state of a piece. A save seldom catches the very moment after
// an undo, so a return with a little new work on top counts too.
import ./lines { Change, Difference, Digest, Line, Lines }

// Below this, going back can't be told from finishing a line that was half typed.
const least_lines_undone = 3

// Whether a step that changed `step` lines went back to a state that it's now `gap` lines from.
fn is_near_return(step: Int, gap: Int) -> Bool {
  gap <= step / 2 and step - gap >= least_lines_undone
}

pub data Footprint { order: Int, digest: Digest, line_count: Size }

// Enough about every state that a piece has been in to recognize it once its saves are deleted.
pub data Trail {
  footprints: List<Footprint> = [],  // in the order that they were found

  // For each line, the positions in `footprints` at which it came, went, came again and so on.
  turns: Map<Line, List<Size>> = Map(),
}

// Goes through the states that still have saves, and adds the new ones to the trail.
pub type Walk {
  pub readonly trail: Trail,
  last_added: Lines,  // the lines of the trail's last footprint
  pub readonly current: Lines,
  gaps: List<Int>,  // for each footprint, the lines that it and `current` don't share
}

pub fn Walk.new(take trail: Trail) -> Walk {
  claim identical(result.trail, old trail) and result.current.is_empty()

  last_added = Set.of(trail.turns.filter_map((line, turns) => {
    if turns.size % 2 == 1 { line } else { none }
  }))

  gaps = trail.footprints.map(footprint => Int(footprint.line_count))
  Walk { trail, last_added, current: Set(), gaps }
}

pub data Step { change: Change, is_return: Bool }

// Moves on to the next state. `left_at` is the order of the save that the work moved on from.
pub fn Walk.step(edit self, left_at: Int, order: Int, digest: Digest, take next: Lines) -> Step {
  claim identical(@current, old next)
  claim result.change.lost == lines.count_missing(old @current, @current)
  claim result.change.added == lines.count_missing(@current, old @current)

  // Going back to the very contents of an earlier state is a return.
  claim every footprint in old @trail.footprints {
    if footprint.order <= left_at and footprint.digest == digest { result.is_return }
  }

  // The trail has this state too, and forgets none.
  claim any footprint in @trail.footprints {
    footprint.digest == digest and footprint.order <= order
  }

  claim (old @trail.footprints).is_prefix_of(@trail.footprints)

  difference = lines.compare(@current, next)
  change = difference.change()
  @move_gaps(difference)
  @current = next

  var nearest = Int.max_value(), is_exact = false, is_known = false
  for at, footprint in @trail.footprints {
    if footprint.order <= left_at {
      nearest = min(nearest, @gaps[at])
      if footprint.digest == digest { is_exact = true }
    }

    if footprint.digest == digest and left_at <= footprint.order <= order { is_known = true }
  }

  if not is_known {
    @add_footprint(Footprint { order, digest, line_count: @current.size })
  }

  Step { change, is_return: is_exact or is_near_return(change.total(), nearest) }
}

// Comparing with each earlier state in turn would be slow. But a line that comes or goes moves
// every gap by one, the same way for whole runs of footprints. So note where each run begins, as
// the change from the footprint before, and add them all up in one pass.
fn Walk.move_gaps(edit self, difference: Difference) {
  var shifts = List.filled(@gaps.size + 1, 0)
  for line in difference.added { @trail.note_runs(line, 1, edit shifts) }
  for line in difference.lost { @trail.note_runs(line, -1, edit shifts) }

  var shift = 0
  for at, edit gap in @gaps {
    shift += shifts[at]
    gap += shift
  }
}

// `widening` is what the line adds to the gap of a footprint that doesn't have it.
fn Trail.note_runs(self, line: Line, widening: Int, edit shifts: [Int]) {
  shifts[0] += widening
  turns = @turns.get(line) else return
  for count, at in turns {
    came = count % 2 == 0
    shifts[at] += if came { -2 * widening } else { 2 * widening }
  }
}

fn Walk.add_footprint(edit self, footprint: Footprint) {
  difference = lines.compare(@last_added, @current)
  at = @trail.footprints.size
  for line in difference.added.union(difference.lost) {
    @trail.turns.get_or_insert(line, []).push(at)
  }

  @trail.footprints.push(footprint)
  @last_added = @current
  @gaps.push(0)
}
