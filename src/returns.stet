// Recognizes a return to an earlier state of a piece. A save seldom catches the very moment after
// an undo, so a return with a little new work on top counts too.
import bytes { Bytes }
import ./lines { Change, Difference, Digest, Line, Lines }
import ./names { Order }

// Below this, going back can't be told from finishing a line that was half typed.
const least_lines_undone = 3

// Whether a step that changed `step` lines went back to a state that it's now `gap` lines from.
fn is_near_return(step: Int, gap: Int) -> Bool {
  (gap <= 0 and step > 0) or (gap <= step / 2 and step - gap >= least_lines_undone)
}

pub data Footprint { order: Order, digest: Digest, line_count: Size }

pub Footprint is Bytes {
  version = 2

  fn upgrade(take old: FootprintV1) -> Footprint {
    Footprint { order: Order { major: old.order }, digest: old.digest, line_count: old.line_count }
  }
}

data FootprintV1 { order: Int, digest: Digest, line_count: Size }

pub FootprintV1 is Bytes

// Enough about every state that a piece has been in to recognize it once its saves are deleted.
pub type Trail {
  pub readonly footprints: List<Footprint> = [],  // in the order that they were found

  // For each line, the positions in `footprints` at which it came, went, came again and so on.
  turns: Map<Line, List<Size>> = Map(),
}
  claim every _, turns in @turns {
    every at in turns { at < @footprints.size }
  }

pub Trail is Bytes { is_saved = true }

pub fn Trail.new() -> Trail { Trail {} }

// Adds those footprints of another trail that have a new order in `orders`.
pub fn Trail.append(edit self, other: Trail, orders: [Order?]) {
  require orders.size == other.footprints.size

  // For each of the other's footprints, the position of the next one that's added.
  start = @footprints.size
  var places = List<Size>()
  for at, footprint in other.footprints {
    places.push(@footprints.size)
    if orders[at] is some(order) { @footprints.push(Footprint { ..footprint, order }) }
  }

  if @footprints.size == start { return }

  // The other trail begins with no lines.
  for _, edit turns in @turns {
    if turns.size % 2 == 1 { turns.push(start) }
  }

  for line, turns in other.turns {
    for at in turns {
      place = places[at]
      if place == @footprints.size { break }

      // Two turns in one place undo each other.
      edit own = @turns.get_or_insert(line, [])
      if own.last() == place { _ = own.pop() } else { own.push(place) }
    }
  }
}

// New orders for some footprints, by their old order and their digest.
pub type Moves = Map<(Order, Digest), Order>

pub fn Trail.moved(take self, moves: Moves) -> Trail {
  claim identical(result.turns, old @turns) and result.footprints.size == old @footprints.size
  claim every at, footprint in old @footprints {
    moves.has((footprint.order, footprint.digest)) or result.footprints[at] == footprint
  }

  footprints = @footprints.map(footprint => Footprint {
    ..footprint,
    order: moves.get((footprint.order, footprint.digest)) else footprint.order,
  })

  Trail { footprints, turns: @turns }
}

spec fn Trail.turns_of(self, line: Line) -> [Size] {
  if @turns.get(line) is some(turns) { turns } else { [] }
}

// 1 if a line that has these turns is in the footprint at `at`, and otherwise 0.
spec fn presence(turns: [Size], at: Int) -> Int {
  turn = turns.last() else return 0
  presence(turns[..turns.size - 1], at)
    + if turn > at { 0 } else if turns.size % 2 == 1 { 1 } else { -1 }
}

// Whether the footprint at `at` stands for just these lines.
pub spec fn Trail.has_lines(self, at: Int, held: Lines) -> Bool {
  0 <= at < @footprints.size
    and @footprints[at].line_count == held.size
    and every line: Line { presence(@turns_of(line), at) == Int(held.has(line)) }
}

// What a line adds to the gap between a save that has it and the footprint at `at`.
spec fn Trail.widening(self, line: Line, at: Int) -> Int { 1 - 2 * presence(@turns_of(line), at) }

// How many lines `other` and the footprint at `at` don't share.
pub spec fn Trail.gap(self, at: Int, other: Lines) -> Int {
  require 0 <= at < @footprints.size

  @footprints[at].line_count + lines.list_of(other).sum(line => @widening(line, at))
}

// The gap is what comparing the two saves would give.
pub proof fn Trail.gap_is_distance(self, at: Int, held: Lines, other: Lines) {
  require @has_lines(at, held)
  claim @gap(at, other) == lines.distance(held, other)

  lines.shared_sum(held, other, _ => 1)
  sum_same(lines.list_of(other), line => @widening(line, at), line => 1 - 2 * Int(held.has(line)))
  prove lines.count_missing(held, other)
    == held.size - lines.list_of(held).count(line => other.has(line))
}

// Whether this trail has all the footprints of `earlier`, and each stands for the same lines.
pub spec fn Trail.extends(self, earlier: Trail) -> Bool {
  earlier.footprints.is_prefix_of(@footprints) and every at in 0..earlier.footprints.size {
    every line: Line {
      presence(@turns_of(line), at) == presence(earlier.turns_of(line), at)
    }
  }
}

pub proof fn Trail.gaps_stay(self, earlier: Trail) {
  require @extends(earlier)
  claim every at in 0..earlier.footprints.size {
    every other: Lines { @gap(at, other) == earlier.gap(at, other) }
  }
}

// Whether a step to `next` went back to a state whose order `is_earlier`. It did if it has the same
// contents, if it changed some lines and now has the same ones, or if it's at most half as far from
// that as from `before`, and 3 lines nearer.
pub spec fn Trail.is_return(
  self,
  is_earlier: fn(Order) -> Bool,
  before: Lines,
  next: Lines,
  digest: Digest,
) -> Bool {
  step = lines.distance(before, next)
  any at, footprint in @footprints {
    is_earlier(footprint.order)
      and (footprint.digest == digest
        or (@gap(at, next) <= 0 and step > 0)
        or (2 * @gap(at, next) <= step and @gap(at, next) + 3 <= step))
  }
}

// Whether the work was ever in another state on its way from `left_at` to the one at `order`.
pub spec fn Trail.passed_through(self, left_at: Order, order: Order, digest: Digest) -> Bool {
  any footprint in @footprints {
    left_at < footprint.order < order and footprint.digest != digest
  }
}

// Goes through the states that still have saves, and adds the new ones to the trail.
pub type Walk {
  pub readonly trail: Trail,
  last_added: Lines,  // the lines of the trail's last footprint
  pub readonly current: Lines,
  gaps: List<Int>,  // for each footprint, the lines that it and `current` don't share
}
  claim every line: Line {
    @last_added.has(line) == (@trail.turns_of(line).size % 2 == 1)
  }
  claim @gaps.size == @trail.footprints.size
    and every at, gap in @gaps { gap == @trail.gap(at, @current) }

pub fn Walk.new(take trail: Trail) -> Walk {
  claim identical(result.trail, old trail) and result.current.is_empty()

  last_added = Set.of(trail.turns.filter_map((line, turns) => {
    if turns.size % 2 == 1 { line } else { none }
  }))

  gaps = trail.footprints.map(footprint => Int(footprint.line_count))
  Walk { trail, last_added, current: Set(), gaps }
}

pub data Step { change: Change, is_return: Bool }

// Moves on to the next state. `left_at` is the order of the save that the work moved on from.
pub fn Walk.step(
  edit self,
  left_at: Order,
  order: Order,
  digest: Digest,
  take next: Lines,
) -> Step {
  claim identical(@current, old next)
  claim result.change.lost == lines.count_missing(old @current, @current)
  claim result.change.added == lines.count_missing(@current, old @current)

  claim result.is_return
    == (old @trail).is_return(earlier => earlier <= left_at, old @current, @current, digest)

  // The trail has this state too, and forgets none.
  claim any footprint in @trail.footprints {
    footprint.digest == digest and footprint.order <= order
  }

  claim @trail.extends(old @trail)
  claim every at in old @trail.footprints.size..@trail.footprints.size {
    @trail.footprints[at].order == order
      and @trail.footprints[at].digest == digest
      and @trail.has_lines(at, @current)
  }

  difference = lines.compare(@current, next)
  change = difference.change()
  @trail.move_gaps(difference, edit @gaps)
  prove every at, gap in @gaps { gap == @trail.gap(at, next) } by {
    lines.sum_after_change(@current, next, difference, line => @trail.widening(line, at))
  }

  @current = next

  // Orders are slow to compare, and few footprints are near enough to need it.
  half_step = change.total() / 2
  var nearest = Int.max_value(), is_exact = false, is_known = false
  for at, footprint in @trail.footprints {
    if @gaps[at] <= half_step and footprint.order <= left_at { nearest = min(nearest, @gaps[at]) }
    if footprint.digest == digest {
      if footprint.order <= left_at { is_exact = true }
      if left_at <= footprint.order <= order { is_known = true }
    }
  }

  if not is_known { @add_footprint(order, digest) }

  Step { change, is_return: is_exact or is_near_return(change.total(), nearest) }
}

// Comparing with each earlier state in turn would be slow. But a line that comes or goes moves
// every gap by one, the same way for whole runs of footprints. So note where each run begins, as
// the change from the footprint before, and add them all up in one pass.
fn Trail.move_gaps(self, difference: Difference, edit gaps: [Int]) {
  proved require gaps.size == @footprints.size
  claim every at, gap in gaps {
    gap
      == (old gaps)[at]
        + lines.list_of(difference.added).sum(line => @widening(line, at))
        - lines.list_of(difference.lost).sum(line => @widening(line, at))
  }

  var shifts = List.filled(gaps.size + 1, 0)
  @note_lines(difference.added, 1, edit shifts)
  @note_lines(difference.lost, -1, edit shifts)

  var shift = 0
  for at, edit gap in gaps {
    invariant shift == shifts[..at].sum()

    shift += shifts[at]
    gap += shift
  }
}

fn Trail.note_lines(self, moved: Lines, sign: Int, edit shifts: [Int]) {
  proved require shifts.size == @footprints.size + 1, sign == 1 or sign == -1
  claim every at in 0..@footprints.size {
    shifts[..at + 1].sum()
      == (old shifts)[..at + 1].sum() + sign * lines.list_of(moved).sum(line => @widening(line, at))
  }

  listed = moved.keys()
  prove listed == lines.list_of(moved)
  for count, line in listed {
    invariant every at in 0..@footprints.size {
      shifts[..at + 1].sum()
        == (old shifts)[..at + 1].sum() + sign * listed[..count].sum(done => @widening(done, at))
    }

    @note_runs(line, sign, edit shifts)
  }
}

// `sign` is 1 for a line that has come, and -1 for one that has gone.
fn Trail.note_runs(self, line: Line, sign: Int, edit shifts: [Int]) {
  proved require shifts.size == @footprints.size + 1, sign == 1 or sign == -1
  claim every at in 0..@footprints.size {
    shifts[..at + 1].sum() == (old shifts)[..at + 1].sum() + sign * @widening(line, at)
  }

  shifts[0] += sign
  turns = @turns.get(line) else return
  for count, turn in turns {
    invariant every at in 0..@footprints.size {
      shifts[..at + 1].sum()
        == (old shifts)[..at + 1].sum() + sign * (1 - 2 * presence(turns[..count], at))
    }

    came = count % 2 == 0
    shifts[turn] += if came { -2 * sign } else { 2 * sign }
  }
}

fn Walk.add_footprint(edit self, order: Order, digest: Digest) {
  claim identical(@current, old @current) and @trail.extends(old @trail)
  claim @trail.footprints
    == old @trail.footprints + [Footprint { order, digest, line_count: @current.size }]
  claim @trail.has_lines(old @trail.footprints.size, @current)

  difference = lines.compare(@last_added, @current)
  @trail.add(
    Footprint { order, digest, line_count: @current.size },
    difference.added.union(difference.lost),
  )
  proof @trail.gaps_stay(old @trail)
  @last_added = @current
  @gaps.push(0)
}

// `turned` are the lines that have come or gone since the last footprint.
fn Trail.add(edit self, footprint: Footprint, turned: Lines) {
  claim @footprints == old @footprints + [footprint] and @extends(old self)
  claim every line: Line {
    @turns_of(line).size == (old self).turns_of(line).size + Int(turned.has(line))
      and presence(@turns_of(line), old @footprints.size) == @turns_of(line).size % 2
  }

  at = @footprints.size
  @footprints.push(footprint)
  for line in turned {
    invariant @footprints == old @footprints + [footprint]
    invariant every other: Line {
      @turns_of(other)
        == (old self).turns_of(other)
          + if turned.has(other) and not _rest.has(other) { [at] } else { [] }
    }

    @turns.get_or_insert(line, []).push(at)
  }

  prove every line: Line {
    @turns_of(line)
      == if turned.has(line) { (old self).turns_of(line) + [at] } else { (old self).turns_of(line) }
  }

  prove every line: Line { presence(@turns_of(line), at) == @turns_of(line).size % 2 } by {
    presence_at_end(@turns_of(line), at)
  }
}

proof fn presence_at_end(turns: [Size], at: Int) {
  require every turn in turns { turn <= at }
  claim presence(turns, at) == turns.size % 2
}
