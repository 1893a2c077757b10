// Follows a piece's declines from run to run. A decline can span any number of the gaps that
// thinning leaves, so each state that's deleted leaves a mark, and each run goes through the marks
// and the saves together, as if nothing had been deleted.
import ./declines { Point }
import ./history { Amounts, History, Save, Start, State }
import ./lines { Digest }
import ./names { Order }

pub data Mark { order: Order, name: Text, digest: Digest, amounts: Amounts }

pub data Course {
  marks: List<Mark> = [],

  // The deepest that each save's declines have been, by its name and contents.
  depths: Map<(Text, Digest), Amounts> = Map(),
}

fn Course.depths_of(self, name: Text, digest: Digest) -> Amounts {
  @depths.get((name, digest)) else Amounts {}
}

fn deeper(a: Amounts, b: Amounts) -> Amounts {
  Amounts { lines: max(a.lines, b.lines), bytes: max(a.bytes, b.bytes) }
}

// The marks and the states that are followed, in order. `places` has each state's position.
data Lineup { lines: List<Point> = [], bytes: List<Point> = [], places: List<Size> = [] }

fn Lineup.add(edit self, amounts: Amounts, limits: Amounts?) {
  @lines.push(Point { amount: amounts.lines, limit: limits?.lines })
  @bytes.push(Point { amount: amounts.bytes, limit: limits?.bytes })
}

fn is_followed(save: Save, first_unread: Order?) -> Bool {
  unread = first_unread else return true
  save.order < unread
}

// Stops at the last real save, or the last before one that can't be read yet.
fn Course.line_up(self, history: History) -> Lineup {
  marks = @marks.sorted_by(mark => (mark.order, mark.name[..]))
  var lineup = Lineup {}, next = 0
  for state in history.states {
    saves = state.saves()
    save = saves.last_where(save => is_followed(save, history.first_unread)) else break
    while marks.get(next) is some(mark) and (mark.order, mark.name) < (save.order, save.name) {
      // If someone removes a start, its decline has to pass to a save that can still be kept.
      lineup.add(mark.amounts, limits: @depths_of(mark.name, mark.digest))
      next += 1
    }

    lineup.places.push(lineup.lines.size)
    lineup.add(state.amounts(), limits: none)
  }

  lineup
}

// Gives each state the declines that it starts, and remembers their depths.
pub fn Course.follow(edit self, edit history: History) {
  // A doomed save may have outlived its run, and a new save may have taken a deleted one's name.
  saves = history.states.flat_map(state => state.saves()) + history.empties
  present = Set.of(saves.map(save => save.name))
  @marks.retain(mark => not present.has(mark.name))

  lineup = @line_up(history)
  by_lines = declines.find(lineup.lines, :lines)
  by_bytes = declines.find(lineup.bytes, :bytes)
  first_unread = history.first_unread
  for at, place in lineup.places {
    edit state = history.states[at]
    found = Amounts { lines: by_lines[place].depth, bytes: by_bytes[place].depth }
    state.start = Start {
      depths: deeper(found, @remembered(state)),
      is_going_on: by_lines[place].is_going_on or by_bytes[place].is_going_on,
    }

    if state.start.depths != Amounts {} and is_followed(state.save, first_unread) {
      @depths[(state.save.name, state.save.digest)] = state.start.depths
    }
  }
}

fn Course.remembered(self, state: State) -> Amounts {
  var depths = Amounts {}
  for save in state.saves() { depths = deeper(depths, @depths_of(save.name, save.digest)) }
  depths
}

// A repeat needs no mark, since the last save of its state stands for it.
pub fn Course.with_marks_for(take self, states: [State], doomed: Set<Text>) -> Course {
  for state in states {
    save = state.save
    if doomed.has(save.name) {
      @marks.push(Mark {
        order: save.order,
        name: save.name,
        digest: save.digest,
        amounts: state.amounts(),
      })
    }
  }

  self
}
