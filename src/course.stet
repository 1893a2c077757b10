// Follows a piece's declines from run to run. A decline can span any number of the gaps that
// thinning leaves, so each state that's deleted leaves a mark, and each run goes through the marks
// and the saves together, as if nothing had been deleted.
import ./declines { Decline, Point }
import ./history { Amounts, History, Save, Start, State }
import ./lines { Digest }
import ./names { Order }

pub data Mark { order: Order, name: Text, digest: Digest, amounts: Amounts }

pub data Course {
  marks: List<Mark> = [],

  // The deepest that each save's declines have been, by its name and contents.
  depths: Map<(Text, Digest), Amounts> = Map(),
}

pub fn Course.depths_of(self, name: Text, digest: Digest) -> Amounts {
  @depths.get((name, digest)) else Amounts {}
}

spec fn is_as_deep(depths: Amounts, other: Amounts) -> Bool {
  depths.lines >= other.lines and depths.bytes >= other.bytes
}

fn deeper(a: Amounts, b: Amounts) -> Amounts {
  Amounts { lines: max(a.lines, b.lines), bytes: max(a.bytes, b.bytes) }
}

// Whether no depth that `earlier` has is forgotten.
pub spec fn Course.has_depths_of(self, earlier: Course) -> Bool {
  every name: Text {
    every digest: Digest {
      is_as_deep(@depths_of(name, digest), earlier.depths_of(name, digest))
    }
  }
}

// The marks and the states, in order. `places` has the position of each state that's followed.
pub data Lineup { lines: List<Point> = [], bytes: List<Point> = [], places: List<Size?> = [] }

fn Lineup.add(edit self, amounts: Amounts, limits: Amounts?) {
  @lines.push(Point { amount: amounts.lines, limit: limits?.lines })
  @bytes.push(Point { amount: amounts.bytes, limit: limits?.bytes })
}

spec fn Lineup.has_at(self, place: Int, amounts: Amounts) -> Bool {
  0 <= place < @lines.size == @bytes.size
    and @lines[place].amount == amounts.lines
    and @bytes[place].amount == amounts.bytes
}

// Whether it has the states up to the first unread save, in order, and otherwise only marks.
pub spec fn Lineup.is_of(self, states: [State], first_unread: Order?, marks: [Mark]) -> Bool {
  @places.size == states.size
    and @lines.size == @bytes.size
    and (every at, state in states {
      if @places[at] is some(place) {
        @has_at(place, state.amounts())
          and @lines[place].limit is none
          and @bytes[place].limit is none
      } else {
        first_unread is some(unread) and unread <= state.save.order
      }
    })
    and (every at in 0..states.size {
      every earlier in 0..at {
        if @places[at] is some(place) and @places[earlier] is some(before) { before < place }
      }
    })
    and every place in 0..@lines.size {
      (any taken in @places { taken == place })
        or any mark in marks { @has_at(place, mark.amounts) }
    }
}

fn is_followed(save: Save, first_unread: Order?) -> Bool {
  unread = first_unread else return true
  save.order < unread
}

// Stops at the last real save, or the last before one that can't be read yet.
fn Course.line_up(self, states: [State], first_unread: Order?) -> Lineup {
  claim result.is_of(states, first_unread, @marks)

  marks = @marks.sorted_by(mark => (mark.order, mark.name[..]))
  var lineup = Lineup {}, next = 0
  for at, state in states {
    saves = state.saves()
    save = saves.last_where(save => is_followed(save, first_unread)) else {
      lineup.places.push(none)
      continue
    }

    while marks.get(next) is some(mark) and (mark.order, mark.name) < (save.order, save.name) {
      invariant lineup.is_of(states[..at], first_unread, @marks)

      // If someone removes a start, its decline has to pass to a save that can still be kept.
      lineup.add(mark.amounts, limits: @depths_of(mark.name, mark.digest))
      next += 1
    }

    lineup.places.push(lineup.lines.size)
    lineup.add(state.amounts(), limits: none)
  }

  lineup
}

// Whether the state has the declines that start at its place, and the depths that were remembered.
pub spec fn Course.is_start_of(self, state: State, lineup: Lineup, place: Int) -> Bool {
  Start { depths, is_going_on } = state.start
  declines.covers(Decline { depth: depths.lines, is_going_on }, lineup.lines, place, 0, 5)
    and declines.covers(
      Decline { depth: depths.bytes, is_going_on },
      lineup.bytes,
      place,
      1000,
      250,
    )
    and every save in state.run() { is_as_deep(depths, @depths_of(save.name, save.digest)) }
}

// Whether the history's declines were followed from this course, in this lineup.
pub spec fn Course.leads_to(self, history: History, lineup: Lineup) -> Bool {
  lineup.is_of(history.states, history.first_unread, @marks) and every at, state in history.states {
    if lineup.places[at] is some(place) { @is_start_of(state, lineup, place) }
  }
}

// Whether it has the depths of each state that was followed.
pub spec fn Course.remembers(self, history: History) -> Bool {
  every state in history.states {
    (history.first_unread is some(unread) and unread <= state.save.order)
      or is_as_deep(@depths_of(state.save.name, state.save.digest), state.start.depths)
  }
}

// Gives each state the declines that it starts, and remembers their depths.
pub fn Course.follow(edit self, edit history: History) -> ProofOnly<Lineup> {
  claim (old self).leads_to(history, result)
  claim @has_depths_of(old self) and @remembers(history)

  // Nothing else in the history changes.
  claim history == History { ..old history, states: history.states }
  claim history.states.size == (old history).states.size
  claim every at, state in old history.states {
    history.states[at] == State { ..state, start: history.states[at].start }
  }

  // A doomed save may have outlived its run, and a new save may have taken a deleted one's name.
  saves = history.states.flat_map(state => state.saves()) + history.empties
  present = Set.of(saves.map(save => save.name))
  @marks.retain(mark => not present.has(mark.name))

  lineup = @line_up(history.states, history.first_unread)
  starts = @starts_in(history, lineup)
  for at, edit state in history.states { state.start = starts[at] }
  @remember(history)
  proof_only(lineup)
}

fn Course.starts_in(self, history: History, lineup: Lineup) -> List<Start> {
  proved require lineup.is_of(history.states, history.first_unread, @marks)
  claim result.size == history.states.size
  claim every at, state in history.states {
    if lineup.places[at] is some(place) {
      @is_start_of(State { ..state, start: result[at] }, lineup, place)
    }
  }

  by_lines = declines.find(lineup.lines, :lines)
  by_bytes = declines.find(lineup.bytes, :bytes)
  List.filled_by(history.states.size, at => {
    place = lineup.places[at] else return Start {}
    found = Amounts { lines: by_lines[place].depth, bytes: by_bytes[place].depth }
    Start {
      depths: deeper(found, @remembered(history.states[at])),
      is_going_on: by_lines[place].is_going_on or by_bytes[place].is_going_on,
    }
  })
}

fn Course.remembered(self, state: State) -> Amounts {
  claim every save in state.run() { is_as_deep(result, @depths_of(save.name, save.digest)) }

  var depths = Amounts {}
  for save in state.saves() { depths = deeper(depths, @depths_of(save.name, save.digest)) }
  depths
}

fn Course.remember(edit self, history: History) {
  claim @has_depths_of(old self) and @remembers(history) and @marks == old @marks

  for state in history.states {
    save = state.save
    if state.start.depths != Amounts {} and is_followed(save, history.first_unread) {
      @depths[(save.name, save.digest)] =
        deeper(state.start.depths, @depths_of(save.name, save.digest))
    }
  }
}

pub spec fn Course.has_mark_for(self, state: State) -> Bool {
  any mark in @marks {
    mark.name == state.save.name
      and mark.digest == state.save.digest
      and mark.order == state.save.order
      and mark.amounts == state.amounts()
  }
}

// A repeat needs no mark, since the last save of its state stands for it.
pub fn Course.with_marks_for(take self, states: [State], doomed: Set<Text>) -> Course {
  claim identical(result.depths, old @depths) and (old @marks).is_prefix_of(result.marks)
  claim every state in states {
    if doomed.has(state.save.name) { result.has_mark_for(state) }
  }

  for state in states {
    save = state.save
    if doomed.has(save.name) {
      @marks.push(Mark {
        order: save.order,
        name: save.name,
        digest: save.digest,
        amounts: state.amounts(),
      })
    }
  }

  self
}
