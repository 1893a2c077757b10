// Gives each save of a piece the reason that it's worth keeping, and ranks the reasons.
import ./history { Facts, History, Save, State }

pub data Rules {
  pause: Duration,      // a session has ended once the work stands still for this long
  large_deletion: Int,  // losing this many lines is a large deletion in a save of any size
}

pub type Reason =
  | newest
  | newest_but_empty
  | last_written
  | abandoned(lost: Size)
  | before_large_deletion(lost: Size, line_count: Size)
  | session_end(pause: Duration)
  | progress(lines: Int)
  | repeat
  | empty

// From the first to be deleted, to those that never are.
pub type Tier = empty | repeat | progress | session_end | protected

pub table tier_of(reason: Reason) -> Tier {
  :empty                                        => :empty
  :repeat                                       => :repeat
  :progress(_)                                  => :progress
  :session_end(_)                               => :session_end
  :newest or :newest_but_empty or :last_written => :protected
  :abandoned(_) or :before_large_deletion(_, _) => :protected
}

pub data Ranked { save: Save, reason: Reason }

pub fn Ranked.is_protected(self) -> Bool { tier_of(@reason) is :protected }

pub fn Ranked.is_empty(self) -> Bool { @reason is :empty | :newest_but_empty }

// A save that's worth more has a higher value. Between equals, the later one is worth more.
pub fn Ranked.worth(self) -> (Int, Int, Moment) {
  weight = match @reason {
    :session_end(pause) => pause.seconds()
    :progress(lines) => lines
    else => 0
  }

  (Int(tier_of(@reason)), weight, @save.taken)
}

// In a short save, a quarter of the lines is a large deletion too, but one or two lines never are.
fn is_large_deletion(lost: Size, line_count: Size, rules: Rules) -> Bool {
  lost >= rules.large_deletion or (lost >= 3 and 4 * lost >= line_count)
}

// The reasons that come from what happened to the lines.
fn reason_from(facts: Facts, rules: Rules) -> Reason {
  ending = facts.ending else return :progress(facts.change.total())
  if ending.is_abandoned { return :abandoned(ending.lost) }
  if is_large_deletion(ending.lost, facts.line_count, rules) {
    return :before_large_deletion(ending.lost, facts.line_count)
  }

  if ending.pause >= rules.pause { return :session_end(ending.pause) }
  :progress(facts.change.total() + ending.lost)
}

// Names can mislead about which save is the newest: clocks go back in autumn, one that was wrong
// leaves a save in the future, and counters start again. So the disk gets a say as well.
fn find_last_written(states: [State], now: Moment) -> Size? {
  var found: (Moment, Size)? = none
  for at, state in states {
    for written in state.saves().map(save => save.written) {
      if written > now or (found is some((latest, _)) and written < latest) { continue }
      found = (written, at)
    }
  }

  found?.1
}

// Whether the work that's in this state must never be deleted. Only claims use this.
pub spec fn must_stay(states: [State], at: Int, rules: Rules) -> Bool {
  facts = states[at].facts
  if at == states.size - 1 { return true }
  ending = facts.ending else return false
  ending.is_abandoned
    or ending.lost >= rules.large_deletion
    or (ending.lost >= 3 and 4 * ending.lost >= facts.line_count)
}

fn rank_states(states: [State], rules: Rules, now: Moment) -> List<Ranked> {
  claim result.size == states.size
  claim every at, ranked in result {
    ranked.save == states[at].save
      and not ranked.is_empty()
      and if must_stay(states, at, rules) { ranked.is_protected() }
  }

  last_written = find_last_written(states, now)
  List.filled_by(states.size, at => {
    reason = reason_from(states[at].facts, rules)
    Ranked {
      save: states[at].save,
      reason: if at == states.size - 1 {
        :newest
      } else if at == last_written and tier_of(reason) is not :protected {
        :last_written
      } else {
        reason
      },
    }
  })
}

fn rank_empties(history: History) -> List<Ranked> {
  var ranked = history.empties.map(save => Ranked { save, reason: :empty })
  if edit ranked.last() is some(last) {
    is_followed = history.states.last() is some(state) and state.save.order > last.save.order
    if not is_followed { last.reason = :newest_but_empty }
  }

  ranked
}

// Returns every save of the piece, once.
pub fn rank(history: History, rules: Rules, now: Moment) -> List<Ranked> {
  // The newest real save is protected, and so is each that was abandoned or precedes a large
  // deletion.
  claim result.size >= history.states.size
  claim every at, state in history.states {
    result[at].save == state.save
      and if must_stay(history.states, at, rules) { result[at].is_protected() }
  }

  repeats = history.states.flat_map(state => state.repeats)
  rank_states(history.states, rules, now)
    + repeats.map(save => Ranked { save, reason: :repeat })
    + rank_empties(history)
}
