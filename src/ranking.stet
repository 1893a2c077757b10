// Gives each save of a piece the reason that it's worth keeping, and ranks the reasons.
import ./history { History, Save, State, bytes_in }
import ./names { Order }

pub data Rules {
  pause: Duration,        // a session has ended once the work stands still for this long
  large_deletion: Int,    // losing this many lines is a large deletion in a save of any size
  gradual_deletion: Int,  // and so is a decline that's this many lines deep
  keep_last: Int,         // this many of a piece's last states stay
}

pub type Reason =
  | newest
  | newest_but_empty
  | last_written
  | undecided
  | out_of_order
  | abandoned(lost: Size)
  | before_large_deletion(lost: Size, line_count: Size)
  | before_large_drop(bytes_lost: Size, text_size: Size)
  | before_gradual_deletion(lost: Size, line_count: Size)
  | before_gradual_drop(bytes_lost: Size, text_size: Size)
  | shrinking
  | recent(count: Int)
  | session_end(pause: Duration)
  | progress(lines: Int)
  | repeat
  | empty

// From the first to be deleted, to those that never are.
pub type Tier = empty | repeat | progress | session_end | protected

pub table tier_of(reason: Reason) -> Tier {
  :empty                                        => :empty
  :repeat                                       => :repeat
  :progress(_)                                  => :progress
  :session_end(_)                               => :session_end
  :newest or :newest_but_empty or :last_written => :protected
  :abandoned(_) or :before_large_deletion(_, _) => :protected
  :before_large_drop(_, _)                      => :protected
  :before_gradual_deletion(_, _)                => :protected
  :before_gradual_drop(_, _) or :shrinking      => :protected
  :undecided or :out_of_order or :recent(_)     => :protected
}

pub data Ranked { save: Save, reason: Reason }

pub fn Ranked.is_protected(self) -> Bool { tier_of(@reason) is :protected }

pub fn Ranked.is_empty(self) -> Bool { @reason is :empty | :newest_but_empty }

pub spec fn real_bytes(saves: [Ranked]) -> Int {
  saves.sum(ranked => if ranked.is_empty() { 0 } else { ranked.save.size })
}

// A save that's worth more has a higher value. Between equals, the later one is worth more.
pub fn Ranked.worth(self) -> (Int, Int, Moment) {
  weight = match @reason {
    :session_end(pause) => pause.seconds()
    :progress(lines) => lines
    else => 0
  }

  (Int(tier_of(@reason)), weight, @save.taken)
}

// Empty saves go first, then repeats, then work in progress from the fewest lines changed, and then
// ends of sessions from the shortest pause. Between saves with one reason, the older goes first.
pub proof fn order_of_deletion(a: Ranked, b: Ranked) {
  claim if goes_before(a.reason, b.reason) { a.worth() < b.worth() }
  claim if a.reason == b.reason and a.save.taken < b.save.taken { a.worth() < b.worth() }
}

spec fn goes_before(reason: Reason, other: Reason) -> Bool {
  match reason {
    :empty => other is not :empty
    :repeat => other is not :empty | :repeat
    :progress(lines) => other is :session_end(_) or (other is :progress(more) and lines < more)
    :session_end(pause) => other is :session_end(longer) and pause.seconds() < longer.seconds()
    else => false
  }
}

// In a short save, a quarter of the lines is a large deletion too, but one or two lines never are.
fn is_large_deletion(lost: Size, line_count: Size, least_lost: Int) -> Bool {
  lost >= least_lost or (lost >= 3 and 4 * lost >= line_count)
}

// A few lines can hold most of the work, so a large drop in text size is a large deletion too.
fn is_large_drop(bytes_lost: Size, text_size: Size) -> Bool {
  bytes_lost >= 1000 and 4 * bytes_lost >= text_size
}

// The reasons that come from what happened to the lines.
fn reason_from(state: State, rules: Rules) -> Reason {
  facts = state.facts
  ending = facts.ending else return :progress(facts.change.total())
  if ending.is_abandoned { return :abandoned(ending.lost) }
  if is_large_deletion(ending.lost, facts.line_count, rules.large_deletion) {
    return :before_large_deletion(ending.lost, facts.line_count)
  }

  if ending.bytes_lost is some(bytes_lost) and is_large_drop(bytes_lost, state.text_size) {
    return :before_large_drop(bytes_lost, state.text_size)
  }

  if ending.pause >= rules.pause { return :session_end(ending.pause) }
  :progress(facts.change.total() + ending.lost)
}

// The reason to keep a state for the declines that it starts, if there is one.
fn reason_from_start(state: State, rules: Rules) -> Reason? {
  depths = state.start.depths
  if is_large_deletion(depths.lines, state.facts.line_count, rules.gradual_deletion) {
    return :before_gradual_deletion(depths.lines, state.facts.line_count)
  }

  if is_large_drop(depths.bytes, state.text_size) {
    return :before_gradual_drop(depths.bytes, state.text_size)
  }

  if state.start.is_going_on { :shrinking } else { none }
}

// These reasons give way to any other that always keeps a save.
fn gives_way(reason: Reason) -> Bool {
  reason is :before_gradual_deletion(_, _) | :before_gradual_drop(_, _) | :shrinking | :recent(_)
}

// When a save was written. Many can share one time, and then their names decide.
fn writing(save: Save) -> (Moment, Order) { (save.written, save.order) }

// Names can mislead about which save is the newest: clocks go back in autumn, one that was wrong
// leaves a save in the future, and counters start again. So the disk gets a say as well. If it has
// times in the future, either they or `now` may be wrong, so each side has a last writing.
data LastWritings { past: (Moment, Order)?, future: (Moment, Order)? }

fn LastWritings.of(saves: [Save], now: Moment) -> LastWritings {
  claim every save in saves { result.has(save) == is_written_last(save, saves, now) }

  LastWritings {
    past: saves.filter(save => save.written <= now).map(save => writing(save)).max(),
    future: saves.filter(save => save.written > now).map(save => writing(save)).max(),
  }
}

fn LastWritings.has(self, save: Save) -> Bool { writing(save) == @past or writing(save) == @future }

spec fn is_written_last(save: Save, saves: [Save], now: Moment) -> Bool {
  every other in saves {
    other.written < save.written
      or (other.written == save.written and other.order <= save.order)
      or save.written <= now < other.written
  }
}

// A save that can't be read yet may show that the one before it was abandoned or preceded a large
// deletion, and any later step may be a return to it. Returns the order from which that's in doubt.
fn first_undecided(saves: [Save], first_unread: Order?) -> Order? {
  claim every save in saves {
    (result is some(order) and order <= save.order) == is_undecided(save, saves, first_unread)
  }

  unread = try first_unread
  saves.filter(save => save.order < unread).map(save => save.order).max() else unread
}

spec fn is_undecided(save: Save, saves: [Save], first_unread: Order?) -> Bool {
  first_unread is some(unread) and not any next in saves { save.order < next.order < unread }
}

// Whether this state is the newest, was abandoned or precedes a large deletion.
pub spec fn is_landmark(states: [State], at: Int, rules: Rules) -> Bool {
  at == states.size - 1 or has_kept_ending(states[at], rules)
}

spec fn has_kept_ending(state: State, rules: Rules) -> Bool {
  facts = state.facts
  ending = facts.ending else return false
  ending.is_abandoned
    or ending.lost >= rules.large_deletion
    or (ending.lost >= 3 and 4 * ending.lost >= facts.line_count)
    or (ending.bytes_lost is some(bytes) and bytes >= 1000 and 4 * bytes >= state.text_size)
}

// Whether this state starts a gradual deletion, or a decline that may still become one.
pub spec fn is_kept_start(state: State, rules: Rules) -> Bool {
  depths = state.start.depths
  state.start.is_going_on
    or depths.lines >= rules.gradual_deletion
    or (depths.lines >= 3 and 4 * depths.lines >= state.facts.line_count)
    or (depths.bytes >= 1000 and 4 * depths.bytes >= state.text_size)
}

// Whether the last save of this state always stays, for its place in the history.
spec fn state_must_stay(states: [State], at: Int, rules: Rules) -> Bool {
  is_landmark(states, at, rules)
    or is_kept_start(states[at], rules)
    or at >= states.size - rules.keep_last
}

// Whether a repeat stays for what the ledger knew of it while its piece was misread.
spec fn repeat_must_stay(save: Save, history: History, rules: Rules) -> Bool {
  history.misread_states.get(save.name) is some(state)
    and (has_kept_ending(state, rules) or is_kept_start(state, rules))
}

spec fn real_must_stay(save: Save, history: History, rules: Rules, now: Moment) -> Bool {
  history.is_out_of_order
    or is_written_last(save, history.real_saves(), now)
    or is_undecided(save, history.real_saves(), history.first_unread)
    or (history.states.flat_map(state => state.repeats).has(save)
      and repeat_must_stay(save, history, rules))
    or any at, state in history.states {
      state.save == save and state_must_stay(history.states, at, rules)
    }
}

spec fn empty_must_stay(save: Save, history: History, now: Moment) -> Bool {
  is_written_last(save, history.saves(), now)
    or every other in history.saves() { other.order <= save.order }
}

// Whether this save must never be deleted. Only claims use this.
pub spec fn must_stay(save: Save, history: History, rules: Rules, now: Moment) -> Bool {
  (history.real_saves().has(save) and real_must_stay(save, history, rules, now))
    or (history.empties.has(save) and empty_must_stay(save, history, now))
}

fn rank_states(states: [State], rules: Rules) -> List<Ranked> {
  claim result.size == states.size
  claim every at, ranked in result {
    ranked.save == states[at].save
      and not ranked.is_empty()
      and ranked.is_protected() == state_must_stay(states, at, rules)
  }

  List.filled_by(states.size, at => {
    state = states[at]
    reason: Reason = if at == states.size - 1 { :newest } else { reason_from(state, rules) }
    ranked = Ranked { save: state.save, reason }
    if ranked.is_protected() { return ranked }
    if reason_from_start(state, rules) is some(start) { return Ranked { ..ranked, reason: start } }
    if states.size - at > rules.keep_last { return ranked }
    Ranked { ..ranked, reason: :recent(rules.keep_last) }
  })
}

fn rank_repeat(save: Save, history: History, rules: Rules) -> Ranked {
  claim result.save == save and not result.is_empty()
  claim result.is_protected() == repeat_must_stay(save, history, rules)

  state = history.misread_states.get(save.name) else return Ranked { save, reason: :repeat }
  ranked = Ranked { save, reason: reason_from(state, rules) }
  if ranked.is_protected() { return ranked }
  Ranked { save, reason: reason_from_start(state, rules) else :repeat }
}

// It's the very save that was written last that stays, and not a repeat of it with an earlier time,
// which the next run would have no reason to keep.
fn rank_real(history: History, rules: Rules, now: Moment) -> List<Ranked> {
  claim result.map(ranked => ranked.save) == history.real_saves()
  claim every ranked in result {
    not ranked.is_empty()
      and if ranked.is_protected() { real_must_stay(ranked.save, history, rules, now) }
  }

  claim every save in history.real_saves() {
    if real_must_stay(save, history, rules, now) { is_protected_in(result, save) }
  }

  repeats = history.states.flat_map(state => state.repeats)
  by_lines =
    rank_states(history.states, rules) + repeats.map(save => rank_repeat(save, history, rules))

  saves = by_lines.map(ranked => ranked.save)
  last = LastWritings.of(saves, now)
  undecided = first_undecided(saves, history.first_unread)
  by_lines.map(ranked => Ranked {
    save: ranked.save,
    reason: if history.is_out_of_order {
      :out_of_order
    } else if ranked.is_protected() and not gives_way(ranked.reason) {
      ranked.reason
    } else if last.has(ranked.save) {
      :last_written
    } else if undecided is some(order) and order <= ranked.save.order {
      :undecided
    } else {
      ranked.reason
    },
  })
}

pub spec fn is_protected_in(saves: [Ranked], save: Save) -> Bool {
  any ranked in saves { ranked.save == save and ranked.is_protected() }
}

fn rank_empties(empties: [Save], saves: [Save], now: Moment) -> List<Ranked> {
  last = LastWritings.of(saves, now)
  newest = saves.map(save => save.order).max()
  empties.map(save => Ranked {
    save,
    reason: if save.order == newest or last.has(save) { :newest_but_empty } else { :empty },
  })
}

pub fn rank(history: History, rules: Rules, now: Moment) -> List<Ranked> {
  // Every save of the piece is there, once.
  claim result.map(ranked => ranked.save) == history.saves()

  // The saves that must stay are protected, and no others.
  claim every save in history.saves() {
    if must_stay(save, history, rules, now) { is_protected_in(result, save) }
  }

  claim every ranked in result {
    if ranked.is_protected() { must_stay(ranked.save, history, rules, now) }
  }

  // Only the empty saves are ranked as empty.
  claim every at, ranked in result { ranked.is_empty() == (at >= history.real_saves().size) }
  claim every ranked in result {
    if ranked.is_empty() { history.empties.has(ranked.save) }
  }

  claim real_bytes(result) == bytes_in(history.real_saves())

  real = rank_real(history, rules, now)
  real + rank_empties(history.empties, real.map(ranked => ranked.save) + history.empties, now)
}
