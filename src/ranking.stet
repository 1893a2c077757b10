// Gives each save of a piece the reason that it's worth keeping, and ranks the reasons. Where
// several apply to a real save, `reason_for` says which wins.
import ./history { Facts, History, Save, State, bytes_in }
import ./names { Order }

pub data Rules {
  pause: Duration,        // a session has ended once the work stands still for this long
  large_deletion: Int,    // losing this many lines is a large deletion in a save of any size
  gradual_deletion: Int,  // and so is a decline that's this many lines deep
  keep_last: Int,         // this many of a piece's last states stay
}

pub type Reason =
  | newest
  | newest_but_empty
  | last_written
  | awaits_unread
  | out_of_order
  | abandoned(lost: Size)
  | before_large_deletion(lost: Size, line_count: Size)
  | before_large_drop(bytes_lost: Size, text_size: Size)
  | before_gradual_deletion(lost: Size, line_count: Size)
  | before_gradual_drop(bytes_lost: Size, text_size: Size)
  | shrinking
  | recent(count: Int)
  | session_end(pause: Duration)
  | progress(lines: Int)
  | repeat
  | empty

// From the first to be deleted, to those that never are.
pub type Tier = empty | repeat | progress | session_end | protected

pub table tier_of(reason: Reason) -> Tier {
  :empty                                        => :empty
  :repeat                                       => :repeat
  :progress(_)                                  => :progress
  :session_end(_)                               => :session_end
  :newest or :newest_but_empty or :last_written => :protected
  :abandoned(_) or :before_large_deletion(_, _) => :protected
  :before_large_drop(_, _)                      => :protected
  :before_gradual_deletion(_, _)                => :protected
  :before_gradual_drop(_, _) or :shrinking      => :protected
  :awaits_unread or :out_of_order or :recent(_) => :protected
}

pub data Ranked { save: Save, reason: Reason }

pub fn Ranked.is_protected(self) -> Bool { tier_of(@reason) is :protected }

pub fn Ranked.is_empty(self) -> Bool { @reason is :empty | :newest_but_empty }

pub spec fn real_bytes(saves: [Ranked]) -> Int {
  saves.sum(ranked => if ranked.is_empty() { 0 } else { ranked.save.size })
}

// A save that's worth more has a higher value. Between equals, the later one is worth more.
pub fn Ranked.worth(self) -> (Int, Int, Moment) {
  weight = match @reason {
    :session_end(pause) => pause.seconds()
    :progress(lines) => lines
    else => 0
  }

  (Int(tier_of(@reason)), weight, @save.taken)
}

// Empty saves go first, then repeats, then work in progress from the fewest lines changed, and then
// ends of sessions from the shortest pause. Between saves with one reason, the older goes first.
pub proof fn order_of_deletion(a: Ranked, b: Ranked) {
  claim if goes_before(a.reason, b.reason) { a.worth() < b.worth() }
  claim if a.reason == b.reason and a.save.taken < b.save.taken { a.worth() < b.worth() }
}

spec fn goes_before(reason: Reason, other: Reason) -> Bool {
  match reason {
    :empty => other is not :empty
    :repeat => other is not :empty | :repeat
    :progress(lines) => other is :session_end(_) or (other is :progress(more) and lines < more)
    :session_end(pause) => other is :session_end(longer) and pause.seconds() < longer.seconds()
    else => false
  }
}

// In a short save, a quarter of the lines is a large deletion too, but one or two lines never are.
fn is_large_deletion(lost: Size, line_count: Size, least_lost: Int) -> Bool {
  lost >= least_lost or (lost >= 3 and 4 * lost >= line_count)
}

// A few lines can hold most of the work, so a large drop in text size is a large deletion too.
fn is_large_drop(bytes_lost: Size, text_size: Size) -> Bool {
  bytes_lost >= 1000 and 4 * bytes_lost >= text_size
}

// The reason to keep a state for what happened in the step to the next, if there is one.
fn reason_from_ending(state: State, rules: Rules) -> Reason? {
  facts = state.facts
  ending = try facts.ending
  if ending.is_abandoned { return :abandoned(ending.lost) }
  if is_large_deletion(ending.lost, facts.line_count, rules.large_deletion) {
    return :before_large_deletion(ending.lost, facts.line_count)
  }

  if ending.bytes_lost is some(bytes_lost) and is_large_drop(bytes_lost, state.text_size) {
    return :before_large_drop(bytes_lost, state.text_size)
  }

  none
}

// The reason to keep a state for the declines that it starts, if there is one.
fn reason_from_start(state: State, rules: Rules) -> Reason? {
  depths = state.start.depths
  if is_large_deletion(depths.lines, state.facts.line_count, rules.gradual_deletion) {
    return :before_gradual_deletion(depths.lines, state.facts.line_count)
  }

  if is_large_drop(depths.bytes, state.text_size) {
    return :before_gradual_drop(depths.bytes, state.text_size)
  }

  if state.start.is_going_on { :shrinking } else { none }
}

// The reason of a state that needn't stay.
fn ordinary_reason(facts: Facts, rules: Rules) -> Reason {
  ending = facts.ending else return :progress(facts.change.total())
  if ending.pause >= rules.pause { return :session_end(ending.pause) }
  :progress(facts.change.total() + ending.lost)
}

// When a save was written. Many can share one time, and then their names decide.
fn writing(save: Save) -> (Moment, Order) { (save.written, save.order) }

// Names can mislead about which save is the newest: clocks go back in autumn, one that was wrong
// leaves a save in the future, and counters start again. So the disk gets a say as well. If it has
// times in the future, either they or `now` may be wrong, so each side has a last writing.
data LastWritings { past: (Moment, Order)?, future: (Moment, Order)? }

fn LastWritings.of(saves: [Save], now: Moment) -> LastWritings {
  claim every save in saves { result.has(save) == is_written_last(save, saves, now) }

  LastWritings {
    past: saves.filter(save => save.written <= now).map(save => writing(save)).max(),
    future: saves.filter(save => save.written > now).map(save => writing(save)).max(),
  }
}

fn LastWritings.has(self, save: Save) -> Bool { writing(save) == @past or writing(save) == @future }

spec fn is_written_last(save: Save, saves: [Save], now: Moment) -> Bool {
  every other in saves {
    other.written < save.written
      or (other.written == save.written and other.order <= save.order)
      or save.written <= now < other.written
  }
}

// A save that can't be read yet may show that the one before it was abandoned or preceded a large
// deletion, and any later step may be a return to it. Returns the order from which that's in doubt.
fn first_awaiting(saves: [Save], first_unread: Order?) -> Order? {
  claim every save in saves {
    (result is some(order) and order <= save.order) == awaits_unread(save, saves, first_unread)
  }

  unread = try first_unread
  saves.filter(save => save.order < unread).map(save => save.order).max() else unread
}

spec fn awaits_unread(save: Save, saves: [Save], first_unread: Order?) -> Bool {
  first_unread is some(unread) and not any next in saves { save.order < next.order < unread }
}

// Whether this state is the newest, was abandoned or precedes a large deletion.
pub spec fn is_landmark(states: [State], at: Int, rules: Rules) -> Bool {
  at == states.size - 1 or has_kept_ending(states[at], rules)
}

spec fn has_kept_ending(state: State, rules: Rules) -> Bool {
  facts = state.facts
  ending = facts.ending else return false
  ending.is_abandoned
    or ending.lost >= rules.large_deletion
    or (ending.lost >= 3 and 4 * ending.lost >= facts.line_count)
    or (ending.bytes_lost is some(bytes) and bytes >= 1000 and 4 * bytes >= state.text_size)
}

// Whether this state starts a gradual deletion, or a decline that may still become one.
pub spec fn is_kept_start(state: State, rules: Rules) -> Bool {
  depths = state.start.depths
  state.start.is_going_on
    or depths.lines >= rules.gradual_deletion
    or (depths.lines >= 3 and 4 * depths.lines >= state.facts.line_count)
    or (depths.bytes >= 1000 and 4 * depths.bytes >= state.text_size)
}

// Whether the last save of this state always stays, for its place in the history.
spec fn state_must_stay(states: [State], at: Int, rules: Rules) -> Bool {
  is_landmark(states, at, rules)
    or is_kept_start(states[at], rules)
    or at >= states.size - rules.keep_last
}

// Whether a repeat stays for what the ledger knew of it while its piece was misread.
spec fn repeat_must_stay(save: Save, history: History, rules: Rules) -> Bool {
  history.misread_states.get(save.name) is some(state)
    and (has_kept_ending(state, rules) or is_kept_start(state, rules))
}

spec fn real_must_stay(save: Save, history: History, rules: Rules, now: Moment) -> Bool {
  history.is_out_of_order
    or is_written_last(save, history.real_saves(), now)
    or awaits_unread(save, history.real_saves(), history.first_unread)
    or (history.states.flat_map(state => state.repeats).has(save)
      and repeat_must_stay(save, history, rules))
    or any at, state in history.states {
      state.save == save and state_must_stay(history.states, at, rules)
    }
}

spec fn empty_must_stay(save: Save, history: History, now: Moment) -> Bool {
  is_written_last(save, history.saves(), now)
    or every other in history.saves() { other.order <= save.order }
}

// Whether this save must never be deleted. Only claims use this.
pub spec fn must_stay(save: Save, history: History, rules: Rules, now: Moment) -> Bool {
  (history.real_saves().has(save) and real_must_stay(save, history, rules, now))
    or (history.empties.has(save) and empty_must_stay(save, history, now))
}

// Where a real save stands in its piece's history.
data Standing {
  state_at: Size?,  // the position of the state that it's the last save of, or none for a repeat
  is_written_last: Bool,
  awaits_unread: Bool,
}

// Returns a real save's reason. Of those that apply, the first one here wins.
fn reason_for(save: Save, standing: Standing, history: History, rules: Rules) -> Reason {
  proved require if standing.state_at is some(at) { at < history.states.size }
  claim result is not :empty | :newest_but_empty
  claim (tier_of(result) is :protected)
    == (history.is_out_of_order
      or standing.is_written_last
      or standing.awaits_unread
      or if standing.state_at is some(at) {
        state_must_stay(history.states, at, rules)
      } else {
        repeat_must_stay(save, history, rules)
      })

  // A repeat only has a state of its own if it had one while its piece was misread.
  state = if standing.state_at is some(at) {
    history.states.get(at)
  } else {
    history.misread_states.get(save.name)
  }

  if history.is_out_of_order { return :out_of_order }
  if standing.state_at == history.states.size - 1 { return :newest }
  if state is some(own) and reason_from_ending(own, rules) is some(reason) { return reason }

  // This very save stays, and not a repeat of it with an earlier time, which the next run would
  // have no reason to keep.
  if standing.is_written_last { return :last_written }
  if standing.awaits_unread { return :awaits_unread }
  if state is some(own) and reason_from_start(own, rules) is some(reason) { return reason }

  at = standing.state_at else return :repeat
  if history.states.size - at <= rules.keep_last { return :recent(rules.keep_last) }
  ordinary_reason(history.states[at].facts, rules)
}

fn rank_real(history: History, rules: Rules, now: Moment) -> List<Ranked> {
  claim result.map(ranked => ranked.save) == history.real_saves()
  claim every ranked in result {
    not ranked.is_empty()
      and if ranked.is_protected() { real_must_stay(ranked.save, history, rules, now) }
  }

  claim every save in history.real_saves() {
    if real_must_stay(save, history, rules, now) { is_protected_in(result, save) }
  }

  // The last save of each state comes first, at its state's position, and then the repeats.
  states = history.states
  saves = states.map(state => state.save) + states.flat_map(state => state.repeats)
  last = LastWritings.of(saves, now)
  awaiting = first_awaiting(saves, history.first_unread)
  List.filled_by(saves.size, at => {
    save = saves[at]
    standing = Standing {
      state_at: if at < states.size { at } else { none },
      is_written_last: last.has(save),
      awaits_unread: awaiting is some(order) and order <= save.order,
    }

    Ranked { save, reason: reason_for(save, standing, history, rules) }
  })
}

pub spec fn is_protected_in(saves: [Ranked], save: Save) -> Bool {
  any ranked in saves { ranked.save == save and ranked.is_protected() }
}

fn rank_empties(empties: [Save], saves: [Save], now: Moment) -> List<Ranked> {
  last = LastWritings.of(saves, now)
  newest = saves.map(save => save.order).max()
  empties.map(save => Ranked {
    save,
    reason: if save.order == newest or last.has(save) { :newest_but_empty } else { :empty },
  })
}

pub fn rank(history: History, rules: Rules, now: Moment) -> List<Ranked> {
  // Every save of the piece is there, once.
  claim result.map(ranked => ranked.save) == history.saves()

  // The saves that must stay are protected, and no others.
  claim every save in history.saves() {
    if must_stay(save, history, rules, now) { is_protected_in(result, save) }
  }

  claim every ranked in result {
    if ranked.is_protected() { must_stay(ranked.save, history, rules, now) }
  }

  // Only the empty saves are ranked as empty.
  claim every at, ranked in result { ranked.is_empty() == (at >= history.real_saves().size) }
  claim every ranked in result {
    if ranked.is_empty() { history.empties.has(ranked.save) }
  }

  claim real_bytes(result) == bytes_in(history.real_saves())

  real = rank_real(history, rules, now)
  real + rank_empties(history.empties, real.map(ranked => ranked.save) + history.empties, now)
}
