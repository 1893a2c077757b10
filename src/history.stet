// Traces what happened to one piece, from its saves in order.
import ./lines { Change, Digest, Lines }
import ./names { Order }
import ./returns { Trail, Walk }

// Only proofs keep what a save holds, so that claims can compare the facts with it.
pub data Contents { text: Text }

// A save that could be read.
pub data Save {
  name: Text,
  size: Size,
  digest: Digest,
  order: Order,
  taken: Moment,    // the time in its name, or else `written`
  written: Moment,  // when the file was last modified
  contents: ProofOnly<Contents>,
}

// What happened when the work moved on from a state.
pub data Ending {
  lost: Size,                // lines that the next state doesn't have
  pause: Duration,           // how long the work had stood still
  is_abandoned: Bool,        // the work went back to an earlier state
  bytes_lost: Size? = none,  // the drop in text size, which older ledgers don't have
}

pub data Facts {
  line_count: Size,
  since: Moment,    // when the first save of the state was taken
  change: Change,   // from the state before
  ending: Ending?,  // none until a different save follows
}

// Lines, and bytes of text.
pub data Amounts { lines: Size = 0, bytes: Size = 0 }

// The declines that start at a state. Their depths are 0 if none does.
pub data Start { depths: Amounts = Amounts {}, is_going_on: Bool = false }

// A run of saves with the same contents, which the drafting program leaves while nobody is working.
// The last of them stands for the state.
pub data State {
  save: Save,
  repeats: List<Save>,
  text_size: Size,
  facts: Facts,
  start: Start = Start {},
}

pub fn State.amounts(self) -> Amounts { Amounts { lines: @facts.line_count, bytes: @text_size } }

pub spec fn State.run(self) -> [Save] { @repeats + [@save] }

pub spec fn State.count_named(self, name: Text) -> Int { @run().count(save => save.name == name) }

pub fn State.saves(self) -> List<Save> { @repeats + [@save] }

pub fn State.first_save(self) -> Save { @repeats.first() else @save }

// Empty saves are kept apart, so that each real save is compared with the real one before it.
pub data History {
  states: List<State> = [],
  empties: List<Save> = [],
  first_unread: Order? = none,    // the order of the first save that can't be read yet
  is_out_of_order: Bool = false,  // the real saves' numbers disagree with their times

  // By name, the repeats that were states of their own while their piece was misread.
  misread_states: Map<Text, State> = Map(),
}

pub spec fn History.real_saves(self) -> [Save] {
  @states.map(state => state.save) + @states.flat_map(state => state.repeats)
}

pub spec fn History.saves(self) -> [Save] { @real_saves() + @empties }

// Copying a folder writes its files in any order, so times that are this close prove nothing.
const order_slack = 60s

// Whether `save` was written over a minute after `later`.
spec fn is_late(save: Save, later: Save) -> Bool { save.written - later.written > 60s }

pub spec fn are_in_sequence(saves: [Save]) -> Bool {
  every save in saves {
    every later in saves {
      if save.order < later.order { not is_late(save, later) }
    }
  }
}

// Whether a real save was written well after one that comes later by name.
pub fn History.has_late_save(self) -> Bool {
  claim result or are_in_sequence(@real_saves())
  claim if result {
    any save in @real_saves() {
      any later in @real_saves() { save.order <= later.order and is_late(save, later) }
    }
  }

  saves = @states.flat_map(state => state.saves()).sorted_by(save => save.order)
  prove every save in @real_saves() { saves.has(save) }
  prove every save in saves { @real_saves().has(save) }
  goes_back_in_time(saves)
}

fn goes_back_in_time(saves: [Save]) -> Bool {
  claim result == any at in 0..saves.size {
    any earlier in 0..at { is_late(saves[earlier], saves[at]) }
  }

  var latest = 0
  for at, save in saves {
    // Of the earlier saves, only the one that was written last has to be compared.
    invariant every done in 0..at { saves[done].written <= saves[latest].written }

    if saves[latest].written - save.written > order_slack { return true }
    if save.written > saves[latest].written { latest = at }
  }

  false
}

pub spec fn bytes_in(saves: [Save]) -> Int { saves.sum(save => save.size) }

pub spec fn History.count_named(self, name: Text) -> Int {
  @saves().count(save => save.name == name)
}

pub proof fn count_by_states(history: History, name: Text) {
  claim history.states.sum(state => state.count_named(name)) <= history.count_named(name)

  count_in_runs(history.states, name)
}

proof fn count_in_runs(states: [State], name: Text) {
  claim states.sum(state => state.count_named(name))
    == states.map(state => state.save).count(save => save.name == name)
      + states.flat_map(state => state.repeats).count(save => save.name == name)

  if not states.is_empty() { count_in_runs(states[..states.size - 1], name) }
}

pub proof fn each_is_counted(history: History) {
  claim every state in history.states {
    every save in state.run() { history.count_named(save.name) >= 1 }
  }
}

// Saves are deleted by name, so a name that stood for two of them could be both kept and doomed.
pub spec fn have_unique_names(histories: [History]) -> Bool {
  every name: Text { histories.sum(history => history.count_named(name)) <= 1 }
}

// Takes the saves one at a time, so that a heap of them never has to fit in memory.
pub type Tracer {
  pub readonly history: History,
  pub readonly walk: Walk,
  pub readonly inherited: ProofOnly<Trail>,  // the trail from earlier runs
}
  claim is_traced(@history)
  claim if @history.states.last() is some(state) { identical(@walk.current, state.lines()) }
  claim is_trail_of(@history.states, @walk.trail, @inherited)
  claim every at in 1..@history.states.size {
    if is_return_on(@walk.trail, @history.states, at) {
      @history.states[at - 1].facts.ending?.is_abandoned == true
    }
  }

// Whether the trail has each footprint that it inherited, and one for the contents of each state.
// One that it didn't inherit has the very lines of a state.
pub spec fn is_trail_of(states: [State], trail: Trail, inherited: Trail) -> Bool {
  trail.extends(inherited)
    and (every state in states {
      any footprint in trail.footprints {
        footprint.digest == state.save.digest and footprint.order <= state.save.order
      }
    })
    and every at in inherited.footprints.size..trail.footprints.size {
      any state in states {
        state.save.digest == trail.footprints[at].digest and trail.has_lines(at, state.lines())
      }
    }
}

// Whether the step to `states[at]` went back, exactly or nearly, to an earlier state on the trail.
pub spec fn is_return_on(trail: Trail, states: [State], at: Int) -> Bool {
  require 0 < at < states.size

  trail.is_return(
    order => order < states[at - 1].save.order,
    states[at - 1].lines(),
    states[at].lines(),
    states[at].save.digest,
  )
}

pub spec fn State.lines(self) -> Lines { lines.of(@first_save().contents.text) }

// Whether the history's facts are true of the text in its saves.
pub spec fn is_traced(history: History) -> Bool {
  states = history.states
  (every save in history.empties { lines.is_blank(save.contents.text) })
    and (every state in states { state.text_size == state.size_of_text() })
    and (every state in states {
      state.facts.line_count == state.lines().size > 0 and every save in state.repeats {
        save.digest == state.save.digest and save.order <= state.save.order
      }
    })
    and (every at in 1..states.size { is_step(states, at) })
    and (every at in 0..states.size {
      every earlier in 0..at { states[earlier].save.order <= states[at].first_save().order }
    })
}

// Whether each state is a whole run of real saves with the same contents, and they're in order.
pub spec fn are_runs(states: [State]) -> Bool {
  (every state in states {
    state.lines().size > 0 and every save in state.repeats {
      save.digest == state.save.digest and save.order <= state.save.order
    }
  })
    and every at in 1..states.size {
      states[at - 1].save.digest != states[at].save.digest
        and states[at - 1].save.order <= states[at].first_save().order
    }
}

// The lines that were lost in the step to `states[at]`.
pub spec fn lines_lost_at(states: [State], at: Int) -> Int {
  require 0 < at < states.size

  lines.count_missing(states[at - 1].lines(), states[at].lines())
}

pub spec fn State.size_of_text(self) -> Int { lines.bytes_in_lines(@first_save().contents.text) }

// How far the text size dropped in the step to `states[at]`.
pub spec fn bytes_lost_at(states: [State], at: Int) -> Int {
  require 0 < at < states.size

  max(states[at - 1].size_of_text() - states[at].size_of_text(), 0)
}

pub spec fn is_exact_return(states: [State], at: Int) -> Bool {
  require 0 <= at < states.size

  any earlier in 0..at { states[earlier].save.digest == states[at].save.digest }
}

spec fn is_step(states: [State], at: Int) -> Bool {
  0 < at < states.size
    and states[at - 1].save.digest != states[at].save.digest
    and states[at - 1].facts.ending is some(ending)
    and ending.lost == lines_lost_at(states, at)
    and ending.bytes_lost is some(bytes_lost)
    and bytes_lost == bytes_lost_at(states, at)
    and if is_exact_return(states, at) { ending.is_abandoned }
}

pub fn Tracer.new(take trail: Trail = Trail()) -> Tracer {
  claim result.history == History {} and identical(result.inherited, old trail)

  Tracer { history: History {}, inherited: proof_only(trail), walk: Walk.new(trail) }
}

pub fn Tracer.add(edit self, take save: Save, text: Str) {
  proved require save.contents.text == text
  proved require every state in @history.states { state.save.order <= save.order }
  claim every state in @history.states { state.save.order <= (old save).order }
  claim identical(@inherited, old @inherited)
  claim is_permutation(@history.saves(), (old @history).saves() + [old save])

  if edit @history.states.last() is some(state) and state.save.digest == save.digest {
    state.repeats.push(replace(edit state.save, save))
    proof repeat_adds_one(old @history, @history, old save)
    return
  }

  lines.Measured { lines: current, text_size } = lines.measure(text)
  if current.is_empty() {
    @history.empties.push(save)
    return
  }

  line_count = current.size
  left_at = @history.states.last()?.save.order else Order { major: Int.min_value() }
  step = @walk.step(left_at, save.order, save.digest, current)
  if edit @history.states.last() is some(state) {
    state.facts.ending = Ending {
      lost: step.change.lost,
      pause: pause_between(state.facts.since, save),
      is_abandoned: step.is_return,
      bytes_lost: max(state.text_size - text_size, 0),
    }
  }

  facts = Facts { line_count, since: save.taken, change: step.change, ending: none }
  @history.states.push(State { save, repeats: [], text_size, facts })

  proof state_adds_one(old @history, @history, old save)
  spec states = @history.states
  prove every at, state in old @history.states {
    states[at].save == state.save and identical(states[at].lines(), state.lines())
  }

  prove identical(states[states.size - 1].lines(), @walk.current)
  prove every at in 0..(old @walk.trail).footprints.size {
    every held: Lines {
      if (old @walk.trail).has_lines(at, held) { @walk.trail.has_lines(at, held) }
    }
  }

  prove every at in @inherited.footprints.size..(old @walk.trail).footprints.size {
    any state in states {
      state.save.digest == @walk.trail.footprints[at].digest
        and @walk.trail.has_lines(at, state.lines())
    }
  }

  // Without these, the last step takes a long search.
  proof @walk.trail.gaps_stay(old @walk.trail)

  // A new footprint is no earlier than any state.
  prove every at in (old @walk.trail).footprints.size..@walk.trail.footprints.size {
    every state in states { state.save.order <= @walk.trail.footprints[at].order }
  }

  prove every at in 1..states.size {
    is_return_on(@walk.trail, states, at) == is_return_on(old @walk.trail, states, at)
  }
}

// A clock that was set back shows no pause.
pub fn pause_between(since: Moment, next: Save) -> Duration { max(next.taken - since, 0s) }

proof fn repeat_adds_one(before: History, after: History, save: Save) {
  spec last = before.states.size - 1

  require last >= 0, after.states.size == last + 1, after.empties == before.empties
  require after.states[..last] == before.states[..last]
  require after.states[last].save == save, after.states[last].repeats == before.states[last].run()

  claim is_permutation(after.saves(), before.saves() + [save])

  flat_map_join(before.states[..last], [before.states[last]], state => state.repeats)
  flat_map_join(after.states[..last], [after.states[last]], state => state.repeats)
}

proof fn state_adds_one(before: History, after: History, save: Save) {
  spec count = before.states.size

  require after.states.size == count + 1, after.empties == before.empties
  require every at, state in before.states {
    after.states[at].save == state.save and after.states[at].repeats == state.repeats
  }

  require after.states[count].save == save, after.states[count].repeats.is_empty()

  claim is_permutation(after.saves(), before.saves() + [save])

  prove after.states.map(state => state.save) == before.states.map(state => state.save) + [save]
  flat_map_same(
    after.states[..count],
    state => state.repeats,
    before.states,
    state => state.repeats,
  )
}
