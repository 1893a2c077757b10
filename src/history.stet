// Traces what happened to one piece, from its saves in order.
import ./lines { Change, Digest }
import ./returns { Trail, Walk }

// A save that could be read.
pub data Save {
  name: Text,
  size: Size,
  digest: Digest,
  order: Int,
  taken: Moment,    // the time in its name, or else `written`
  written: Moment,  // when the file was last modified
}

// What happened when the work moved on from a state.
pub data Ending {
  lost: Size,          // lines that the next state doesn't have
  pause: Duration,     // how long the work had stood still
  is_abandoned: Bool,  // the work went back to an earlier state
}

pub data Facts {
  line_count: Size,
  since: Moment,    // when the first save of the state was taken
  change: Change,   // from the state before
  ending: Ending?,  // none until a different save follows
}

// A run of saves with the same contents, which the drafting program leaves while nobody is working.
// The last of them stands for the state.
pub data State { save: Save, repeats: List<Save>, facts: Facts }

pub spec fn State.run(self) -> [Save] { @repeats + [@save] }

pub spec fn State.count_named(self, name: Text) -> Int { @run().count(save => save.name == name) }

pub fn State.saves(self) -> List<Save> { @repeats + [@save] }

pub fn State.first_save(self) -> Save { @repeats.first() else @save }

// Empty saves are kept apart, so that each real save is compared with the real one before it.
pub data History { states: List<State> = [], empties: List<Save> = [] }

pub spec fn History.real_saves(self) -> [Save] {
  @states.map(state => state.save) + @states.flat_map(state => state.repeats)
}

pub spec fn History.saves(self) -> [Save] { @real_saves() + @empties }

pub spec fn bytes_in(saves: [Save]) -> Int { saves.sum(save => save.size) }

pub spec fn History.count_named(self, name: Text) -> Int {
  @saves().count(save => save.name == name)
}

pub proof fn count_by_states(history: History, name: Text) {
  claim history.states.sum(state => state.count_named(name)) <= history.count_named(name)

  count_in_runs(history.states, name)
}

proof fn count_in_runs(states: [State], name: Text) {
  claim states.sum(state => state.count_named(name))
    == states.map(state => state.save).count(save => save.name == name)
      + states.flat_map(state => state.repeats).count(save => save.name == name)

  if not states.is_empty() {
    count_in_runs(states[..states.size - 1], name)
    flat_map_join(states[..states.size - 1], [states[states.size - 1]], state => state.repeats)
  }
}

pub proof fn each_is_counted(history: History) {
  claim every state in history.states {
    every save in state.run() { history.count_named(save.name) >= 1 }
  }

  prove every state in history.states {
    every save in state.run() { history.saves().has(save) }
  }
}

// Saves are deleted by name, so a name that stood for two of them could be both kept and doomed.
pub spec fn have_unique_names(histories: [History]) -> Bool {
  every name: Text { histories.sum(history => history.count_named(name)) <= 1 }
}

// Takes the saves one at a time, so that a heap of them never has to fit in memory.
pub type Tracer { pub readonly history: History, pub readonly walk: Walk }

pub fn Tracer.new(take trail: Trail = Trail {}) -> Tracer {
  Tracer { history: History {}, walk: Walk.new(trail) }
}

pub fn Tracer.add(edit self, take save: Save, text: Str) {
  claim is_permutation(@history.saves(), (old @history).saves() + [save])

  if edit @history.states.last() is some(state) and state.save.digest == save.digest {
    state.repeats.push(replace(edit state.save, save))
    return
  }

  current = lines.of(text)
  if current.is_empty() {
    @history.empties.push(save)
    return
  }

  line_count = current.size
  left_at = @history.states.last()?.save.order else Int.min_value()
  step = @walk.step(left_at, save.order, save.digest, current)
  if edit @history.states.last() is some(state) {
    pause = pause_between(state.facts.since, save)
    state.facts.ending = Ending { lost: step.change.lost, pause, is_abandoned: step.is_return }
  }

  facts = Facts { line_count, since: save.taken, change: step.change, ending: none }
  @history.states.push(State { save, repeats: [], facts })
}

// A clock that was set back shows no pause.
pub fn pause_between(since: Moment, next: Save) -> Duration { max(next.taken - since, 0s) }
