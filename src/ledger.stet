// Remembers what earlier runs measured. Thinning destroys its own evidence: the gaps that it leaves
// look like pauses and large deletions, and an abandoned direction no longer looks like one when
// the saves around it are gone. So a step is measured while both its saves exist, and noted here.
import bytes { Bytes }
import xxh
import ./course { Course }
import ./history { Amounts, Ending, Facts, History, Save, Start, State, Tracer }
import ./lines { Digest }
import ./names { Piece }
import ./returns { Trail }
import ./upgrades/ledger_v2 { LedgerV2 }

pub data Note {
  digest: Digest,
  facts: Facts,
  next_kept: Text?,  // the name of the piece's next real save that was meant to stay

  // Set by an upgrade, if this was noted while one piece was taken for several, or several for one.
  // The save may have been compared with the wrong neighbors, so only its ending still counts.
  had_other_neighbors: Bool = false,
}

// What was known of the last save of a state, when its piece turned out to have been misread.
pub data MisreadState { facts: Facts, depths: Amounts }

// A note stays until its save is thinned out, since a save that's missing or unreadable may be
// back.
pub data Ledger {
  notes: Map<Text, Note> = Map(),
  trails: Map<Piece, Trail> = Map(),
  courses: Map<Piece, Course> = Map(),
  misread_states: Map<(Text, Digest), MisreadState> = Map(),  // only an upgrade adds to these
}

// The older versions are in upgrades/.
Ledger is Bytes {
  is_saved = true
  version = 3
  misread_states as "former_states"  // the name that saved ledgers have for it

  fn upgrade(take old: LedgerV2) -> Ledger {
    ledger_v2.move_pieces(Ledger { notes: old.notes, trails: old.trails, courses: old.courses })
  }
}

// The checksum matters, because one flipped bit could take away a save's protection.
pub fn Ledger.encode(self) -> List<u8> {
  claim decode(result) == self

  body = bytes.encode(self)
  concat([xxh.xxh64(body).le_bytes(), body])
}

// Returns none if the contents are damaged.
pub fn decode(contents: [u8]) -> Ledger? {
  checksum = try contents.le64(0)
  if checksum != xxh.xxh64(contents[8..]) { return none }
  bytes.try_decode<Ledger>(contents[8..])
}

pub fn Ledger.trail_of(self, piece: Piece) -> Trail { @trails.get(piece) else Trail() }

pub fn Ledger.course_of(self, piece: Piece) -> Course { @courses.get(piece) else Course {} }

// In its true piece, a save that was protected may be followed by another with the same contents.
// Returns what was known of such repeats, by name.
pub fn Ledger.misread_states_in(self, states: [State]) -> Map<Text, State> {
  var found = Map<Text, State>()
  for state in states {
    for save in state.repeats {
      MisreadState { facts, depths } = @misread_states.get((save.name, save.digest)) else continue
      found[save.name] = State {
        save,
        repeats: [],
        text_size: state.text_size,
        facts,
        start: Start { depths },
      }
    }
  }

  found
}

// A note doesn't apply to a file that has been rewritten.
fn Ledger.note_on(self, save: Save) -> read Note? {
  note = try @notes.get(save.name)
  if note.digest == save.digest { note } else { none }
}

spec fn Ledger.is_noted(self, save: Save) -> Bool {
  @notes.get(save.name) is some(note) and note.digest == save.digest
}

// Whether the step from `save` to `next` may be a gap that thinning left, and not one in the work.
pub spec fn Ledger.explains_gap(
  self,
  save: Save,
  next: Save,
  states: [State],
  trail: Trail,
) -> Bool {
  trail.passed_through(save.order, next.order, next.digest)
    and @is_noted(next)
    and @notes.get(save.name) is some(note)
    and note.digest == save.digest
    and note.facts.ending is not none
    and note.next_kept is some(name)
    and @has_noted_name(states, name)
}

// Whether the drop in text size after this save was noted.
pub fn Ledger.knows_drop(self, save: Save) -> Bool {
  @note_on(save)?.facts.ending?.bytes_lost is not none
}

spec fn Ledger.has_noted_name(self, states: [State], name: Text) -> Bool {
  any state in states {
    any save in state.run() { save.name == name and @is_noted(save) }
  }
}

// Whether `ending` has every loss and return that was noted of the state's saves.
pub spec fn Ledger.is_covered(self, state: State, ending: Ending?) -> Bool {
  every save in state.run() {
    if @notes.get(save.name) is some(note) and note.digest == save.digest {
      covers(ending, note.facts.ending)
    }
  }
}

// Whether `state` is `traced[at]`, with nothing forgotten. It has each loss and return that was
// noted, and the one that was traced unless thinning explains that. With no notes, it's as traced.
pub spec fn Ledger.is_recalled(self, state: State, traced: [State], at: Int, trail: Trail) -> Bool {
  0 <= at < traced.size
    and state.save == traced[at].save
    and state.repeats == traced[at].repeats
    and state.text_size == traced[at].text_size
    and state.facts.line_count == traced[at].facts.line_count
    and @is_covered(state, state.facts.ending)
    and (at + 1 == traced.size
      or @explains_gap(state.save, traced[at + 1].first_save(), traced, trail)
      or covers(state.facts.ending, traced[at].facts.ending))
    and (at + 1 == traced.size
      or @knows_drop(state.save)
      or covers_drop(state.facts.ending, traced[at].facts.ending))
    and (state.facts == traced[at].facts or any save in state.run() { @is_noted(save) })
}

// Whether the history has each loss and return that the ledger noted, and each loss and
// return that's in the saves' text, unless thinning explains it.
pub spec fn Ledger.is_faithful(self, states: [State], trail: Trail) -> Bool {
  (every state in states {
    state.facts.line_count == state.lines().size
      and state.text_size == state.size_of_text()
      and @is_covered(state, state.facts.ending)
  })
    and (every at in 1..states.size {
      (@explains_gap(states[at - 1].save, states[at].first_save(), states, trail)
          and @knows_drop(states[at - 1].save))
        or (states[at - 1].facts.ending?.bytes_lost is some(bytes_lost)
          and bytes_lost >= history.bytes_lost_at(states, at))
    })
    and every at in 1..states.size {
      @explains_gap(states[at - 1].save, states[at].first_save(), states, trail)
        or (states[at - 1].facts.ending is some(ending)
          and ending.lost >= history.lines_lost_at(states, at)
          and if history.is_exact_return(states, at) or history.is_return_on(trail, states, at) {
            ending.is_abandoned
          })
    }
}

pub proof fn Ledger.recall_is_faithful(self, recalled: [State], tracer: Tracer) {
  spec traced = tracer.history

  require recalled.size == traced.states.size
  require every at, state in recalled { @is_recalled(state, traced.states, at, tracer.walk.trail) }

  claim @is_faithful(recalled, tracer.walk.trail)
    and history.is_trail_of(recalled, tracer.walk.trail, tracer.inherited)

  prove every name: Text {
    if @has_noted_name(traced.states, name) { @has_noted_name(recalled, name) }
  }

  prove every at, state in recalled { identical(state.lines(), traced.states[at].lines()) }
}

// Corrects a history that was traced from the saves that are left.
pub fn Ledger.recall(self, take traced: History, trail: Trail) -> History {
  // It has just the saves that were traced.
  claim result.saves() == (old traced).saves() and result.empties == (old traced).empties
  claim result.states.size == (old traced).states.size
  claim every at, state in result.states { @is_recalled(state, (old traced).states, at, trail) }

  noted = @noted_names(traced.states)
  spec before = traced.states
  for at in 0..traced.states.size {
    invariant every done in 0..at { @is_recalled(traced.states[done], before, done, trail) }
    invariant every later in at..before.size { traced.states[later] == before[later] }

    facts = @recall_facts(traced.states[at], traced.states.get(at + 1)?.first_save(), noted, trail)
    traced.states[at].facts = facts
  }

  traced
}

fn Ledger.noted_names(self, states: [State]) -> Set<Text> {
  claim every name in result { @has_noted_name(states, name) }

  var noted = Set<Text>()
  for state in states {
    for save in state.saves() {
      if @note_on(save) is not none { noted.add(save.name) }
    }
  }

  noted
}

fn Ledger.recall_facts(self, state: State, next: Save?, noted: Set<Text>, trail: Trail) -> Facts {
  claim result.line_count == state.facts.line_count and @is_covered(state, result.ending)
  claim if next is some(save) and not @is_measured(state.save, save, noted, trail) {
    covers(result.ending, state.facts.ending)
  }

  claim next is none or @knows_drop(state.save) or covers_drop(result.ending, state.facts.ending)
  claim result == state.facts or any save in state.run() { @is_noted(save) }

  earlier = state.saves().filter_map(save => @note_on(save))
  if earlier.is_empty() { return state.facts }
  first = earlier.first_where(note => not note.had_other_neighbors)?.facts else state.facts
  var facts = Facts {
    line_count: state.facts.line_count,
    since: min(first.since, state.facts.since),
    change: first.change,
    ending: none,
  }

  if next is some(save) and state.facts.ending is some(traced) {
    pause = history.pause_between(facts.since, save)
    if not @is_measured(state.save, save, noted, trail) {
      facts.ending = Ending { ..traced, pause }
    } else if not @knows_drop(state.save) {
      // The run that made this gap only counted lines, so the drop may have been a single step.
      facts.ending = Ending { lost: 0, pause, is_abandoned: false, bytes_lost: traced.bytes_lost }
    }
  }

  for note in earlier { facts.ending = merge(facts.ending, note.facts.ending) }
  facts
}

// Whether there's a gap between these neighbors, and it's one that the cleaner made. If someone
// else has removed or changed the save that was meant to follow, `save` may now be the last to hold
// some work. With no gap, a save that has turned up since may show the step in a new light.
fn Ledger.is_measured(self, save: Save, next: Save, noted: Set<Text>, trail: Trail) -> Bool {
  note = @note_on(save) else return false
  next_kept = note.next_kept else return false
  note.facts.ending is not none
    and noted.has(next_kept)
    and @note_on(next) is not none
    and trail.footprints.any(
      between => save.order < between.order < next.order and between.digest != next.digest
    )
}

spec fn covers(merged: Ending?, ending: Ending?) -> Bool {
  known = ending else return true
  merged is some(both)
    and both.lost >= known.lost
    and covers_drop(merged, ending)
    and if known.is_abandoned { both.is_abandoned }
}

spec fn covers_drop(merged: Ending?, ending: Ending?) -> Bool {
  known = ending?.bytes_lost else return true
  merged?.bytes_lost is some(both) and both >= known
}

fn merge(one: Ending?, other: Ending?) -> Ending? {
  // No loss or return that was ever seen is forgotten.
  claim covers(result, one) and covers(result, other)

  a = one else return other
  b = other else return one
  Ending {
    lost: max(a.lost, b.lost),
    pause: min(a.pause, b.pause),  // a save that was missing can only have made it look longer
    is_abandoned: a.is_abandoned or b.is_abandoned,
    bytes_lost: if a.bytes_lost is some(bytes) {
      max(bytes, b.bytes_lost else bytes)
    } else {
      b.bytes_lost
    },
  }
}

// Whether the ledger has these facts about this save.
pub spec fn Ledger.remembers(self, save: Save, facts: Facts) -> Bool {
  @notes.get(save.name) is some(note) and note.digest == save.digest and note.facts == facts
}

// Whether each real save has its state's facts noted.
pub spec fn Ledger.has_recorded(self, states: [State]) -> Bool {
  every state in states {
    every save in state.run() { @remembers(save, state.facts) }
  }
}

spec fn count_named(states: [State], name: Text) -> Int {
  states.sum(state => state.count_named(name))
}

// Notes the doomed saves too, in case the run is cut short before they're deleted.
pub fn Ledger.record(edit self, piece: Piece, recalled: History, trail: Trail, doomed: Set<Text>) {
  proved require every name: Text { recalled.count_named(name) <= 1 }
  claim @has_recorded(recalled.states) and identical(@trails.get(piece), some(trail))

  // What's known of other saves and pieces is left alone.
  claim identical(@courses, old @courses)
  claim every name: Text {
    recalled.count_named(name) > 0 or @notes.get(name) == (old @notes).get(name)
  }

  claim every other: Piece {
    other == piece or identical(@trails.get(other), (old @trails).get(other))
  }

  prove every name: Text {
    count_named(recalled.states, name) <= recalled.count_named(name)
  } by {
    history.count_by_states(recalled, name)
  }

  @trails[piece] = trail
  var next_kept: Text? = none
  for at, state in reverse recalled.states {
    invariant @has_recorded(recalled.states[at..])

    prove every name: Text { count_named(recalled.states[at..], name) <= 1 }
    prove every name: Text {
      count_named(recalled.states[at..], name)
        == count_named(recalled.states[at + 1..], name) + state.count_named(name)
    }

    prove every later in recalled.states[at + 1..] {
      every save in later.run() { count_named(recalled.states[at + 1..], save.name) >= 1 }
    }

    note_state(edit @notes, state, doomed, edit next_kept)
  }
}

fn note_state(edit notes: Map<Text, Note>, state: State, doomed: Set<Text>, edit next_kept: Text?) {
  proved require every name: Text { state.count_named(name) <= 1 }

  claim every save in state.run() {
    notes.get(save.name) is some(note) and note.digest == save.digest and note.facts == state.facts
  }

  claim every name: Text {
    state.count_named(name) > 0 or notes.get(name) == (old notes).get(name)
  }

  for save in reverse state.saves() {
    notes[save.name] = Note { digest: save.digest, facts: state.facts, next_kept }
    if not doomed.has(save.name) { next_kept = save.name }
  }
}

pub fn Ledger.forget(edit self, deleted: Set<Text>) {
  claim every name: Text {
    deleted.has(name) or @notes.get(name) == (old @notes).get(name)
  }

  claim identical(@trails, old @trails) and identical(@courses, old @courses)

  @notes.retain((name, _) => not deleted.has(name))
}
