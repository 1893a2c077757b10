// Says what a deletion must never cost, for the claims in main. Nothing here runs.
import ./declines { Point }
import ./history { State }
import ./ledger { Ledger }
import ./plan
import ./ranking { Rules }
import ./survey { Survey }

// Whether the work moved on from a state with no large deletion and no return, going by the
// saves' own text and by the ledger's notes, and not by the facts that were worked out from them.
spec fn is_uneventful(found: Survey, at: Int, known: Ledger, least_lost: Int) -> Bool {
  states = found.history.states
  if not (0 <= at < states.size - 1) { return false }
  is_gap = known.explains_gap(states[at].save, states[at + 1].first_save(), states, found.trail)
  (is_gap
      or (is_small_loss(history.lines_lost_at(states, at + 1), states[at], least_lost)
        and not history.is_exact_return(states, at + 1)
        and not history.is_return_on(found.trail, states, at + 1)))
    and ((is_gap and known.knows_drop(states[at].save))
      or is_small_drop(history.bytes_lost_at(states, at + 1), states[at]))
    and every save in states[at].run() {
      if known.notes.get(save.name) is some(note)
          and note.digest == save.digest
          and note.facts.ending is some(ending) {
        is_small_loss(ending.lost, states[at], least_lost)
          and not ending.is_abandoned
          and if ending.bytes_lost is some(bytes_lost) { is_small_drop(bytes_lost, states[at]) }
      }
    }
}

spec fn is_small_loss(lost: Int, state: State, least_lost: Int) -> Bool {
  lost < least_lost and (lost < 3 or 4 * lost < state.lines().size)
}

spec fn is_small_drop(bytes_lost: Int, state: State) -> Bool {
  bytes_lost < 1000 or 4 * bytes_lost < state.size_of_text()
}

pub spec fn loses_no_work(name: Str, surveys: [Survey], known: Ledger, least_lost: Int) -> Bool {
  every found in surveys {
    every at, state in found.history.states {
      if state.save.name == name { is_uneventful(found, at, known, least_lost) }
    }
  }
}

pub proof fn what_may_go_is_uneventful(
  surveys: [Survey],
  known: Ledger,
  rules: Rules,
  now: Moment,
) {
  require every found in surveys { found.follows(known) }
  claim every name: Text {
    if plan.may_go(name, surveys.map(found => found.history), rules, now) {
      loses_no_work(name, surveys, known, rules.large_deletion)
    }
  }

  prove every name: Text {
    if plan.may_go(name, surveys.map(found => found.history), rules, now) {
      every found in surveys {
        every at, state in found.history.states {
          if state.save.name == name { is_uneventful(found, at, known, rules.large_deletion) }
        }
      }
    }
  } by {
    prove every found in surveys {
      every at, state in found.history.states {
        if state.save.name == name { not ranking.is_landmark(found.history.states, at, rules) }
      }
    }

    prove every found in surveys {
      every at in 0..found.history.states.size {
        ranking.is_landmark(found.history.states, at, rules)
          or is_uneventful(found, at, known, rules.large_deletion)
      }
    }
  }
}

// Whether any decline that starts at this point has ended, and never lost too much.
spec fn is_passing(
  points: [Point],
  start: Int,
  floor: Int,
  rise: Int,
  is_small: fn(Int) -> Bool,
) -> Bool {
  not declines.is_start(points, start, floor, rise) or every at in start + 1..points.size {
    if declines.lasts(points, start, at, rise) {
      at < points.size - 1 and is_small(points[start].amount - points[at].amount)
    }
  }
}

// Whether a state was followed, and starts no gradual deletion and no decline that's going on,
// going by its piece's lineup and by the depths in the ledger.
spec fn starts_nothing(found: Survey, at: Int, known: Ledger, least_lost: Int) -> Bool {
  state = found.history.states.get(at) else return false
  some(some(place)) = found.lineup.places.get(at) else return false
  is_passing(found.lineup.lines, place, 0, 5, lost => is_small_loss(lost, state, least_lost))
    and is_passing(found.lineup.bytes, place, 1000, 250, lost => is_small_drop(lost, state))
    and every save in state.run() {
      depths = known.course_of(found.piece).depths_of(save.name, save.digest)
      is_small_loss(depths.lines, state, least_lost) and is_small_drop(depths.bytes, state)
    }
}

pub spec fn loses_no_start(name: Str, surveys: [Survey], known: Ledger, least_lost: Int) -> Bool {
  every found in surveys {
    found.follows(known) and every at, state in found.history.states {
      if state.save.name == name { starts_nothing(found, at, known, least_lost) }
    }
  }
}

pub proof fn what_may_go_starts_nothing(
  surveys: [Survey],
  known: Ledger,
  rules: Rules,
  now: Moment,
) {
  require every found in surveys { found.follows(known) }
  claim every name: Text {
    if plan.may_go(name, surveys.map(found => found.history), rules, now) {
      loses_no_start(name, surveys, known, rules.gradual_deletion)
    }
  }
}

// Whether each piece's last `count` steps can be retraced without this save. Neither an empty save
// nor a repeat takes up a step.
pub spec fn loses_no_step_back(name: Str, surveys: [Survey], count: Int) -> Bool {
  every found in surveys {
    history.are_runs(found.history.states) and every at, state in found.history.states {
      if state.save.name == name { found.history.states[at + 1..].size >= count }
    }
  }
}

pub proof fn what_may_go_is_not_recent(surveys: [Survey], rules: Rules, now: Moment) {
  claim every name: Text {
    if plan.may_go(name, surveys.map(found => found.history), rules, now) {
      loses_no_step_back(name, surveys, rules.keep_last)
    }
  }
}

// Whether no real save of a numbered piece was written over a minute after one with a later stamp.
spec fn is_in_sequence(found: Survey) -> Bool {
  not found.piece.is_numbered() or every save in found.history.real_saves() {
    every later in found.history.real_saves() {
      if save.order < later.order { save.written - later.written <= 60s }
    }
  }
}

// Neighbors by name say nothing about the work unless they were written in that order.
pub spec fn trusts_no_wrong_order(name: Str, surveys: [Survey]) -> Bool {
  every found in surveys {
    every save in found.history.real_saves() {
      if save.name == name { is_in_sequence(found) }
    }
  }
}

pub proof fn what_may_go_is_in_sequence(surveys: [Survey], rules: Rules, now: Moment) {
  claim every name: Text {
    if plan.may_go(name, surveys.map(found => found.history), rules, now) {
      trusts_no_wrong_order(name, surveys)
    }
  }
}
