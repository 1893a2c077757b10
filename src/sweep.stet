// Carries out a plan. This is the only module that deletes anything.
import io
import system { FsError }
import ./history { Save }
import ./ledger { Ledger }
import ./lines
import ./plan { Plan }
import ./survey { Survey }

// It isn't hidden, or copying saves/* would leave it behind.
pub const ledger_name = "thinsaves.ledger"

pub type Refusal = damaged_ledger | survivor_changed(name: Text)

// Why the run didn't delete a doomed save. One that's `gone` was removed by someone else.
pub type Reprieve = changed | gone | failed(FsError)

// `error` is from after the deleting began. It doesn't stop the run, which has to say what it did.
pub data Swept { reprieves: Map<Text, Reprieve> = Map(), error: io.Error? = none }

pub fn load_ledger(folder: io.Folder) -> Ledger {
  // Only a ledger that's missing counts as an empty one.
  claim if succeeds {
    (last io.Folder.read(_, name, _) returned contents
        and name == ledger_name
        and ledger.decode(contents) == result)
      or io.Folder.read(_, ledger_name) failed io.Error { reason: :missing, .. }
  }

  contents = folder.read(ledger_name) catch io.Error { reason: :missing, .. } { return Ledger {} }
  ledger.decode(contents) else fail Refusal.damaged_ledger
}

fn save_ledger(folder: io.Folder, known: Ledger) {
  claim if succeeds {
    last io.Folder.save(_, name, contents, _, is_durable) returned _
      and name == ledger_name
      and is_durable
      and ledger.decode(contents) == known
  }

  folder.save(ledger_name, known.encode())
}

// Whether the file still holds what was judged, and nobody is writing to it.
fn is_unchanged(folder: io.Folder, save: Save) -> Bool {
  claim if succeeds and result {
    last survey.read_save(_, name) returned reading
      and name == save.name
      and lines.digest_of(reading.text) == save.digest
  }

  before = folder.stat(save.name)
  reading = survey.read_save(folder, save.name) catch survey.Obstacle(_) { return false }
  lines.digest_of(reading.text) == save.digest and folder.stat(save.name) == before
}

// The drafting program may not have synced its latest saves. If the power failed after the older
// ones were deleted, there might then be none at all.
fn secure_survivors(folder: io.Folder, plan: Plan) {
  claim if succeeds {
    every kept in plan.kept {
      if not kept.is_empty() {
        is_unchanged(_, kept.save) returned true
          and any io.Folder.sync_all(_, synced) returned _ { synced.has(kept.save.name) }
      }
    }
  }

  survivors = plan.kept.filter(ranked => not ranked.is_empty()).map(ranked => ranked.save)
  folder.sync_all(survivors.map(save => save.name))
  for save in survivors {
    if not is_unchanged(folder, save) { fail Refusal.survivor_changed(save.name) }
  }
}

// Returns none once the save is deleted. Linux has no conditional unlink, so a change in the
// instant after the check goes unnoticed.
fn delete(folder: io.Folder, save: Save) -> Reprieve? {
  is_as_judged = is_unchanged(folder, save) catch e { return :failed(e.reason) }
  if not is_as_judged {
    is_there = folder.exists(save.name) catch e { return :failed(e.reason) }
    return if is_there { :changed } else { :gone }
  }

  folder.remove(save.name, durable: false) catch e { return :failed(e.reason) }
  none
}

// Whether each doomed save has been deleted, or else has a reason why it wasn't.
pub spec fn is_carried_out(plan: Plan, swept: Swept) -> Bool {
  every ranked in plan.doomed {
    swept.reprieves.has(ranked.save.name) or io.Folder.remove(_, ranked.save.name) returned _
  }
}

// Whether `saved` has the piece's new trail, or the one in `known` if the piece is out of order.
spec fn has_right_trail(saved: Ledger, known: Ledger, found: Survey) -> Bool {
  if found.history.is_out_of_order {
    identical(saved.trails.get(found.piece), known.trails.get(found.piece))
  } else {
    identical(saved.trails.get(found.piece), some(found.trail))
  }
}

// Whether `saved` has the piece's depths and a mark for each doomed state, or the course in `known`
// if the piece is out of order.
spec fn has_right_course(
  saved: Ledger,
  known: Ledger,
  found: Survey,
  doomed: fn(Text) -> Bool,
) -> Bool {
  if found.history.is_out_of_order {
    return identical(saved.courses.get(found.piece), known.courses.get(found.piece))
  }

  saved.courses.get(found.piece) is some(course)
    and identical(course.depths, found.course.depths)
    and found.course.marks.is_prefix_of(course.marks)
    and every state in found.history.states {
      if doomed(state.save.name) { course.has_mark_for(state) }
    }
}

spec fn count_measured(found: Survey, name: Text) -> Int {
  if found.history.is_out_of_order { 0 } else { found.history.count_named(name) }
}

// What was measured in the wrong order isn't recorded, or it would outlast the renumbering.
fn record_all(edit known: Ledger, surveys: [Survey], doomed: Set<Text>) {
  proved require history.have_unique_names(surveys.map(found => found.history))
  proved require surveys.all_distinct(found => found.piece)
  claim every found in surveys { has_right_trail(known, old known, found) }
  claim every found in surveys {
    has_right_course(known, old known, found, name => doomed.has(name))
  }

  claim every found in surveys {
    found.history.is_out_of_order or known.has_recorded(found.history.states)
  }

  claim every name: Text {
    surveys.sum(found => count_measured(found, name)) > 0
      or known.notes.get(name) == (old known).notes.get(name)
  }

  for at, found in surveys {
    invariant every done in surveys[..at] { has_right_trail(known, old known, done) }
    invariant every done in surveys[..at] {
      has_right_course(known, old known, done, name => doomed.has(name))
    }

    invariant every later in surveys[at..] {
      identical(known.courses.get(later.piece), (old known).courses.get(later.piece))
    }

    invariant every later in surveys[at..] {
      identical(known.trails.get(later.piece), (old known).trails.get(later.piece))
    }

    invariant every done in surveys[..at] {
      done.history.is_out_of_order or known.has_recorded(done.history.states)
    }

    invariant every name: Text {
      surveys[..at].sum(done => count_measured(done, name)) > 0
        or known.notes.get(name) == (old known).notes.get(name)
    }

    if found.history.is_out_of_order { continue }
    proof earlier_names_differ(surveys, at)
    known.record(found.piece, found.history, found.trail, doomed)
    known.courses[found.piece] = found.course.with_marks_for(found.history.states, doomed)
  }
}

// It can be cut short at any point.
pub fn carry_out(folder: io.Folder, surveys: [Survey], plan: Plan, take known: Ledger) -> Swept {
  proved require history.have_unique_names(surveys.map(found => found.history))
  proved require surveys.all_distinct(found => found.piece)

  // Whenever the ledger is saved, it has each piece's trail and course, and the facts of each real
  // save that hasn't been deleted, unless its piece is out of order.
  claim before save_ledger(_, saved) {
    every found in surveys { has_right_trail(saved, old known, found) }
  }

  claim before save_ledger(_, saved) {
    every found in surveys {
      has_right_course(saved, old known, found, name => plan.dooms(name))
    }
  }

  claim before save_ledger(_, saved) {
    every found in surveys {
      found.history.is_out_of_order or every state in found.history.states {
        every save in state.run() {
          saved.remembers(save, state.facts) or io.Folder.remove(_, save.name) returned _
        }
      }
    }
  }

  // Its notes on the saves that are missing, unreadable or out of order are as they were.
  claim before save_ledger(_, saved) {
    every name: Text {
      saved.notes.get(name) == (old known).notes.get(name)
        or surveys.sum(found => count_measured(found, name)) > 0
        or plan.dooms(name)
    }
  }

  claim if succeeds { is_carried_out(plan, result) } else { io.Folder.remove never called }

  claim if succeeds and result.error is none {
    after io.Folder.remove(_, _, _) returned _ { io.Folder.sync returned _ }
  }

  // Only a doomed save is deleted, and only once the ledger and the survivors are on the disk.
  claim before io.Folder.remove(_, name, _) {
    plan.dooms(name) and save_ledger returned _ and secure_survivors(_, plan) returned _
  }

  // It was checked again just before.
  claim before io.Folder.remove(_, name, _) {
    last is_unchanged(_, checked) returned true
      and checked.name == name
      and plan.doomed.any(ranked => ranked.save == checked)
  }

  doomed: Set<Text> = Set.of(plan.doomed.map(ranked => ranked.save.name))
  prove every name: Text { doomed.has(name) == plan.dooms(name) }
  record_all(edit known, surveys, doomed)
  save_ledger(folder, known)

  if doomed.is_empty() { return Swept {} }
  secure_survivors(folder, plan)
  var reprieves = Map<Text, Reprieve>()
  for at, ranked in plan.doomed {
    invariant every done in plan.doomed[..at] {
      reprieves.has(done.save.name) or io.Folder.remove(_, done.save.name) returned _
    }

    if delete(folder, ranked.save) is some(why) { reprieves[ranked.save.name] = why }
  }

  // A save that came back after a power cut would need its note.
  folder.sync() catch error { return Swept { reprieves, error } }
  prove every name: Text {
    if plan.dooms(name) { reprieves.has(name) or io.Folder.remove(_, name) returned _ }
  }

  deleted = doomed.filter(name => not reprieves.has(name))

  // Only the notes of saves that were really deleted are dropped.
  prove every name: Text {
    if deleted.has(name) { plan.dooms(name) and io.Folder.remove(_, name) returned _ }
  }

  known.forget(deleted)
  save_ledger(folder, known) catch error { return Swept { reprieves, error } }
  Swept { reprieves }
}

proof fn earlier_names_differ(surveys: [Survey], at: Int) {
  require history.have_unique_names(surveys.map(found => found.history)), 0 <= at < surveys.size
  claim every name: Text { surveys[at].history.count_named(name) <= 1 }
  claim every done in surveys[..at] {
    every state in done.history.states {
      every save in state.run() { surveys[at].history.count_named(save.name) == 0 }
    }
  }

  prove every name: Text {
    surveys[..at].sum(done => done.history.count_named(name))
        + surveys[at].history.count_named(name)
      <= 1
  } by {
    prove surveys.sum(found => found.history.count_named(name)) <= 1
  }

  prove every done in surveys[..at] {
    every state in done.history.states {
      every save in state.run() { done.history.count_named(save.name) >= 1 }
    }
  } by {
    history.each_is_counted(done.history)
  }
}
