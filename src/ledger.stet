// Remembers what earlier runs measured. Thinning destroys its own evidence: the gaps that it leaves
// look like pauses and large deletions, and an abandoned direction no longer looks like one when
// the saves around it are gone. So a step is measured while both its saves exist, and noted here.
import bytes { Bytes }
import xxh
import ./history { Ending, Facts, History, Save, State }
import ./lines { Digest }
import ./names { Piece }
import ./returns { Trail }

pub data Note {
  digest: Digest,
  facts: Facts,
  next_kept: Text?,  // the name of the piece's next real save that was meant to stay
}

// A note stays until its save is thinned out, since a save that's missing or unreadable may be
// back.
pub data Ledger { notes: Map<Text, Note> = Map(), trails: Map<Piece, Trail> = Map() }

Ledger is Bytes { is_saved = true }

// The checksum matters, because one flipped bit could take away a save's protection.
pub fn Ledger.encode(self) -> List<u8> {
  body = bytes.encode(self)
  concat([xxh.xxh64(body).le_bytes(), body])
}

// Returns none if the contents are damaged.
pub fn decode(contents: [u8]) -> Ledger? {
  checksum = try contents.le64(0)
  if checksum != xxh.xxh64(contents[8..]) { return none }
  bytes.try_decode<Ledger>(contents[8..])
}

pub fn Ledger.trail_of(self, piece: Piece) -> Trail { @trails.get(piece) else Trail {} }

// A note doesn't apply to a file that has been rewritten.
fn Ledger.note_on(self, save: Save) -> read Note? {
  note = try @notes.get(save.name)
  if note.digest == save.digest { note } else { none }
}

// Corrects a history that was traced from the saves that are left.
pub fn Ledger.recall(self, take traced: History) -> History {
  // It has just the saves that were traced.
  claim result.saves() == (old traced).saves() and result.empties == (old traced).empties

  var noted = Set<Text>()
  for state in traced.states {
    for save in state.saves() {
      if @note_on(save) is not none { noted.add(save.name) }
    }
  }

  for at in 0..traced.states.size {
    facts = @recall_facts(traced.states[at], traced.states.get(at + 1)?.first_save(), noted)
    traced.states[at].facts = facts
  }

  traced
}

fn Ledger.recall_facts(self, state: State, next: Save?, noted: Set<Text>) -> Facts {
  earlier = state.saves().filter_map(save => @note_on(save)?.facts)
  first = earlier.first() else return state.facts
  var facts = Facts { ..first, since: min(first.since, state.facts.since), ending: none }

  if next is some(save) and state.facts.ending is some(traced) {
    if not @is_measured(state.save, save, noted) {
      facts.ending = Ending { ..traced, pause: history.pause_between(facts.since, save) }
    }
  }

  for known in earlier { facts.ending = merge(facts.ending, known.ending) }
  facts
}

// Whether any gap between these neighbors is one that the cleaner made. If someone else has removed
// or changed the save that was meant to follow, `save` may now be the last to hold some work.
fn Ledger.is_measured(self, save: Save, next: Save, noted: Set<Text>) -> Bool {
  note = @note_on(save) else return false
  next_kept = note.next_kept else return false
  note.facts.ending is not none and noted.has(next_kept) and noted.has(next.name)
}

spec fn covers(merged: Ending?, ending: Ending?) -> Bool {
  known = ending else return true
  merged is some(both) and both.lost >= known.lost and if known.is_abandoned { both.is_abandoned }
}

fn merge(one: Ending?, other: Ending?) -> Ending? {
  // No loss or return that was ever seen is forgotten.
  claim covers(result, one) and covers(result, other)

  a = one else return other
  b = other else return one
  Ending {
    lost: max(a.lost, b.lost),
    pause: min(a.pause, b.pause),  // a save that was missing can only have made it look longer
    is_abandoned: a.is_abandoned or b.is_abandoned,
  }
}

// Notes the doomed saves too, in case the run is cut short before they're deleted.
pub fn Ledger.record(edit self, piece: Piece, recalled: History, trail: Trail, doomed: Set<Text>) {
  @trails[piece] = trail
  var next_kept: Text? = none
  for state in reverse recalled.states {
    for save in reverse state.saves() {
      @notes[save.name] = Note { digest: save.digest, facts: state.facts, next_kept }
      if not doomed.has(save.name) { next_kept = save.name }
    }
  }
}

pub fn Ledger.forget(edit self, deleted: Set<Text>) {
  @notes.retain((name, _) => not deleted.has(name))
}
