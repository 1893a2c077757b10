// Finds the saves that have been given other numbers since the ledger noted them. Their footprints
// have to move with them, or each would look like a return to itself.
import ./history { History }
import ./ledger { Ledger }
import ./lines { Digest }
import ./names { Piece }
import ./returns { Moves, Trail }

// What renaming a save leaves alone. A return has the same contents too, but a later time.
type Writing = (Digest, Moment)

// The noted names, by the writing that began their state.
pub type NotedNames { by_writing: Map<Writing, List<Text>> }

pub fn NotedNames.new(known: Ledger) -> NotedNames {
  var by_writing = Map<Writing, List<Text>>()
  for name, note in known.notes {
    by_writing.get_or_insert((note.digest, note.facts.since), []).push(name)
  }

  NotedNames { by_writing }
}

pub fn NotedNames.moves_in(self, piece: Piece, history: History, trail: Trail) -> Moves {
  var moves: Moves = Map()
  if not piece.is_numbered() { return moves }

  footprints = Set.of(trail.footprints.map(footprint => (footprint.order, footprint.digest)))
  saves = history.states.flat_map(state => state.saves())
  for (digest, written), copies in saves.group_by(save => (save.digest, save.written)) {
    noted = @by_writing.get((digest, written)) else continue
    current = Set.of(copies.map(save => save.name))
    for name in noted {
      if current.has(name) { continue }
      stamp = names.parse(name, true) else continue
      if stamp.piece == piece and footprints.has((stamp.order, digest)) {
        moves[(stamp.order, digest)] = copies[0].order
      }
    }
  }

  moves
}
