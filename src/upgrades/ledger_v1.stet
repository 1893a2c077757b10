// Version 1 of the ledger, and its upgrade to version 2. It took a stamp's milliseconds, or a
// counter beside its date, for part of the piece's name. That split one piece into many.
import bytes { Bytes }
import ../ledger { Ledger, Note }
import ../names { Piece, Stamp }
import ../returns { Trail }
import ./former_names

pub data LedgerV1 { notes: Map<Text, Note> = Map(), trails: Map<Piece, Trail> = Map() }

pub LedgerV1 is Bytes

pub fn join_pieces(take split: Ledger) -> Ledger {
  claim never panics
  claim terminates

  // Each piece has a note on its newest save, so this shows which of them are still pieces.
  current = Set.of(split.notes.filter_map((name, _) => former_names.parse(name)?.piece))
  var joined = Ledger { notes: split.notes }, mixed = Set<Piece>()
  for piece, trail in split.trails {
    stamp = rest_of_stamp(piece, current)
    if joined.trails.has(stamp.piece) or stamp.piece.between is not none { mixed.add(stamp.piece) }
    orders = trail.footprints.map(footprint => some(names.Order {
      ..stamp.order,
      major: footprint.order.major,
    }))

    joined.trails.get_or_insert(stamp.piece, Trail()).append(trail, orders)
  }

  for name, edit note in joined.notes {
    if former_names.parse(name) is some(stamp) and mixed.has(stamp.piece) {
      note.had_other_neighbors = true
      note.next_kept = none
    }
  }

  joined
}

// Returns the piece that an old one belongs to, and the part of the order that was in its name.
fn rest_of_stamp(piece: Piece, current: Set<Piece>) -> Stamp {
  unchanged = Stamp { piece, order: names.Order { major: 0 }, dated: none }
  if current.has(piece) or not piece.is_dated { return unchanged }
  former_names.parse("{piece.before}1970-01-01T00:00:00{piece.after}") else unchanged
}
