// Version 2 of the ledger, and its upgrade to version 3. It read names by the rules in
// former_names. What it has under a piece that was misread moves to the pieces that those saves now
// belong to. Its notes go by name, so they protect the same saves as before.
import bytes { Bytes }
import ../course { Course, Mark }
import ../ledger { Ledger, MisreadState, Note }
import ../lines { Digest }
import ../names { Order, Piece, Stamp }
import ../returns { Trail }
import ./former_names
import ./ledger_v1 { LedgerV1 }

pub data LedgerV2 {
  notes: Map<Text, Note> = Map(),
  trails: Map<Piece, Trail> = Map(),
  courses: Map<Piece, Course> = Map(),
}

pub LedgerV2 is Bytes {
  version = 2

  fn upgrade(take old: LedgerV1) -> LedgerV2 {
    joined = ledger_v1.join_pieces(Ledger { notes: old.notes, trails: old.trails })
    LedgerV2 { notes: joined.notes, trails: joined.trails }
  }
}

// A save that the ledger has a name for, and how that was and is read.
data Named { name: Text, digest: Digest, former: Stamp, stamp: Stamp }

// What's known of a file that's no longer a save stays where it is.
fn Named.of(name: Str, digest: Digest) -> Named? {
  former = try former_names.parse(name)
  Named { name, digest, former, stamp: names.parse(name, true) else former }
}

// Returns the saves of each former piece, in their former order.
fn former_pieces(known: Ledger) -> Map<Piece, List<Named>> {
  noted = known.notes.filter_map((name, note) => Named.of(name, note.digest))
  marks = known.courses.values().flat_map(course => course.marks)
  (noted + marks.filter_map(mark => Named.of(mark.name, mark.digest)))
    .sorted_by(save => (save.former.order, save.name[..]))
    .group_by(save => save.former.piece)
}

pub fn move_pieces(take known: Ledger) -> Ledger {
  claim never panics
  claim terminates

  pieces = former_pieces(known)
  misread = pieces.filter((_, saves) => saves.any(save => save.stamp != save.former))
  var moved = known
  moved.trails.retain((piece, _) => not misread.has(piece))
  moved.courses.retain((piece, _) => not misread.has(piece))

  // The pieces that aren't simply a former one under another title.
  var mixed = Set<Piece>()
  for former, saves in misread {
    heirs = Set.of(saves.map(save => save.stamp.piece))
    trail = known.trail_of(former)
    places = trail.footprints.map(footprint => place_of(footprint.order, saves))
    for piece in heirs {
      if heirs.size > 1 or moved.trails.has(piece) { mixed.add(piece) }
      orders =
        places.map(place => if (place?.piece else piece) == piece { place?.order } else { none })
      moved.trails.get_or_insert(piece, Trail()).append(trail, orders)
    }

    move_course(known.course_of(former), edit moved.courses)
  }

  for former, saves in pieces {
    course = known.course_of(former)
    for at, save in saves {
      if not mixed.has(save.stamp.piece) { continue }
      edit note = moved.notes.get(save.name) else continue
      note.had_other_neighbors = true
      note.next_kept = none

      // A repeat has its state's note too, but only the last save of a state was protected by it.
      if saves.get(at + 1)?.digest != save.digest {
        depths = course.depths_of(save.name, save.digest)
        moved.misread_states[(save.name, note.digest)] = MisreadState { facts: note.facts, depths }
      }
    }
  }

  moved
}

// Where a footprint now belongs. If its first save was deleted as a repeat, which leaves no name,
// the piece isn't known, and a return to it counts in each that it may have been.
data Place { piece: Piece?, order: Order }

// A footprint goes by the next save that has a name, which is in the same state unless a much older
// version deleted that.
fn place_of(order: Order, saves: [Named]) -> Place? {
  next = saves.partition_point(save => save.former.order < order)
  Named { former, stamp, .. } = try (saves.get(next) else saves.last())
  if former.order == order { return Place { piece: stamp.piece, order: stamp.order } }

  // If the former reading wasn't even right about the minute, the footprint's time means nothing.
  minute = stamp.order.major.floor_div(60)
  if not former.piece.is_dated or former.order.major.floor_div(60) != minute {
    return Place { piece: none, order: stamp.order }
  }

  false_seconds = former.order.major.floor_mod(60) - stamp.order.major.floor_mod(60)
  major = try order.major.checked_sub(false_seconds)
  Place { piece: none, order: Order { ..stamp.order, major } }
}

fn move_course(course: Course, edit courses: Map<Piece, Course>) {
  for mark in course.marks {
    save = Named.of(mark.name, mark.digest) else continue
    edit moved = courses.get_or_insert(save.stamp.piece, Course {})
    moved.marks.push(Mark { ..mark, order: save.stamp.order })
  }

  for (name, digest), depths in course.depths {
    save = Named.of(name, digest) else continue
    courses.get_or_insert(save.stamp.piece, Course {}).depths[(name, digest)] = depths
  }
}
