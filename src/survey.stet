// Reads the saves in a folder, and sorts them into a history for each piece. It changes nothing.
import file_details
import file_trees
import io
import unix { Metadata }
import ./history { History, Save, Tracer }
import ./ledger { Ledger }
import ./lines
import ./names { Piece, Stamp }
import ./returns { Trail }

// Why a save can't be judged. Such a save is in no history, so no plan can delete it.
pub type Obstacle = not_text | being_written | denied | gone

pub data Survey {
  piece: Piece,
  names: List<Text>,  // of all the piece's saves, from first to last
  history: History,
  trail: Trail,
  unreadable: Map<Text, Obstacle>,
}

pub data Reading { text: Text, metadata: Metadata }

// Reads a save that's complete, or fails with an Obstacle. A half-written one would look like a
// large deletion. Any other error isn't set aside, since the next run might not meet it, and a
// history with a hole in it would by then have been misjudged for good.
pub fn read_save(folder: io.Folder, name: Str) -> Reading {
  read_whole(folder, name) catch io.Error(e) {
    match e.reason {
      :denied => fail Obstacle.denied
      :missing => fail Obstacle.gone
      :busy => fail Obstacle.being_written
      else => fail e
    }
  }
}

fn read_whole(folder: io.Folder, name: Str) -> Reading {
  file = folder.open(name)
  metadata = file_details.metadata_of(file)
  if folder.is_open_for_writing(name) == true { fail Obstacle.being_written }

  // Videos have dates in their names too, so give up at the first sign of one.
  var contents = List<u8>()
  file.read_with(chunk => {
    if chunk.has(0) { fail Obstacle.not_text }
    contents.extend(chunk)
  })

  after = file_details.metadata_of(file)
  if after.size != contents.size or after.modified != metadata.modified {
    fail Obstacle.being_written
  }

  Reading { text: contents.into_text() else fail Obstacle.not_text, metadata }
}

fn survey_piece(folder: io.Folder, known: Ledger, piece: Piece, files: [(Text, Stamp)]) -> Survey {
  var tracer = Tracer.new(known.trail_of(piece)), unreadable = Map<Text, Obstacle>()
  for (name, stamp) in files {
    reading = read_save(folder, name) catch Obstacle(obstacle) {
      unreadable[name] = obstacle
      continue
    }

    written = reading.metadata.modified.moment()
    save = Save {
      name,
      size: reading.text.size,
      digest: lines.digest_of(reading.text),
      order: stamp.order,
      taken: stamp.dated else written,
      written,
    }

    tracer.add(save, reading.text)
  }

  Survey {
    piece,
    names: files.map(file => file.0),
    history: known.recall(tracer.history),
    trail: tracer.walk.trail,
    unreadable,
  }
}

// If that may not be known, the attempt to read it will say so.
fn may_be_file(folder: io.Folder, name: Str) -> Bool {
  (folder.stat(name)?.kind == :file) catch io.Error { reason: :denied, .. } { true }
}

// Only regular files that are directly in the folder can be saves.
pub fn of(folder: io.Folder, known: Ledger, is_numbered: Bool) -> List<Survey> {
  var pieces = Map<Piece, List<(Text, Stamp)>>()
  for name in folder.list_names() {
    if file_trees.is_unfinished(name) { continue }
    stamp = names.parse(name, is_numbered) else continue
    if may_be_file(folder, name) { pieces.get_or_insert(stamp.piece, []).push((name, stamp)) }
  }

  pieces.map(
    (piece, files) => survey_piece(folder, known, piece, files.sorted_by(file => file.1.order))
  )
}
