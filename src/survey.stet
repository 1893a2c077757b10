// Reads the saves in a folder, and sorts them into a history for each piece. It changes nothing.
import file_details
import file_trees
import io
import unix { Metadata }
import ./course { Course, Lineup }
import ./history { Contents, History, Save, Tracer }
import ./ledger { Ledger }
import ./lines
import ./names { Order, Piece, Stamp }
import ./renumbering { NotedNames }
import ./returns { Moves, Trail }

// Why a save can't be judged. Such a save is in no history, so no plan can delete it.
pub type Obstacle = not_text | being_written | may_be_open | denied | gone

pub type Survey {
  pub readonly piece: Piece,
  pub readonly names: List<Text>,  // of all the piece's saves, from first to last
  pub readonly history: History,
  pub readonly trail: Trail,
  pub readonly course: Course,
  pub readonly lineup: ProofOnly<Lineup>,
  moves: Moves,  // of the footprints whose saves were renumbered
  pub readonly unreadable: Map<Text, Obstacle>,
}
  claim accounts_for(@history, @unreadable, @names)
  claim @course.remembers(@history)
  claim history.are_runs(@history.states)

  // The last state is that of the newest real save, and a save with work in it is never an empty.
  claim if @history.states.last() is some(newest) {
    every state in @history.states {
      every save in state.run() { save.order <= newest.save.order }
    }
  }

  claim every save in @history.empties { lines.is_blank(save.contents.text) }

  claim if @piece.is_numbered() {
    @history.is_out_of_order or history.are_in_sequence(@history.real_saves())
  } else {
    not @history.is_out_of_order
  }

// Whether each of these saves was either judged or set aside, and no others were.
spec fn accounts_for(history: History, unreadable: Map<Text, Obstacle>, names: [Text]) -> Bool {
  every name: Text {
    found = history.count_named(name) + Int(unreadable.has(name))
    found <= names.count_of(name) and if names.has(name) { found > 0 }
  }
}

// Whether the survey is true to the saves' text, and to what earlier runs measured.
pub spec fn Survey.follows(self, known: Ledger) -> Bool {
  known.is_faithful(@history.states, @trail)
    and history.is_trail_of(@history.states, @trail, known.trail_of(@piece).moved(@moves))
    and known.course_of(@piece).leads_to(@history, @lineup)
    and @course.has_depths_of(known.course_of(@piece))
}

type SaveFile = (Text, Stamp)

spec fn is_listed(save: Save, files: [SaveFile]) -> Bool {
  any file in files { file.0 == save.name and file.1.order == save.order }
}

spec fn count_named(files: [SaveFile], name: Text) -> Int { files.count(file => file.0 == name) }

pub data Reading { text: Text, metadata: Metadata }

// Whether the system said that the save was closed, or else couldn't tell, and the save was last
// modified over 10 minutes from now.
spec fn was_closed(name: Str, reading: Reading) -> Bool {
  modified = reading.metadata.modified.moment()
  last io.Folder.is_open_for_writing(_, asked) returned is_open
    and asked == name
    and (is_open == false
      or (is_open is none
        and last Clock.now returned now
        and (modified < now - 10m or modified > now + 10m)))
}

// Reads a save that's complete, or fails with an Obstacle. A half-written one would look like a
// large deletion. Any other error isn't set aside, since the next run might not meet it, and a
// history with a hole in it would by then have been misjudged for good.
pub fn read_save(folder: io.Folder, name: Str) -> Reading {
  claim if succeeds { was_closed(name, result) }

  read_whole(folder, name) catch io.Error(e) {
    match e.reason {
      :denied => fail Obstacle.denied
      :missing => fail Obstacle.gone
      :busy => fail Obstacle.being_written
      else => fail e
    }
  }
}

// The clock of another machine that shares the folder may be ahead.
fn is_fresh(modified: Moment, now: Moment) -> Bool { (modified - now).abs() <= 10m }

fn read_whole(folder: io.Folder, name: Str) -> Reading {
  file = folder.open(name)
  metadata = file_details.metadata_of(file)
  match folder.is_open_for_writing(name) {
    some(is_open) => if is_open { fail Obstacle.being_written }
    none => if is_fresh(metadata.modified.moment(), Clock.now()) { fail Obstacle.may_be_open }
  }

  // Videos have dates in their names too, so give up at the first sign of one.
  var contents = List<u8>()
  file.read_with(chunk => {
    if chunk.has(0) { fail Obstacle.not_text }
    contents.extend(chunk)
  })

  after = file_details.metadata_of(file)
  if after.size != contents.size or after.modified != metadata.modified {
    fail Obstacle.being_written
  }

  Reading { text: contents.into_text() else fail Obstacle.not_text, metadata }
}

// Whether the save is just as a call of `read_save` found it.
spec fn was_read(save: Save) -> Bool {
  any read_save(_, name) returned reading { name == save.name and is_as_read(save, reading) }
}

spec fn is_as_read(save: Save, reading: Reading) -> Bool {
  save.contents.text == reading.text
    and save.size == reading.text.size
    and save.digest == lines.digest_of(reading.text)
    and save.written == reading.metadata.modified.moment()
}

fn save_from(name: Text, stamp: Stamp, reading: Reading) -> Save {
  claim result.name == name and result.order == stamp.order and is_as_read(result, reading)
  claim result.taken == (stamp.dated else result.written)

  written = reading.metadata.modified.moment()
  Save {
    name,
    size: reading.text.size,
    digest: lines.digest_of(reading.text),
    order: stamp.order,
    taken: stamp.dated else written,
    written,
    contents: proof_only(Contents { text: reading.text }),
  }
}

spec fn are_sorted(files: [SaveFile]) -> Bool {
  every at in 0..files.size {
    every earlier in 0..at { files[earlier].1.order <= files[at].1.order }
  }
}

// What a piece's files show, before the ledger's notes are taken into account.
data Traced { tracer: Tracer, unreadable: Map<Text, Obstacle>, first_unread: Order? }

fn trace_files(folder: io.Folder, files: [SaveFile], trail: Trail) -> Traced {
  proved require are_sorted(files)
  claim if succeeds { identical(result.tracer.inherited, trail) }
  claim if succeeds {
    accounts_for(result.tracer.history, result.unreadable, files.map(file => file.0))
  }

  claim if succeeds {
    every save in result.tracer.history.saves() { was_read(save) and is_listed(save, files) }
  }

  var tracer = Tracer.new(trail), unreadable = Map<Text, Obstacle>()
  var first_unread: Order? = none
  for at, (name, stamp) in files {
    // The tracer needs the saves in order.
    invariant every state in tracer.history.states {
      every later in at..files.size { state.save.order <= files[later].1.order }
    }

    // It holds nothing but these files, as they were read.
    invariant every save in tracer.history.saves() { was_read(save) and is_listed(save, files) }

    reading = read_save(folder, name) catch Obstacle(obstacle) {
      unreadable[name] = obstacle
      if obstacle is :being_written | :may_be_open | :denied {
        first_unread = first_unread else stamp.order
      }

      continue
    }

    tracer.add(save_from(name, stamp, reading), reading.text)
  }

  Traced { tracer, unreadable, first_unread }
}

fn Survey.new(
  known: Ledger,
  piece: Piece,
  names: List<Text>,
  moves: Moves,
  take traced: Traced,
) -> Survey {
  proved require identical(traced.tracer.inherited, known.trail_of(piece).moved(moves))
  proved require accounts_for(traced.tracer.history, traced.unreadable, names)
  claim result.names == names and result.piece == piece and result.follows(known)
  claim result.history.saves() == (old traced).tracer.history.saves()

  Traced { tracer, unreadable, first_unread } = take traced
  recalled = known.recall(tracer.history, tracer.walk.trail)
  is_out_of_order = piece.is_numbered() and recalled.has_late_save()
  misread_states = known.misread_states_in(recalled.states)
  var history = History { ..recalled, first_unread, is_out_of_order, misread_states }
  var course = known.course_of(piece)
  lineup = course.follow(edit history)
  proof known.recall_is_faithful(history.states, (old traced).tracer)
  Survey { piece, names, history, trail: tracer.walk.trail, course, lineup, moves, unreadable }
}

fn survey_piece(
  folder: io.Folder,
  known: Ledger,
  piece: Piece,
  files: [SaveFile],
  moves: Moves,
) -> Survey {
  proved require are_sorted(files)

  claim if succeeds {
    result.names == files.map(file => file.0) and result.piece == piece
  }

  claim if succeeds { result.follows(known) }
  claim if succeeds {
    every save in result.history.saves() { was_read(save) and is_listed(save, files) }
  }

  traced = trace_files(folder, files, known.trail_of(piece).moved(moves))
  Survey.new(known, piece, files.map(file => file.0), moves, traced)
}

// If that may not be known, the attempt to read it will say so.
fn may_be_file(folder: io.Folder, name: Str) -> Bool {
  (folder.stat(name)?.kind == :file) catch io.Error { reason: :denied, .. } { true }
}

// Only regular files that are directly in the folder can be saves.
fn list_pieces(folder: io.Folder, allows_bare_number: Bool) -> Map<Piece, List<SaveFile>> {
  claim if succeeds {
    every name: Text { result.values().sum(files => count_named(files, name)) <= 1 }
  }

  claim if succeeds {
    every piece, files in result {
      every file in files {
        names.parse(file.0, allows_bare_number) == file.1 and file.1.piece == piece
      }
    }
  }

  var pieces = Map<Piece, List<SaveFile>>()

  // A listing can have a name twice, if its file is replaced meanwhile.
  listed = Set.of(folder.list_names()).keys()
  for at, name in listed {
    invariant every other: Text {
      pieces.values().sum(files => count_named(files, other)) <= Int(listed[..at].has(other))
    }

    if file_trees.is_unfinished(name) { continue }
    stamp = names.parse(name, allows_bare_number) else continue
    if may_be_file(folder, name) { pieces.get_or_insert(stamp.piece, []).push((name, stamp)) }
  }

  pieces
}

spec fn is_stamped(save: Save, piece: Piece, allows_bare_number: Bool) -> Bool {
  names.parse(save.name, allows_bare_number) is some(stamp)
    and stamp.piece == piece
    and stamp.order == save.order
}

pub fn of(folder: io.Folder, known: Ledger, allows_bare_number: Bool) -> List<Survey> {
  // No save is there twice, in one piece or in two.
  claim if succeeds {
    every name: Text { result.sum(found => found.names.count_of(name)) <= 1 }
  }

  claim if succeeds {
    history.have_unique_names(result.map(found => found.history))
  }

  claim if succeeds { result.all_distinct(found => found.piece) }
  claim if succeeds {
    every found in result { found.follows(known) }
  }

  // Each save was read, and its name says that it's a save of its piece, and where it comes.
  claim if succeeds {
    every found in result {
      every save in found.history.saves() {
        was_read(save) and is_stamped(save, found.piece, allows_bare_number)
      }
    }
  }

  pieces = list_pieces(folder, allows_bare_number).entry_list()
  noted = NotedNames(known)
  var surveys = List<Survey>()
  for at, entry in pieces {
    invariant surveys.size == at and every done in 0..at { surveys[done].piece == pieces[done].key }
    invariant every name: Text {
      surveys.sum(found => found.names.count_of(name))
        == pieces[..at].sum(done => count_named(done.value, name))
    }

    // Only reading the saves shows which were renumbered, so such a piece is traced twice.
    files = entry.value.sorted_by(file => file.1.order)
    var found = survey_piece(folder, known, entry.key, files, Map())
    moves = noted.moves_in(entry.key, found.history, found.trail)
    if not moves.is_empty() { found = survey_piece(folder, known, entry.key, files, moves) }
    surveys.push(found)
  }

  surveys
}
