import io
import sim
import system { FakeDisk, FileTime }

with Fs, Disk, FileInfo, FileControl = FakeDisk.new()

// Surveys a piece whose saves are given with their texts, and not read from a folder.
pub fn of_texts(known: Ledger, piece: Piece, saves: [(Save, Text)]) -> Survey {
  sorted = saves.sorted_by(((save, _)) => (save.order, save.name[..]))
  var tracer = Tracer.new(known.trail_of(piece))
  for (save, text) in sorted { tracer.add(save, text) }
  traced = Traced { tracer, unreadable: Map(), first_unread: none }
  Survey.new(known, piece, sorted.map(((save, _)) => save.name), Map(), traced)
}

fn put(name: Str, contents: [u8]) {
  io.make_folders("saves")
  io.save("saves/{name}", contents)
}

fn look() -> List<Survey> { of(io.Folder.open_to_read("saves"), Ledger {}, false) }

test "saves are sorted into pieces, by the value of their stamps" {
  for name in ["cape.autosave10", "cape.autosave9", "hood.autosave1", "cape.txt"] { put(name, "a") }
  expect look().map(found => found.names)
    == [["cape.autosave9", "cape.autosave10"], ["hood.autosave1"]]
}

test "links and folders aren't saves" {
  put("cape.autosave1", "a")
  io.make_folders("saves/cape.autosave2")
  file_details.make_symlink("cape.autosave1", "saves/cape.autosave3")
  expect look().map(found => found.names) == [["cape.autosave1"]]
}

test "what's left of an unfinished write isn't a save" {
  Fs.files["saves/.cape_2027-01-05_17-15.txt.ac029e97ce304886.saving~"] = []
  expect look().is_empty()
}

test "saves that can't be judged stay out of the history" {
  put("cape.autosave1", "a")
  put("cape.autosave2", ['a', 0, 0])
  put("cape.autosave3", ['a', 0xc3])
  put("cape.autosave4", "half of")
  writer = io.open_to_write("saves/cape.autosave4")

  [found] = look() else panic("there's one piece")
  expect found.history.states.map(state => state.save.name) == ["cape.autosave1"]
  expect found.unreadable.values() == [:not_text, :not_text, :being_written]
  expect found.history.first_unread == Order { major: 4 }
  writer.sync()
}

test "a save that may not be opened doesn't stop the others from being read" {
  put("cape.autosave1", "a")
  put("cape.autosave2", "b")
  Fs.denied = ["saves/cape.autosave1"]

  [found] = look() else panic("there's one piece")
  expect found.history.states.map(state => state.save.name) == ["cape.autosave2"]
  expect found.unreadable.values() == [:denied]
}

test "a name that's listed twice is one save" {
  put("cape.autosave1", "a")
  Fs.list.answer_next(:ok(["cape.autosave1", "cape.autosave1"]))
  expect look().map(found => found.names) == [["cape.autosave1"]]
}

test "only where it can't be told is a save taken for open, within 10 minutes of now" {
  sim.set_max_delay(0ms)  // The clock has to stand still, to try the very edges.
  seconds_ahead = each(-601, -600, 0, 600, 601)
  is_owner = each(false, true)
  put("cape.autosave1", "a")
  modified = FileTime.of(Clock.now() + Duration.from_seconds(seconds_ahead))
  file_details.set_times("saves/cape.autosave1", modified, modified)
  if not is_owner { Fs.user = 1234 }

  [found] = look() else panic("there's one piece")
  if is_owner or seconds_ahead.abs() > 600 {
    expect found.history.states.size == 1 and found.unreadable.is_empty()
  } else {
    expect found.history.states.is_empty() and found.unreadable.values() == [:may_be_open]
    expect found.history.first_unread == Order { major: 1 }
  }
}
