// Fills the simulated folder saves/, and reads back what a run made of it. The scenes share these.
import file_details
import system { FileTime }
import tasks
import server/scenarios { CommandResult, main_host, read_file, run_command, write_file }
import ../ledger { Ledger }
import ../samples { draft }

pub fn cape(time: Str) -> Text { "cape_2027-01-05_{time}.txt" }

pub fn save(time: Str, text: Str) { write_file("saves/{cape(time)}", text) }

// Writes a piece's saves, five minutes apart from 14:00 on.
pub fn save_series(piece: Str, texts: [Text], extension: Str = "txt") {
  for at, text in texts {
    write_file("saves/{piece}_2027-01-05_14-{(5 * at).zero_pad(2)}.{extension}", text)
  }
}

// A day's work, with a save of every kind.
pub fn work_a_day() {
  save("14-00", draft(100, 200))
  save("14-05", draft(100, 202))
  save("14-10", draft(100, 202))
  save("17-00", draft(100, 204))
  save("17-05", draft(100, 210))
  save("17-10", draft(100, 204))
  save("17-15", "")
  save("17-20", draft(150, 204))
  save("17-25", "point\0\0\0")
  write_file("saves/cape.txt", "the pattern itself")
}

pub fn outline(name: Str, text: Str) { write_file("saves/{name}.svg", text + "\n") }

// Writes a save that was last modified this many seconds into the year 2000.
pub fn save_written_at(second: Int, name: Str, text: Str) {
  write_file("saves/{name}", text)
  written = FileTime.of(Moment.from_seconds(946_684_800 + second))
  main_host().run_function(() => file_details.set_times("saves/{name}", written, written))
}

pub fn numbered(number: Int) -> Text { "cape.autosave{number}" }

// Writes a numbered save, five minutes after the last one.
pub fn autosave(number: Int, text: Str) {
  _ = tasks.sleep(5m)
  write_file("saves/{numbered(number)}", text)
}

// Adds a text to those that were saved, and writes it at once, with its position as its number.
pub fn save_next(edit texts: List<Text>, take text: Text) {
  write_file("saves/{numbered(texts.size)}", text)
  texts.push(text)
}

pub fn read_numbered(number: Int) -> Text? { read_file("saves/{numbered(number)}") }

// Returns the position that's `back` before the newest, going round again if there are too few.
pub fn counted_back(texts: [Text], back: Int) -> Int { texts.size - 1 - back % texts.size }

// The saves in `locked` can't be opened during this one run.
pub fn run_with_locked(locked: [Text], arguments: Str) -> CommandResult {
  main_host().edit_disk(disk => { disk.denied = locked.map(name => "saves/{name}") })
  result = run_command(arguments)
  main_host().edit_disk(disk => { disk.denied = [] })
  result
}

pub fn disk_files() -> Map<Text, List<u8>> { main_host().edit_disk(disk => disk.files) }

// Returns what the * in `title` stands for, in each file that's left and isn't the cleaner's own.
// That's the times of the cape's saves by default, and every whole name for "*".
pub fn survivors(title: Str = "cape_2027-01-05_*.txt") -> List<Text> {
  (before, some(after)) = title.cut('*') else panic("a title has a *")
  disk_files().keys().sorted().filter_map(path => {
    if path.starts_with("saves/thinsaves") { return none }
    Text(try (try path.strip_prefix("saves/{before}")).strip_suffix(after))
  })
}

// Returns none if the ledger is damaged.
pub fn saved_ledger() -> Ledger? { ledger.decode(disk_files()["saves/thinsaves.ledger"]) }

// Returns the report's lines about the saves that are kept, without their padding.
pub fn kept_in(result: CommandResult) -> List<Text> {
  result.stdout.lines()
    .filter(line => line.starts_with("  keep"))
    .map(line => line.words().list().join(" "))
}

// Returns the labels of the saves that are kept, by their numbers.
pub fn labels_in(result: CommandResult) -> Map<Int, Text> {
  Map.of(kept_in(result), row => {
    words = row.words().list()
    number = words[1].trim_prefix("cape.autosave").to_int() else panic("they're all numbered")
    (number, words[4..].join(" "))
  })
}
