// Makes saves and histories for the other tests.
import ./history { Contents, History, Save, Tracer }
import ./lines
import ./names { Order }
import ./ranking { Rules }

// The rules of a run that is given no options.
pub const usual = Rules { pause: 30m, large_deletion: 20, gradual_deletion: 20, keep_last: 1 }

// Returns a draft with the lines numbered from `first` up to, but not including, `end`. Each is
// `word` and its number, or just the number if `word` is empty. Some lines of a hem may follow.
pub fn draft(first: Int, end: Int, word: Str = "point", hems: Int = 0) -> Text {
  var text = ""
  for number in first..end { text.add("{word} {number}\n".trim_start()) }
  for number in 0..hems { text.add("hem {number}\n") }
  text
}

pub fn at_minute(minute: Int) -> Moment { Moment.from_seconds(minute * 60) }

// Returns a save that's named for the minute when it was taken.
pub fn save_at(minute: Int, text: Str) -> Save {
  Save {
    name: "{minute}",
    size: text.size,
    digest: lines.digest_of(text),
    order: Order { major: minute },
    taken: at_minute(minute),
    written: at_minute(minute),
    contents: proof_only(Contents { text }),
  }
}

pub fn history_of(saves: [(Int, Text)]) -> History {
  var tracer = Tracer.new()
  for (minute, text) in saves { tracer.add(save_at(minute, text), text) }
  tracer.history
}

pub type Amount = Int where 0 <= it <= 30

// What can happen between two saves.
pub type Edit =
  | write(Amount)
  | outline  // one very long line
  | erase(Amount)
  | undo(saves: Amount, written: Amount)
  | rest
  | blank

// Someone at work on a piece.
pub data Work {
  minute: Int = 0,
  drafts: List<List<Int>> = [],
  next_line: Int = 0,
  outlines: List<Int> = [],
}

// Returns the text of the next save.
pub fn Work.save_after(edit self, change: Edit) -> Text {
  @minute += if change is :rest { 20 } else { 5 }
  var points = copy @drafts.last() else []
  match change {
    :write(count) => @write(edit points, count)
    :outline => {
      @outlines.push(@next_line)
      @write(edit points, 1)
    }
    :erase(count) => points.remove_range(0, min(count, points.size))
    :undo(saves, written) => {
      if @drafts.get(@drafts.size - 2 - saves % 4) is some(earlier) { points = earlier }
      @write(edit points, written % 5)
    }
    :rest => {}
    :blank => return "\n"
  }

  @drafts.push(points)
  points.map(point => @line_for(point)).join("")
}

fn Work.line_for(self, point: Int) -> Text {
  if @outlines.has(point) { "outline {point} {"M".repeat(1000)}\n" } else { "point {point}\n" }
}

fn Work.write(edit self, edit points: List<Int>, count: Int) {
  for _ in 0..count {
    points.push(@next_line)
    @next_line += 1
  }
}
