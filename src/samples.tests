// Makes saves and histories for the other tests.
import ./history { History, Save, Tracer }
import ./lines

// Returns a draft with the lines numbered from `first` up to, but not including, `end`.
pub fn draft(first: Int, end: Int) -> Text {
  var text = ""
  for number in first..end { text.add("point {number}\n") }
  text
}

pub fn at_minute(minute: Int) -> Moment { Moment.from_seconds(minute * 60) }

// Returns a save that's named for the minute when it was taken.
pub fn save_at(minute: Int, text: Str) -> Save {
  Save {
    name: "{minute}",
    size: text.size,
    digest: lines.digest_of(text),
    order: minute,
    taken: at_minute(minute),
    written: at_minute(minute),
  }
}

pub fn history_of(saves: [(Int, Text)]) -> History {
  var tracer = Tracer.new()
  for (minute, text) in saves { tracer.add(save_at(minute, text), text) }
  tracer.history
}
