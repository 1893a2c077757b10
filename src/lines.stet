// Measures the lines added and lost between two saves.
import xxh

// Stands for a save's exact contents.
pub type Digest = u64

pub fn digest_of(contents: [u8]) -> Digest { xxh.xxh64(contents) }

// Stands for one occurrence of a line, so the second "notch" in a save isn't the first.
pub type Line = u64

// A save's lines, in no order: a line that has only moved is neither added nor lost.
pub type Lines = Set<Line>

const byte_order_mark = "\u{feff}"

pub spec fn is_blank(text: Str) -> Bool {
  every line in text.trim_prefix(byte_order_mark).split('\n') { line.trim().is_empty() }
}

// Leaves out blank lines, and the space around the others.
pub fn of(text: Str) -> Lines {
  claim result.is_empty() == is_blank(text)

  var lines = Set<Line>(), seen = Map<u64, Int>()
  for line in text.trim_prefix(byte_order_mark).split('\n') {
    trimmed = line.trim()
    if trimmed.is_empty() { continue }
    hash = xxh.xxh64(trimmed)
    edit occurrence = seen.get_or_insert(hash, 0)
    lines.add(hash +% u64(occurrence))
    occurrence += 1
  }

  lines
}

// A line that was edited counts as one lost and one added.
pub data Change { added: Size = 0, lost: Size = 0 }

pub fn Change.total(self) -> Int { @added + @lost }

pub data Difference { added: Lines, lost: Lines }

pub fn Difference.change(self) -> Change { Change { added: @added.size, lost: @lost.size } }

// How many of the lines in `lines` aren't in `others`.
pub spec fn count_missing(lines: Lines, others: Lines) -> Int {
  lines.items().count(item => not others.has(item.key))
}

pub fn compare(before: Lines, after: Lines) -> Difference {
  claim every line: Line {
    result.lost.has(line) == (before.has(line) and not after.has(line))
  }

  claim every line: Line {
    result.added.has(line) == (after.has(line) and not before.has(line))
  }

  claim result.lost.size == count_missing(before, after)
  claim result.added.size == count_missing(after, before)

  Difference { added: after.difference(before), lost: before.difference(after) }
}
