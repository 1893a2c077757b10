// Measures the lines added and lost between two saves.
import unicode
import xxh

// Stands for a save's exact contents.
pub type Digest = u64

pub fn digest_of(contents: [u8]) -> Digest { xxh.xxh64(contents) }

// Stands for one occurrence of a line, so the second "notch" in a save isn't the first.
pub type Line = u64

// A save's lines, in no order: a line that has only moved is neither added nor lost.
pub type Lines = Set<Line>

const byte_order_mark = "\u{feff}"
const line_ends = ascii_set("\r\n")

pub spec fn is_blank(text: Str) -> Bool {
  every line in text.trim_prefix(byte_order_mark).split_in(line_ends) { line.is_blank() }
}

// A save's text size.
pub spec fn bytes_in_lines(text: Str) -> Int {
  opaque

  text.trim_prefix(byte_order_mark)
    .split_in(line_ends)
    .sum(line => if line.is_blank() { 0 } else { unicode.trim(line).size })
}

pub data Measured { lines: Lines, text_size: Size }

// Leaves out blank lines, and the space around the others.
pub fn measure(text: Str) -> Measured {
  claim result.lines.is_empty() == is_blank(text)
  claim result.text_size == bytes_in_lines(text)

  var lines = Set<Line>(), seen = Map<u64, Int>(), text_size: Size = 0
  for line in text.trim_prefix(byte_order_mark).split_in(line_ends) {
    if line.is_blank() { continue }
    trimmed = unicode.trim(line)
    text_size += trimmed.size
    hash = xxh.xxh64(trimmed)
    edit occurrence = seen.get_or_insert(hash, 0)
    lines.add(hash +% u64(occurrence))
    occurrence += 1
  }

  Measured { lines, text_size }
}

pub fn of(text: Str) -> Lines {
  claim result.is_empty() == is_blank(text)

  measure(text).lines
}

// A line that was edited counts as one lost and one added.
pub data Change { added: Size = 0, lost: Size = 0 }

pub fn Change.total(self) -> Int { @added + @lost }

pub data Difference { added: Lines, lost: Lines }

pub fn Difference.change(self) -> Change { Change { added: @added.size, lost: @lost.size } }

// How many of the lines in `lines` aren't in `others`.
pub spec fn count_missing(lines: Lines, others: Lines) -> Int {
  lines.items().count(item => not others.has(item.key))
}

// How many lines are in just one of the two.
pub spec fn distance(a: Lines, b: Lines) -> Int { count_missing(a, b) + count_missing(b, a) }

pub spec fn list_of(lines: Lines) -> [Line] {
  claim result.size == lines.size and result.all_distinct(line => line)
  claim every line: Line { result.has(line) == lines.has(line) }

  lines.items().map(item => item.key)
}

pub proof fn same_members_same_sum(a: [Line], b: [Line], weight: fn(Line) -> Int) {
  require a.all_distinct(line => line), b.all_distinct(line => line)
  require every line: Line { a.has(line) == b.has(line) }
  claim a.sum(weight) == b.sum(weight)

  prove is_permutation(a, b)
}

// A total over some lines is that of the ones that `others` has too, plus that of the rest.
proof fn split_sum(lines: Lines, others: Lines, rest: Lines, weight: fn(Line) -> Int) {
  require every line: Line { rest.has(line) == (lines.has(line) and not others.has(line)) }
  claim list_of(lines).sum(weight)
    == list_of(lines).filter(line => others.has(line)).sum(weight) + list_of(rest).sum(weight)

  same_members_same_sum(list_of(lines).filter(line => not others.has(line)), list_of(rest), weight)
}

pub proof fn shared_sum(a: Lines, b: Lines, weight: fn(Line) -> Int) {
  claim list_of(a).filter(line => b.has(line)).sum(weight)
    == list_of(b).filter(line => a.has(line)).sum(weight)

  same_members_same_sum(
    list_of(a).filter(line => b.has(line)),
    list_of(b).filter(line => a.has(line)),
    weight,
  )
}

pub proof fn sum_after_change(
  before: Lines,
  after: Lines,
  difference: Difference,
  weight: fn(Line) -> Int,
) {
  require every line: Line {
    difference.lost.has(line) == (before.has(line) and not after.has(line))
  }

  require every line: Line {
    difference.added.has(line) == (after.has(line) and not before.has(line))
  }

  claim list_of(after).sum(weight)
    == list_of(before).sum(weight)
      + list_of(difference.added).sum(weight)
      - list_of(difference.lost).sum(weight)

  split_sum(before, after, difference.lost, weight)
  split_sum(after, before, difference.added, weight)
  shared_sum(before, after, weight)
}

pub fn compare(before: Lines, after: Lines) -> Difference {
  claim every line: Line {
    result.lost.has(line) == (before.has(line) and not after.has(line))
  }

  claim every line: Line {
    result.added.has(line) == (after.has(line) and not before.has(line))
  }

  claim result.lost.size == count_missing(before, after)
  claim result.added.size == count_missing(after, before)

  Difference { added: after.difference(before), lost: before.difference(after) }
}
