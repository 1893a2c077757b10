// Tells from a file's name whether it's an automatic save, of which piece, and where it comes in
// that piece's history.
import scan
import time
import unicode

// What the saves of one pattern piece have in common: all of their name but the stamp.
pub data Piece {
  before: Text,
  after: Text,
  is_dated: Bool,         // whether the stamp begins with a date, and not with a number
  between: Text? = none,  // if the stamp has both, what separates them
}

pub fn Piece.is_numbered(self) -> Bool { not @is_dated or @between is not none }

// Returns the saves' name, with * for a date and a time, or # for a number.
pub fn Piece.title(self) -> Text {
  (first, second) = if @is_dated { ("*", "#") } else { ("#", "*") }
  between = @between else return "{@before}{first}{@after}"
  "{@before}{first}{between}{second}{@after}"
}

// Where a save comes in its piece's history. A later save has a higher order.
pub data Order {
  major: Int,  // the date and time in seconds, or the number if there's no date
  millisecond: Int = 0,
  counter: Int = 0,  // the number that goes with a date
}

pub Order is Ordered

// `dated` is the time in the name, read as UTC. Beside a number, that isn't the save's own time.
pub data Stamp { piece: Piece, order: Order, dated: Moment? }

const digits = ascii_set("0123456789")
const separators = ascii_set("-_.: ")

// Returns none if the name isn't a save's. A bare number is a stamp only if `is_numbered`, because
// it may as well be what tells two pieces apart.
pub fn parse(name: Str, is_numbered: Bool) -> Stamp? {
  if has_backward_date(name) { return none }
  starts = number_starts(name)
  dated = starts.filter_map(start => date_stamp(name, start))

  // Either could be the one that tells the pieces apart.
  if dated.size > 1 { return none }
  if dated.first() is some(stamp) {
    if begins_am_or_pm(stamp.piece.after) { return none }
    return with_counter(stamp) else stamp
  }

  if starts.any(start => begins_short_twelve_hour_stamp(name[start..])) { return none }
  if counter_start(name) is some(start) { return number_stamp(name, start) }
  if not is_numbered { return none }
  bare = try starts.last_where(start => stands_alone(name, start) and not begins_word(name, start))
  number_stamp(name, bare)
}

// Returns where each run of digits begins.
fn number_starts(name: Str) -> List<Size> {
  var starts = List<Size>()
  for at, byte in name.bytes {
    if byte.is_digit() and (at == 0 or not name[at - 1].is_digit()) { starts.push(at) }
  }

  starts
}

fn counter_start(name: Str) -> Size? {
  number_starts(name)
    .last_where(start => follows_autosave(name[..start]) and not begins_word(name, start))
}

// Whether the number follows a separator and runs into a lowercase letter, as in "-1920s".
fn begins_word(name: Str, start: Size) -> Bool {
  (next, _) = name.bytes.decode_char(name.skip(start, digits)) else return false
  start > 0 and separators.has(name[start - 1]) and unicode.is_lower(next)
}

fn follows_autosave(before: Str) -> Bool {
  before.lower_ascii().trim_chars(separators).ends_with("autosave")
}

// Whether the number isn't part of a word, as it is in "v2" and ".sm2d".
fn stands_alone(name: Str, start: Size) -> Bool {
  after = name.get(name.skip(start, digits))
  not (start > 0 and name[start - 1].is_letter()) and not (after is some(byte) and byte.is_letter())
}

fn number_stamp(name: Str, start: Size) -> Stamp? {
  end = name.skip(start, digits)
  piece = Piece { before: name[..start], after: name[end..], is_dated: false }
  Stamp { piece, order: Order { major: try name[start..end].to_int() }, dated: none }
}

fn counter_in(text: Str) -> Stamp? { number_stamp(text, try counter_start(text)) }

// Adds the number after "autosave" to a date's stamp, if the rest of the name has one.
fn with_counter(date: Stamp) -> Stamp? {
  later = counter_in(date.piece.after)
  counter = try (later else counter_in(date.piece.before))
  piece = if later is none {
    Piece { ..counter.piece, between: counter.piece.after, after: date.piece.after }
  } else {
    Piece { ..date.piece, between: counter.piece.before, after: counter.piece.after }
  }

  Stamp { piece, order: Order { ..date.order, counter: counter.order.major }, dated: none }
}

// Reads a stamp such as 2027-01-08_14-05, 2027-01-08T14:05:30.137 or 20270108-140530.
fn date_stamp(name: Str, start: Size) -> Stamp? {
  var scanner = scan.new(name[start..])
  date = try eat_date(edit scanner)
  if not scanner.eat("T") { scanner.skip_while(separators) }

  // Neither the year of another date nor the 1920 of "1920s" is a time.
  if begins_date(scanner.rest) or (has_digits(scanner, 4) and is_word(scanner)) { return none }
  hour = try eat_number(edit scanner, 2)
  time_separator = scanner.eat_while(separators)
  minute = try eat_number(edit scanner, 2)

  // After any other separator, two digits belong to the piece's name.
  var second = 0, millisecond = 0, after = scanner.rest
  if scanner.eat(time_separator) and has_digits(scanner, 2) and not is_word(scanner) {
    second = try eat_number(edit scanner, 2)
    after = scanner.rest
    if eat_millisecond_mark(edit scanner) {
      millisecond = try eat_number(edit scanner, 3)
      after = scanner.rest
    }
  }

  if after.get(0) is some(byte) and byte.is_digit() { return none }
  whole = date.at(try time.TimeOfDay.of(hour, minute, second))
  piece = Piece { before: name[..start], after, is_dated: true }
  order = Order { major: whole.seconds(), millisecond }
  Stamp { piece, order, dated: whole + Duration.from_ms(millisecond) }
}

// Returns whether milliseconds follow. After a hyphen, only a Z tells them from a pattern's number.
fn eat_millisecond_mark(edit scanner: scan.Scanner) -> Bool {
  if scanner.eat(".") { return has_digits(scanner, 3) and not is_word(scanner) }
  scanner.eat("-") and has_digits(scanner, 3) and scanner.rest.get(3) == 'Z'
}

// Whether the first word is AM or PM, whatever spaces or punctuation come before it.
fn begins_am_or_pm(text: Str) -> Bool {
  (_, rest) = unicode.split_prefix_where(text, c => not unicode.is_letter(c) and not c.is_digit())
  (word, _) = unicode.split_prefix_where(rest, c => unicode.is_letter(c))
  word.equals_no_case_ascii("am") or word.equals_no_case_ascii("pm")
}

// A 12-hour clock often writes its hours with one digit, as in 2027-01-08_1-05_PM.
fn begins_short_twelve_hour_stamp(text: Str) -> Bool {
  var scanner = scan.new(text)
  if eat_date(edit scanner) is none { return false }
  if not scanner.eat("T") { scanner.skip_while(separators) }
  if not has_digits(scanner, 1) { return false }
  while not scanner.eat_while(digits).is_empty() { scanner.skip_while(separators) }
  begins_am_or_pm(scanner.rest)
}

// Whether just this many digits come next.
fn has_digits(scanner: scan.Scanner, count: Size) -> Bool { scanner.rest.skip(0, digits) == count }

// Whether the digits that come next are the start of a word in the piece's name.
fn is_word(scanner: scan.Scanner) -> Bool {
  begins_word(scanner.text, scanner.offset())
    and not begins_am_or_pm(scanner.rest.trim_chars(digits))
}

fn begins_date(text: Str) -> Bool {
  var scanner = scan.new(text)
  eat_date(edit scanner) is not none
}

// Whether "autosave" is followed by a date such as 05-01-2027, with the day or the month first.
fn has_backward_date(name: Str) -> Bool {
  number_starts(name)
    .any(start => follows_autosave(name[..start]) and backward_date(name[start..]) is not none)
}

fn backward_date(text: Str) -> time.Date? {
  var scanner = scan.new(text)
  first = try eat_day_or_month(edit scanner)
  separator = scanner.eat_while(separators)
  second = try eat_day_or_month(edit scanner)
  if not (scanner.eat(separator) and has_digits(scanner, 4)) { return none }
  year = try eat_number(edit scanner, 4)
  time.Date.of(year, second, first) else time.Date.of(year, first, second)
}

fn eat_day_or_month(edit scanner: scan.Scanner) -> Int? {
  number = scanner.eat_while(digits)
  if number.size <= 2 { number.to_int() } else { none }
}

fn eat_date(edit scanner: scan.Scanner) -> time.Date? {
  year = try eat_number(edit scanner, 4)
  separator = scanner.eat_while(separators)
  month = try eat_number(edit scanner, 2)
  if not scanner.eat(separator) { return none }
  time.Date.of(year, month, try eat_number(edit scanner, 2))
}

fn eat_number(edit scanner: scan.Scanner, width: Size) -> Int? {
  text = try scanner.rest.slice(0, width)
  number = try text.parse_digits(10)
  _ = scanner.eat(text)
  Int(number)
}
