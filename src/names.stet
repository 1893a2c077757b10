// Tells from a file's name whether it's an automatic save, of which piece, and where it comes in
// that piece's history.
import scan
import time
import unicode

// What the saves of one pattern piece have in common: all of their name but the stamp.
pub data Piece {
  before: Text,
  after: Text,
  is_dated: Bool,         // whether the stamp begins with a date, and not with a number
  between: Text? = none,  // if the stamp has both, what separates them
}

// Whether the stamp has a number, beside a date or in place of one.
pub fn Piece.is_numbered(self) -> Bool { not @is_dated or @between is not none }

// Returns the saves' name, with * for a date and a time, or # for a number.
pub fn Piece.title(self) -> Text {
  (first, second) = if @is_dated { ("*", "#") } else { ("#", "*") }
  between = @between else return "{@before}{first}{@after}"
  "{@before}{first}{between}{second}{@after}"
}

// Where a save comes in its piece's history. A later save has a higher order.
pub data Order {
  major: Int,  // the date and time in seconds, or the number if there's no date
  millisecond: Int = 0,
  counter: Int = 0,  // the number that goes with a date
}

pub Order is Ordered

// `dated` is the time in the name, read as UTC. Beside a number, that isn't the save's own time.
pub data Stamp { piece: Piece, order: Order, dated: Moment? }

const digits = ascii_set("0123456789")
const separators = ascii_set("-_.: ")

// Returns none if the name isn't a save's. A bare number is a stamp only on request, because it may
// as well be what tells two pieces apart.
pub fn parse(name: Str, allows_bare_number: Bool) -> Stamp? {
  // The ledger's upgrade calls this, and has to work on any names.
  claim never panics

  starts = number_starts(name)
  dated = starts.filter_map(start => date_stamp(name, start))
  if is_unsafe(name, starts, dated) { return none }
  if dated.first() is some(stamp) { return with_counter(stamp) else stamp }
  if counter_start(name) is some(start) { return number_stamp(name, start) }
  if not allows_bare_number { return none }
  number_stamp(name, try starts.last_where(start => is_bare_number(name, start)))
}

spec fn are_at_digits(name: Str, starts: [Size]) -> Bool {
  every start in starts { start < name.size and name[start].is_digit() }
}

// Returns where each run of digits begins.
fn number_starts(name: Str) -> List<Size> {
  claim are_at_digits(name, result)

  var starts = List<Size>()
  for at, byte in name.bytes {
    if byte.is_digit() and (at == 0 or not name[at - 1].is_digit()) { starts.push(at) }
  }

  starts
}

// Whether reading the name could put a save in the wrong piece, or in the wrong order. `dated` has
// each date and time that was found in it.
fn is_unsafe(name: Str, starts: [Size], dated: [Stamp]) -> Bool {
  proved require are_at_digits(name, starts)

  // Of two dates and times, either could be the one that tells the pieces apart.
  dated.size > 1
    or has_twelve_hour_time(name, starts, dated.first())
    or has_backward_date(name, starts)
}

// Whether AM or PM follows the stamp's time. If no time could be read, that may be because its hour
// has one digit, as in 2027-01-08_1-05_PM.
fn has_twelve_hour_time(name: Str, starts: [Size], dated: read Stamp?) -> Bool {
  proved require are_at_digits(name, starts)

  if dated is some(stamp) { return begins_am_or_pm(stamp.piece.after) }
  starts.any(start => {
    var scanner = scan.new(name[start..])
    if eat_date_before_time(edit scanner) is none or not has_digits(scanner, 1) { return false }
    while not scanner.eat_while(digits).is_empty() { scanner.skip_while(separators) }
    begins_am_or_pm(scanner.rest)
  })
}

// Whether the first word is AM or PM, whatever spaces or punctuation come before it.
fn begins_am_or_pm(text: Str) -> Bool {
  (_, rest) = unicode.split_prefix_where(text, c => not unicode.is_letter(c) and not c.is_digit())
  (word, _) = unicode.split_prefix_where(rest, c => unicode.is_letter(c))
  word.equals_no_case_ascii("am") or word.equals_no_case_ascii("pm")
}

// Whether "autosave" is followed by a date such as 05-01-2027, with the day or the month first.
fn has_backward_date(name: Str, starts: [Size]) -> Bool {
  proved require are_at_digits(name, starts)

  starts.any(start => follows_autosave(name[..start]) and backward_date(name[start..]) is not none)
}

fn backward_date(text: Str) -> time.Date? {
  var scanner = scan.new(text)
  first = try eat_day_or_month(edit scanner)
  separator = scanner.eat_while(separators)
  second = try eat_day_or_month(edit scanner)
  if not (scanner.eat(separator) and has_digits(scanner, 4)) { return none }
  year = try eat_number(edit scanner, 4)
  time.Date.of(year, second, first) else time.Date.of(year, first, second)
}

fn eat_day_or_month(edit scanner: scan.Scanner) -> Int? {
  number = scanner.eat_while(digits)
  if number.size <= 2 { number.to_int() } else { none }
}

fn counter_start(name: Str) -> Size? {
  number_starts(name)
    .last_where(start => follows_autosave(name[..start]) and not runs_into_lowercase(name, start))
}

fn follows_autosave(before: Str) -> Bool {
  before.lower_ascii().trim_chars(separators).ends_with("autosave")
}

// Whether the number isn't part of a word, as it is in "v2", ".sm2d" and "-18ème".
fn is_bare_number(name: Str, start: Size) -> Bool {
  after = name.get(name.skip(start, digits))
  not (start > 0 and name[start - 1].is_letter())
    and not (after is some(byte) and byte.is_letter())
    and not runs_into_lowercase(name, start)
}

// Whether the number follows a separator and runs into a lowercase letter, as in "-1920s".
fn runs_into_lowercase(name: Str, start: Size) -> Bool {
  (next, _) = name.bytes.decode_char(name.skip(start, digits)) else return false
  start > 0 and separators.has(name[start - 1]) and unicode.is_lower(next)
}

fn number_stamp(name: Str, start: Size) -> Stamp? {
  end = name.skip(start, digits)
  piece = Piece { before: name[..start], after: name[end..], is_dated: false }
  Stamp { piece, order: Order { major: try name[start..end].to_int() }, dated: none }
}

fn counter_in(text: Str) -> Stamp? { number_stamp(text, try counter_start(text)) }

// Adds the number after "autosave" to a date's stamp, if the rest of the name has one.
fn with_counter(date: Stamp) -> Stamp? {
  later = counter_in(date.piece.after)
  counter = try (later else counter_in(date.piece.before))
  piece = if later is none {
    Piece { ..counter.piece, between: counter.piece.after, after: date.piece.after }
  } else {
    Piece { ..date.piece, between: counter.piece.before, after: counter.piece.after }
  }

  Stamp { piece, order: Order { ..date.order, counter: counter.order.major }, dated: none }
}

// Reads a stamp such as 2027-01-08_14-05, 2027-01-08T14:05:30.137 or 20270108-140530.
fn date_stamp(name: Str, start: Size) -> Stamp? {
  var scanner = scan.new(name[start..])
  date = try eat_date_before_time(edit scanner)
  if only_looks_like_time(scanner) { return none }
  (time_of_day, millisecond) = try eat_time(edit scanner)

  whole = date.at(time_of_day)
  piece = Piece { before: name[..start], after: scanner.rest, is_dated: true }
  order = Order { major: whole.seconds(), millisecond }
  Stamp { piece, order, dated: whole + Duration.from_ms(millisecond) }
}

// Reads a date, and the T or the separators that would part it from a time.
fn eat_date_before_time(edit scanner: scan.Scanner) -> time.Date? {
  year = try eat_number(edit scanner, 4)
  separator = scanner.eat_while(separators)
  month = try eat_number(edit scanner, 2)
  if not scanner.eat(separator) { return none }
  day = try eat_number(edit scanner, 2)
  if not scanner.eat("T") { scanner.skip_while(separators) }
  time.Date.of(year, month, day)
}

// Neither the year of another date nor the 1920 of "1920s" is a time.
fn only_looks_like_time(scanner: scan.Scanner) -> Bool {
  var ahead = scanner
  eat_date_before_time(edit ahead) is not none
    or (has_digits(scanner, 4) and belongs_to_piece(scanner))
}

// Returns the time to the second, and its milliseconds. It can't end in the middle of a number.
fn eat_time(edit scanner: scan.Scanner) -> (time.TimeOfDay, Int)? {
  hour = try eat_number(edit scanner, 2)
  separator = scanner.eat_while(separators)
  minute = try eat_number(edit scanner, 2)

  // After any other separator, two digits belong to the piece's name.
  second = eat_part(edit scanner, separator, 2)
  millisecond = if second is none { none } else { eat_milliseconds(edit scanner) }
  if not has_digits(scanner, 0) { return none }
  (try time.TimeOfDay.of(hour, minute, second else 0), millisecond else 0)
}

// After a hyphen, only a Z tells milliseconds from a pattern's number.
fn eat_milliseconds(edit scanner: scan.Scanner) -> Int? {
  has_z = scanner.rest.get("-000".size) == 'Z'
  eat_part(edit scanner, ".", 3) else if has_z { eat_part(edit scanner, "-", 3) } else { none }
}

// Reads a part that a time may lack, which is `mark` and then just `width` digits. If it isn't
// there, the scanner stays where it was.
fn eat_part(edit scanner: scan.Scanner, mark: Str, width: Size) -> Int? {
  var ahead = scanner
  if not (ahead.eat(mark) and has_digits(ahead, width)) or belongs_to_piece(ahead) { return none }
  scanner = ahead
  eat_number(edit scanner, width)
}

// Whether the digits that come next, where part of a time could be, begin a word of the piece's
// name instead. Those in "12-50-00pm" don't: the time has to take them, or `has_twelve_hour_time`
// wouldn't find its "pm" straight after it.
fn belongs_to_piece(scanner: scan.Scanner) -> Bool {
  runs_into_lowercase(scanner.text, scanner.offset())
    and not begins_am_or_pm(scanner.rest.trim_chars(digits))
}

// Whether just this many digits come next.
fn has_digits(scanner: scan.Scanner, count: Size) -> Bool { scanner.rest.skip(0, digits) == count }

fn eat_number(edit scanner: scan.Scanner, width: Size) -> Int? {
  text = try scanner.rest.slice(0, width)
  number = try text.parse_digits(10)
  _ = scanner.eat(text)
  Int(number)
}
