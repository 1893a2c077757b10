// Reads names as the program did when it wrote version 2 of the ledger, mistakes and all. An old
// ledger's pieces and orders only make sense by these rules, so they must never change.
import scan
import time
import ../names { Order, Piece, Stamp }

const digits = ascii_set("0123456789")
const separators = ascii_set("-_.: ")

// A ledger doesn't say whether --numbered was given, and a name that it has was a save's either
// way.
pub fn parse(name: Str) -> Stamp? {
  starts = number_starts(name)
  for start in starts {
    if date_stamp(name, start) is some(stamp) { return with_counter(stamp) else stamp }
  }

  if counter_start(name) is some(start) { return number_stamp(name, start) }
  number_stamp(name, try starts.last_where(start => stands_alone(name, start)))
}

// Returns where each run of digits begins.
fn number_starts(name: Str) -> List<Size> {
  var starts = List<Size>()
  for at, byte in name.bytes {
    if byte.is_digit() and (at == 0 or not name[at - 1].is_digit()) { starts.push(at) }
  }

  starts
}

fn counter_start(name: Str) -> Size? {
  number_starts(name).last_where(start => follows_autosave(name[..start]))
}

fn follows_autosave(before: Str) -> Bool {
  before.lower_ascii().trim_chars(separators).ends_with("autosave")
}

// Whether the number isn't part of a word, as it is in "v2" and ".sm2d".
fn stands_alone(name: Str, start: Size) -> Bool {
  after = name.get(name.skip(start, digits))
  not (start > 0 and name[start - 1].is_letter()) and not (after is some(byte) and byte.is_letter())
}

fn number_stamp(name: Str, start: Size) -> Stamp? {
  end = name.skip(start, digits)
  piece = Piece { before: name[..start], after: name[end..], is_dated: false }
  Stamp { piece, order: Order { major: try name[start..end].to_int() }, dated: none }
}

fn counter_in(text: Str) -> Stamp? { number_stamp(text, try counter_start(text)) }

// Adds the number after "autosave" to a date's stamp, if the rest of the name has one.
fn with_counter(date: Stamp) -> Stamp? {
  later = counter_in(date.piece.after)
  counter = try (later else counter_in(date.piece.before))
  piece = if later is none {
    Piece { ..counter.piece, between: counter.piece.after, after: date.piece.after }
  } else {
    Piece { ..date.piece, between: counter.piece.before, after: counter.piece.after }
  }

  Stamp { piece, order: Order { ..date.order, counter: counter.order.major }, dated: none }
}

// Reads a stamp such as 2027-01-08_14-05, 2027-01-08T14:05:30.137 or 20270108-140530.
fn date_stamp(name: Str, start: Size) -> Stamp? {
  var scanner = scan.new(name[start..])
  year = try eat_number(edit scanner, 4)
  date_separator = scanner.eat_while(separators)
  month = try eat_number(edit scanner, 2)
  if not scanner.eat(date_separator) { return none }
  date = try time.Date.of(year, month, try eat_number(edit scanner, 2))

  if not scanner.eat("T") { scanner.skip_while(separators) }
  hour = try eat_number(edit scanner, 2)
  time_separator = scanner.eat_while(separators)
  minute = try eat_number(edit scanner, 2)

  // After any other separator, two digits belong to the piece's name.
  var second = 0, millisecond = 0, after = scanner.rest
  if scanner.eat(time_separator) and eat_number(edit scanner, 2) is some(number) {
    (second, after) = (number, scanner.rest)
    if scanner.eat(".") and scanner.rest.skip(0, digits) == 3 {
      millisecond = try eat_number(edit scanner, 3)
      after = scanner.rest
    }
  }

  if after.get(0) is some(byte) and byte.is_digit() { return none }
  whole = date.at(try time.TimeOfDay.of(hour, minute, second))
  piece = Piece { before: name[..start], after, is_dated: true }
  order = Order { major: whole.seconds(), millisecond }
  Stamp { piece, order, dated: whole + Duration.from_ms(millisecond) }
}

fn eat_number(edit scanner: scan.Scanner, width: Size) -> Int? {
  text = try scanner.rest.slice(0, width)
  number = try text.parse_digits(10)
  _ = scanner.eat(text)
  Int(number)
}
