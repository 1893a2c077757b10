import time

fn title(name: Str, allows_bare_number: Bool = false) -> Text? {
  parse(name, allows_bare_number)?.piece.title()
}

fn date_in(name: Str) -> Text? { time.format(try parse(name, false)?.dated) }

test "a date and a time are a stamp, however they're punctuated" {
  stamp = each("2027-01-08_14-05-30", "2027-01-08T14:05:30", "20270108-140530", "20270108140530")
  expect title("panel 2 {stamp}.txt") == "panel 2 *.txt"
  expect date_in("panel 2 {stamp}.txt") == "2027-01-08T14:05:30.000Z"
}

test "the seconds may be left out" {
  expect date_in("yoke.2027-01-08 14.05.txt") == "2027-01-08T14:05:00.000Z"
  expect title("yoke.2027-01-08 14.05.txt") == "yoke.*.txt"
  expect title("2027-01-08_14-05_12.txt") == "*_12.txt"
}

test "only three digits straight after the seconds, with a dot or else a Z, are milliseconds" {
  expect date_in("2027-01-08_14-05-30.137.txt") == "2027-01-08T14:05:30.137Z"
  expect title("2027-01-08_14-05-30.137.autosave2") == "*.autosave#"
  expect title("2027-01-08_14-05.137.txt") == "*.137.txt"
  rest = each(".13", ".1370", ",137", "-137", "Z.137", "-137z", "-1370Z", "_137Z", ".100th")
  expect title("2027-01-08_14-05-30{rest}") == "*{rest}"
}

test "a number after the word autosave is a stamp" {
  expect title("panel-2.Autosave-17.txt") == "panel-2.Autosave-#.txt"
  expect title("cape.sm2d.autosave9") == "cape.sm2d.autosave#"
  expect parse("cape.autosave.010", false)?.order == Order { major: 10 }
}

test "a bare number is a stamp only on request" {
  expect title("panel-2.0017.sm2d") is none
  expect title("panel-2.0017.sm2d", true) == "panel-2.#.sm2d"
  expect title("sleeve-v2.sm2d", true) is none
}

test "any other number beside a date is part of the piece's name" {
  expect title("panel-2_2027-01-08_14-05.3.txt", true) == "panel-2_*.3.txt"
  expect title("cape.autosave-20270108-1405.3.txt", true) == "cape.autosave-*.3.txt"
  expect title("20270108-1405.autosave99999999999999999999") == "*.autosave99999999999999999999"
}

test "other files aren't saves" {
  name = each(
    "bodice.txt",
    "panel-2.autosave.txt",
    "bodice-2027-01-08.txt",
    "bodice-2027-02-30_14-05.txt",
    "bodice-2027-01-08_24-05.txt",
    "bodice-20270108-14053.txt",
    "bodice.autosave-99999999999999999999",
    "é2027-01-08_14-05é2027-01-081405",
    "",
  )

  expect title(name) is none
}

fn has_time(text: Str) -> Bool {
  number_starts(text).any(start => date_stamp(text, start) is not none)
}

test "a stamp is cut out of any name without harm to the rest" (before: Text, after: Text) {
  name = "{before}é2027-01-08_14-05é{after}"
  if [before, after].any(rest => has_time(rest) or has_backward_date(rest, number_starts(rest))) {
    expect parse(name, true) is none
    return
  }

  stamp = parse(name, true) else panic("it has a stamp")
  expect name.starts_with(stamp.piece.before) and name.ends_with(stamp.piece.after)
}

type Digit = Int where 0 <= it <= 9

// When a session began, and which of its saves this is. Eight digits could be a date themselves.
data Counted { day: Digit, minute: Digit, number: u16 }

fn Counted.name(self, form: Str) -> Text {
  form.replace("*", "2027-01-1{@day}_14-0{@minute}").replace("#", "{@number}")
}

test "names that differ only in their date and counter are one piece, in that order" (
  a: Counted,
  b: Counted,
) {
  form =
    each("cape_*.autosave#", "panel-2.Autosave-#_*.txt", "autosave#.autosave *", "* 3 autosave #")
  allows_bare_number = each(false, true)
  first = parse(a.name(form), allows_bare_number) else panic("it has a stamp")
  second = parse(b.name(form), allows_bare_number) else panic("it has a stamp")
  expect first.piece == second.piece and first.piece.title() == form
  expect (first.order < second.order) == ((a.day, a.minute, a.number) < (b.day, b.minute, b.number))
}

type Millisecond = Int where 0 <= it <= 999

data Instant { second: Digit, millisecond: Millisecond? }

fn Instant.ms(self) -> Int { 1000 * @second + (@millisecond else 0) }

fn Instant.name(self, start: Str) -> Text {
  fraction = @millisecond.map(number => ".{number.zero_pad(3)}") else ""
  "cape_{start}{@second}{fraction}Z.txt"
}

test "names that differ only in their seconds and milliseconds are one piece, in that order" (
  a: Instant,
  b: Instant,
) {
  start = each("2027-01-05T14-00-0", "2027-01-05 14.00.0", "2027010514000")
  first = parse(a.name(start), false) else panic("it has a stamp")
  second = parse(b.name(start), false) else panic("it has a stamp")
  expect first.piece == second.piece and first.piece.title() == "cape_*Z.txt"
  expect (first.order < second.order) == (a.ms() < b.ms())
}

type Year = Int where 1000 <= it <= 9999
type Month = Int where 1 <= it <= 12
type DayOfMonth = Int where 1 <= it <= 28
type Hour = Int where 0 <= it <= 23
type Minute = Int where 0 <= it <= 59

table Separator | text: Str {
  hyphen        | "-"
  underscore    | "_"
  dot           | "."
  space         | " "
}

// Writes each number with at least two digits.
fn joined(numbers: [Int], separator: Separator?) -> Text {
  numbers.map(number => number.zero_pad(2)).join(separator?.text else "")
}

data Day { year: Year, month: Month, day: DayOfMonth, separator: Separator? }

fn Day.text(self) -> Text { joined([@year, @month, @day], @separator) }

// A date and a time, as some drafting program might write them.
data Taken {
  day: Day,
  gap: Separator,
  hour: Hour,
  minute: Minute,
  second: Minute?,
  mark: Separator?,
}

fn Taken.text(self) -> Text {
  numbers: List<Int> = if @second is some(second) {
    [@hour, @minute, second]
  } else {
    [@hour, @minute]
  }

  "{@day.text()}{@gap.text}{joined(numbers, @mark)}"
}

fn Taken.moment(self) -> Moment? {
  date = try time.Date.of(@day.year, @day.month, @day.day)
  date.at(try time.TimeOfDay.of(@hour, @minute, @second else 0))
}

// `form` is a piece's title, with * where the stamp goes.
fn expect_save_of(form: Str, taken: Taken) {
  stamp = parse(form.replace("*", taken.text()), each(false, true))
  expect stamp?.piece.title() == form and stamp?.dated == taken.moment()
}

test "whatever dates a piece's name has, its saves are read as its own, with their true times" (
  before: Day,
  taken: Taken,
  after: Day,
  gap: Separator,
) {
  expect_save_of("gown_{before.text()}{gap.text}*.txt", taken)
  expect_save_of("gown_*_for{gap.text}{after.text()}{gap.text}{before.text()}.txt", taken)
}

test "dates with no time make no save" (days: List<(Separator, Day)>) {
  dates = days.map(((gap, day)) => gap.text + day.text())
  expect title("fitting{dates.join("")}.txt") is none
}

test "a name with two dates and times isn't a save" (first: Taken, gap: Separator, second: Taken) {
  name = "cape_{first.text()}{gap.text}{second.text()}{each(".txt", ".autosave3")}"
  expect title(name, each(false, true)) is none
}

test "a number that runs into a lowercase word is part of the piece's name, wherever it is" (
  taken: Taken,
  day: Day,
  gap: Separator,
  number: u16,
) {
  piece = "{gap.text}{number}{each("s-dress", "th-century", "ème", "amber")}"
  expect_save_of("*{piece}.txt", taken)
  expect_save_of("autosave{piece}_*.txt", taken)
  expect_save_of("*.autosave{piece}", taken)
  expect_save_of("{day.text()}{piece}_*.txt", taken)
  expect title("autosave{piece}.txt", each(false, true)) is none
  expect title("autosave7.autosave{piece}.txt") == "autosave#.autosave{piece}.txt"
}

type PatternNumber = Int where 100 <= it <= 999_999

test "a longer number after the minutes is part of the piece's name" (
  taken: Taken,
  gap: Separator,
  number: PatternNumber,
) {
  expect_save_of("*{gap.text}{number}-bodice.txt", Taken { ..taken, second: none })
}

test "other digits that run into a word are still a stamp's" {
  expect title("cape_2027-01-05_14-00amber.txt") == "cape_*amber.txt"
  expect title("cape_20270105-140030utc.txt") == "cape_*utc.txt"
  expect title("cape_20270105T1400z.txt") == "cape_*z.txt"
  expect title("cape_2027-01-05_14-00-30Z.txt") == "cape_*Z.txt"
  expect title("cape.autosave17b") == "cape.autosave#b"
}

test "a stamp's milliseconds never end up in its piece's name" (
  taken: Taken,
  second: Minute,
  millisecond: Millisecond,
) {
  whole = Taken { ..taken, second }
  stamp = parse("cape_{whole.text()}{each(".", "-")}{millisecond.zero_pad(3)}Z.txt", false)
  expect stamp?.piece.title() == "cape_*Z.txt"
  expect stamp?.dated == whole.moment().map(moment => moment + Duration.from_ms(millisecond))
}

test "no time with AM or PM makes a save" (
  taken: Taken,
  gap: Separator?,
  allows_bare_number: Bool,
) {
  fraction = if taken.second is none { "" } else { each("", ".137") }
  half = "{gap?.text else ""}{each("AM", "PM", "am", "pm", "Pm")}"
  rest = each("", ".txt", ".autosave3")
  expect title("cape_{taken.text()}{fraction}{half}{rest}", allows_bare_number) is none
}

test "no date with its year last is taken for a counter" (
  day: Day,
  gap: Separator?,
  mark: Separator,
) {
  (first, second) = each((Int(day.day), Int(day.month)), (Int(day.month), Int(day.day)))
  width = each(1, 2)
  date = [first.zero_pad(width), second.zero_pad(width), "{day.year}"].join(mark.text)
  piece = each("cape", "cape_2027-01-05_14-00")
  expect title("{piece}.Autosave{gap?.text else ""}{date}_14-00.txt", each(false, true)) is none
}

test "AM or PM has to be the whole of the next word" {
  rest = each("_amber", "_amélie", "pmx", "_sam", "_hem_PM", "_2_PM")
  expect title("cape_2027-01-05_14-00{rest}.txt") == "cape_*{rest}.txt"
  expect title("cape_2027-01-05_01-05{each("\u{202f}PM", " (pm)")}.txt") is none
}

test "an hour of one digit with AM or PM makes no save either" {
  clock = each("1-05_PM", "9.05.30 am", "3pm")
  expect title("cape_2027-01-05_{clock}{each(".txt", ".autosave3")}", true) is none
  expect title("fitting_2027-01-05_AM.autosave3") == "fitting_2027-01-05_AM.autosave#"
}

test "a counter is still one if the numbers after it make no date" {
  rest = each("-13-2027", "-01-27", "-01_2027", "-01-20275", "-001-2027", "-2027")
  expect title("cape.autosave-17{rest}.txt") == "cape.autosave-#{rest}.txt"
}
