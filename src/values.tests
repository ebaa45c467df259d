fn order_of(left: Str, right: Str) -> Order? { compare(try read(left), try read(right)) }

test "spellings of one value are equal" {
  (usual, other) = each(
    ("BOS", "bos"),
    ("BOS", " BOS "),
    ("Golden State", "golden_state"),
    ("Don\u{10d}i\u{107}", "DONC\u{30c}IC\u{301}"),
    ("7", "007"),
    ("7", "+7.0"),
    ("0", "-0.00"),
    ("1.5", "01.50"),
    ("0.5", ".500"),
    ("0.0001", "1.0E-4"),
    ("2024-01-05", "2024/1/5"),
    ("2024-01", "2024_1"),
    ("2023-24", "2023-2024"),
    ("1999-00", "1999_2000"),
  )
  expect order_of(usual, other) == :same
}

test "different values stay different" {
  (one, other) = each(
    ("7", "70"),
    ("7", "-7"),
    ("1.5", "1.05"),
    ("100", "1"),
    ("1e3", "1000"),
    ("A", "A-"),
    ("2023-24", "2023-2124"),
    ("2024-1-11", "2024-11-1"),
    ("Jokic", "Joki\u{107}"),
    ("123456789012345678901234567890", "123456789012345678901234567891"),
  )
  expect read(one) is not none and read(other) is not none and read(one) != read(other)
}

test "what only looks like a number is text" {
  expect read(each(".", "-.", ".e1", "1.e", "1.5x", "1.2.3", "1.0e1.0", "1.0e309"))
    is some(:text(_))
}

test "a null marker is no value" {
  marker = each("", " ", "NULL", "__HIVE_DEFAULT_PARTITION__")
  expect read(marker) is none and read_exact(marker) is none
}

expect read_exact("0") != read_exact("00")
expect order_of("2024-9-30", "2024-10-1") == :below
expect order_of("lal", "BOS") == :above
expect order_of("10", "final") is none
expect order_of("-.5", "-.6") == :above
expect order_of("1.0E10", "9.0E9") == :above

fn hundredths(count: i16) -> Text {
  size = Int(count).abs()
  sign = if count < 0 { "-" } else { "" }
  "{sign}{size / 100}.{(size % 100).zero_pad(2)}"
}

test "numbers are ordered by size" (a: i16, b: i16) {
  expected: Order = if a < b { :below } else if a == b { :same } else { :above }
  expect order_of(hundredths(a), hundredths(b)) == expected
}

// Writes a number of ten-billionths, with some needless zeros at each end.
fn padded(count: i128, zeros: u8) -> Text {
  digits = "{count}".trim_prefix("-").pad_start(11, '0')
  point = digits.size - 10
  extra = "0".repeat(zeros % 3)
  "{if count < 0 { "-" } else { "" }}{extra}{digits[..point]}.{digits[point..]}{extra}"
}

test "long and padded numbers are ordered by size" (a: i128, other: i128, digit: u8, zeros: u8) {
  // Numbers that are drawn separately seldom share their first digits.
  b = each(other, -(a / 2), a - a % i128(Int(10).pow(digit % 19)))
  expected: Order = if a < b { :below } else if a == b { :same } else { :above }
  expect order_of(padded(a, zeros), padded(b, 0)) == expected
}

// Writes a number of hundredths with its point moved to the left, and an exponent to make up for
// it.
fn with_point_moved(count: i16, places: Int, mark: Str) -> Text {
  unsigned = "{Int(count).abs()}".pad_start(places, '0')
  point = unsigned.size - places
  exponent = if places == 2 { "" } else { "{mark}{places - 2}" }
  "{if count < 0 { "-" } else { "" }}{unsigned[..point]}.{unsigned[point..]}{exponent}"
}

test "a number is the same wherever its point is" (count: i16) {
  expect order_of(with_point_moved(count, each(0..8), each("e", "E")), hundredths(count)) == :same
  expect order_of("{count}.", "{count}") == :same
  expect order_of("{hundredths(count)}e+03", "{Int(count) * 10}") == :same
}

test "dates are ordered by time, however they're spelled" {
  dates = ["2023-12-31", "2024_1_9", "2024/01/10", "2024-2-1", "2024 10 1", "2025-01-01"]
  (earlier, later) = (each(0..dates.size), each(0..dates.size))
  expect (order_of(dates[earlier], dates[later]) == :below) == (earlier < later)
}

test "any spelling can be read" (spelling: Text) { expect read(spelling) == read(" {spelling} ") }

type Month = Int where 1 <= it <= 12
type Day = Int where 1 <= it <= 28
type Hour = Int where 0 <= it <= 23

table Separator | text: Str {
  dash          | "-"
  underscore    | "_"
  slash         | "/"
}

data Time { month: Month, day: Day, hour: Hour? }
data Style { is_padded: Bool, separator: Separator, has_t: Bool }

// A day comes before its hours.
fn Time.rank(self) -> Int {
  (@month * 100 + @day) * 100 + (@hour.map(hour => hour + 1) else 0)
}

fn Time.spelled(self, style: Style) -> Text {
  width = if style.is_padded { 2 } else { 1 }
  separator = style.separator.text
  date = "2024{separator}{@month.zero_pad(width)}{separator}{@day.zero_pad(width)}"
  hour = @hour else return date
  "{date}{if style.has_t { "T" } else { " " }}{hour.zero_pad(width)}:00"
}

fn order_as(is_exact: Bool, left: Str, right: Str) -> Order? {
  if is_exact {
    compare(try read_exact(left), try read_exact(right))
  } else {
    order_of(left, right)
  }
}

test "times are never put in the wrong order, and padded ones in one style always have one" (
  a: Time,
  other: Time,
  style: Style,
  other_style: Style,
  is_exact: Bool,
) {
  // Times that are drawn separately seldom share their month or their day.
  b = each(other, Time { ..other, month: a.month }, Time { ..a, hour: other.hour })
  b_style = each(other_style, style)
  expected: Order = if a.rank() < b.rank() { :below } else if a == b { :same } else { :above }

  order = order_as(is_exact, a.spelled(style), b.spelled(b_style))
  expect order == expected or (order is none and not (style.is_padded and b_style == style))
}

type Year = Int where 2023 <= it <= 2025

// A year and what's counted within it, as in 2024W9 or 2024.10.5.
data Period { year: Year, first: u8, second: u8? }

fn Period.rank(self) -> List<Int> {
  ranks: List<Int> = [@year, @first]
  if @second is some(second) { ranks + [Int(second)] } else { ranks }
}

fn Period.spelled(self, mark: Str, width: Int) -> Text {
  "{@year}{@rank()[1..].map(number => "{mark}{number.zero_pad(width)}").join("")}"
}

test "whatever follows the year, periods are never in the wrong order, and padded ones have one" (
  a: Period,
  other: Period,
  byte: u8,
  is_exact: Bool,
) {
  mark = each(".", "W", "\u{5e74}", "{Char(byte % 128)}")
  b = each(other, Period { ..other, year: a.year }, Period { ..a, second: other.second })
  (b_mark, width) = (each(mark, "-"), each(1, 3))
  (left, right) = (a.spelled(mark, width), b.spelled(b_mark, width))
  is_number = not is_exact and [left, right].any(text => read(text) is some(:number(_)))
  if mark[0].is_digit() or is_number { return }

  expected: Order = if a.rank() < b.rank() { :below } else if a == b { :same } else { :above }
  order = order_as(is_exact, left, right)
  is_plain = width == 3 and b_mark == mark and read_number(left) is none
  expect order == expected or (order is none and not is_plain)
}

test "an exact key's 2024.10 has an order just where a decimal and a month would agree" {
  endings = ["0", "00", "01", "09", "1", "10", "100", "11", "12", "19", "2", "9", "90"]
  (a, b) = (endings[each(0..endings.size)], endings[each(0..endings.size)])
  (as_decimals, as_months) = (order_of("2024.{a}", "2024.{b}"), order_of(a, b))
  expected: Order? = if a == b {
    :same
  } else if as_decimals == as_months and as_decimals != :same {
    as_decimals
  } else {
    none
  }

  expect order_as(true, "2024.{a}", "2024.{b}") == expected
}

fn season(year: Int, is_long: Bool, stage: Str) -> Text {
  "{year}-{if is_long { "{year + 1}" } else { ((year + 1) % 100).zero_pad(2) }}{stage}"
}

test "a season's stage is never put outside its season" (years: u8, is_long: Bool) {
  year = 1900 + Int(years)
  stage = season(year, is_long, " playoffs")
  expect order_of(stage, season(year, each(true, false), "")) != :below
  expect order_of(stage, season(year - 1, each(true, false), "")) == :above
  expect order_of(stage, season(year + 1, each(true, false), "")) == :below
}

test "any two texts that start with a year can be compared" (left: Text, right: Text) {
  (a, b) = ("2024-{left}", "2024-{each(right, "{left}{right}")}")
  expect (order_as(true, a, b) == :below) == (order_as(true, b, a) == :above)
}

// These two share the first byte of their last character.
expect order_of("2024-\u{e8}", "2024-\u{e9}") == :below
