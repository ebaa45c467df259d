// What a partition's value means, apart from how it was spelled.
import unicode

// Two spellings of one value give equal Values.
pub type Value = number(Number) | text(Text)

// A decimal number of any size, since ids can be longer than an Int. `whole` has no leading zeros,
// `fraction` has no trailing zeros, and zero isn't negative.
pub data Number { is_negative: Bool, whole: Text, fraction: Text }

// No 64-bit float is written with a larger one.
type Exponent = Int where -324 <= it <= 308

pub type Order = below | same | above

const separators = ascii_set(" \t_-/")
const digits = ascii_set("0123456789")

// What writers put in a folder's name for rows that have no value.
const null_markers: List<Text> = ["", "null", "__hive_default_partition__"]

// Returns none if the spelling stands for a missing value.
pub fn read(spelling: Str) -> Value? {
  folded = unicode.name_key(spelling)
  if null_markers.has(folded) { return none }
  if read_number(folded) is some(number) { return :number(number) }

  parts = folded.split_in(separators).map(part => copy part)
  :text((calendar_parts(parts) else parts).join("-"))
}

// Like `read`, for a key whose values are equal only if they're spelled the same.
pub fn read_exact(spelling: Str) -> Value? {
  if read(spelling) is none { none } else { :text(spelling) }
}

fn is_digits(text: Str) -> Bool {
  not text.is_empty() and text.bytes.all(byte => byte.is_digit())
}

// Reads 7, -0.5, .500, 5. or 1.0E-4. An exponent needs a point, since 1e3 may be an id in hex.
fn read_number(text: Str) -> Number? {
  unsigned = text.strip_prefix("-") else text.trim_prefix("+")
  (before_point, after_point) = unsigned.cut('.')
  if before_point.skip(0, digits) < before_point.size { return none }

  rest = after_point else ""
  decimals = digits_from(rest, 0)
  exponent = try read_exponent(rest[decimals.size..])
  if before_point.is_empty() and decimals.is_empty() { return none }

  // The zeros give the point room to move.
  zeros = "0".repeat(exponent.abs())
  padded = "{zeros}{before_point}{decimals}{zeros}"
  point = zeros.size + before_point.size + exponent
  whole = padded[min(padded.skip(0, "0"), point)..point]
  var fraction: Text = padded[point..]
  while fraction.ends_with("0") { _ = fraction.pop() }
  is_zero = whole.is_empty() and fraction.is_empty()
  Number { is_negative: text.starts_with("-") and not is_zero, whole, fraction }
}

// Reads an ending such as E-4, or an empty one as 0.
fn read_exponent(ending: Str) -> Exponent? {
  if ending.is_empty() { return 0 }

  number = try (ending.strip_prefix("e") else ending.strip_prefix("E"))
  Exponent.of(try number.to_int())
}

// Gives a date, a month or a season its usual form, which also sorts by time.
fn calendar_parts(parts: [Text]) -> List<Text>? {
  if not 2 <= parts.size <= 3 or parts[0].size != 4 or not parts.all(part => is_digits(part)) {
    return none
  }

  if parts is [start, end] and end.size == 4 and end.to_int() == (try start.to_int()) + 1 {
    return [start, end[2..]]
  }

  if parts[1..].any(part => part.size > 2) { return none }

  parts.map(part => part.pad_start(2, '0'))
}

pub spec fn have_an_order(left: Value, right: Value) -> Bool {
  match (left, right) {
    (:number(_), :number(_)) => true
    (:text(a), :text(b)) => a == b or not has_two_orders(a, b)
    else => false
  }
}

pub spec fn comes_before(left: Value, right: Value) -> Bool {
  match (left, right) {
    (:number(a), :number(b)) => a.is_below(b)
    (:text(a), :text(b)) => a < b
    else => false
  }
}

// Returns none for a number and a text, and for texts that have two orders.
pub fn compare(left: Value, right: Value) -> Order? {
  claim (result is not none) == have_an_order(left, right)
  claim (result == :same) == (left == right)
  claim (result == :below) == (have_an_order(left, right) and comes_before(left, right))
  claim (result == :above) == (have_an_order(left, right) and comes_before(right, left))

  if left == right { return :same }
  is_below = match (left, right) {
    (:number(a), :number(b)) => a.is_below(b)
    (:text(a), :text(b)) if not has_two_orders(a, b) => a < b
    else => return none
  }

  if is_below { :below } else { :above }
}

// Whether the order as text may not be the one that's meant. Whoever asks for an exact key's
// jerseys below 10 may well mean 9 too, and 2024-1-5-09 comes before 2024-01-06 in time.
// An exact key's 2024.10 may be a number or a month, so it's tried as both.
fn has_two_orders(left: Str, right: Str) -> Bool {
  is_left_first = left < right
  if sizes_disagree(left, right, is_left_first) { return true }
  if not (starts_with_year(left) and starts_with_year(right)) { return false }

  (left_digits, right_digits) = digits_at_difference(left, right) else return false
  sizes_disagree(left_digits, right_digits, is_left_first)
}

// Whether both are numbers, and their sizes don't give this order.
fn sizes_disagree(left: Str, right: Str, is_left_first: Bool) -> Bool {
  a = read_number(left) else return false
  b = read_number(right) else return false
  a == b or a.is_below(b) != is_left_first
}

fn starts_with_year(text: Str) -> Bool { text.skip(0, digits) == 4 and text.size > 4 }

// Returns the run of digits in each text that reaches the first byte in which they differ. Returns
// none if one text only adds to the other.
fn digits_at_difference(left: Str, right: Str) -> (Str, Str)? {
  shared = left.common_prefix(right).bytes
  if shared.size == min(left.size, right.size) { return none }

  start = (shared.find_last_where(byte => not byte.is_digit()) else -1) + 1
  (digits_from(left, start), digits_from(right, start))
}

fn digits_from(text: Str, start: Int) -> Str { text[start..text.skip(start, digits)] }

fn Number.is_below(self, other: Number) -> Bool {
  if @is_negative != other.is_negative { return @is_negative }
  if @is_negative { other.is_nearer_zero(self) } else { @is_nearer_zero(other) }
}

fn Number.is_nearer_zero(self, other: Number) -> Bool {
  if @whole.size != other.whole.size { return @whole.size < other.whole.size }
  if @whole != other.whole { @whole < other.whole } else { @fraction < other.fraction }
}
