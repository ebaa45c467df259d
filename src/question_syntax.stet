// Reads questions such as `season = 2024 and team in (BOS, 'Golden State') and game >= 10`.
import scan { Scanner }
import ./questions { Comparison, Filter, Question, Test }
import ./readers { Reader }
import ./values { Value }

const spaces = ascii_set(" \t\r\n")
const punctuation = ascii_set("=<>!(),;'\"")
const word_bytes = ascii_set_where(byte => not spaces.has(byte) and not punctuation.has(byte))

pub fn parse(typed: Str, reader: Reader) -> Question {
  text = without_semicolon(typed)
  var input = scan.new(text), filters = List<Filter>()
  loop {
    key = readers.read_key(parse_word(edit input, "a key"))
    for test in parse_tests(edit input, key, reader) {
      filters.push(Filter { key, test, synonyms: reader.synonyms_of(key) })
    }

    if input.skip_to_token() is none { return Question { text: text.trim(), filters } }
    expect_keyword(edit input, "and")
  }
}

// Writes a key's or a value's spelling so that `parse` reads it back.
pub fn write_word(spelling: Str) -> Text {
  needs_quotes =
    spelling.find_in(punctuation) is not none or spelling.chars.any(char => char.is_space())
  if needs_quotes { "'{spelling.replace("'", "''")}'" } else { spelling }
}

// Drops the semicolon that ends a statement in SQL, and refuses any other that's outside quotes.
fn without_semicolon(text: Str) -> Str {
  at = find_semicolon(text) else return text
  if not text[at + 1..].is_blank() {
    fail scan.new(text).error_at(at, "a semicolon has to be at the end, or in quotes")
  }

  text[..at].trim_end_chars(spaces)
}

// Finds the first that's outside quotes. A doubled quote only closes them and opens them again.
fn find_semicolon(text: Str) -> Size? {
  var open_quote: u8? = none
  for at, byte in text.bytes {
    if open_quote is some(quote) {
      if byte == quote { open_quote = none }
    } else if byte is '\'' | '"' {
      open_quote = byte
    } else if byte == ';' {
      return at
    }
  }

  none
}

// Reads what follows a key. `between` gives two tests.
fn parse_tests(edit input: Scanner, key: Str, reader: Reader) -> List<Test> {
  if input.eat_token("==") or input.eat_token("=") {
    return [:one_of([parse_value(edit input, key, reader)])]
  }

  if input.eat_token("!=") or input.eat_token("<>") {
    return [:none_of([parse_value(edit input, key, reader)])]
  }

  for comparison in Comparison.all {
    if input.eat_token(comparison.symbol) {
      return [:compare(comparison, parse_value(edit input, key, reader))]
    }
  }

  if eat_keyword(edit input, "in") { return [:one_of(parse_list(edit input, key, reader))] }

  if eat_keyword(edit input, "not") {
    expect_keyword(edit input, "in")
    return [:none_of(parse_list(edit input, key, reader))]
  }

  if eat_keyword(edit input, "between") {
    low = parse_value(edit input, key, reader)
    expect_keyword(edit input, "and")
    return [:compare(:at_least, low), :compare(:at_most, parse_value(edit input, key, reader))]
  }

  fail input.error("expected =, !=, <, <=, >, >=, in, not in or between")
}

fn parse_list(edit input: Scanner, key: Str, reader: Reader) -> List<Value> {
  input.expect_token("(")
  var list: List<Value> = [parse_value(edit input, key, reader)]
  while input.eat_token(",") { list.push(parse_value(edit input, key, reader)) }
  input.expect_token(")")
  list
}

fn parse_value(edit input: Scanner, key: Str, reader: Reader) -> Value {
  _ = input.skip_to_token()
  start = input.offset()
  spelling = parse_word(edit input, "a value")
  reader.value(key, spelling) else fail input.error_at(start, "expected a value that isn't null")
}

fn parse_word(edit input: Scanner, what: Str) -> Text {
  if input.eat_token("'") { return parse_quoted(edit input, "'") }
  if input.eat_token("\"") { return parse_quoted(edit input, "\"") }

  word = eat_bare_word(edit input)
  if word.is_empty() { fail input.error("expected {what}") }

  word
}

// As in SQL, a doubled quote stands for itself.
fn parse_quoted(edit input: Scanner, quote: Str) -> Text {
  var word = ""
  loop {
    word.add(input.eat_until_text(quote))
    if not input.eat(quote) { fail input.error("expected a closing quote") }
    if not input.eat(quote) { return word }
    word.add(quote)
  }
}

fn eat_bare_word(edit input: Scanner) -> Text {
  _ = input.skip_to_token()
  input.eat_chars_while(char => Int(char) > 127 or word_bytes.has(u8(Int(char))))
}

fn eat_keyword(edit input: Scanner, keyword: Str) -> Bool {
  var ahead = copy input
  if not eat_bare_word(edit ahead).equals_no_case_ascii(keyword) { return false }

  input = ahead
  true
}

fn expect_keyword(edit input: Scanner, keyword: Str) {
  _ = input.skip_to_token()
  if not eat_keyword(edit input, keyword) { fail input.error("expected the word {keyword}") }
}
