import ./samples { value }

fn filters_of(text: Str) -> List<Filter> { parse(text, Reader {}).filters }

test "every kind of filter is read" {
  expect filters_of("a=1 AND b != x and c<2 and D in (y, z) and e not in(3)") == [
    Filter { key: "a", test: :one_of([value("1")]) },
    Filter { key: "b", test: :none_of([value("x")]) },
    Filter { key: "c", test: :compare(:less, value("2")) },
    Filter { key: "d", test: :one_of([value("y"), value("z")]) },
    Filter { key: "e", test: :none_of([value("3")]) },
  ]
}

test "a comparison's symbol isn't taken for a shorter one" (comparison: Comparison) {
  expect filters_of("a {comparison.symbol} -1")[0].test == :compare(comparison, value("-1"))
}

expect filters_of("a between 1 and 5 and b == 2") == filters_of("a>=1 and a<=5 and b=2")
expect filters_of("a <> 1") == filters_of("a != 1")
expect filters_of("team = 'Golden State'") == filters_of("team=golden%20state")
expect filters_of(`"last name" = 'O''Neal'`) == filters_of(`last%20name = "O'Neal"`)
expect filters_of("player = Joki\u{107}")[0].test == :one_of([value("joki\u{107}")])
expect parse("n=00", Reader { exact_keys: ["n"] }).filters[0].test == :one_of([:text("00")])

test "a mistake is reported at its column" {
  (text, column) = each(
    ("", 1),
    ("team", 5),
    ("team =", 7),
    ("team = NULL", 8),
    ("team = 'BOS", 12),
    ("team in (BOS", 13),
    ("team in ()", 10),
    ("team inside (BOS)", 6),
    ("team=BOS or team=LAL", 10),
    ("team=BOS and", 13),
  )
  _ = filters_of(text) catch e {
    expect e.column == column
    return
  }

  expect false
}

test "any text is read or refused" (text: Text) {
  filters = filters_of("{each("", "a ", "a = ", "a in (")}{text}") catch _ { return }
  expect not filters.is_empty()
}

// Each | marks a place that's outside quotes.
table Clause | marked: Str {
  bare       | "|t|eam|=|B|OS|"
  compared   | "game| <|= |7|"
  listed     | "team |not| in |(|a|,| ';'|)|"
  ranged     | "game bet|ween 1| and| 5|"
  quoted     | `"it's;"|=|'De''Aaron;'|`
  quoting    | `team = |'";'|`
  form_feed  | "team=BOS\u{c}|"
}

type Clauses = List<Clause> where 1 <= it.size <= 4
type Blanks = List<Blank> where it.size <= 3

table Blank | text: Str {
  space     | " "
  tab       | "\t"
  line_feed | "\n"
  carriage  | "\r"
}

fn pieces_of(clauses: [Clause]) -> List<Text> {
  clauses.map(clause => clause.marked).join(" and ").split('|').map(piece => copy piece)
}

type Reading = read_as(Question) | refused(column: Int, message: Text)

fn reading_of(text: Str) -> Reading {
  reader = Reader { exact_keys: ["team"] }
  :read_as(parse(text, reader) catch e { return :refused(e.column, e.message) })
}

test "a question, or the start of one, reads the same with a semicolon at its end" (
  clauses: Clauses,
  before: Blanks,
  after: Blanks,
) {
  pieces = pieces_of(clauses)
  expect reading_of(pieces.join("")) is :read_as(_)

  ending = "{before.map(blank => blank.text).join("")};{after.map(blank => blank.text).join("")}"
  for count in 0..=pieces.size {
    text = pieces[..count].join("").trim_end_chars(" ")
    expect reading_of("{text}{ending}") == reading_of(text)
  }
}

test "a semicolon anywhere else outside quotes is refused at its column" (clauses: Clauses) {
  pieces = pieces_of(clauses)
  for count in 0..=pieces.size {
    (start, rest) = (pieces[..count].join(""), pieces[count..].join(""))
    for ending in ["{rest};", "{rest} and a=1"] {
      expect reading_of("{start};{ending}") is :refused(column, _) and column == start.size + 1
    }
  }
}

test "a semicolon in quotes is part of the key or the value" {
  quote = each("'", "\"")
  expect filters_of("{quote};a;{quote}={quote};b;{quote}") == filters_of("%3Ba%3B=%3Bb%3B")
  expect reading_of("a={quote}b;") == :refused(6, "expected a closing quote")
}
