fn filters_of(text: Str) -> List<Filter> { parse(text, Reader {}).filters }

fn value(spelling: Str) -> Value { values.read(spelling) else panic("a null marker") }

test "every kind of filter is read" {
  expect filters_of("a=1 AND b != x and c<2 and D in (y, z) and e not in(3)") == [
    Filter { key: "a", test: :one_of([value("1")]) },
    Filter { key: "b", test: :none_of([value("x")]) },
    Filter { key: "c", test: :compare(:less, value("2")) },
    Filter { key: "d", test: :one_of([value("y"), value("z")]) },
    Filter { key: "e", test: :none_of([value("3")]) },
  ]
}

test "a comparison's symbol isn't taken for a shorter one" (comparison: Comparison) {
  expect filters_of("a {comparison.symbol} -1")[0].test == :compare(comparison, value("-1"))
}

expect filters_of("a between 1 and 5 and b == 2") == filters_of("a>=1 and a<=5 and b=2")
expect filters_of("a <> 1") == filters_of("a != 1")
expect filters_of("team = 'Golden State'") == filters_of("team=golden%20state")
expect filters_of(`"last name" = 'O''Neal'`) == filters_of(`last%20name = "O'Neal"`)
expect filters_of("player = Joki\u{107}")[0].test == :one_of([value("joki\u{107}")])
expect parse("n=00", Reader { exact_keys: ["n"] }).filters[0].test == :one_of([:text("00")])

test "a mistake is reported at its column" {
  (text, column) = each(
    ("", 1),
    ("team", 5),
    ("team =", 7),
    ("team = NULL", 8),
    ("team = 'BOS", 12),
    ("team in (BOS", 13),
    ("team in ()", 10),
    ("team inside (BOS)", 6),
    ("team=BOS or team=LAL", 10),
    ("team=BOS and", 13),
  )
  _ = filters_of(text) catch e {
    expect e.column == column
    return
  }

  expect false
}

test "any text is read or refused" (text: Text) {
  filters = filters_of("{each("", "a ", "a = ", "a in (")}{text}") catch _ { return }
  expect not filters.is_empty()
}
