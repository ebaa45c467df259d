import ./samples { value }

// Reads lists such as "a,b c,d".
fn joining(lists: Str) -> Synonyms {
  of(lists.words().map(list => list.split(',').map(spelling => value(spelling))))
}

test "lists that share a value join up, and others stay apart" {
  same = joining(each("PHX,PHO BKN,BRK pho,SUN", "SUN,PHO BRK,BKN PHO,PHX"))
  expect Set.of(same.codes(value("sun"))) == Set.of([value("PHX"), value("PHO"), value("SUN")])
  expect same.leader(value("PHX")) == same.leader(value("SUN"))
  expect same.leader(value("PHX")) != same.leader(value("BKN"))
  expect same.codes(value("BOS")) == [value("BOS")]
}

expect joining("7,07,7").codes(value("7")) == [value("7")]

type Code = Int where 0 <= it < 12
type Codes = List<Code> where it.size <= 3

fn linked_to(start: Code, lists: [Codes]) -> Set<Code> {
  var reached = Set.of([start])
  for _ in lists {
    for list in lists {
      if list.any(code => reached.has(code)) { reached.extend(list) }
    }
  }

  reached
}

test "two values are the same just if a chain of lists links them" (lists: List<Codes>) {
  same = of(lists.map(list => list.map(code => value("{code}"))))
  for a in 0..12 {
    linked = linked_to(a, lists)
    codes = same.codes(value("{a}"))
    expect codes.size == linked.size
    for b in 0..12 {
      expect (same.leader(value("{a}")) == same.leader(value("{b}"))) == linked.has(b)
      expect codes.has(value("{b}")) == linked.has(b)
    }
  }
}
