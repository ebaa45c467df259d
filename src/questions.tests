import ./readers { Reader }
import ./samples { value }

fn ask(filters: [Filter]) -> Question { Question { text: "", filters } }

fn verdict_on(path: Str, test: Test) -> Verdict {
  Filter { key: "game", test }.verdict(samples.file(path).folder.place)
}

test "each comparison keeps its own side of the bound" {
  (comparison, expected) = each(
    (Comparison.less, "9"),
    (Comparison.at_most, "9 10"),
    (Comparison.at_least, "10 11"),
    (Comparison.greater, "11"),
  )
  test: Test = :compare(comparison, value("10"))
  kept = ["9", "10", "11"].filter(game => verdict_on("game={game}/x", test) == :wanted)
  expect kept.join(" ") == expected
}

expect verdict_on("game=07/x", :one_of([value("1"), value("7")])) == :wanted
expect verdict_on("game=07/x", :none_of([value("1"), value("7")])) == :ruled_out
expect verdict_on("game=final/x", :one_of([value("7")])) == :ruled_out
expect verdict_on("game=final/x", :compare(:less, value("7"))) == :unsure

test "a range never rules out a value that it can't order" {
  (spelling, bound) = each(("2024", "2023-24"), ("2023-24", "2024"), ("20240105", "2024-01-05"))
  expect verdict_on("game={spelling}/x", :compare(each(Comparison.all), value(bound))) == :unsure
}

test "a range opens a date or a season that has more after it" {
  (spelling, comparison, bound) = each(
    ("2024-1-5 10%3A00", Comparison.at_most, "2024-1-31"),
    ("2024-01-05T10%3A00", Comparison.less, "2024-01-05 12:00"),
    ("2023-2024-playoffs", Comparison.at_least, "2023-2024"),
  )
  expect verdict_on("game={spelling}/x", :compare(comparison, value(bound))) != :ruled_out
}

test "a range on an exact key opens what it wants as a number or as text" {
  jerseys = [("0", 0), ("00", 0), ("07", 7), ("9", 9), ("10", 10), ("23", 23)]
  (spelling, number) = jerseys[each(0..jerseys.size)]
  (bound, limit) = jerseys[each(0..jerseys.size)]
  (comparison, is_wanted) = each(
    (Comparison.less, number < limit or spelling < bound),
    (Comparison.at_most, number <= limit or spelling <= bound),
    (Comparison.at_least, number >= limit or spelling >= bound),
    (Comparison.greater, number > limit or spelling > bound),
  )
  place = Reader { exact_keys: ["jersey"] }.folder("jersey={spelling}").place
  question = ask([Filter { key: "jersey", test: :compare(comparison, :text(bound)) }])

  // 0 and 00 are the same size, so neither is surely on one side of the other.
  is_opened = question.verdict(place) != :ruled_out
  expect is_opened == (is_wanted or (number == limit and spelling != bound))
}

test "unknown keys are counted, unless another filter rules the file out" {
  files = [
    samples.file("season=2024/team=BOS/a", 1),
    samples.file("season=2024/team=LAL/b", 2),
    samples.file("season=2024/c", 4),
    samples.file("season=2023/d", 8),
    samples.file("season=2024/team=NULL/e", 16),
  ]
  boston = Filter { key: "team", test: :one_of([value("bos")]) }
  latest = Filter { key: "season", test: :one_of([value("2024")]) }
  batches = batches_of(files)
  expect ask([boston]).cost(batches) == Cost { files: 4, bytes: 29, unsure_files: 3 }
  expect ask([boston, latest]).cost(batches) == Cost { files: 3, bytes: 21, unsure_files: 2 }
}

test "only neighbors in one folder share a batch" {
  files = samples.files(["a=1/w", "a=1/x", "a=1/y=2/x", "a=1/z", "a=01/x"])
  expect batches_of(files).map(batch => "{batch.folder.path} {batch.files} {batch.bytes}")
    == ["a=1 2 2", "a=1/y=2 1 1", "a=1 1 1", "a=01 1 1"]
}

// Each list is written as in "1,2".
fn verdict_with(lists: [Str], spelling: Str, comparison: Comparison, bound: Str) -> Verdict {
  same = synonyms.of(lists.map(list => list.split(',').map(code => value(code))))
  filter = Filter {
    key: "game",
    test: :compare(comparison, value(bound)),
    synonyms: Frozen.of(same),
  }

  filter.verdict(samples.file("game={spelling}/x").folder.place)
}

test "a range takes a value's codes as equal" {
  lists = [each("PHX,PHO", "PHO,PHX")]
  (spelling, bound) = (each("PHX", "PHO"), each("PHX", "PHO"))
  expect verdict_with(lists, spelling, each(:at_most, :at_least), bound) == :wanted
  expect verdict_with(lists, spelling, each(:less, :greater), bound) == :ruled_out
}

test "a range is settled if all the codes agree" {
  lists = ["3,5", "10,20"]
  (low, high) = (each("1", "3", "5"), each("7", "10", "20"))
  expect verdict_with(lists, low, each(:less, :at_most), high) == :wanted
  expect verdict_with(lists, low, each(:greater, :at_least), high) == :ruled_out
  expect verdict_with(lists, high, each(:less, :at_most), low) == :ruled_out
}

test "a range is unsure if the codes of the value or of the bound disagree" {
  (lists, a, b) = each(
    ("PHX,PHO", "PHX", "PHP"),
    ("PHX,PHO", "PHO", "PHP"),
    ("1,3 2,4", "1", "4"),
    ("7,final", "7", "1"),
    ("2023-24,2024", "2024", "2019"),
  )
  (spelling, bound) = each((a, b), (b, a))
  expect verdict_with(lists.words().list(), spelling, each(Comparison.all), bound) == :unsure
}
