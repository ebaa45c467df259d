import ./samples

fn value(spelling: Str) -> Value { values.read(spelling) else panic("a null marker") }

fn ask(filters: [Filter]) -> Question { Question { text: "", filters } }

fn verdict_on(path: Str, test: Test) -> Verdict {
  Filter { key: "game", test }.verdict(samples.file(path).folder.place)
}

test "each comparison keeps its own side of the bound" {
  (comparison, expected) = each(
    (Comparison.less, "9"),
    (Comparison.at_most, "9 10"),
    (Comparison.at_least, "10 11"),
    (Comparison.greater, "11"),
  )
  test: Test = :compare(comparison, value("10"))
  kept = ["9", "10", "11"].filter(game => verdict_on("game={game}/x", test) == :wanted)
  expect kept.join(" ") == expected
}

expect verdict_on("game=07/x", :one_of([value("1"), value("7")])) == :wanted
expect verdict_on("game=07/x", :none_of([value("1"), value("7")])) == :ruled_out
expect verdict_on("game=final/x", :one_of([value("7")])) == :ruled_out
expect verdict_on("game=final/x", :compare(:less, value("7"))) == :unsure

test "a range never rules out a value that it can't order" {
  (spelling, bound) = each(("2024", "2023-24"), ("2023-24", "2024"), ("20240105", "2024-01-05"))
  expect verdict_on("game={spelling}/x", :compare(each(Comparison.all), value(bound))) == :unsure
}

test "unknown keys are counted, unless another filter rules the file out" {
  files = [
    samples.file("season=2024/team=BOS/a", 1),
    samples.file("season=2024/team=LAL/b", 2),
    samples.file("season=2024/c", 4),
    samples.file("season=2023/d", 8),
    samples.file("season=2024/team=NULL/e", 16),
  ]
  boston = Filter { key: "team", test: :one_of([value("bos")]) }
  latest = Filter { key: "season", test: :one_of([value("2024")]) }
  expect ask([boston]).cost(files) == Cost { files: 4, bytes: 29, unsure_files: 3 }
  expect ask([boston, latest]).cost(files) == Cost { files: 3, bytes: 21, unsure_files: 2 }
}
