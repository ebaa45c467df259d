import ./readers { Reader }
import ./samples

fn fit_of(path: Str) -> Fit { fit(Reader {}.folder(path), ["season", "team"]) }

expect fit_of("season=1/team=a") == :in_order
expect fit_of("SEASON=1/team=") == :in_order
expect fit_of("team=a/season=1") == :swapped
expect fit_of("") == :stray(:too_shallow)
expect fit_of("team=a") == :stray(:too_shallow)
expect fit_of("season=1/team=a/retry=2") == :stray(:too_deep)
expect fit_of("season=1/club=a") == :stray(:other_keys)
expect fit_of("season=1/team=a/old") == :stray(:plain_name)
expect fit_of("season=1/team=a/team=a") == :stray(:repeated_key)

expect dropped_keys(["season", "team", "game"], ["team"]) == ["season", "game"]
expect dropped_keys(["season", "team"], ["team", "season"]) == []

fn inferred(paths: [Str]) -> Text { infer(samples.files(paths)).join("/") }

expect inferred([]) == ""
expect inferred(["x", "y", "old/z"]) == ""
expect inferred(["x", "a=1/x"]) == "a"

test "a dump of files in one folder doesn't decide the layout" {
  expect inferred(["a=1/w", "a=1/x", "a=1/y", "a=1/z", "a=1/b=1/x", "a=1/b=2/x"]) == "a/b"
}

test "swapped folders count for their keys, and the commoner order wins" {
  expect inferred(["a=1/x", "a=2/x", "a=1/b=1/x", "b=2/a=1/x", "b=3/a=1/x"]) == "b/a"
}

test "between as many folders, more files win" {
  expect inferred(["a=1/b=1/x", "c=1/x", "c=1/y"]) == "c"
  expect inferred(["a=1/b=1/x", "b=1/a=1/x", "b=1/a=1/y"]) == "b/a"
}
