import ./packing { Sizes }
import ./samples

// Files of one format are merged in pairs if `merges_pairs` is set, and otherwise none are.
fn steps_to(paths: [Str], kept: [Text], merges_pairs: Bool = false) -> List<Step> {
  sizes = Sizes { small: if merges_pairs { 2 } else { 0 }, target: 2 }
  build(samples.listed(paths), ["a", "b"], [], Tuning { sizes, open_cost: 0 }, copy kept).steps
}

fn paths_of(action: rehearsals.Action, steps: [Step]) -> List<Text> {
  steps.filter(step => step.action == action).map(step => step.path)
}

test "merged files are numbered for each folder and format" {
  steps = steps_to(
    [
      "a=1/b=1/v", "a=1/b=1/w", "a=1/b=2/x", "a=1/b=2/y", "a=1/b=1/x.1.csv.gz", "a=1/b=2/y.csv.gz",
      "a=2/b=1/x", "a=2/b=1/y",
    ],
    ["a"],
    merges_pairs: true,
  )
  expect paths_of(:merge, steps)
    == ["a=1/merged-1", "a=1/merged-2", "a=1/merged-1.csv.gz", "a=2/merged-1"]
}

test "a merged file never takes a name that's there today, even its own source's" {
  steps = steps_to(
    ["a=1/b=1/merged-1", "a=1/b=1/x", "a=1/b=1/y", "a=1/b=1/z", "a=1/b=1/merged-3/"],
    ["a", "b"],
    merges_pairs: true,
  )
  expect paths_of(:merge, steps) == ["a=1/b=1/merged-2", "a=1/b=1/merged-4"]
}

test "a moved file's number goes before the first dot of its name" {
  (name, renamed) = each(("x", "x-2"), ("x.snappy.parquet", "x-2.snappy.parquet"), ("x.", "x-2."))
  steps = steps_to(["a=1.5/b=1/{name}", "a=1.5/b=2/{name}"], ["a"])
  expect paths_of(:move, steps) == ["a=1.5/{name}", "a=1.5/{renamed}"]
}

test "a moved file avoids strays, folders and the names that later files have" {
  steps = steps_to(["x/", "x-2", "x-3/_SUCCESS", "a=1/b=1/x", "a=1/b=2/x", "a=2/b=1/x-4"], [])
  expect paths_of(:move, steps) == ["x-5", "x-6", "x-4"]
}

test "a moved file avoids a folder that will be removed" {
  steps = steps_to(["a=1/b=1/b=1"], ["a"])
  expect paths_of(:move, steps) == ["a=1/b=1-2"] and paths_of(:remove, steps) == ["a=1/b=1"]
}

test "a file named merged is numbered after the merged files" {
  steps = steps_to(["merged", "a=1/b=1/x", "a=1/b=1/y", "a=1/b=2/merged"], [], merges_pairs: true)
  expect steps[..2].map(step => step.path) == ["merged-1", "merged-2"]
}

test "moves and removes follow the bytes of whole paths" {
  // A dash comes before a slash. The lone byte 0x80 comes before this letter, but its escape after.
  (low, high) = (system.decode_file_name([0x80]), "\u{e9}")
  steps = steps_to(["a=1/b=x/f", "a=1/b=x-y/f", "a=1/b={high}/f", "a=1/b={low}/f"], ["a"])
  expect steps[..4].map(step => step.sources[0].path)
    == ["a=1/b=x-y/f", "a=1/b=x/f", "a=1/b={low}/f", "a=1/b={high}/f"]
  expect paths_of(:remove, steps) == ["a=1/b={high}", "a=1/b={low}", "a=1/b=x-y", "a=1/b=x"]
}

test "a folder stays if it holds a hidden name, a stray or a folder that was empty already" {
  left = each("a=1/b=1/_SUCCESS", "a=1/b=1/old/x", "a=1/b=1/empty/")
  expect paths_of(:remove, steps_to(["a=1/b=1/x", "a=2/b=1/y", left], [])) == ["a=2/b=1", "a=2"]
}

fn columns_of(step: Step) -> List<(Text, Text?)> {
  step.sources[0].columns.map((key, value) => (key, value))
}

test "columns have their commonest spellings, unescaped, in the order of today's layout" {
  steps = steps_to(["%41=L%20A/b=7/x", "%41=L%20A/b=7/y", "B=07/a=l_a/z", "%41=50%/b=/z"], [])
  expect columns_of(steps[0]) == [("A", "50%"), ("b", none)]
  expect steps[3].sources[0].path == "B=07/a=l_a/z"
  expect columns_of(steps[3]) == [("A", "L A"), ("b", "7")]
}

test "only the keys that are dropped become columns" {
  expect columns_of(steps_to(["a=1/b=2/x"], ["b"])[0]) == [("a", "1")]
  expect columns_of(steps_to(["a=1/b=2/x"], ["b", "a"])[0]) == []
}
