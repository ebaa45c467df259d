import ./samples

fn rehearsal_of(paths: [Str]) -> Rehearsal { Rehearsal(trees.of(samples.listed(paths))) }

fn sources(paths: [Str]) -> List<Source> { paths.map(path => Source { path }) }

test "a step takes its sources away, and makes the folders that it needs" {
  var rehearsal = rehearsal_of(["old/x", "old/y", "old/z"])
  rehearsal.write("a=1/b=2/both", sources(["old/x", "old/y"]))
  rehearsal.write("old/x", sources(["old/z"]))
  expect rehearsal.steps.map(step => step.action) == [:merge, :move]
  expect ["a=1", "a=1/b=2"].all(path => rehearsal.now.kind_at(path) == :folder)
  expect ["a=1/b=2/both", "old/x"].all(path => rehearsal.now.kind_at(path) == :file)
  expect not rehearsal.now.has("old/y") and not rehearsal.now.has("old/z")
}

test "a folder is removed only if steps have emptied it" {
  var rehearsal = rehearsal_of(["emptied/x", "marked/x", "marked/_SUCCESS", "full/x", "empty/"])
  rehearsal.write("both", sources(["emptied/x", "marked/x"]))
  for folder in ["emptied", "marked", "full", "empty"] { rehearsal.remove_if_emptied(folder) }
  expect rehearsal.steps[1..] == [Step { action: :remove, path: "emptied", sources: [] }]
}

test "a file can't be where a folder is needed" {
  var rehearsal = rehearsal_of(["a=1", "x"])
  expect rehearsal.write(each("a=1/x", "a=1/b=2/x"), sources(["x"])) fails :file_in_the_way(
    "a=1",
    "x",
  )
}

test "a new name can have 255 bytes on the disk, and no more" {
  // As text, a byte that isn't UTF-8 takes up four.
  longest = each("n".repeat(255), "\u{20ac}".repeat(85), system.decode_file_name([0xff; 255]))
  var rehearsal = rehearsal_of(["x", "y"])
  rehearsal.write("{longest}/{longest}", sources(["x"]))
  too_long = "{longest}n"
  expect rehearsal.write(each(too_long, "{too_long}/y"), sources(["y"])) fails Obstacle.long_name(
    too_long,
    "y",
  )
}
