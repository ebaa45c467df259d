import ./samples

expect folders_above("a=1/b=2/x") == ["a=1", "a=1/b=2"]
expect folders_above("x") == []
expect folder_of("a=1/b=2/x") == "a=1/b=2" and folder_of("x") == ""

test "a tree has the files, folders and hidden names that were listed" {
  tree = of(samples.listed(["a=1/x", "a=2/_SUCCESS", "old/empty/"]))
  expect tree.kind_at("a=1/x") == :file and tree.kind_at("a=2/_SUCCESS") == :hidden
  expect tree.kind_at("old/empty") == :folder and not tree.has("x")
  expect ["", "a=1", "a=2", "old"].all(folder => tree.has_anything_in(folder))
  expect not tree.has_anything_in("old/empty")
}

test "a folder is empty once its last entry is removed" {
  var tree = of(samples.listed(["a=1/x", "a=1/y"]))
  tree.remove("a=1/x")
  expect not tree.has("a=1/x") and tree.has_anything_in("a=1")
  tree.remove("a=1/y")
  expect tree.has("a=1") and not tree.has_anything_in("a=1")
}
