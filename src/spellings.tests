import ./samples

fn sample() -> Spellings {
  collect(samples.files([
    "Team=bos/game=1/a",
    "team=BOS/game=01/a",
    "team=BOS/game=01/b",
    "team=LAL/round=001/a",
  ]))
}

test "each spelling has its files counted, and the commonest comes first" {
  expect sample().varied_values()[0] == Variants {
    key: "team",
    spellings: [
      Spelling { text: "BOS", files: 2, example_folder: "team=BOS/game=01" },
      Spelling { text: "bos", files: 1, example_folder: "Team=bos/game=1" },
    ],
  }
}

fn texts(all_variants: [Variants]) -> List<Text> {
  all_variants.map(each => each.spellings.map(spelling => spelling.text).join(" "))
}

// The round 001 is a value of another key.
expect texts(sample().varied_values()) == ["BOS bos", "01 1"]
expect texts(sample().varied_keys()) == ["team Team"]

test "a partition is named by the usual spellings" {
  place = samples.file("game=1/Team=bos/a").folder.place
  expect sample().usual().path(place, ["team", "game"]) == "team=BOS/game=01"
  expect sample().usual().path(place, ["round"]) == "round=__HIVE_DEFAULT_PARTITION__"
}

test "a repeated key doesn't count a file twice" {
  found = collect(samples.files(["a=1/a=1/x", "A=01/x"]))
  for variants in found.varied_keys() + found.varied_values() {
    expect variants.spellings.map(spelling => spelling.files) == [1, 1]
  }
}
