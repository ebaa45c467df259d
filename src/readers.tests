import ./samples

fn value_in(path: Str, key: Str) -> Value? { copy try Reader {}.folder(path).place.value_of(key) }

test "a path is read as keys and values" {
  folder = Reader {}.folder("Season=2024/team=Golden%20State")
  expect folder.keys() == ["season", "team"] and not folder.has_plain_name
  expect folder.place.value_of("team") == values.read("golden state")
  expect folder.levels[0].key_spelling == "Season"
}

test "a name with no key is plain" {
  folder = Reader {}.folder(each("backup/team=BOS", "=2024/team=BOS"))
  expect folder.keys() == ["team"] and folder.has_plain_name
}

expect not Reader {}.folder("").has_plain_name
expect value_in("play=a=b", "play") == values.read("a=b")
expect value_in("shooting=50%", "shooting") == value_in("shooting=50%25", "shooting")
expect value_in("team=%FE", "team") != value_in("team=%FF", "team")
expect value_in("team=BOS/team=bos", "team") == values.read("BOS")

test "a key that's absent, null or contradicted is unknown" {
  path = each("season=2024", "team=NULL", "team=BOS/team=LAL", "team=BOS/team=")
  expect value_in(path, "team") is none
}

test "an exact key keeps its spellings apart" {
  reader = Reader { exact_keys: ["jersey"] }
  expect reader.folder("jersey=0").place != reader.folder("jersey=00").place
  expect reader.folder("game=0").place == reader.folder("game=00").place
}

test "a partition doesn't depend on the order of levels, or on other keys" {
  layout: List<Text> = ["season", "team"]
  expect Reader {}.folder("team=bos/game=1/season=2024").place.partition(layout)
    == Reader {}.folder("season=2024/team=BOS").place
}

type Side = team | rival
type Code = bkn | njn | pho | phx

test "a key's values are read as they would be with its own lists alone" (
  given: List<(Side, Code, Code)>,
  key: Side,
) {
  lists = given.map(((of, a, b)) => {
    SameValues { key: of.name, values: [samples.value(a.name), samples.value(b.name)] }
  })

  with_all = Reader {}.joining(lists)
  with_own = Reader {}.joining(lists.filter(list => list.key == key.name))
  for code in Code.all {
    expect with_all.value(key.name, code.name) == with_own.value(key.name, code.name)

    // A range goes by these.
    value = samples.value(code.name)
    expect with_all.synonyms_of(key.name).codes(value)
      == with_own.synonyms_of(key.name).codes(value)
  }
}
