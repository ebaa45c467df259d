import ./samples

fn packed(files: [(Str, Size)]) -> Text {
  outputs =
    pack(files.map(((name, size)) => samples.file(name, size)), Sizes { small: 6, target: 10 })
  outputs.map(output => samples.paths(output.sources).join("+")).join(" ")
}

expect packed([]) == ""
expect packed([("a", 5), ("b", 5), ("c", 1), ("d", 0)]) == "a+b c+d"
expect packed([("a", 1), ("b", 6), ("c", 1), ("d", 99)]) == "b d a+c"
expect packed([("a.csv", 1), ("b.orc", 1), ("c.csv", 1)]) == "a.csv+c.csv b.orc"

expect format_of("part-0.c000.snappy.parquet") == "parquet"
expect format_of("shots.csv.gz") == "csv.gz"
expect format_of("shots.gz") == "gz"
expect format_of(each("000000_0", "shots.17", "shots.")) == ""

test "files of different formats aren't merged because they're compressed alike" {
  compression = each("gz", "GZ", "Snappy", "br", "zip")
  (csv, other) = ("a.csv.{compression}", "b.json.{compression}")
  expect packed([(csv, 1), (other, 1)]) == "{csv} {other}"
}

test "files of different formats aren't merged because their names end alike" {
  ending = each("lzma", "gzip", "7z", "1", "1.gz", "tar.gz", "bak")
  (csv, other) = ("a.csv.{ending}", "b.json.{ending}")
  expect packed([(csv, 1), (other, 1)]) == "{csv} {other}"
}

test "a date before an extension isn't a format" {
  expect packed([("s.2024-01-05.gz", 1), ("s.2024-01-06.gz", 1)])
    == "s.2024-01-05.gz+s.2024-01-06.gz"
}
