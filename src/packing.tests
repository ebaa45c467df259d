import ./samples

fn packed(files: [(Str, Size)]) -> Text {
  outputs =
    pack(files.map(((name, size)) => samples.file(name, size)), Sizes { small: 6, target: 10 })
  outputs.map(output => samples.paths(output.sources).join("+")).join(" ")
}

expect packed([]) == ""
expect packed([("a", 5), ("b", 5), ("c", 1), ("d", 0)]) == "a+b c+d"
expect packed([("a", 1), ("b", 6), ("c", 1), ("d", 99)]) == "b d a+c"
expect packed([("a.csv", 1), ("b.orc", 1), ("c.csv", 1)]) == "a.csv+c.csv b.orc"

expect format_of("part-0.c000.snappy.parquet") == "parquet"
expect format_of("shots.csv.gz") == "csv.gz"
expect format_of("j.tatum.CSV.lzma.2") == "CSV.lzma"
expect format_of(each("shots.gz", "shots.17.gz")) == "gz"
expect format_of("j.tatum.shots") == "tatum.shots"
expect format_of(each("000000_0", "shots.17", "shots.")) == ""

test "files of different formats aren't merged because they're compressed alike" {
  compression = each("gz", "GZ", "Snappy", "br", "zip")
  (csv, other) = ("a.csv.{compression}", "b.json.{compression}")
  expect packed([(csv, 1), (other, 1)]) == "{csv} {other}"
}

test "files of different formats aren't merged because their names end alike" {
  ending = each("lzma", "gzip", "7z", "1", "1.gz", "tar.gz", "bak")
  (csv, other) = ("a.csv.{ending}", "b.json.{ending}")
  expect packed([(csv, 1), (other, 1)]) == "{csv} {other}"
}

test "a date before an extension isn't a format" {
  expect packed([("s.2024-01-05.gz", 1), ("s.2024-01-06.gz", 1)])
    == "s.2024-01-05.gz+s.2024-01-06.gz"
}

// Whatever may be added to a name after its format: a compression, a backup's mark or a counter.
type Wrappers = List<u16> where it.size <= 3

// Gives endings such as .17, .zk and .7k, none of which is a format.
fn ending_of(wrappers: Wrappers) -> Text {
  parts = wrappers.map(number => {
    start = ["", "z", "7"][number % 3]
    if start.is_empty() { ".{number}" } else { ".{start}{Int(number).to_radix(36, 1)}" }
  })

  parts.join("")
}

test "whatever follows the format, files are merged just if that's the same" (
  wrappers: Wrappers,
  counter: u16,
) {
  // The last two are formats that the program doesn't know.
  formats = ["csv", "json", "parquet", "shots", "plays"]
  (one, other) = (formats[each(0..formats.size)], formats[each(0..formats.size)])
  ending = ending_of(wrappers)
  files = [samples.file("a.{counter}.{one}{ending}"), samples.file("b.{other}{ending}")]
  expect (pack(files, Sizes { small: 6, target: 10 }).size == 1) == (one == other)
}
