import ./question_syntax
import ./readers { Reader }
import ./samples

fn sample_plan(layout: [Text]) -> Plan {
  files = samples.files(["s=1/t=x/a", "s=1/t=y/b", "s=2/t=x/c", "t=X/s=01/d", "s=NULL/t=x/e"])
  plan(files, layout, Sizes { small: 5, target: 10 })
}

fn outputs_under(layout: [Text]) -> Text {
  outputs = sample_plan(layout).partitions.flat_map(partition => partition.outputs)
  outputs.map(output => output.sources.map(file => file.name).join("")).join(" ")
}

expect outputs_under(["s", "t"]) == "ad b c e"
expect outputs_under(["s"]) == "abd c e"
expect outputs_under(["t"]) == "acde b"
expect outputs_under([]) == "abcde"

test "a key that the layout drops is unknown, and strays still count" {
  question = question_syntax.parse("s=1 and t=y", Reader {})
  strays = questions.batches_of(samples.files(["s=1/f", "s=2/g"]))
  expect sample_plan(["s", "t"]).cost(question, strays)
    == Cost { files: 2, bytes: 2, unsure_files: 1 }
  expect sample_plan(["s"]).cost(question, strays) == Cost { files: 3, bytes: 5, unsure_files: 3 }
}
