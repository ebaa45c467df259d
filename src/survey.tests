import ./samples

test "swapped and respelled folders join their partition, and misfits are strays" {
  files = samples.files([
    "s=1/t=bos/a",
    "s=01/t=BOS/b",
    "t=bos/s=1/c",
    "s=1/t=lal/d",
    "s=1/t=NULL/e",
    "s=1/f",
    "s=1/t=bos/old/g",
  ])
  survey = of(files, ["s", "t"])
  names = survey.partitions.values().map(members => members.map(file => file.name).join(""))
  expect names == ["abc", "d", "e"]
  expect samples.paths(survey.strays) == ["s=1/f", "s=1/t=bos/old/g"]
  expect samples.paths(survey.swapped()) == ["t=bos/s=1/c"]
}
