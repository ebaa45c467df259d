// Lemmas for adding up a plan a partition at a time.
part of merges

proof fn opened_by_groups(
  question: Question,
  files: [File],
  layout: [Text],
  groups: Map<Place, List<File>>,
) {
  require every file in files { groups.has(file.folder.place.partition(layout)) }
  require every place, group in groups { identical(group, files_in(files, layout, place)) }

  claim groups.entry_list()
      .sum(entry => if_opened(question, entry.key, entry.value.sum(file => file.size)))
    == bytes_opened_in(question, files, layout)

  sum_by_groups(
    files,
    file => file.folder.place.partition(layout),
    groups,
    file => if_opened(question, file.folder.place.partition(layout), file.size),
  )
  prove every entry in groups.entry_list() {
    bytes_opened_in(question, entry.value, layout)
      == if_opened(question, entry.key, entry.value.sum(file => file.size))
  } by {
    opened_together(question, entry.value, layout, entry.key)
  }
}

proof fn opened_together(question: Question, files: [File], layout: [Text], place: Place) {
  require every file in files { file.folder.place.partition(layout) == place }

  claim bytes_opened_in(question, files, layout)
    == if_opened(question, place, files.sum(file => file.size))
}

proof fn sum_in_partitions(partitions: [Partition], f: fn(File) -> Int) {
  claim partitions
      .flat_map(partition => partition.outputs.flat_map(output => output.sources))
      .sum(f)
    == partitions.sum(partition => partition.outputs.sum(output => output.sources.sum(f)))

  sum_of_flat_map(partitions, partition => partition.outputs.flat_map(output => output.sources), f)
  prove every partition in partitions {
    partition.outputs.flat_map(output => output.sources).sum(f)
      == partition.outputs.sum(output => output.sources.sum(f))
  } by {
    sum_of_flat_map(partition.outputs, output => output.sources, f)
  }
}

proof fn count_in_partitions(partitions: [Partition], file: File) {
  claim partitions
      .flat_map(partition => partition.outputs.flat_map(output => output.sources))
      .count_of(file)
    == partitions.sum(partition => partition.outputs.sum(output => output.sources.count_of(file)))

  count_of_flat_map(
    partitions,
    partition => partition.outputs.flat_map(output => output.sources),
    file,
  )
  prove every partition in partitions {
    partition.outputs.flat_map(output => output.sources).count_of(file)
      == partition.outputs.sum(output => output.sources.count_of(file))
  } by {
    count_of_flat_map(partition.outputs, output => output.sources, file)
  }
}
