// Plans how a dataset would look in another layout, with its small files merged.
part proofs/merges

import ./dataset { File }
import ./packing { Output, Sizes }
import ./places { Place }
import ./proofs/sums { count_of_flat_map, sum_of_flat_map, sums_by_index }
import ./questions { Batch, Cost, Question, if_opened }

pub data Partition { place: Place, outputs: List<Output>, bytes: Int }

pub data Plan { layout: List<Text>, partitions: List<Partition> }

// The files that a layout puts in one partition.
pub spec fn files_in(files: [File], layout: [Text], place: Place) -> [File] {
  files.filter(file => file.folder.place.partition(layout) == place)
}

// The bytes that a question reads, once the files have been moved into a layout.
pub spec fn bytes_opened_in(question: Question, files: [File], layout: [Text]) -> Int {
  files.sum(file => if_opened(question, file.folder.place.partition(layout), file.size))
}

// Dropping keys can only make a question read more.
pub proof fn moving_saves_no_bytes(question: Question, files: [File], layout: [Text]) {
  claim bytes_opened_in(question, files, layout) >= questions.bytes_opened(question, files)
}

// A merge group never crosses partitions of the plan's layout, and keeps to the sizes.
pub spec fn has_valid_groups(plan: Plan, sizes: Sizes) -> Bool {
  every partition in plan.partitions {
    every output in partition.outputs {
      packing.is_allowed(output, sizes) and every file in output.sources {
        file.folder.place.partition(plan.layout) == partition.place
      }
    }
  }
}

// No file is lost or used twice.
pub spec fn uses_each_once(plan: Plan, files: [File]) -> Bool {
  every file: File {
    plan.partitions.sum(partition => partition.outputs.sum(output => output.sources.count_of(file)))
      == files.count_of(file)
  }
}

// Any total over the files is the total over the plan's outputs.
pub proof fn totals_are_kept(plan: Plan, files: [File], f: fn(File) -> Int) {
  require uses_each_once(plan, files)

  claim plan.partitions.sum(partition => partition.outputs.sum(output => output.sources.sum(f)))
    == files.sum(f)

  spec sources =
    plan.partitions.flat_map(partition => partition.outputs.flat_map(output => output.sources))
  prove every file: File { sources.count_of(file) == files.count_of(file) } by {
    count_in_partitions(plan.partitions, file)
  }

  permutation_sum(sources, files, f)
  sum_in_partitions(plan.partitions, f)
}

// A plan makes up no files.
pub proof fn sources_are_from(plan: Plan, files: [File]) {
  require uses_each_once(plan, files)

  claim every partition in plan.partitions {
    every output in partition.outputs {
      every file in output.sources { files.has(file) }
    }
  }
}

pub fn plan(files: [File], layout: [Text], sizes: Sizes) -> Plan {
  claim result.layout == layout
  claim has_valid_groups(result, sizes)
  claim uses_each_once(result, files)

  // Each partition comes up once, has files, and counts their bytes.
  claim every partition in result.partitions {
    result.partitions.count(other => other.place == partition.place) == 1
  }

  claim every partition in result.partitions { partition.outputs.size > 0 }
  claim every partition in result.partitions {
    partition.bytes == files_in(files, layout, partition.place).sum(file => file.size)
  }

  claim every question: Question {
    result.partitions.sum(each => if_opened(question, each.place, each.bytes))
      == bytes_opened_in(question, files, layout)
  }

  groups = files.group_by(file => file.folder.place.partition(layout))
  partitions = groups.entry_list().map(entry => pack_partition(entry.key, entry.value, sizes))
  prove every file: File {
    groups.entry_list().sum(entry => entry.value.count_of(file)) == files.count_of(file)
  }

  spec entries = groups.entry_list()
  prove partitions.size == entries.size and every i in 0..entries.size {
    partitions[i].place == entries[i].key
      and partitions[i].bytes == entries[i].value.sum(file => file.size)
  }

  prove every question: Question {
    partitions.sum(each => if_opened(question, each.place, each.bytes))
      == bytes_opened_in(question, files, layout)
  } by {
    opened_by_groups(question, files, layout, groups)
    sums_by_index(
      partitions,
      each => if_opened(question, each.place, each.bytes),
      entries,
      entry => if_opened(question, entry.key, entry.value.sum(file => file.size)),
    )
  }

  Plan { layout, partitions }
}

fn pack_partition(place: Place, files: [File], sizes: Sizes) -> Partition {
  claim if files.size > 0 { result.outputs.size > 0 }

  Partition { place, outputs: packing.pack(files, sizes), bytes: dataset.total_size(files) }
}

// The files that a question opens once the plan has been carried out.
pub spec fn outputs_opened(question: Question, plan: Plan) -> Int {
  plan.partitions.sum(each => if_opened(question, each.place, each.outputs.size))
}

// The files that keep their own names, since they're in no merge group.
pub fn Partition.unmerged(self) -> List<File> {
  @outputs.filter_map(output => if output.sources is [file] { file } else { none })
}

pub fn Plan.file_count(self) -> Int { @partitions.sum(partition => partition.outputs.size) }

// What a question would cost afterward. Strays stay where they are.
pub fn Plan.cost(self, question: Question, strays: [Batch]) -> Cost {
  claim result.files
    == strays.sum(each => if_opened(question, each.folder.place, each.files))
      + outputs_opened(question, self)
  claim result.bytes
    == strays.sum(each => if_opened(question, each.folder.place, each.bytes))
      + @partitions.sum(each => if_opened(question, each.place, each.bytes))

  var cost = question.cost(strays)
  for partition in @partitions {
    cost.add(question.verdict(partition.place), partition.outputs.size, partition.bytes)
  }

  cost
}
