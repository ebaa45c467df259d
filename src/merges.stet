// Plans how a dataset would look in another layout, with its small files merged.
import ./dataset { File }
import ./packing { Output, Sizes }
import ./places { Place }
import ./questions { Cost, Question }

pub data Partition { place: Place, outputs: List<Output>, bytes: Int }

pub data Plan { layout: List<Text>, partitions: List<Partition> }

pub fn plan(files: [File], layout: [Text], sizes: Sizes) -> Plan {
  // A merge group never crosses partitions of the proposed layout.
  claim result.layout == layout
  claim every partition in result.partitions {
    every output in partition.outputs {
      packing.is_allowed(output, sizes)
        and every file in output.sources { file.folder.place.partition(layout) == partition.place }
    }
  }

  // No file is lost or used twice.
  claim every file: File {
    result.partitions.sum(
      partition => partition.outputs.sum(output => output.sources.count_of(file))
    ) == files.count_of(file)
  }

  groups = files.group_by(file => file.folder.place.partition(layout))
  partitions = groups.entry_list().map(entry => pack_partition(entry.key, entry.value, sizes))
  prove every file: File {
    groups.entry_list().sum(entry => entry.value.count_of(file)) == files.count_of(file)
  }

  Plan { layout, partitions }
}

fn pack_partition(place: Place, files: [File], sizes: Sizes) -> Partition {
  Partition { place, outputs: packing.pack(files, sizes), bytes: dataset.total_size(files) }
}

pub fn Plan.file_count(self) -> Int { @partitions.sum(partition => partition.outputs.size) }

// What a question would cost afterward. Strays stay where they are.
pub fn Plan.cost(self, question: Question, strays: [File]) -> Cost {
  claim result.files
    == strays.count(file => question.opens(file.folder.place))
      + @partitions.sum(each => if question.opens(each.place) { each.outputs.size } else { 0 })

  var cost = question.cost(strays)
  for partition in @partitions {
    cost.add(question.verdict(partition.place), partition.outputs.size, partition.bytes)
  }

  cost
}
