// Sorts every data file into a partition, or among the strays.
import ./dataset { File }
import ./layouts
import ./places { Place }

pub data Survey { layout: List<Text>, partitions: Map<Place, List<File>>, strays: List<File> }

pub fn of(files: [File], layout: [Text]) -> Survey {
  // Every data file belongs to exactly one partition or appears among the strays.
  claim every file: File {
    result.partitions.values().sum(members => members.count_of(file)) + result.strays.count_of(file)
      == files.count_of(file)
  }

  // It's a stray just if it doesn't fit the layout, and otherwise its folder decides its partition.
  claim every file in result.strays { layouts.fit(file.folder.value, layout) is :stray(_) }
  claim every partition, members in result.partitions {
    every file in members {
      layouts.fit(file.folder.value, layout) is not :stray(_)
        and file.folder.place.partition(layout) == partition
    }
  }

  var partitions = Map<Place, List<File>>(), strays = List<File>()
  for file in files {
    if layouts.fit(file.folder.value, layout) is :stray(_) {
      strays.push(file)
    } else {
      partitions.get_or_insert(file.folder.place.partition(layout), []).push(file)
    }
  }

  Survey { layout, partitions, strays }
}

// Returns the files that are in a partition.
pub fn Survey.members(self) -> List<File> { @partitions.values().flat_map(files => files) }

// Returns the files whose folders have the layout's keys in another order.
pub fn Survey.swapped(self) -> List<File> {
  @members().filter(file => layouts.fit(file.folder.value, @layout) is :swapped)
}
