// Sorts every data file into a partition, or among the strays.
import ./dataset { File }
import ./layouts
import ./places { Place }
import ./proofs/sums { count_of_flat_map }

pub data Survey { layout: List<Text>, partitions: Map<Place, List<File>>, strays: List<File> }

pub spec fn is_stray(file: File, layout: [Text]) -> Bool {
  layouts.fit(file.folder.value, layout) is :stray(_)
}

// Every data file belongs to exactly one partition or appears among the strays.
pub spec fn places_each_once(surveyed: Survey, files: [File]) -> Bool {
  every file: File {
    surveyed.partitions.values().sum(members => members.count_of(file))
        + surveyed.strays.count_of(file)
      == files.count_of(file)
  }
}

// It's a stray just if it doesn't fit the layout, and otherwise its folder decides its partition.
pub spec fn places_by_folder(surveyed: Survey, files: [File]) -> Bool {
  identical(surveyed.strays, files.filter(file => is_stray(file, surveyed.layout)))
    and every partition, members in surveyed.partitions {
      every file in members {
        files.has(file)
          and not is_stray(file, surveyed.layout)
          and file.folder.place.partition(surveyed.layout) == partition
      }
    }
}

// The members include every file of the dataset that shares a partition with one of them.
pub spec fn is_whole(members: [File], files: [File], layout: [Text]) -> Bool {
  every member in members {
    every file in files {
      is_stray(file, layout)
        or file.folder.place.partition(layout) != member.folder.place.partition(layout)
        or members.has(file)
    }
  }
}

pub proof fn partitions_are_whole(surveyed: Survey, files: [File]) {
  require places_each_once(surveyed, files), places_by_folder(surveyed, files)

  claim every members in surveyed.partitions.values() { is_whole(members, files, surveyed.layout) }
}

pub fn of(files: [File], layout: [Text]) -> Survey {
  claim result.layout == layout
  claim places_each_once(result, files)
  claim places_by_folder(result, files)

  var partitions = Map<Place, List<File>>(), strays = List<File>()
  for file in files {
    if layouts.fit(file.folder.value, layout) is :stray(_) {
      strays.push(file)
    } else {
      partitions.get_or_insert(file.folder.place.partition(layout), []).push(file)
    }
  }

  Survey { layout, partitions, strays }
}

// The files that are in a partition.
pub spec fn members_of(surveyed: Survey) -> [File] {
  claim every file: File {
    result.count_of(file) == surveyed.partitions.values().sum(members => members.count_of(file))
  } by {
    count_of_flat_map(surveyed.partitions.values(), files => files, file)
  }

  surveyed.partitions.values().flat_map(files => files)
}

// Any total over the dataset is the total over its members and its strays.
pub proof fn totals_split(surveyed: Survey, files: [File], f: fn(File) -> Int) {
  require places_each_once(surveyed, files)

  claim members_of(surveyed).sum(f) + surveyed.strays.sum(f) == files.sum(f)
  claim surveyed.partitions.values().sum(members => members.sum(f)) == members_of(surveyed).sum(f)

  prove is_permutation(members_of(surveyed) + surveyed.strays, files)

  sum_by_pieces(members_of(surveyed), surveyed.partitions.values(), f)
}

pub fn Survey.members(self) -> List<File> {
  claim identical(result, members_of(self))

  @partitions.values().flat_map(files => files)
}

// Returns the files whose folders have the layout's keys in another order.
pub fn Survey.swapped(self) -> List<File> {
  @members().filter(file => layouts.fit(file.folder.value, @layout) is :swapped)
}
