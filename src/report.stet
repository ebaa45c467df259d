// All that a run has to say, as plain data.
import ./dataset { File }
import ./layouts { Misfit }
import ./listing { Gap, Listing }
import ./spellings { UsualSpellings, Variants }
import ./survey { Survey }

pub data Report {
  files: Int,
  bytes: Int,
  layout: List<Text>,
  partitions: List<FileSet>,
  swapped: List<SwappedFolder>,
  key_spellings: List<Variants>,
  value_spellings: List<Variants>,
  strays: List<Stray>,
  hidden: List<Text>,
  not_surveyed: List<Gap>,
}

pub data FileSet { partition: Text, bytes: Int, files: List<Text> }
pub data SwappedFolder { folder: Text, files: Int, partition: Text }
pub data Stray { path: Text, bytes: Int, reason: Misfit }

pub fn build(found: Listing, surveyed: Survey) -> Report {
  spelled = spellings.collect(found.files)
  usual = spelled.usual()
  Report {
    files: found.files.size,
    bytes: dataset.total_size(found.files),
    layout: surveyed.layout,
    partitions: surveyed.partitions.map((partition, files) => {
      file_set(usual.path(partition, surveyed.layout), files)
    }),
    swapped: swapped_folders(surveyed, usual),
    key_spellings: spelled.varied_keys(),
    value_spellings: spelled.varied_values(),
    strays: surveyed.strays.map(file => stray(file, surveyed.layout)),
    hidden: found.hidden,
    not_surveyed: found.gaps,
  }
}

fn file_set(partition: Str, files: [File]) -> FileSet {
  FileSet { partition, bytes: dataset.total_size(files), files: files.map(file => file.path()) }
}

fn swapped_folders(surveyed: Survey, usual: UsualSpellings) -> List<SwappedFolder> {
  dataset.by_folder(surveyed.swapped()).map(files => {
    folder = files[0].folder
    partition = usual.path(folder.place, surveyed.layout)
    SwappedFolder { folder: folder.path, files: files.size, partition }
  })
}

fn stray(file: File, layout: [Text]) -> Stray {
  :stray(reason) = layouts.fit(file.folder.value, layout) else panic("a stray fits the layout")
  Stray { path: file.path(), bytes: file.size, reason }
}

pub fn Report.is_consistent(self) -> Bool {
  @swapped.is_empty()
    and @key_spellings.is_empty()
    and @value_spellings.is_empty()
    and @strays.is_empty()
}
