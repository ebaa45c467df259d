// Data files, and what the names of their folders say about them.
import ./paths { joined, path_in }
import ./places { Place }
import ./values { Value }

pub type ByteCount = Int where it >= 0

// A folder's name of the form key=value.
pub data Level { key: Text, value: Value?, key_spelling: Text, value_spelling: Text }

// A folder that has data files directly in it.
pub data Folder {
  path: Text,  // below the dataset's top, for which it's empty
  levels: List<Level>,
  has_plain_name: Bool,  // whether some name on the path isn't key=value
  place: Place,
}

pub data DataFile { folder: Frozen<Folder>, name: Text, size: ByteCount }

// Partitions and merge plans all refer to the same files, which can number millions.
pub type File = Frozen<DataFile>

pub spec fn path_of(file: DataFile) -> [u8] { joined(file.folder.path, file.name) }

pub fn DataFile.path(self) -> Text {
  claim result.bytes == path_of(self)

  path_in(@folder.path, @name)
}

pub fn total_size(files: [File]) -> Int { files.sum(file => file.size) }

pub fn Folder.keys(self) -> List<Text> { @levels.map(level => level.key) }

pub fn Folder.has_key(self, key: Str) -> Bool { @levels.any(level => level.key == key) }

// Gathers the files of each folder. No group is empty.
pub fn by_folder(files: [File]) -> List<List<File>> {
  files.group_by(file => file.folder.path).values()
}

pub fn has_key(files: [File], key: Str) -> Bool { files.any(file => file.folder.has_key(key)) }
