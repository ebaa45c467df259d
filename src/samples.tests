// Helpers that build values and datasets for tests.
import ./dataset { DataFile, File }
import ./listing { Listing }
import ./paths { folder_and_name }
import ./readers { Reader }
import ./trees
import ./values { Value }

pub fn value(spelling: Str) -> Value { values.read(spelling) else panic("a null marker") }

pub fn file(path: Str, size: Size = 1) -> File {
  (folder, name) = folder_and_name(path)
  Frozen.of(DataFile { folder: Frozen.of(Reader {}.folder(folder)), name, size })
}

pub fn files(paths: [Str]) -> List<File> { paths.map(path => file(path)) }

pub fn paths(files: [File]) -> List<Text> { files.map(file => file.path()) }

// Lists these paths and the folders above them. One that ends with a slash is only a folder, and
// one whose name is _SUCCESS is hidden.
pub fn listed(paths: [Str]) -> Listing {
  var found = Listing {}
  for path in paths {
    for folder in trees.folders_above(path) { found.folders.push_unique(folder) }
    if path.ends_with("_SUCCESS") {
      found.hidden.push(path)
    } else if not path.ends_with("/") {
      found.files.push(file(path))
    }
  }

  found
}
