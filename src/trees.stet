// What's at each path of a dataset, held in memory so that steps can be tried on it.
import ./dataset
import ./listing { Listing }

pub type Kind = file | folder | hidden

// Each folder has the whole paths of its entries.
pub type Tree { by_folder: Map<Text, Map<Text, Kind>> = Map() }

pub fn folder_of(path: Str) -> Str { dataset.folder_and_name(path).0 }

// Returns the folders that a path leads through, from the top down, without the dataset's own.
pub fn folders_above(path: Str) -> List<Text> {
  var folders = List<Text>()
  for at, byte in path.bytes {
    if byte == '/' { folders.push(path[..at]) }
  }

  folders
}

pub fn of(found: Listing) -> Tree {
  var tree = Tree {}
  for path in found.folders { tree.add(path, :folder) }
  for path in found.hidden { tree.add(path, :hidden) }
  for file in found.files { tree.add(file.path(), :file) }
  tree
}

// Returns none if nothing is there.
pub fn Tree.kind_at(self, path: Str) -> Kind? {
  entries = try @by_folder.get(folder_of(path))
  try entries.get(path)
}

pub fn Tree.has(self, path: Str) -> Bool { @kind_at(path) is not none }

pub fn Tree.has_anything_in(self, folder: Str) -> Bool {
  @by_folder.get(folder) is some(entries) and not entries.is_empty()
}

pub fn Tree.add(edit self, path: Str, kind: Kind) {
  @by_folder.get_or_insert(folder_of(path), Map())[path] = kind
}

pub fn Tree.remove(edit self, path: Str) {
  if edit @by_folder.get(folder_of(path)) is some(entries) { _ = entries.swap_remove(path) }
}
