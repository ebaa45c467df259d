// What's at each path of a dataset, held in memory so that steps can be tried on it.
import ./dataset
import ./listing { Listing }
import ./paths { folder_and_name }

pub type Kind = file | folder | hidden

// Each folder has the whole paths of its entries.
pub type Tree { by_folder: Map<Text, Map<Text, Kind>> = Map() }

pub fn folder_of(path: Str) -> Str { folder_and_name(path).0 }

pub spec fn is_above(folder: Str, path: Str) -> Bool {
  folder.size < path.size
    and path.bytes[folder.size] == '/'
    and path.bytes[..folder.size] == folder.bytes
}

// Returns the folders that a path leads through, from the top down, without the dataset's own.
pub fn folders_above(path: Str) -> List<Text> {
  claim every folder: Text { result.has(folder) == is_above(folder, path) }

  var folders = List<Text>()
  for at, byte in path.bytes {
    if byte == '/' { folders.push(path[..at]) }
  }

  folders
}

// The tree has all that was listed, and nothing is taken for a file or a folder unless it is one.
pub spec fn matches_listing(tree: Tree, found: Listing) -> Bool {
  every path: Text {
    tree.kind_at(path)
      == if found.files.any(file => dataset.path_of(file.value) == path.bytes) {
        Kind.file
      } else if found.hidden.has(path) {
        Kind.hidden
      } else if found.folders.has(path) {
        Kind.folder
      } else {
        none
      }
  }
}

pub fn of(found: Listing) -> Tree {
  claim matches_listing(result, found)

  var tree = Tree {}
  for path in found.folders { tree.add(path, :folder) }
  for path in found.hidden { tree.add(path, :hidden) }
  for file in found.files { tree.add(file.path(), :file) }
  tree
}

// Returns none if nothing is there.
pub fn Tree.kind_at(self, path: Str) -> Kind? {
  entries = try @by_folder.get(folder_of(path))
  try entries.get(path)
}

pub fn Tree.has(self, path: Str) -> Bool { @kind_at(path) is not none }

pub fn Tree.has_anything_in(self, folder: Str) -> Bool {
  claim result or every path: Text { folder_of(path) != folder or @kind_at(path) is none }

  @by_folder.get(folder) is some(entries) and not entries.is_empty()
}

pub fn Tree.add(edit self, path: Str, kind: Kind) {
  claim every other: Text {
    @kind_at(other) == if other == path { kind } else { (old self).kind_at(other) }
  }

  @by_folder.get_or_insert(folder_of(path), Map())[path] = kind
}

pub fn Tree.remove(edit self, path: Str) {
  claim every other: Text {
    @kind_at(other) == if other == path { none } else { (old self).kind_at(other) }
  }

  if edit @by_folder.get(folder_of(path)) is some(entries) { _ = entries.swap_remove(path) }
}
