// A layout is the keys that a dataset is split by, from the top level down.
import ./dataset { File, Folder }

pub table Misfit | description: Str {
  plain_name     | "a folder's name isn't key=value"
  repeated_key   | "a key is repeated"
  too_shallow    | "too shallow"
  too_deep       | "too deep"
  other_keys     | "other keys"
}

pub type Fit = in_order | swapped | stray(Misfit)

fn repeats_a_key(folder: Folder) -> Bool {
  folder.levels.any(level => folder.levels.count(other => other.key == level.key) > 1)
}

pub fn fit(folder: Folder, layout: [Text]) -> Fit {
  // A folder fits just if its names are the layout's keys, once each.
  claim (result is not :stray(_))
    == (not folder.has_plain_name
      and every key in layout { folder.levels.count(level => level.key == key) == 1 }
      and every level in folder.levels { layout.has(level.key) })

  if folder.has_plain_name { return :stray(:plain_name) }
  if repeats_a_key(folder) { return :stray(:repeated_key) }

  lacks_a_key = layout.any(key => folder.levels.all(level => level.key != key))
  has_extra_key = folder.levels.any(level => not layout.has(level.key))
  match (lacks_a_key, has_extra_key) {
    (true, true) => :stray(:other_keys)
    (true, false) => :stray(:too_shallow)
    (false, true) => :stray(:too_deep)
    (false, false) => if folder.keys() == layout { :in_order } else { :swapped }
  }
}

// Returns the keys whose values have to become columns, in the order of today's layout.
pub fn dropped_keys(today: [Text], proposed: [Text]) -> List<Text> {
  today.filter(key => not proposed.has(key))
}

data Votes { folders: Int = 0, files: Int = 0 }

// Returns the set of keys that most folders have, in the order that most of those use. Folders
// count before files, so that one misplaced dump of tiny files can't outvote the dataset.
pub fn infer(files: [File]) -> List<Text> {
  var by_order = Map<List<Text>, Votes>(), by_set = Map<List<Text>, Votes>()
  for group in dataset.by_folder(files) {
    folder = group[0].folder
    if folder.has_plain_name or repeats_a_key(folder.value) { continue }
    vote(edit by_order, folder.keys(), group.size)
    vote(edit by_set, folder.keys().sorted(), group.size)
  }

  keys = winner(by_set)
  by_order.retain((order, _) => order.sorted() == keys)
  winner(by_order)
}

fn vote(edit tally: Map<List<Text>, Votes>, keys: List<Text>, file_count: Size) {
  edit votes = tally.get_or_insert(keys, Votes {})
  votes.folders += 1
  votes.files += file_count
}

// A tie goes to the deeper layout, and then to the first one found.
fn winner(tally: Map<List<Text>, Votes>) -> List<Text> {
  entries = tally.entry_list()
  best = entries.min_by(entry => (-entry.value.folders, -entry.value.files, -entry.key.size))
  best?.key else []
}
