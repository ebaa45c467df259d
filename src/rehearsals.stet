// Tries steps on a dataset's paths in memory, so that each one sees what the earlier ones left.
import system { raw_name_bytes }
import ./paths { folder_and_name }
import ./step_rules { can_all_be_done, kind_after }
import ./trees { Kind, Tree }

pub type Action = merge | move | remove

// `columns` has the file's value for each key that its path loses, or none if that's unknown.
pub data Source { path: Text, columns: Map<Text, Text?> = Map() }

// `path` is the file that the step writes, or the folder that it removes.
pub data Step { action: Action, path: Text, sources: List<Source> }

// What keeps a file from being written. `source` is the first file that would go into it.
pub type Obstacle = file_in_the_way(path: Text, source: Text) | long_name(path: Text, source: Text)

pub const max_name_bytes = 255

pub type Rehearsal {
  pub readonly today: Tree,
  pub readonly now: Tree,
  pub readonly steps: List<Step>,
}
  claim every path: Text { @now.kind_at(path) == kind_after(@steps, @today, path) }
  claim can_all_be_done(@steps, @today)

pub fn Rehearsal.new(take today: Tree) -> Rehearsal { Rehearsal { now: today, today, steps: [] } }

// Merges or moves the sources to a path that nothing is at, and makes the folders above it.
pub fn Rehearsal.write(edit self, take path: Text, take sources: List<Source>) {
  require not @now.has(path)
  require not sources.is_empty() and sources.all(source => @now.kind_at(source.path) == :file)

  new_folders = trees.folders_above(path).filter(folder => @now.kind_at(folder) != :folder)
  for folder in new_folders { @check_room(folder, sources[0]) }
  @check_room(path, sources[0])

  for at, source in sources {
    invariant every other: Text {
      is_gone = sources[..at].any(each => each.path == other)
      @now.kind_at(other) == if is_gone { none } else { (old @now).kind_at(other) }
    }

    @now.remove(source.path)
  }

  spec without_sources = @now
  for at, folder in new_folders {
    invariant every other: Text {
      @now.kind_at(other)
        == if new_folders[..at].has(other) { Kind.folder } else { without_sources.kind_at(other) }
    }

    @now.add(folder, :folder)
  }

  @now.add(path, :file)
  @steps.push(Step { action: if sources.size > 1 { :merge } else { :move }, path, sources })
}

fn Rehearsal.check_room(self, path: Str, source: Source) {
  if @now.has(path) { fail Obstacle.file_in_the_way(path, source.path) }
  if raw_name_bytes(folder_and_name(path).1).size > max_name_bytes {
    fail Obstacle.long_name(path, source.path)
  }
}

// Removes the folder if the steps so far have emptied it.
pub fn Rehearsal.remove_if_emptied(edit self, folder: Str) {
  require @now.kind_at(folder) == :folder

  if @now.has_anything_in(folder) or not @today.has_anything_in(folder) { return }

  @now.remove(folder)
  @steps.push(Step { action: :remove, path: folder, sources: [] })
}
