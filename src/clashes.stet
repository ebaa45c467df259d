// Finds the paths at which a plan would put several files, so that all but one would be lost.
import system { raw_name_bytes }
import ./dataset { File }
import ./merges { Plan }
import ./spellings { UsualSpellings }

// `files` has today's paths of the files that would end up at `path`.
pub data Clash { path: Text, files: List<Text> }

// The clash with most files comes first. Paths are ordered by their bytes on the disk, which isn't
// their order as text if they aren't UTF-8.
pub fn find(plan: Plan, strays: [File], usual: UsualSpellings) -> List<Clash> {
  // Going a folder at a time saves holding a new path for every file.
  var clashes = List<Clash>()
  for folder, files in unmerged_by_folder(plan, strays, usual) {
    clashes.append(clashes_in(folder, files))
  }

  clashes.sorted_by(clash => (-clash.files.size, raw_name_bytes(clash.path)))
}

// Returns the files that aren't merged, by the folder that they'd end up in. Strays stay put.
fn unmerged_by_folder(plan: Plan, strays: [File], usual: UsualSpellings) -> Map<Text, List<File>> {
  var folders = strays.group_by(file => file.folder.path)
  for partition in plan.partitions {
    edit files = folders.get_or_insert(usual.path(partition.place, plan.layout), [])
    for output in partition.outputs {
      if output.sources is [file] { files.push(file) }
    }
  }

  folders
}

fn clashes_in(folder: Str, files: [File]) -> List<Clash> {
  var clashes = List<Clash>()
  for name, namesakes in files.group_by(file => file.name) {
    if namesakes.size > 1 {
      paths = namesakes.map(file => file.path()).sorted_by(path => raw_name_bytes(path))
      clashes.push(Clash { path: dataset.path_in(folder, name), files: paths })
    }
  }

  clashes
}
