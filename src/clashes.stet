// Finds the paths at which a plan would put several files, so that all but one would be lost.
import system { raw_name_bytes }
import ./dataset { File }
import ./merges { Plan }
import ./paths { joined, path_in }
import ./placements { Placement, folder_after }
import ./spellings { UsualSpellings }
import ./survey

// `files` has today's paths of the files that would end up at `path`.
pub data Clash { path: Text, files: List<Text> }

pub spec fn bound_for(folder: Text, files: [File], placement: Placement) -> [File] {
  files.filter(file => folder_after(placement, file) == folder)
}

pub spec fn named(name: Text, files: [File]) -> [File] { files.filter(file => file.name == name) }

// The clash is at this folder and name, and shows just these files, of which there are several.
pub spec fn is_clash_of(clash: Clash, folder: Text, name: Text, files: [File]) -> Bool {
  opaque

  files.size > 1
    and clash.path.bytes == joined(folder, name)
    and is_permutation(clash.files, files.map(file => file.path()))
}

// Wherever several of the files would end up under one name, there's a clash that shows them all.
pub spec fn misses_none(clashes: [Clash], files: [File], placement: Placement) -> Bool {
  every folder: Text, name: Text {
    namesakes = named(name, bound_for(folder, files, placement))
    namesakes.size <= 1 or any clash in clashes { is_clash_of(clash, folder, name, namesakes) }
  }
}

// Each of the clashes would happen, to the very files that it shows.
pub spec fn invents_none(clashes: [Clash], files: [File], placement: Placement) -> Bool {
  every clash in clashes {
    any folder: Text, name: Text {
      is_clash_of(clash, folder, name, named(name, bound_for(folder, files, placement)))
    }
  }
}

pub spec fn unmerged(plan: Plan, strays: [File]) -> [File] {
  strays + plan.partitions.flat_map(partition => partition.unmerged())
}

// The placement puts the files just where the plan has them.
pub spec fn agrees_with_plan(
  placement: Placement,
  plan: Plan,
  strays: [File],
  usual: UsualSpellings,
) -> Bool {
  every file in strays { folder_after(placement, file) == file.folder.path }
    and every partition in plan.partitions {
      every file in partition.unmerged() {
        folder_after(placement, file) == usual.path(partition.place, plan.layout)
      }
    }
}

// The clash with most files comes first. Paths are ordered by their bytes on the disk, which isn't
// their order as text if they aren't UTF-8.
pub fn find(plan: Plan, strays: [File], usual: UsualSpellings) -> List<Clash> {
  claim every placement: Placement {
    if agrees_with_plan(placement, plan, strays, usual) {
      misses_none(result, unmerged(plan, strays), placement)
        and invents_none(result, unmerged(plan, strays), placement)
    }
  }

  // Going a folder at a time saves holding a new path for every file.
  folders = unmerged_by_folder(plan, strays, usual)
  clashes = folders.entry_list().flat_map(entry => clashes_in(entry.key, entry.value))
  prove every folder: Text, name: Text {
    namesakes = named(name, folders.get(folder) else [])
    namesakes.size <= 1 or any clash in clashes { is_clash_of(clash, folder, name, namesakes) }
  }

  prove every clash in clashes {
    any folder: Text, name: Text {
      is_clash_of(clash, folder, name, named(name, folders.get(folder) else []))
    }
  }

  clashes.sorted_by(clash => (-clash.files.size, raw_name_bytes(clash.path)))
}

// Returns the files that aren't merged, by the folder that they'd end up in. Strays stay put.
fn unmerged_by_folder(plan: Plan, strays: [File], usual: UsualSpellings) -> Map<Text, List<File>> {
  claim every placement: Placement, folder: Text {
    if agrees_with_plan(placement, plan, strays, usual) {
      identical(result.get(folder) else [], bound_for(folder, unmerged(plan, strays), placement))
    }
  }

  var folders = strays.group_by(file => file.folder.path)
  for at, partition in plan.partitions {
    invariant every placement: Placement, folder: Text {
      if agrees_with_plan(placement, plan, strays, usual) {
        identical(
          folders.get(folder) else [],
          bound_for(
            folder,
            strays + plan.partitions[..at].flat_map(each => each.unmerged()),
            placement,
          ),
        )
      }
    }

    folders.get_or_insert(usual.path(partition.place, plan.layout), []).append(partition.unmerged())
  }

  folders
}

fn clashes_in(folder: Str, files: [File]) -> List<Clash> {
  claim every name: Text {
    named(name, files).size <= 1
      or any clash in result { is_clash_of(clash, folder, name, named(name, files)) }
  }

  claim every clash in result {
    any name: Text { is_clash_of(clash, folder, name, named(name, files)) }
  }

  groups = files.group_by(file => file.name).entry_list()
  groups
    .filter(group => group.value.size > 1)
    .map(group => clash_at(folder, group.key, group.value))
}

fn clash_at(folder: Str, name: Str, files: [File]) -> Clash {
  claim if files.size > 1 { is_clash_of(result, folder, name, files) }

  paths = files.map(file => file.path()).sorted_by(path => raw_name_bytes(path))
  Clash { path: path_in(folder, name), files: paths }
}
