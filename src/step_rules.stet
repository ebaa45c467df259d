// The terms in which steps are claimed to be safe. They say what the owner's script would do to the
// disk, and nothing of how names are chosen.
import ./dataset { File }
import ./paths { folder_and_name }
import ./placements { Placement, folder_after }
import ./rehearsals { Source, Step }
import ./survey
import ./trees { Kind, Tree, folder_of, is_above }

// What's at the path once these steps have been carried out, or none if nothing is.
pub spec fn kind_after(steps: [Step], today: Tree, path: Text) -> Kind? {
  last = steps.last() else return today.kind_at(path)
  if last.action == :remove {
    if path == last.path { return none }
  } else {
    if path == last.path { return :file }
    if is_above(path, last.path) { return :folder }
    if last.sources.any(source => source.path == path) { return none }
  }

  kind_after(steps[..steps.size - 1], today, path)
}

// A remove finds an empty folder. A merge or a move finds its sources, nothing at its own path, and
// nothing but folders on the way there.
pub spec fn can_be_done(step: Step, earlier: [Step], today: Tree) -> Bool {
  if step.action == :remove {
    kind_after(earlier, today, step.path) == :folder and every path: Text {
      folder_of(path) != step.path or kind_after(earlier, today, path) is none
    }
  } else {
    kind_after(earlier, today, step.path) is none
      and every source in step.sources { kind_after(earlier, today, source.path) == :file }
      and every path: Text {
        not is_above(path, step.path) or (kind_after(earlier, today, path) else :folder) == :folder
      }
  }
}

pub spec fn can_all_be_done(steps: [Step], today: Tree) -> Bool {
  last = steps.last() else return true
  earlier = steps[..steps.size - 1]
  can_all_be_done(earlier, today) and can_be_done(last, earlier, today)
}

pub spec fn is_of(source: Source, file: File) -> Bool {
  source.path.bytes == dataset.path_of(file.value)
}

pub spec fn is_inside(path: Text, folder: Text) -> Bool {
  folder.is_empty() or is_above(folder, path)
}

// Each source is a data file that isn't a stray, and it goes to its partition's folder.
pub spec fn takes_only_members(steps: [Step], files: [File], placement: Placement) -> Bool {
  every step in steps {
    every source in step.sources {
      any file in files {
        is_of(source, file)
          and not survey.is_stray(file, placement.today)
          and is_inside(step.path, folder_after(placement, file))
      }
    }
  }
}

// A file that no step takes is in the right folder already.
pub spec fn leaves_none_behind(steps: [Step], files: [File], placement: Placement) -> Bool {
  every file in files {
    file.folder.path == folder_after(placement, file) or any step in steps {
      any source in step.sources { is_of(source, file) }
    }
  }
}

// The path's last name is that of a table's own log, which any step would put out of date.
pub spec fn is_log(path: Str) -> Bool {
  name = folder_and_name(path).1
  name == "_delta_log" or name == "_spark_metadata" or name == ".hoodie"
}
