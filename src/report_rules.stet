// The terms in which `report.build` claims the rules, of the paths and figures that get printed.
import ./dataset { File, path_of }
import ./report { FileSet }
import ./survey

pub spec fn count_with_path(files: [File], path: Str) -> Int {
  files.sum(file => if path_of(file.value) == path.bytes { 1 } else { 0 })
}

// The set shows just these files, and their total size.
pub spec fn shows(set: FileSet, files: [File]) -> Bool {
  set.bytes == files.sum(file => file.size)
    and set.files.size == files.size
    and every i in 0..files.size { set.files[i].bytes == path_of(files[i].value) }
}

// They're all from the dataset, and none is a stray in today's layout.
pub spec fn are_members(files: [File], all_files: [File], today: [Text]) -> Bool {
  every file in files { all_files.has(file) and not survey.is_stray(file, today) }
}

pub spec fn share_a_partition(files: [File], layout: [Text]) -> Bool {
  every file in files {
    file.folder.place.partition(layout) == files[0].folder.place.partition(layout)
  }
}
