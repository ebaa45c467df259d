// Lemmas that carry the rules from files to the paths that a report shows.
part of report

proof fn paths_are_counted(set: FileSet, files: [File], path: Text) {
  require shows(set, files)

  claim set.files.count_of(path) == count_with_path(files, path)

  sums_by_index(
    set.files,
    each => if each == path { 1 } else { 0 },
    files,
    file => if dataset.path_of(file.value) == path.bytes { 1 } else { 0 },
  )
}
