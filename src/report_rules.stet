// The terms in which `report.build` claims the rules, of the paths and figures that get printed.
import ./dataset { File, path_of }
import ./merges { Plan }
import ./packing { Sizes }
import ./proposals { Outcome }
import ./questions { Question }
import ./report { FileSet }
import ./survey

pub spec fn one_if_at(path: Str, file: File) -> Int {
  if path_of(file.value) == path.bytes { 1 } else { 0 }
}

pub spec fn count_with_path(files: [File], path: Str) -> Int {
  files.sum(file => one_if_at(path, file))
}

// The set lists just these files, and their total size.
pub spec fn lists_just(set: FileSet, files: [File]) -> Bool {
  set.bytes == files.sum(file => file.size)
    and set.files.size == files.size
    and every i in 0..files.size { set.files[i].bytes == path_of(files[i].value) }
}

// They're all from the dataset, and none is a stray in today's layout.
pub spec fn are_members(files: [File], all_files: [File], today: [Text]) -> Bool {
  every file in files { all_files.has(file) and not survey.is_stray(file, today) }
}

pub spec fn share_a_partition(files: [File], layout: [Text]) -> Bool {
  every file in files {
    file.folder.place.partition(layout) == files[0].folder.place.partition(layout)
  }
}

// They're the dataset's files that are in no merge group.
pub spec fn are_left(files: [File], groups: [FileSet], all_files: [File]) -> Bool {
  (every file in files { all_files.has(file) }) and every path: Text {
    count_with_path(files, path) + groups.sum(group => group.files.count_of(path))
      == count_with_path(all_files, path)
  }
}

// The figures are those of a plan that moves and merges the members by the rules. Strays stay put.
pub spec fn is_achievable(
  figures: Outcome,
  files: [File],
  today: [Text],
  asked: [Question],
  sizes: Sizes,
) -> Bool {
  members = files.filter(file => not survey.is_stray(file, today))
  strays = files.filter(file => survey.is_stray(file, today))
  any plan: Plan {
    plan.layout == figures.layout
      and merges.has_valid_groups(plan, sizes)
      and merges.uses_each_once(plan, members)
      and figures.partitions == plan.partitions.size
      and figures.files == strays.size + plan.partitions.sum(each => each.outputs.size)
      and figures.costs.size >= asked.size
      and every i, question in asked {
        figures.costs[i].files
            == questions.files_opened(question, strays) + merges.outputs_opened(question, plan)
          and figures.costs[i].bytes
            == questions.bytes_opened(question, strays)
              + merges.bytes_opened_in(question, members, plan.layout)
      }
  }
}
