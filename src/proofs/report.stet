// Lemmas that carry the rules from files to the paths that a report shows.
part of report

proof fn paths_are_counted(set: FileSet, files: [File], path: Text) {
  require shows(set, files)

  claim set.files.count_of(path) == count_with_path(files, path)

  sums_by_index(
    set.files,
    each => if each == path { 1 } else { 0 },
    files,
    file => if dataset.path_of(file.value) == path.bytes { 1 } else { 0 },
  )
}

proof fn plan_keeps_the_rules(plan: Plan, surveyed: Survey, files: [File], sizes: Sizes) {
  require survey.places_each_once(surveyed, files), survey.places_by_folder(surveyed, files)
  require merges.has_valid_groups(plan, sizes),
    merges.uses_each_once(plan, survey.members_of(surveyed))

  claim every partition in plan.partitions {
    every output in partition.outputs {
      are_members(output.sources, files, surveyed.layout)
        and share_a_partition(output.sources, plan.layout)
    }
  }

  claim every path: Text {
    plan.partitions.sum(
      partition => partition.outputs.sum(output => count_with_path(output.sources, path))
    ) <= count_with_path(files, path)
  } by {
    merges.totals_are_kept(
      plan,
      survey.members_of(surveyed),
      file => if dataset.path_of(file.value) == path.bytes { 1 } else { 0 },
    )
    survey.totals_split(surveyed, files, file => if dataset.path_of(file.value) == path.bytes {
      1
    } else {
      0
    })
  }

  claim surveyed.strays.size + plan.partitions.sum(partition => partition.outputs.size)
    == files.size - plan.partitions.sum(
      partition => partition.outputs.sum(output => max(output.sources.size - 1, 0))
    )

  merges.sources_are_from(plan, survey.members_of(surveyed))
  prove are_members(survey.members_of(surveyed), files, surveyed.layout)
  merges.totals_are_kept(plan, survey.members_of(surveyed), _ => 1)
  survey.totals_split(surveyed, files, _ => 1)
  prove every partition in plan.partitions {
    partition.outputs.sum(output => output.sources.sum(_ => 1))
      == partition.outputs.size + partition.outputs.sum(output => max(output.sources.size - 1, 0))
  }
}
