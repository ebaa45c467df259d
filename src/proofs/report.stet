// Lemmas that carry the rules from files to the paths that a report shows.
part of report

// Restates a plan for the survey's members in terms of the whole dataset.
proof fn plan_keeps_the_rules(plan: Plan, surveyed: Survey, files: [File], sizes: Sizes) {
  require survey.places_each_once(surveyed, files), survey.places_by_folder(surveyed, files)
  require merges.has_valid_groups(plan, sizes),
    merges.uses_each_once(plan, survey.members_of(surveyed))

  claim every partition in plan.partitions {
    every output in partition.outputs {
      are_members(output.sources, files, surveyed.layout)
        and share_a_partition(output.sources, plan.layout)
    }
  }

  claim every path: Text {
    plan.partitions.sum(
      partition => partition.outputs.sum(output => count_with_path(output.sources, path))
    ) <= count_with_path(files, path)
  } by {
    merges.totals_are_kept(plan, survey.members_of(surveyed), file => one_if_at(path, file))
    survey.totals_split(surveyed, files, file => one_if_at(path, file))
  }

  claim surveyed.strays.size + plan.partitions.sum(partition => partition.outputs.size)
    == files.size - plan.partitions.sum(
      partition => partition.outputs.sum(output => max(output.sources.size - 1, 0))
    )

  merges.sources_are_from(plan, survey.members_of(surveyed))
  prove are_members(survey.members_of(surveyed), files, surveyed.layout)
  merges.totals_are_kept(plan, survey.members_of(surveyed), _ => 1)
  survey.totals_split(surveyed, files, _ => 1)
  prove every partition in plan.partitions {
    partition.outputs.sum(output => output.sources.sum(_ => 1))
      == partition.outputs.size + partition.outputs.sum(output => max(output.sources.size - 1, 0))
  }
}

// Each of the dataset's files is either merged or checked for clashes.
proof fn unmerged_are_the_rest(plan: Plan, surveyed: Survey, files: [File], sizes: Sizes) {
  require survey.places_each_once(surveyed, files), survey.places_by_folder(surveyed, files)
  require merges.has_valid_groups(plan, sizes),
    merges.uses_each_once(plan, survey.members_of(surveyed))

  claim every file in clashes.unmerged(plan, surveyed.strays) { files.has(file) }
  claim clashes.unmerged(plan, surveyed.strays).size <= files.size by {
    unmerged_and_merged_add_up(plan, surveyed, files, _ => 1)
  }

  claim every path: Text {
    count_with_path(clashes.unmerged(plan, surveyed.strays), path) + plan.partitions.sum(
      partition => merged_total(partition.outputs, file => one_if_at(path, file))
    ) == count_with_path(files, path)
  } by {
    unmerged_and_merged_add_up(plan, surveyed, files, file => one_if_at(path, file))
  }

  plan_keeps_the_rules(plan, surveyed, files, sizes)
}

spec fn merged_total(outputs: [Output], f: fn(File) -> Int) -> Int {
  outputs.sum(output => if output.sources.size > 1 { output.sources.sum(f) } else { 0 })
}

proof fn unmerged_and_merged_add_up(
  plan: Plan,
  surveyed: Survey,
  files: [File],
  f: fn(File) -> Int,
) {
  require survey.places_each_once(surveyed, files),
    merges.uses_each_once(plan, survey.members_of(surveyed))

  claim clashes.unmerged(plan, surveyed.strays).sum(f)
      + plan.partitions.sum(partition => merged_total(partition.outputs, f))
    == files.sum(f)

  merges.totals_are_kept(plan, survey.members_of(surveyed), f)
  survey.totals_split(surveyed, files, f)
  sum_of_flat_map(plan.partitions, partition => partition.unmerged(), f)
  prove every partition in plan.partitions {
    partition.unmerged().sum(f) + merged_total(partition.outputs, f)
      == partition.outputs.sum(output => output.sources.sum(f))
  } by {
    outputs_split(partition.outputs, f)
  }
}

proof fn outputs_split(outputs: [Output], f: fn(File) -> Int) {
  claim outputs.filter_map(output => if output.sources is [file] { file } else { none }).sum(f)
      + merged_total(outputs, f)
    == outputs.sum(output => output.sources.sum(f))

  if outputs.size > 0 { outputs_split(outputs[..outputs.size - 1], f) }
}

proof fn placement_follows_the_plan(
  placement: Placement,
  plan: Plan,
  surveyed: Survey,
  files: [File],
  sizes: Sizes,
) {
  require survey.places_each_once(surveyed, files), survey.places_by_folder(surveyed, files)
  require merges.has_valid_groups(plan, sizes),
    merges.uses_each_once(plan, survey.members_of(surveyed))
  require placement.today == surveyed.layout, placement.proposed == plan.layout

  claim clashes.agrees_with_plan(placement, plan, surveyed.strays, placement.usual)

  plan_keeps_the_rules(plan, surveyed, files, sizes)
}

// Does the same for a layout's figures. `asked` is `given`, or the questions made up in its place.
proof fn outcome_is_achievable(
  shown: Alternative,
  figures: Outcome,
  surveyed: Survey,
  files: [File],
  asked: [Question],
  given: [Question],
  sizes: Sizes,
) {
  require survey.places_each_once(surveyed, files), survey.places_by_folder(surveyed, files)
  require any plan: Plan { proposals.is_sound(figures, plan, surveyed, asked, sizes) }
  require shown.layout == figures.layout, shown.partitions == figures.partitions
  require shown.files == figures.files, shown.costs == figures.costs
  require given.size == 0 or identical(given, asked)

  claim is_achievable(shown, files, surveyed.layout, given, sizes)
  claim shown.costs.size == asked.size
  claim every i, question in given {
    shown.costs[i].bytes >= questions.bytes_opened(question, files)
  }

  spec members = files.filter(file => not survey.is_stray(file, surveyed.layout))

  prove every question in given {
    merges.bytes_opened_in(question, survey.members_of(surveyed), shown.layout)
      == merges.bytes_opened_in(question, members, shown.layout)
  } by {
    permutation_sum(
      survey.members_of(surveyed),
      members,
      file => questions.if_opened(question, file.folder.place.partition(shown.layout), file.size),
    )
  }

  prove every question in given {
    questions.bytes_opened(question, surveyed.strays)
        + merges.bytes_opened_in(question, survey.members_of(surveyed), shown.layout)
      >= questions.bytes_opened(question, files)
  } by {
    survey.totals_split(
      surveyed,
      files,
      file => questions.if_opened(question, file.folder.place, file.size),
    )
    merges.moving_saves_no_bytes(question, survey.members_of(surveyed), shown.layout)
  }
}
