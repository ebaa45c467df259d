// Lemmas that carry the rules from files to the paths that a report shows.
part of report

// Each path is in one partition or among the strays, and no partition is split in two.
proof fn survey_keeps_the_rules(analysis: Analysis) {
  spec surveyed = analysis.surveyed

  claim every path: Text {
    surveyed.partitions.values().sum(files => count_with_path(files, path))
        + count_with_path(surveyed.strays, path)
      == count_with_path(analysis.files, path)
  } by {
    survey.totals_split(surveyed, analysis.files, file => one_if_at(path, file))
  }

  claim every members in surveyed.partitions.values() {
    survey.is_whole(members, analysis.files, surveyed.layout)
  }

  survey.partitions_are_whole(surveyed, analysis.files)
}

// Restates the plan, which is for the survey's members, in terms of the whole dataset.
proof fn plan_keeps_the_rules(analysis: Analysis) {
  spec plan = analysis.proposal.plan
  spec surveyed = analysis.surveyed
  spec files = analysis.files

  claim every partition in plan.partitions {
    every output in partition.outputs {
      are_members(output.sources, files, surveyed.layout)
        and share_a_partition(output.sources, plan.layout)
    }
  }

  claim every path: Text {
    plan.partitions.sum(
      partition => partition.outputs.sum(output => count_with_path(output.sources, path))
    ) <= count_with_path(files, path)
  } by {
    merges.totals_are_kept(plan, survey.members_of(surveyed), file => one_if_at(path, file))
    survey.totals_split(surveyed, files, file => one_if_at(path, file))
  }

  claim surveyed.strays.size + plan.partitions.sum(partition => partition.outputs.size)
    == files.size - plan.partitions.sum(
      partition => partition.outputs.sum(output => max(output.sources.size - 1, 0))
    )

  merges.sources_are_from(plan, survey.members_of(surveyed))
  prove are_members(survey.members_of(surveyed), files, surveyed.layout)
  merges.totals_are_kept(plan, survey.members_of(surveyed), _ => 1)
  survey.totals_split(surveyed, files, _ => 1)
  prove every partition in plan.partitions {
    partition.outputs.sum(output => output.sources.sum(_ => 1))
      == partition.outputs.size + partition.outputs.sum(output => max(output.sources.size - 1, 0))
  }
}

// Each of the dataset's files is either merged or checked for clashes.
proof fn unmerged_are_the_rest(analysis: Analysis) {
  spec plan = analysis.proposal.plan
  spec surveyed = analysis.surveyed
  spec files = analysis.files

  claim every file in clashes.unmerged(plan, surveyed.strays) { files.has(file) }
  claim clashes.unmerged(plan, surveyed.strays).size <= files.size by {
    unmerged_and_merged_add_up(analysis, _ => 1)
  }

  claim every path: Text {
    count_with_path(clashes.unmerged(plan, surveyed.strays), path) + plan.partitions.sum(
      partition => merged_total(partition.outputs, file => one_if_at(path, file))
    ) == count_with_path(files, path)
  } by {
    unmerged_and_merged_add_up(analysis, file => one_if_at(path, file))
  }

  plan_keeps_the_rules(analysis)
}

spec fn merged_total(outputs: [Output], f: fn(File) -> Int) -> Int {
  outputs.sum(output => if output.sources.size > 1 { output.sources.sum(f) } else { 0 })
}

proof fn unmerged_and_merged_add_up(analysis: Analysis, f: fn(File) -> Int) {
  spec plan = analysis.proposal.plan
  spec surveyed = analysis.surveyed
  spec files = analysis.files

  claim clashes.unmerged(plan, surveyed.strays).sum(f)
      + plan.partitions.sum(partition => merged_total(partition.outputs, f))
    == files.sum(f)

  merges.totals_are_kept(plan, survey.members_of(surveyed), f)
  survey.totals_split(surveyed, files, f)
  sum_of_flat_map(plan.partitions, partition => partition.unmerged(), f)
  prove every partition in plan.partitions {
    partition.unmerged().sum(f) + merged_total(partition.outputs, f)
      == partition.outputs.sum(output => output.sources.sum(f))
  } by {
    outputs_split(partition.outputs, f)
  }
}

proof fn outputs_split(outputs: [Output], f: fn(File) -> Int) {
  claim outputs.filter_map(output => if output.sources is [file] { file } else { none }).sum(f)
      + merged_total(outputs, f)
    == outputs.sum(output => output.sources.sum(f))

  if outputs.size > 0 { outputs_split(outputs[..outputs.size - 1], f) }
}

proof fn placement_follows_the_plan(analysis: Analysis) {
  claim clashes.agrees_with_plan(
    analysis.placement(),
    analysis.proposal.plan,
    analysis.surveyed.strays,
    analysis.usual,
  )

  plan_keeps_the_rules(analysis)
}

// Restates each layout's figures in terms of the whole dataset, and of the questions that were
// given.
proof fn outcomes_are_achievable(analysis: Analysis, given: [Question]) {
  require given.size == 0 or identical(given, analysis.asked)

  claim every figures in analysis.proposal.outcomes {
    is_achievable(figures, analysis.files, analysis.surveyed.layout, given, analysis.sizes)
      and figures.costs.size == analysis.asked.size
      and every i, question in given {
        figures.costs[i].bytes >= questions.bytes_opened(question, analysis.files)
      }
  } by {
    outcome_is_achievable(figures, analysis, given)
  }
}

proof fn outcome_is_achievable(figures: Outcome, analysis: Analysis, given: [Question]) {
  require analysis.proposal.outcomes.has(figures)
  require given.size == 0 or identical(given, analysis.asked)

  spec surveyed = analysis.surveyed
  spec files = analysis.files

  claim is_achievable(figures, files, surveyed.layout, given, analysis.sizes)
  claim figures.costs.size == analysis.asked.size
  claim every i, question in given {
    figures.costs[i].bytes >= questions.bytes_opened(question, files)
  }

  spec members = files.filter(file => not survey.is_stray(file, surveyed.layout))

  prove every question in given {
    merges.bytes_opened_in(question, survey.members_of(surveyed), figures.layout)
      == merges.bytes_opened_in(question, members, figures.layout)
  } by {
    permutation_sum(
      survey.members_of(surveyed),
      members,
      file => questions.if_opened(question, file.folder.place.partition(figures.layout), file.size),
    )
  }

  prove every question in given {
    questions.bytes_opened(question, surveyed.strays)
        + merges.bytes_opened_in(question, survey.members_of(surveyed), figures.layout)
      >= questions.bytes_opened(question, files)
  } by {
    survey.totals_split(
      surveyed,
      files,
      file => questions.if_opened(question, file.folder.place, file.size),
    )
    merges.moving_saves_no_bytes(question, survey.members_of(surveyed), figures.layout)
  }
}
