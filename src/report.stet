// All that a run has to say, as plain data.
part proofs/report

import json { Json }
import ./analysis { Analysis }
import ./clashes { Clash }
import ./dataset { File }
import ./layouts { Misfit }
import ./listing { Gap, Listing }
import ./merges { Plan }
import ./packing { Output }
import ./placements { Placement }
import ./proofs/sums { sum_of_flat_map }
import ./proposals { Outcome, Tuning, exact_work }
import ./questions { Batch, Cost, Question }
import ./report_rules {
  are_left, are_members, count_with_path, is_achievable, lists_just, one_if_at, share_a_partition,
}
import ./spellings { UsualSpellings, Variants }
import ./survey { Survey }

pub data Report {
  files: Int,
  bytes: Int,
  layout: List<Text>,
  partitions: List<FileSet>,
  swapped: List<SwappedFolder>,
  key_spellings: List<Variants>,
  value_spellings: List<Variants>,
  strays: List<Stray>,
  hidden: List<Text>,
  not_surveyed: List<Gap>,
  are_questions_made_up: Bool,
  questions: List<Answer>,
  layouts: List<Alternative>,
  proposed: Alternative,
  merge_groups: List<FileSet>,
  name_clashes: List<Clash>,
}

pub Report is Json { writes_null = true }

pub data FileSet { partition: Text, bytes: Int, files: List<Text> }
pub data SwappedFolder { folder: Text, files: Int, partition: Text }
pub data Stray { path: Text, bytes: Int, reason: Misfit }

// What a question costs today. `absent_keys` are those of its keys that no folder has.
pub data Answer { question: Text, cost: Cost, absent_keys: List<Text> }

// An Outcome as the report gives it, with its work as a fraction of today's, or none if today's is
// zero. It's a record of its own because its fields are the JSON's, and because only the report
// works out today's work: a layout is chosen without it, and the steps never need it.
pub data Alternative {
  layout: List<Text>,
  partitions: Int,
  files: Int,
  costs: List<Cost>,
  relative_work: F64?,
}

pub spec fn Alternative.outcome(self) -> Outcome {
  Outcome { layout: @layout, partitions: @partitions, files: @files, costs: @costs }
}

pub fn build(
  found: Listing,
  layout: [Text],
  given: List<Question>,
  tuning: Tuning,
  kept: List<Text>?,
) -> Report {
  claim result.layout == layout and result.not_surveyed == found.gaps
  claim result.files == found.files.size and result.bytes == found.files.sum(file => file.size)

  // Every data file belongs to exactly one partition or appears among the strays.
  claim every path: Text {
    result.partitions.sum(partition => partition.files.count_of(path))
        + result.strays.count(each => each.path == path)
      == count_with_path(found.files, path)
  }

  claim result.strays.size == found.files.count(file => survey.is_stray(file, layout))
  claim every partition in result.partitions {
    any files: List<File> {
      lists_just(partition, files)
        and are_members(files, found.files, layout)
        and share_a_partition(files, layout)
        and survey.is_whole(files, found.files, layout)
    }
  }

  // A question counts every file that may hold an answer, whether or not it's a stray.
  claim given.is_empty() or result.questions.size == given.size
  claim every i, question in given {
    result.questions[i].cost.files == questions.files_opened(question, found.files)
      and result.questions[i].cost.bytes == questions.bytes_opened(question, found.files)
  }

  // A merge group never crosses partitions of the proposed layout, and keeps to the sizes.
  claim every group in result.merge_groups {
    any sources: List<File> {
      lists_just(group, sources)
        and sources.size > 1
        and packing.can_merge(sources, tuning.sizes)
        and are_members(sources, found.files, layout)
        and share_a_partition(sources, result.proposed.layout)
    }
  }

  // No file is merged twice, and all the others are left.
  claim every path: Text {
    result.merge_groups.sum(group => group.files.count_of(path))
      <= count_with_path(found.files, path)
  }

  claim result.proposed.files
    == found.files.size - result.merge_groups.sum(group => group.files.size - 1)

  // If the proposal would put several files at one path, they're all shown, and nothing else is.
  claim any left: List<File> {
    placement = Placement {
      today: layout,
      proposed: result.proposed.layout,
      usual: spellings.collect(found.files).usual(),
    }

    are_left(left, result.merge_groups, found.files)
      and clashes.misses_none(result.name_clashes, left, placement)
      and clashes.invents_none(result.name_clashes, left, placement)
  }

  // No layout looks better than it would be.
  claim is_achievable(result.proposed.outcome(), found.files, layout, given, tuning.sizes)
  claim every each in result.layouts {
    is_achievable(each.outcome(), found.files, layout, given, tuning.sizes)
  }

  claim every each in result.layouts {
    every i in 0..given.size { each.costs[i].bytes >= result.questions[i].cost.bytes }
  }

  // The proposal is the user's layout, or else the least work of those tried, which include
  // today's.
  claim result.layouts.any(each => each.layout == layout)
  claim result.layouts.any(
    each => each.layout == result.proposed.layout and each.costs == result.proposed.costs
  )
  claim if kept is some(keys) { result.proposed.layout == keys }
  claim if kept is none {
    every other in result.layouts {
      exact_work(result.proposed.costs, tuning.open_cost)
        <= exact_work(other.costs, tuning.open_cost)
    }
  }

  analysis = Analysis(found.files, layout, given, tuning, kept)
  proof survey_keeps_the_rules(analysis)
  proof plan_keeps_the_rules(analysis)
  proof unmerged_are_the_rest(analysis)
  proof placement_follows_the_plan(analysis)
  proof outcomes_are_achievable(analysis, given)

  (surveyed, spelled, usual, asked, proposal) = analysis.into_parts()
  batches = questions.batches_of(found.files)
  answers = asked.map(question => answer(question, batches))
  work_today = proposals.work(answers.map(each => each.cost), tuning.open_cost)

  // These come first, so that the plan is freed before the partitions' paths are written out.
  compared = proposal.outcomes.map(outcome => alternative(outcome, tuning, work_today))
  proposed = alternative(proposal.proposed, tuning, work_today)
  groups = merge_groups(proposal.plan, usual)
  name_clashes = clashes.find(proposal.plan, surveyed.strays, usual)
  Report {
    files: found.files.size,
    bytes: dataset.total_size(found.files),
    layout: surveyed.layout,
    partitions: partition_sets(surveyed, usual),
    swapped: swapped_folders(surveyed, usual),
    key_spellings: spelled.varied_keys(),
    value_spellings: spelled.varied_values(),
    strays: stray_list(surveyed),
    hidden: found.hidden,
    not_surveyed: found.gaps,
    are_questions_made_up: given.is_empty(),
    questions: answers,
    layouts: compared,
    proposed,
    merge_groups: groups,
    name_clashes,
  }
}

fn partition_sets(surveyed: Survey, usual: UsualSpellings) -> List<FileSet> {
  claim result.size == surveyed.partitions.size
  claim every i, set in result { lists_just(set, surveyed.partitions.values()[i]) }
  claim every path: Text {
    result.sum(set => set.files.count_of(path))
      == surveyed.partitions.values().sum(files => count_with_path(files, path))
  }

  surveyed.partitions.map((partition, files) => {
    file_set(usual.path(partition, surveyed.layout), files)
  })
}

fn stray_list(surveyed: Survey) -> List<Stray> {
  claim every path: Text {
    result.count(each => each.path == path) == count_with_path(surveyed.strays, path)
  }

  surveyed.strays.map(file => stray(file, surveyed.layout))
}

fn file_set(partition: Str, files: [File]) -> FileSet {
  claim lists_just(result, files)
  claim every path: Text { result.files.count_of(path) == count_with_path(files, path) }

  FileSet { partition, bytes: dataset.total_size(files), files: files.map(file => file.path()) }
}

fn swapped_folders(surveyed: Survey, usual: UsualSpellings) -> List<SwappedFolder> {
  dataset.by_folder(surveyed.swapped()).map(files => {
    folder = files[0].folder
    partition = usual.path(folder.place, surveyed.layout)
    SwappedFolder { folder: folder.path, files: files.size, partition }
  })
}

fn stray(file: File, layout: [Text]) -> Stray {
  :stray(reason) = layouts.fit(file.folder.value, layout) else panic("a stray fits the layout")
  Stray { path: file.path(), bytes: file.size, reason }
}

fn answer(question: Question, batches: [Batch]) -> Answer {
  keys = Set.of(question.filters.map(filter => filter.key)).keys()
  absent_keys = keys.filter(key => not batches.any(batch => batch.folder.has_key(key)))
  Answer { question: question.text, cost: question.cost(batches), absent_keys }
}

fn alternative(outcome: Outcome, tuning: Tuning, work_today: i128) -> Alternative {
  claim result.outcome() == outcome

  work = proposals.work(outcome.costs, tuning.open_cost)
  Alternative {
    layout: outcome.layout,
    partitions: outcome.partitions,
    files: outcome.files,
    costs: outcome.costs,
    relative_work: if work_today == 0 { none } else { F64(work) / F64(work_today) },
  }
}

fn merge_groups(plan: Plan, usual: UsualSpellings) -> List<FileSet> {
  claim every group in result {
    any partition in plan.partitions {
      any output in partition.outputs {
        output.sources.size > 1 and lists_just(group, output.sources)
      }
    }
  }

  claim every path: Text {
    result.sum(group => group.files.count_of(path)) <= plan.partitions.sum(
      partition => partition.outputs.sum(output => count_with_path(output.sources, path))
    )
  }

  claim every path: Text {
    result.sum(group => group.files.count_of(path)) == plan.partitions.sum(
      partition => merged_total(partition.outputs, file => one_if_at(path, file))
    )
  }

  claim result.sum(group => group.files.size - 1) == plan.partitions.sum(
    partition => partition.outputs.sum(output => max(output.sources.size - 1, 0))
  )

  var groups = List<FileSet>()
  for partition in plan.partitions {
    path = usual.path(partition.place, plan.layout)
    for output in partition.outputs {
      if output.sources.size > 1 { groups.push(file_set(path, output.sources)) }
    }
  }

  groups
}

pub fn Report.is_consistent(self) -> Bool {
  @swapped.is_empty()
    and @key_spellings.is_empty()
    and @value_spellings.is_empty()
    and @strays.is_empty()
}
