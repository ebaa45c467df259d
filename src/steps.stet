// Lists the steps that carry out the proposal.
part proofs/steps

import json { Json }
import system { raw_name_bytes }
import ./analysis { Analysis }
import ./dataset { File }
import ./layouts
import ./listing { Listing }
import ./merges { Plan }
import ./new_names { Namer }
import ./paths { path_in }
import ./placements { Placement, folder_after }
import ./places { Binding }
import ./proposals { Tuning }
import ./questions { Question }
import ./readers { unescape }
import ./rehearsals { Rehearsal, Source, Step }
import ./spellings { UsualSpellings, Variants }
import ./step_rules { can_all_be_done, is_inside, is_of, leaves_none_behind, takes_only_members }
import ./survey
import ./trees { Tree }

// `value_spellings` is as in the report. The steps treat each value's spellings as one.
pub data Steps { layout: List<Text>, steps: List<Step>, value_spellings: List<Variants> = [] }

pub Steps is Json {
  writes_null = true
  skip value_spellings
}

// A merge group or an unmerged file, and the folder that it's bound for.
data Transfer { files: List<File>, folder: Text }

pub fn build(
  found: Listing,
  layout: [Text],
  given: List<Question>,
  tuning: Tuning,
  kept: List<Text>?,
) -> Steps {
  // Taken in order, every step can be done, and none overwrites anything.
  claim if succeeds {
    any today: Tree {
      trees.matches_listing(today, found) and can_all_be_done(result.steps, today)
    }
  }

  // Files go to their partitions' folders and nowhere else, and strays are never touched.
  claim if succeeds {
    placement = Placement {
      today: layout,
      proposed: result.layout,
      usual: spellings.collect(found.files).usual(),
    }

    takes_only_members(result.steps, found.files, placement)
      and leaves_none_behind(result.steps, found.files, placement)
  }

  analysis = Analysis(found.files, layout, given, tuning, kept)
  spec placement = analysis.placement()
  proof plan_follows_the_placement(analysis)

  (_, spelled, usual, _, proposal) = analysis.into_parts()
  plan = proposal.plan
  dropped = layouts.dropped_keys(layout, plan.layout)
  transfers = transfers_for(plan, usual)
  steps = steps_for(transfers, found, dropped, usual)
  proof steps_follow_the_placement(steps, transfers, plan, found.files, placement)
  Steps { layout: plan.layout, steps, value_spellings: spelled.varied_values() }
}

// Returns the merges and then the moves. A file that's in its folder already needn't move.
fn transfers_for(plan: Plan, usual: UsualSpellings) -> List<Transfer> {
  claim are_from(result, plan, usual)
  claim cover(result, plan, usual)

  transfers = plan.partitions.flat_map(partition => {
    folder = usual.path(partition.place, plan.layout)
    partition.outputs.map(output => Transfer { files: output.sources, folder })
  })

  groups = transfers.filter(each => each.files.size > 1)
  moves = transfers.filter(each => each.files is [file] and file.folder.path != each.folder)
  in_order = groups + moves.sorted_by(move => raw_name_bytes(move.files[0].path()))
  prove cover(transfers, plan, usual)
  prove every transfer in transfers {
    every file in transfer.files {
      file.folder.path == transfer.folder or in_order.has(transfer)
    }
  }

  in_order
}

// Returns a step for each transfer, and then the removes.
fn steps_for(
  transfers: [Transfer],
  found: Listing,
  dropped: [Text],
  usual: UsualSpellings,
) -> List<Step> {
  claim if succeeds {
    any tree: Tree {
      trees.matches_listing(tree, found) and can_all_be_done(result, tree)
    }
  }

  claim if succeeds { are_steps_for(result, transfers) }

  var namer = Namer(Set.of(transfers.filter_map(transfer => transfer.wanted_path())))
  var rehearsal = Rehearsal(trees.of(found))
  for at, transfer in transfers {
    invariant rehearsal.steps.size == at
    invariant every i in 0..at { is_step_for(rehearsal.steps[i], transfers[i]) }

    name = transfer.files[0].name
    path = if transfer.files.size > 1 {
      namer.merged_path(transfer.folder, name, rehearsal)
    } else {
      namer.moved_path(transfer.folder, name, rehearsal)
    }

    rehearsal.write(path, transfer.files.map(file => source(file, dropped, usual)))
  }

  // In this order, a folder comes after all that's in it.
  for folder in reverse found.folders.sorted_by(path => raw_name_bytes(path)) {
    rehearsal.remove_if_emptied(folder)
  }

  rehearsal.steps
}

// Returns none for a merge group, whose files' names are lost.
fn Transfer.wanted_path(self) -> Text? {
  if @files is [file] { path_in(@folder, file.name) } else { none }
}

fn source(file: File, dropped: [Text], usual: UsualSpellings) -> Source {
  columns = Map.of(dropped, key => (unescape(usual.key(key)), column_value(file, key, usual)))
  Source { path: file.path(), columns }
}

// Returns none if the value is unknown.
fn column_value(file: File, key: Str, usual: UsualSpellings) -> Text? {
  value = try file.folder.place.value_of(key)
  unescape(usual.value(Binding { key, value }))
}
