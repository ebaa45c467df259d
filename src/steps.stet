// Lists the steps that carry out the proposal.
import json { Json }
import system { raw_name_bytes }
import ./dataset { File, unescape }
import ./listing { Listing }
import ./merges { Plan }
import ./new_names { Namer }
import ./places { Binding }
import ./proposals { Tuning }
import ./questions { Question }
import ./rehearsals { Rehearsal, Source, Step }
import ./spellings { UsualSpellings }
import ./step_rules { can_all_be_done }
import ./survey
import ./trees { Tree }
import ./typical

pub data Steps { layout: List<Text>, steps: List<Step> }

pub Steps is Json { writes_null = true }

// An unmerged file, and the folder that it's bound for.
data Move { file: File, folder: Text }

// The proposal is the one that `report.build` makes of the same arguments.
pub fn build(
  found: Listing,
  layout: [Text],
  given: List<Question>,
  tuning: Tuning,
  chosen: List<Text>?,
) -> Steps {
  // Taken in order, every step can be done, and none overwrites anything.
  claim if succeeds {
    any today: Tree {
      trees.shows(today, found) and can_all_be_done(result.steps, today)
    }
  }

  surveyed = survey.of(found.files, layout)
  usual = spellings.collect(found.files).usual()
  asked = if given.is_empty() { typical.questions_for(surveyed, usual) } else { given }
  plan = proposals.propose(surveyed, asked, tuning, chosen).plan
  Steps { layout: plan.layout, steps: carry_out(plan, found, layout, usual) }
}

// Returns the merges, then the moves, and then the removes.
fn carry_out(plan: Plan, found: Listing, today: [Text], usual: UsualSpellings) -> List<Step> {
  claim if succeeds {
    any tree: Tree { trees.shows(tree, found) and can_all_be_done(result, tree) }
  }

  dropped = today.filter(key => not plan.layout.has(key))
  moves = moves_for(plan, usual)
  var namer = Namer(Set.of(moves.map(move => dataset.path_in(move.folder, move.file.name))))
  var rehearsal = Rehearsal(trees.of(found))

  for partition in plan.partitions {
    folder = usual.path(partition.place, plan.layout)
    for output in partition.outputs {
      [first, _, ..] = output.sources else continue
      path = namer.merged_path(folder, first.name, rehearsal)
      rehearsal.write(path, output.sources.map(file => source(file, dropped, usual)))
    }
  }

  for move in moves {
    path = namer.moved_path(move.folder, move.file.name, rehearsal)
    rehearsal.write(path, [source(move.file, dropped, usual)])
  }

  // In this order, a folder comes after all that's in it.
  for folder in reverse found.folders.sorted_by(path => raw_name_bytes(path)) {
    rehearsal.remove_if_emptied(folder)
  }

  rehearsal.steps
}

// Leaves out the files that are in their folders already.
fn moves_for(plan: Plan, usual: UsualSpellings) -> List<Move> {
  moves = plan.partitions.flat_map(partition => {
    folder = usual.path(partition.place, plan.layout)
    partition.unmerged()
      .filter(file => file.folder.path != folder)
      .map(file => Move { file, folder })
  })

  moves.sorted_by(move => raw_name_bytes(move.file.path()))
}

fn source(file: File, dropped: [Text], usual: UsualSpellings) -> Source {
  columns = Map.of(dropped, key => (unescape(usual.key(key)), column_value(file, key, usual)))
  Source { path: file.path(), columns }
}

// Returns none if the value is unknown.
fn column_value(file: File, key: Str, usual: UsualSpellings) -> Text? {
  value = try file.folder.place.value_of(key)
  unescape(usual.value(Binding { key, value }))
}
