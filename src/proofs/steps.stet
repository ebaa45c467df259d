// Lemmas that carry the rules from a plan to its transfers, and from those to the steps.
part of steps

// Each transfer is one of the plan's outputs.
spec fn are_from(transfers: [Transfer], plan: Plan, usual: UsualSpellings) -> Bool {
  every transfer in transfers {
    any partition in plan.partitions {
      transfer.folder == usual.path(partition.place, plan.layout)
        and any output in partition.outputs { identical(transfer.files, output.sources) }
    }
  }
}

// Each of the plan's files is in a transfer, unless it's in its folder already.
spec fn cover(transfers: [Transfer], plan: Plan, usual: UsualSpellings) -> Bool {
  every partition in plan.partitions {
    every output in partition.outputs {
      every file in output.sources {
        folder = usual.path(partition.place, plan.layout)
        file.folder.path == folder
          or any transfer in transfers { transfer.folder == folder and transfer.files.has(file) }
      }
    }
  }
}

// The step takes just the transfer's files, to its folder.
spec fn is_step_for(step: Step, transfer: Transfer) -> Bool {
  is_inside(step.path, transfer.folder)
    and step.sources.size == transfer.files.size
    and every i, file in transfer.files { is_of(step.sources[i], file) }
}

spec fn are_steps_for(steps: [Step], transfers: [Transfer]) -> Bool {
  steps.size >= transfers.size and every i, step in steps {
    if i < transfers.size { is_step_for(step, transfers[i]) } else { step.sources.is_empty() }
  }
}

// The plan has just the files that aren't strays, each in the partition that it's bound for.
spec fn follows(plan: Plan, files: [File], placement: Placement) -> Bool {
  every partition in plan.partitions {
    every output in partition.outputs {
      every file in output.sources {
        files.has(file)
          and not survey.is_stray(file, placement.today)
          and folder_after(placement, file) == placement.usual.path(partition.place, plan.layout)
      }
    }
  }
    and every file in files {
      survey.is_stray(file, placement.today) or any partition in plan.partitions {
        any output in partition.outputs { output.sources.has(file) }
      }
    }
}

proof fn plan_follows_the_placement(analysis: Analysis) {
  claim follows(analysis.proposal.plan, analysis.files, analysis.placement())

  spec members = survey.members_of(analysis.surveyed)
  merges.sources_are_from(analysis.proposal.plan, members)
  prove every file in members {
    analysis.files.has(file) and not survey.is_stray(file, analysis.surveyed.layout)
  }
}

proof fn steps_follow_the_placement(
  steps: [Step],
  transfers: [Transfer],
  plan: Plan,
  files: [File],
  placement: Placement,
) {
  require follows(plan, files, placement), are_steps_for(steps, transfers)
  require are_from(transfers, plan, placement.usual), cover(transfers, plan, placement.usual)

  claim takes_only_members(steps, files, placement)
  claim leaves_none_behind(steps, files, placement)
}
