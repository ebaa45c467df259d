// Compares a dataset's layout with coarser ones.
import ./dataset { ByteCount, File }
import ./merges { Plan }
import ./packing { Sizes }
import ./questions { Cost, Question }
import ./survey { Survey, members_of }

// `open_cost` is how many bytes could be read in the time that it takes to open a file.
pub data Tuning { sizes: Sizes, open_cost: ByteCount }

// How the dataset would fare in one layout. `files` includes strays, and there's a cost for each
// question.
pub data Outcome { layout: List<Text>, partitions: Int, files: Int, costs: List<Cost> }

// Returns the layout itself, and then coarser ones: each run of its top levels, all keys but one,
// each key alone, and the keys that the questions use. There are too many subsets to try them all.
pub fn candidates(layout: [Text], asked: [Question]) -> List<List<Text>> {
  claim result.has(layout)

  var found = Set<List<Text>>()
  _ = found.add(layout)
  for depth in reverse 0..layout.size { _ = found.add(copy layout[..depth]) }
  for key in layout {
    _ = found.add(layout.filter(other => other != key))
    _ = found.add([key])
  }

  _ = found.add(layout.filter(key => asked.any(question => question.uses_key(key))))
  for question in asked { _ = found.add(layout.filter(key => question.uses_key(key))) }

  prove found.has(layout)
  prove found.keys().has(layout)
  found.keys().sorted_by(keys => -keys.size)
}

// The outcome's figures are those of carrying out the plan, which is one for these members.
pub spec fn measures(
  figures: Outcome,
  plan: Plan,
  members: [File],
  strays: [File],
  asked: [Question],
) -> Bool {
  figures.layout == plan.layout
    and figures.partitions == plan.partitions.size
    and figures.files == strays.size + plan.partitions.sum(each => each.outputs.size)
    and figures.costs.size == asked.size
    and every i, question in asked {
      figures.costs[i].files
          == questions.files_opened(question, strays) + merges.outputs_opened(question, plan)
        and figures.costs[i].bytes
          == questions.bytes_opened(question, strays)
            + merges.bytes_opened_in(question, members, plan.layout)
    }
}

// The plan keeps the rules on merges, and the figures are its own.
pub spec fn is_sound(
  figures: Outcome,
  plan: Plan,
  surveyed: Survey,
  asked: [Question],
  sizes: Sizes,
) -> Bool {
  merges.has_valid_groups(plan, sizes)
    and merges.uses_each_once(plan, members_of(surveyed))
    and measures(figures, plan, members_of(surveyed), surveyed.strays, asked)
}

fn outcome(plan: Plan, strays: [File], asked: [Question]) -> Outcome {
  batches = questions.batches_of(strays)
  Outcome {
    layout: plan.layout,
    partitions: plan.partitions.size,
    files: plan.file_count() + strays.size,
    costs: asked.map(question => plan.cost(question, batches)),
  }
}

// The work of asking every question once, in bytes.
pub spec fn exact_work(costs: [Cost], open_cost: Int) -> Int {
  costs.sum(cost => cost.bytes + cost.files * open_cost)
}

pub fn work(costs: [Cost], open_cost: ByteCount) -> i128 {
  claim result == exact_work(costs, open_cost)

  costs.sum(cost => i128(cost.bytes) + i128(cost.files) * i128(open_cost))
}

// A tie goes to the earliest, which has the most keys and so changes the least.
pub fn cheapest(outcomes: [Outcome], open_cost: ByteCount) -> Outcome {
  require not outcomes.is_empty()
  claim outcomes.has(result)
  claim every other in outcomes {
    exact_work(result.costs, open_cost) <= exact_work(other.costs, open_cost)
  }

  outcomes.min_by(each => work(each.costs, open_cost)) else panic("there are no outcomes")
}

// `outcomes` has one for each layout that was tried, and `plan` is for the proposed one.
pub data Proposal { outcomes: List<Outcome>, proposed: Outcome, plan: Plan }

// Proposes the cheapest layout, unless `kept` has the keys that --keep gave.
pub fn propose(surveyed: Survey, asked: [Question], tuning: Tuning, kept: List<Text>?) -> Proposal {
  claim is_sound(result.proposed, result.plan, surveyed, asked, tuning.sizes)
  claim every each in result.outcomes {
    any plan: Plan { is_sound(each, plan, surveyed, asked, tuning.sizes) }
  }

  claim result.outcomes.has(result.proposed)
  claim result.outcomes.any(each => each.layout == surveyed.layout)
  claim if kept is some(keys) { result.proposed.layout == keys }
  claim if kept is none {
    every other in result.outcomes {
      exact_work(result.proposed.costs, tuning.open_cost)
        <= exact_work(other.costs, tuning.open_cost)
    }
  }

  members = surveyed.members()
  var tried = candidates(surveyed.layout, asked)
  if kept is some(layout) { tried.push_unique(layout) }

  // Each plan is dropped once it's been measured, since it has an entry for every file.
  outcomes = tried.map(layout => {
    outcome(merges.plan(members, layout, tuning.sizes), surveyed.strays, asked)
  })

  layout = kept else cheapest(outcomes, tuning.open_cost).layout
  plan = merges.plan(members, layout, tuning.sizes)
  Proposal { outcomes, proposed: outcome(plan, surveyed.strays, asked), plan }
}
