// Compares a dataset's layout with coarser ones.
import ./dataset { ByteCount, File }
import ./merges
import ./packing { Sizes }
import ./questions { Cost, Question }
import ./survey { Survey }

// `open_cost` is how many bytes could be read in the time that it takes to open a file.
pub data Tuning { sizes: Sizes, open_cost: ByteCount }

// How the dataset would fare in one layout. `files` includes strays, and there's a cost for each
// question.
pub data Outcome { layout: List<Text>, partitions: Int, files: Int, costs: List<Cost> }

// Returns the layout itself, and then coarser ones: each run of its top levels, all keys but one,
// each key alone, and the keys that the questions use. There are too many subsets to try them all.
pub fn candidates(layout: [Text], asked: [Question]) -> List<List<Text>> {
  var found = Set<List<Text>>()
  for depth in reverse 0..=layout.size { _ = found.add(copy layout[..depth]) }
  for key in layout {
    _ = found.add(layout.filter(other => other != key))
    _ = found.add([key])
  }

  _ = found.add(layout.filter(key => asked.any(question => question.uses_key(key))))
  for question in asked { _ = found.add(layout.filter(key => question.uses_key(key))) }

  found.keys().sorted_by(keys => -keys.size)
}

fn outcome(plan: merges.Plan, strays: [File], asked: [Question]) -> Outcome {
  Outcome {
    layout: plan.layout,
    partitions: plan.partitions.size,
    files: plan.file_count() + strays.size,
    costs: asked.map(question => plan.cost(question, strays)),
  }
}

// The work of asking every question once, in bytes.
pub spec fn exact_work(costs: [Cost], open_cost: Int) -> Int {
  costs.sum(cost => cost.bytes + cost.files * open_cost)
}

pub fn work(costs: [Cost], open_cost: ByteCount) -> i128 {
  claim result == exact_work(costs, open_cost)

  costs.sum(cost => i128(cost.bytes) + i128(cost.files) * i128(open_cost))
}

// A tie goes to the earliest, which has the most keys and so changes the least.
pub fn cheapest(outcomes: [Outcome], open_cost: ByteCount) -> Outcome {
  require not outcomes.is_empty()
  claim outcomes.has(result)
  claim every other in outcomes {
    exact_work(result.costs, open_cost) <= exact_work(other.costs, open_cost)
  }

  outcomes.min_by(each => work(each.costs, open_cost)) else panic("there are no outcomes")
}

// `outcomes` has one for each layout that was tried, and `plan` is for the proposed one.
pub data Proposal { outcomes: List<Outcome>, proposed: Outcome, plan: merges.Plan }

// Proposes the cheapest layout, unless the user has chosen one.
pub fn propose(
  surveyed: Survey,
  asked: [Question],
  tuning: Tuning,
  chosen: List<Text>?,
) -> Proposal {
  members = surveyed.members()
  var tried = candidates(surveyed.layout, asked)
  if chosen is some(layout) { tried.push_unique(layout) }

  // Each plan is dropped once it's been measured, since it has an entry for every file.
  outcomes = tried.map(layout => {
    outcome(merges.plan(members, layout, tuning.sizes), surveyed.strays, asked)
  })

  layout = chosen else cheapest(outcomes, tuning.open_cost).layout
  plan = merges.plan(members, layout, tuning.sizes)
  Proposal { outcomes, proposed: outcome(plan, surveyed.strays, asked), plan }
}
