// Works out the proposal for a dataset. The report describes it, and the steps carry it out.
import ./dataset { File }
import ./merges { Plan }
import ./packing { Sizes }
import ./placements { Placement }
import ./proposals { Proposal, Tuning }
import ./questions { Question }
import ./spellings { Spellings, UsualSpellings }
import ./survey { Survey }
import ./typical

pub type Analysis {
  pub readonly files: [File],
  pub readonly sizes: Sizes,
  pub readonly surveyed: Survey,
  pub readonly spelled: Spellings,
  pub readonly usual: UsualSpellings,
  pub readonly asked: List<Question>,  // those that were given, or else some that are made up
  pub readonly proposal: Proposal,
}
  // The proofs of the report and of the steps all start from these.
  claim survey.places_each_once(@surveyed, @files) and survey.places_by_folder(@surveyed, @files)
  claim proposals.is_sound(@proposal.proposed, @proposal.plan, @surveyed, @asked, @sizes)
  claim every each in @proposal.outcomes {
    any plan: Plan { proposals.is_sound(each, plan, @surveyed, @asked, @sizes) }
  }

pub fn Analysis.new(
  files: [File],
  layout: [Text],
  given: List<Question>,
  tuning: Tuning,
  kept: List<Text>?,
) -> Analysis {
  surveyed = survey.of(files, layout)
  spelled = spellings.collect(files)
  usual = spelled.usual()
  asked = if given.is_empty() { typical.questions_for(surveyed, usual) } else { given }
  proposal = proposals.propose(surveyed, asked, tuning, kept)
  Analysis { files, sizes: tuning.sizes, surveyed, spelled, usual, asked, proposal }
}

// The survey and the plan each have an entry for every file. Once they're apart, each is freed
// after its last use.
pub fn Analysis.into_parts(
  take self,
) -> (Survey, Spellings, UsualSpellings, List<Question>, Proposal) {
  Analysis { surveyed, spelled, usual, asked, proposal, .. } = take self
  (surveyed, spelled, usual, asked, proposal)
}

pub spec fn Analysis.placement(self) -> Placement {
  Placement { today: @surveyed.layout, proposed: @proposal.plan.layout, usual: @usual }
}
