// Works out the proposal for a dataset. The report describes it, and the steps carry it out.
import ./dataset { File }
import ./proposals { Proposal, Tuning }
import ./questions { Question }
import ./spellings { Spellings, UsualSpellings }
import ./survey { Survey }
import ./typical

pub type Analysis {
  pub readonly surveyed: Survey,
  pub readonly spelled: Spellings,
  pub readonly usual: UsualSpellings,
  pub readonly asked: List<Question>,  // those that were given, or else some that are made up
  pub readonly proposal: Proposal,
}

pub fn Analysis.new(
  files: [File],
  layout: [Text],
  given: List<Question>,
  tuning: Tuning,
  kept: List<Text>?,
) -> Analysis {
  surveyed = survey.of(files, layout)
  spelled = spellings.collect(files)
  usual = spelled.usual()
  asked = if given.is_empty() { typical.questions_for(surveyed, usual) } else { given }
  proposal = proposals.propose(surveyed, asked, tuning, kept)
  Analysis { surveyed, spelled, usual, asked, proposal }
}
