// Each custodian has one color, in the editor and on paper. Nothing depends on it, since a form
// may be printed in black and white.
import ./rules/paper { Holder }
import ./rules/survey { Survey }

const hue_count = 6

// The style sheet has a rule for each `data-hue`, and 0 is gray.
pub fn custodian_hue(survey: Survey, id: Int?) -> Int {
  at = survey.custodians.find_where(custodian => id == custodian.id) else return 0
  at % hue_count + 1
}

pub fn holder_hue(survey: Survey, holder: Holder) -> Int {
  if holder is :custodian(id) { custodian_hue(survey, id) } else { 0 }
}
