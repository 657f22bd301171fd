// The way in to both searches: for a lower roof, or for choices if any walls may be set back.

import ./choices
import ./findings { Findings, names_the_worst }
import ./lowering
import ./survey { Survey, is_traced, suits_every_window }

// All that there is to report, whether or not any walls may move.
pub fn find(survey: Survey) -> Findings {
  proved require survey.neighbor is none  // Every window of the study has a say.

  claim result.proposed == survey.trial(survey.addition.proposal())
  claim if result.recommended is some(trial) {
    trial == survey.trial(trial.design) and suits_every_window(survey, survey.scene(trial.design))
  }

  claim if result.refused is some(trial) { is_traced(trial, survey) }
  claim every choice in result.choices { suits_every_window(survey, survey.scene(choice)) }
  claim result.keeps_proposal() == suits_every_window(survey, survey.scene(result.proposed.design))
  claim result.keeps_proposal() == (result.refused is none)

  // However the search went, the reason is the first window that loses most, of those that are over
  // the limit.
  claim if result.refused is some(trial) {
    result.refusal() is not none and names_the_worst(result.refusal(), trial, survey)
  } by {
    if result.refused is some(trial) { findings.a_full_trial_finds_the_worst(trial, survey) }
  }

  if survey.addition.setbacks.is_empty() {
    lowering.find_tallest(survey)
  } else {
    choices.find_with_setbacks(survey)
  }
}
