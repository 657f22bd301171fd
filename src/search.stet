// The way in to both searches: for a lower roof, or for choices if any walls may be set back.

import ./choices { find_with_setbacks }
import ./findings { Findings, names_the_worst, worst_window }
import ./lowering { find_tallest }
import ./survey { Survey, suits_every_window }

// All that there is to report, whether or not any walls may move.
pub fn find(survey: Survey) -> Findings {
  proved require survey.neighbor is none  // Every window of the study has a say.

  claim result.proposed == survey.trial(survey.addition.proposal())
  claim (result.verdict is :as_proposed)
    == suits_every_window(survey, survey.scene(result.proposed.design))
  claim if result.verdict is :lower_roof(trial, _) | :tallest_choice(trial, _) {
    trial == survey.trial(trial.design) and suits_every_window(survey, survey.scene(trial.design))
  }

  claim if result.verdict is :tallest_choice(_, choices) {
    every choice in choices { suits_every_window(survey, survey.scene(choice)) }
  }

  // However the search went, the design that was refused has been traced in full, and the reason is
  // the first window that loses most, of those that are over the limit.
  claim if result.verdict.refused() is some(refused) {
    worst_window(refused) is not none and names_the_worst(worst_window(refused), refused, survey)
  } by {
    if result.verdict.refused() is some(refused) {
      findings.a_full_trial_finds_the_worst(refused, survey)
    }
  }

  if survey.addition.setbacks.is_empty() {
    find_tallest(survey)
  } else {
    find_with_setbacks(survey)
  }
}
