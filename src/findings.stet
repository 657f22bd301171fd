// What a search found, and which window is the reason that a design was refused.

import ./designs { Design }
import ./survey { Survey, Trial, is_traced, meets_limit, suits_every_window }

pub data Findings { proposed: Trial, verdict: Verdict }

// The ways in which a search can end.
pub type Verdict =
  // The proposal meets the limit, so nothing else was tried.
  | as_proposed
  // No wall may move. `refused` is the height just above the recommended one, or else the lowest.
  | lower_roof(recommended: Trial, refused: Trial)
  | no_height(refused: Trial)
  // Walls may move. The choices go from the tallest down, and the first is recommended. If there
  // are none, `refused` is the smallest design.
  | tallest_choice(recommended: Trial, choices: List<Design>)
  | no_design(refused: Trial)

// The design that's recommended in place of the proposal.
pub fn Verdict.remedy(self) -> read Trial? {
  match self {
    :lower_roof(recommended, _) | :tallest_choice(recommended, _) => recommended
    :as_proposed | :no_height(_) | :no_design(_) => none
  }
}

// The design that's drawn against the proposal, which is the proposal itself if there's no remedy.
pub fn Findings.shown(self) -> read Trial { @verdict.remedy() else @proposed }

// The design that the verdict gives a reason for.
pub spec fn Verdict.refused(self) -> Trial? {
  match self {
    :lower_roof(_, refused) | :no_height(refused) | :no_design(refused) => refused
    :as_proposed | :tallest_choice(_, _) => none
  }
}

// Whether the window at `worst` loses more than the one at `other`, or as much and isn't after it.
pub spec fn leads(trial: Trial, worst: Int, other: Int) -> Bool {
  (trial.outcomes.get(worst), trial.outcomes.get(other)) is (some(first), some(second))
    and (first.total.lost > second.total.lost
      or (first.total.lost == second.total.lost and worst <= other))
}

// Of the windows that are over the limit, the position of the first that loses most. In a
// neighbor's copy, a design that was refused for another building's sake has none.
pub fn worst_window(trial: Trial) -> Size? {
  claim (result is none) == every outcome in trial.outcomes { outcome.is_allowed }
  claim if result is some(worst) {
    trial.outcomes.get(worst) is some(outcome) and not outcome.is_allowed
  }

  claim if result is some(worst) {
    every at, outcome in trial.outcomes { outcome.is_allowed or leads(trial, worst, at) }
  }

  worst = try trial.outcomes.find_max_by(outcome => (not outcome.is_allowed, outcome.total.lost))
  if trial.outcomes[worst].is_allowed { none } else { worst }
}

// Whether a trial has every window's true figures, and `named` is the first window that loses most,
// of those that are over the limit, and is none just if there are none.
pub spec fn names_the_worst(named: Size?, trial: Trial, survey: Survey) -> Bool {
  opaque
  is_traced(trial, survey)
    and if named is some(worst) {
      survey.openings.get(worst) is some(opening)
        and not meets_limit(survey, survey.scene(trial.design), opening)
        and every at, outcome in trial.outcomes { outcome.is_allowed or leads(trial, worst, at) }
    } else {
      suits_every_window(survey, survey.scene(trial.design))
    }
}

pub proof fn a_full_trial_finds_the_worst(trial: Trial, survey: Survey) {
  require is_traced(trial, survey)

  claim survey.scene(trial.design) returns _
  claim (worst_window(trial) is none) == suits_every_window(survey, survey.scene(trial.design))
  claim names_the_worst(worst_window(trial), trial, survey)
}
