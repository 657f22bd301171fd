// What a search found, and which window is the reason that a design was refused.

import ./designs { Design }
import ./survey { Survey, Trial, is_total, is_traced, meets_limit, suits_every_window }
import ./tracing { Tally }

// A design that won't do, and a window that shows it. `opening` is a position in the survey's list.
pub data Refusal { design: Design, opening: Size, total: Tally }

// `refused` is none if the proposal itself will do. With no setbacks it's the lowest height that
// was refused. With them it's the proposal, or the smallest design if there are no choices.
pub data Findings {
  proposed: Trial,
  recommended: Trial?,
  refused: Trial?,
  choices: List<Design> = [],  // From the tallest down. There are none unless walls may move.
}

pub fn Findings.keeps_proposal(self) -> Bool { @recommended?.design == @proposed.design }

// Whether the window that a refusal names is over the limit with that design, by the tally it
// gives.
pub spec fn is_justified(refusal: Refusal, survey: Survey) -> Bool {
  survey.openings.get(refusal.opening) is some(opening)
    and not meets_limit(survey, survey.scene(refusal.design), opening)
    and is_total(refusal.total, survey, survey.scene(refusal.design), opening)
}

// Whether a refusal's window loses more than the one at this position, or as much and isn't after
// it.
pub spec fn leads(refusal: Refusal, at: Int, total: Tally) -> Bool {
  refusal.total.lost > total.lost or (refusal.total.lost == total.lost and refusal.opening <= at)
}

// Of the windows that are over the limit, the first that loses most.
pub fn refusal_of(trial: Trial) -> Refusal? {
  claim (result is none) == every outcome in trial.outcomes { outcome.is_allowed }
  claim if result is some(refusal) {
    refusal.design == trial.design
      and trial.outcomes.get(refusal.opening) is some(outcome)
      and not outcome.is_allowed
      and refusal.total == outcome.total
  }

  claim if result is some(refusal) {
    every at, outcome in trial.outcomes { outcome.is_allowed or leads(refusal, at, outcome.total) }
  }

  opening = try trial.outcomes.find_max_by(outcome => (not outcome.is_allowed, outcome.total.lost))
  worst = trial.outcomes[opening]
  if worst.is_allowed {
    none
  } else {
    Refusal { design: trial.design, opening, total: worst.total }
  }
}

// Whether a reason names the first window that loses most, of those that are over the limit with a
// trial's design, and is none just if there are none.
pub spec fn names_the_worst(reason: Refusal?, trial: Trial, survey: Survey) -> Bool {
  opaque
  is_traced(trial, survey)
    and if reason is some(worst) {
      worst.design == trial.design
        and is_justified(worst, survey)
        and every at, outcome in trial.outcomes {
          outcome.is_allowed or leads(worst, at, outcome.total)
        }
    } else {
      suits_every_window(survey, survey.scene(trial.design))
    }
}

pub proof fn a_full_trial_finds_the_worst(trial: Trial, survey: Survey) {
  require is_traced(trial, survey)

  claim survey.scene(trial.design) returns _
  claim (refusal_of(trial) is none) == suits_every_window(survey, survey.scene(trial.design))
  claim names_the_worst(refusal_of(trial), trial, survey)
}

// The window to name in a verdict. In a neighbor's copy it's none if their own windows meet the
// limit with the design that was refused.
pub fn Findings.refusal(self) -> Refusal? { refusal_of(try @refused) }
