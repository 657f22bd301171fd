// Tries lower roofs, to find the tallest that meets the limit at every window.

import ./buildings { Position }
import ./findings { Findings, worst_window }
import ./survey { Survey, Trial, is_traced, suits_every_window }

// Whether some window is over the limit with the eaves at this height.
spec fn is_refused(survey: Survey, eaves: Position) -> Bool {
  if survey.scene(survey.addition.at(eaves)) returns scene { not suits_every_window(survey, scene) }
}

// Traces every window at this height, unless that's what `known` is.
fn trial_at_height(survey: Survey, eaves: Position, known: Trial) -> Trial {
  proved require known == survey.trial(known.design) and is_traced(known, survey)

  claim result.design == survey.addition.at(eaves)
  claim result == survey.trial(result.design) and is_traced(result, survey)

  design = survey.addition.at(eaves)
  if design == known.design { known } else { survey.trial(design) }
}

// Returns how many of these heights are refused before one meets the limit, and that one's trial.
fn first_allowed(survey: Survey, offered: [Position], proposed: Trial) -> (Size, Trial?) {
  proved require proposed == survey.trial(proposed.design) and is_traced(proposed, survey)

  claim result.0 <= offered.size and offered.get(result.0) == result.1?.design.eaves
  claim every taller in offered[..result.0] { is_refused(survey, taller) }

  claim if result.1 is some(trial) {
    trial.design == survey.addition.at(trial.design.eaves)
      and trial == survey.trial(trial.design)
      and suits_every_window(survey, survey.scene(trial.design))
  }

  var suspect: Size? = none
  for at, eaves in offered {
    invariant every taller in offered[..at] { is_refused(survey, taller) }

    // One window is enough to refuse a height, and it's usually the one that refused the last.
    if suspect is some(last) {
      scene = survey.scene(survey.addition.at(eaves))
      if not survey.outcome(scene, survey.openings[last]).is_allowed { continue }
    }

    trial = trial_at_height(survey, eaves, proposed)
    proof findings.a_full_trial_finds_the_worst(trial, survey)
    worst = worst_window(trial) else return (at, trial)
    suspect = worst
  }

  (offered.size, none)
}

// It goes down a step at a time, and so needn't assume that a lower roof always loses less.
pub fn find_tallest(survey: Survey) -> Findings {
  spec levels = survey.addition.heights()

  claim result.proposed == survey.trial(survey.addition.proposal())
  claim if suits_every_window(survey, survey.scene(survey.addition.proposal())) {
    result.verdict is :as_proposed
  } else {
    result.verdict is :lower_roof(_, _) | :no_height(_)
  }

  // A height that's recommended has been traced in full, and meets the limit at every window.
  claim if result.verdict is :lower_roof(trial, _) {
    levels.has(trial.design.eaves)
      and trial.design == survey.addition.at(trial.design.eaves)
      and identical(trial, survey.trial(trial.design))
      and suits_every_window(survey, survey.scene(trial.design))
  }

  // No taller one would have done. If none is recommended, none would have done.
  claim if result.verdict is :lower_roof(trial, _) {
    every eaves in levels {
      if eaves > trial.design.eaves { is_refused(survey, eaves) }
    }
  }

  claim if result.verdict is :no_height(_) {
    every eaves in levels { is_refused(survey, eaves) }
  }

  // The lowest height that was refused is traced in full.
  claim if result.verdict.refused() is some(refused) {
    is_traced(refused, survey) and not suits_every_window(survey, survey.scene(refused.design))
  }

  claim if result.verdict is :lower_roof(trial, refused) {
    any at, eaves in levels {
      refused.design == survey.addition.at(eaves) and levels.get(at + 1) == trial.design.eaves
    }
  }

  claim if result.verdict is :no_height(refused) {
    refused.design == survey.addition.at(survey.addition.lowest_eaves)
  }

  proposed = survey.trial(survey.addition.proposal())
  offered = survey.addition.heights()
  (at, allowed) = first_allowed(survey, offered, proposed)
  if at == 0 { return Findings { proposed, verdict: :as_proposed } }
  prove every eaves in offered {
    offered[..at].has(eaves) or (allowed is some(trial) and eaves <= trial.design.eaves)
  }

  // The window that refused a height needn't be the one that loses most there.
  refused = trial_at_height(survey, offered[at - 1], proposed)
  recommended = allowed else return Findings { proposed, verdict: :no_height(refused) }
  Findings { proposed, verdict: :lower_roof(recommended, refused) }
}
