// Tries lower roofs, to find the tallest that meets the limit at every window.

import ./buildings { Meters, Position }
import ./designs { Design }
import ./study { Addition }
import ./survey { Survey, Trial, is_total, is_traced, meets_limit }
import ./tracing { Scene, Tally }

// A design that won't do, and a window that shows it. `opening` is a position in the survey's list.
pub data Refusal { design: Design, opening: Size, total: Tally }

// `refused` is none if the proposal itself will do. With no setbacks it's the lowest height that
// was refused. With them it's the proposal, or the smallest design if there are no choices.
pub data Findings {
  proposed: Trial,
  recommended: Trial?,
  refused: Trial?,
  choices: List<Design> = [],  // From the tallest down. There are none unless walls may move.
}

pub fn Findings.keeps_proposal(self) -> Bool { @recommended?.design == @proposed.design }

// The heights on offer: the proposed one, each step below it, and the lowest.
pub fn heights(addition: Addition) -> List<Position> {
  claim result.first() == addition.eaves and result.last() == addition.lowest_eaves
  claim every at in 1..result.size { result[at] < result[at - 1] }
  claim every at, eaves in result {
    every lower in result[at + 1..] { lower < eaves }
  }

  claim every at in 1..result.size - 1 { result[at] == result[at - 1] - addition.step }
  claim every at in 1..result.size { result[at - 1] - result[at] <= addition.step }

  var offered = List<Position>(), eaves: Meters = addition.eaves
  while eaves > addition.lowest_eaves {
    offered.push(eaves)
    eaves -= addition.step
  }

  offered.push(addition.lowest_eaves)
  offered
}

pub spec fn suits_every_window(survey: Survey, scene: Scene) -> Bool {
  opaque
  every opening in survey.openings { meets_limit(survey, scene, opening) }
}

// Whether the window that a refusal names is over the limit with that design, by the tally it
// gives.
pub spec fn is_justified(refusal: Refusal, survey: Survey) -> Bool {
  survey.openings.get(refusal.opening) is some(opening)
    and not meets_limit(survey, survey.scene(refusal.design), opening)
    and is_total(refusal.total, survey, survey.scene(refusal.design), opening)
}

// Whether a refusal's window loses more than the one at this position, or as much and isn't after
// it.
pub spec fn leads(refusal: Refusal, at: Int, total: Tally) -> Bool {
  refusal.total.lost > total.lost or (refusal.total.lost == total.lost and refusal.opening <= at)
}

// Of the windows that are over the limit, the first that loses most.
pub fn refusal_of(trial: Trial) -> Refusal? {
  claim (result is none) == every outcome in trial.outcomes { outcome.is_allowed }
  claim if result is some(refusal) {
    refusal.design == trial.design
      and trial.outcomes.get(refusal.opening) is some(outcome)
      and not outcome.is_allowed
      and refusal.total == outcome.total
  }

  claim if result is some(refusal) {
    every at, outcome in trial.outcomes { outcome.is_allowed or leads(refusal, at, outcome.total) }
  }

  opening = try trial.outcomes.find_max_by(outcome => (not outcome.is_allowed, outcome.total.lost))
  worst = trial.outcomes[opening]
  if worst.is_allowed {
    none
  } else {
    Refusal { design: trial.design, opening, total: worst.total }
  }
}

// Whether a reason names the first window that loses most, of those that are over the limit with a
// trial's design, and is none just if there are none.
pub spec fn names_the_worst(reason: Refusal?, trial: Trial, survey: Survey) -> Bool {
  opaque
  is_traced(trial, survey)
    and if reason is some(worst) {
      worst.design == trial.design
        and is_justified(worst, survey)
        and every at, outcome in trial.outcomes {
          outcome.is_allowed or leads(worst, at, outcome.total)
        }
    } else {
      suits_every_window(survey, survey.scene(trial.design))
    }
}

pub proof fn a_full_trial_finds_the_worst(trial: Trial, survey: Survey) {
  require is_traced(trial, survey)

  claim survey.scene(trial.design) returns _
  claim (refusal_of(trial) is none) == suits_every_window(survey, survey.scene(trial.design))
  claim names_the_worst(refusal_of(trial), trial, survey)
}

// The window to name in a verdict. In a neighbor's copy it's none if their own windows meet the
// limit with the design that was refused.
pub fn Findings.refusal(self) -> Refusal? { refusal_of(try @refused) }

// Traces every window at this height, unless that's what `known` is.
fn trial_at_height(survey: Survey, eaves: Position, known: Trial) -> Trial {
  proved require known == survey.trial(known.design) and is_traced(known, survey)

  claim result.design == survey.addition.at(eaves)
  claim result == survey.trial(result.design) and is_traced(result, survey)

  design = survey.addition.at(eaves)
  if design == known.design { known } else { survey.trial(design) }
}

// Returns how many of these heights are refused before one meets the limit, and that one's trial.
fn first_allowed(survey: Survey, offered: [Position], proposed: Trial) -> (Size, Trial?) {
  proved require proposed == survey.trial(proposed.design) and is_traced(proposed, survey)

  claim result.0 <= offered.size and offered.get(result.0) == result.1?.design.eaves
  claim every taller in offered[..result.0] {
    not suits_every_window(survey, survey.scene(survey.addition.at(taller)))
  }

  claim if result.1 is some(trial) {
    trial.design == survey.addition.at(trial.design.eaves)
      and trial == survey.trial(trial.design)
      and suits_every_window(survey, survey.scene(trial.design))
  }

  var suspect: Size? = none
  for at, eaves in offered {
    invariant every taller in offered[..at] {
      not suits_every_window(survey, survey.scene(survey.addition.at(taller)))
    }

    // One window is enough to refuse a height, and it's usually the one that refused the last.
    if suspect is some(last) {
      scene = survey.scene(survey.addition.at(eaves))
      if not survey.outcome(scene, survey.openings[last]).is_allowed { continue }
    }

    trial = trial_at_height(survey, eaves, proposed)
    proof a_full_trial_finds_the_worst(trial, survey)
    refusal = refusal_of(trial) else return (at, trial)
    suspect = refusal.opening
  }

  (offered.size, none)
}

// It goes down a step at a time, and so needn't assume that a lower roof always loses less.
pub fn find_tallest(survey: Survey) -> Findings {
  // A height that's recommended has been traced in full, and meets the limit at every window.
  claim if result.recommended is some(trial) {
    heights(survey.addition).has(trial.design.eaves)
      and trial.design == survey.addition.at(trial.design.eaves)
      and identical(trial, survey.trial(trial.design))
      and suits_every_window(survey, survey.scene(trial.design))
  }

  // No taller one would have done. If none is recommended, none would have done.
  claim every eaves in heights(survey.addition) {
    if (if result.recommended is some(trial) { eaves > trial.design.eaves } else { true }) {
      not suits_every_window(survey, survey.scene(survey.addition.at(eaves)))
    }
  }

  claim result.proposed == survey.trial(survey.addition.proposal()) and result.choices.is_empty()

  // A height is refused just when the proposal won't do. The lowest of those is traced in full.
  claim (result.refused is none) == (result.recommended?.design.eaves == survey.addition.eaves)
  claim if result.refused is some(trial) {
    is_traced(trial, survey) and not suits_every_window(survey, survey.scene(trial.design))
  }

  claim if result.refused is some(trial) {
    any at, eaves in heights(survey.addition) {
      trial.design == survey.addition.at(eaves)
        and heights(survey.addition).get(at + 1) == result.recommended?.design.eaves
    }
  }

  proposed = survey.trial(survey.addition.proposal())
  offered = heights(survey.addition)
  (at, recommended) = first_allowed(survey, offered, proposed)
  prove every eaves in offered {
    offered[..at].has(eaves) or (recommended is some(trial) and eaves <= trial.design.eaves)
  }

  // The window that refused a height needn't be the one that loses most there.
  refused = offered.get(at - 1).map(above => trial_at_height(survey, above, proposed))
  Findings { proposed, recommended, refused }
}
