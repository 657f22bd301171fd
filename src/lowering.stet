// Tries lower roofs, to find the tallest that meets the limit at every window.

import ./buildings { Meters, Position }
import ./findings { Findings, refusal_of }
import ./study { Addition }
import ./survey { Survey, Trial, is_traced, suits_every_window }

// The heights on offer: the proposed one, each step below it, and the lowest.
pub fn heights(addition: Addition) -> List<Position> {
  claim result.first() == addition.eaves and result.last() == addition.lowest_eaves
  claim every at in 1..result.size { result[at] < result[at - 1] }
  claim every at, eaves in result {
    every lower in result[at + 1..] { lower < eaves }
  }

  claim every at in 1..result.size - 1 { result[at] == result[at - 1] - addition.step }
  claim every at in 1..result.size { result[at - 1] - result[at] <= addition.step }

  var offered = List<Position>(), eaves: Meters = addition.eaves
  while eaves > addition.lowest_eaves {
    offered.push(eaves)
    eaves -= addition.step
  }

  offered.push(addition.lowest_eaves)
  offered
}

// Traces every window at this height, unless that's what `known` is.
fn trial_at_height(survey: Survey, eaves: Position, known: Trial) -> Trial {
  proved require known == survey.trial(known.design) and is_traced(known, survey)

  claim result.design == survey.addition.at(eaves)
  claim result == survey.trial(result.design) and is_traced(result, survey)

  design = survey.addition.at(eaves)
  if design == known.design { known } else { survey.trial(design) }
}

// Returns how many of these heights are refused before one meets the limit, and that one's trial.
fn first_allowed(survey: Survey, offered: [Position], proposed: Trial) -> (Size, Trial?) {
  proved require proposed == survey.trial(proposed.design) and is_traced(proposed, survey)

  claim result.0 <= offered.size and offered.get(result.0) == result.1?.design.eaves
  claim every taller in offered[..result.0] {
    not suits_every_window(survey, survey.scene(survey.addition.at(taller)))
  }

  claim if result.1 is some(trial) {
    trial.design == survey.addition.at(trial.design.eaves)
      and trial == survey.trial(trial.design)
      and suits_every_window(survey, survey.scene(trial.design))
  }

  var suspect: Size? = none
  for at, eaves in offered {
    invariant every taller in offered[..at] {
      not suits_every_window(survey, survey.scene(survey.addition.at(taller)))
    }

    // One window is enough to refuse a height, and it's usually the one that refused the last.
    if suspect is some(last) {
      scene = survey.scene(survey.addition.at(eaves))
      if not survey.outcome(scene, survey.openings[last]).is_allowed { continue }
    }

    trial = trial_at_height(survey, eaves, proposed)
    proof findings.a_full_trial_finds_the_worst(trial, survey)
    refusal = refusal_of(trial) else return (at, trial)
    suspect = refusal.opening
  }

  (offered.size, none)
}

// It goes down a step at a time, and so needn't assume that a lower roof always loses less.
pub fn find_tallest(survey: Survey) -> Findings {
  // A height that's recommended has been traced in full, and meets the limit at every window.
  claim if result.recommended is some(trial) {
    heights(survey.addition).has(trial.design.eaves)
      and trial.design == survey.addition.at(trial.design.eaves)
      and identical(trial, survey.trial(trial.design))
      and suits_every_window(survey, survey.scene(trial.design))
  }

  // No taller one would have done. If none is recommended, none would have done.
  claim every eaves in heights(survey.addition) {
    if (if result.recommended is some(trial) { eaves > trial.design.eaves } else { true }) {
      not suits_every_window(survey, survey.scene(survey.addition.at(eaves)))
    }
  }

  claim result.proposed == survey.trial(survey.addition.proposal()) and result.choices.is_empty()

  // A height is refused just when the proposal won't do. The lowest of those is traced in full.
  claim (result.refused is none) == (result.recommended?.design.eaves == survey.addition.eaves)
  claim if result.refused is some(trial) {
    is_traced(trial, survey) and not suits_every_window(survey, survey.scene(trial.design))
  }

  claim if result.refused is some(trial) {
    any at, eaves in heights(survey.addition) {
      trial.design == survey.addition.at(eaves)
        and heights(survey.addition).get(at + 1) == result.recommended?.design.eaves
    }
  }

  proposed = survey.trial(survey.addition.proposal())
  offered = heights(survey.addition)
  (at, recommended) = first_allowed(survey, offered, proposed)
  prove every eaves in offered {
    offered[..at].has(eaves) or (recommended is some(trial) and eaves <= trial.design.eaves)
  }

  // The window that refused a height needn't be the one that loses most there.
  refused = offered.get(at - 1).map(above => trial_at_height(survey, above, proposed))
  Findings { proposed, recommended, refused }
}
