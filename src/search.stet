// Tries lower roofs, to find the tallest that meets the limit at every window.

import ./buildings { Meters, Position }
import ./designs { Design }
import ./study { Addition }
import ./survey { Survey, Trial, is_total, meets_limit }
import ./tracing { Scene, Tally }

// A design that won't do, and a window that shows it. `opening` is a position in the survey's list.
pub data Refusal { design: Design, opening: Size, total: Tally }

// `refusal` is none if the proposal itself will do. With no setbacks it's for the lowest height
// that was refused. With them it's for the proposal, or for the smallest design if there are no
// choices. In a neighbor's copy it's also none if their own windows meet the limit with that
// design.
pub data Findings {
  proposed: Trial,
  recommended: Trial?,
  refusal: Refusal?,
  choices: List<Design> = [],  // From the tallest down. There are none unless walls may move.
}

pub fn Findings.keeps_proposal(self) -> Bool { @recommended?.design == @proposed.design }

// The heights on offer: the proposed one, each step below it, and the lowest.
pub fn heights(addition: Addition) -> List<Position> {
  claim result.first() == addition.eaves and result.last() == addition.lowest_eaves
  claim every at in 1..result.size { result[at] < result[at - 1] }
  claim every at, eaves in result {
    every lower in result[at + 1..] { lower < eaves }
  }

  claim every at in 1..result.size - 1 { result[at] == result[at - 1] - addition.step }
  claim every at in 1..result.size { result[at - 1] - result[at] <= addition.step }

  var offered = List<Position>(), eaves: Meters = addition.eaves
  while eaves > addition.lowest_eaves {
    offered.push(eaves)
    eaves -= addition.step
  }

  offered.push(addition.lowest_eaves)
  offered
}

pub spec fn suits_every_window(survey: Survey, scene: Scene) -> Bool {
  opaque
  every opening in survey.openings { meets_limit(survey, scene, opening) }
}

// Whether the window that a refusal names is over the limit with that design, by the tally it
// gives.
pub spec fn is_justified(refusal: Refusal, survey: Survey) -> Bool {
  survey.openings.get(refusal.opening) is some(opening)
    and not meets_limit(survey, survey.scene(refusal.design), opening)
    and is_total(refusal.total, survey, survey.scene(refusal.design), opening)
}

// Whether a refusal's window loses more than the one at this position, or as much and isn't after
// it.
pub spec fn leads(refusal: Refusal, at: Int, total: Tally) -> Bool {
  refusal.total.lost > total.lost or (refusal.total.lost == total.lost and refusal.opening <= at)
}

// Of the windows that are over the limit, the first that loses most.
pub fn refusal_of(trial: Trial) -> Refusal? {
  claim (result is none) == every outcome in trial.outcomes { outcome.is_allowed }
  claim if result is some(refusal) {
    refusal.design == trial.design
      and trial.outcomes.get(refusal.opening) is some(outcome)
      and not outcome.is_allowed
      and refusal.total == outcome.total
  }

  claim if result is some(refusal) {
    every at, outcome in trial.outcomes { outcome.is_allowed or leads(refusal, at, outcome.total) }
  }

  opening = try trial.outcomes.find_max_by(outcome => (not outcome.is_allowed, outcome.total.lost))
  worst = trial.outcomes[opening]
  if worst.is_allowed {
    none
  } else {
    Refusal { design: trial.design, opening, total: worst.total }
  }
}

// It goes down a step at a time, and so needn't assume that a lower roof always loses less.
pub fn find_tallest(survey: Survey) -> Findings {
  // A height that's recommended has been traced in full, and meets the limit at every window.
  claim if result.recommended is some(trial) {
    heights(survey.addition).has(trial.design.eaves)
      and trial.design == survey.addition.at(trial.design.eaves)
      and identical(trial, survey.trial(trial.design))
      and suits_every_window(survey, survey.scene(trial.design))
  }

  // No taller one would have done. If none is recommended, none would have done.
  claim every eaves in heights(survey.addition) {
    if (if result.recommended is some(trial) { eaves > trial.design.eaves } else { true }) {
      not suits_every_window(survey, survey.scene(survey.addition.at(eaves)))
    }
  }

  claim result.proposed == survey.trial(survey.addition.proposal()) and result.choices.is_empty()

  // A reason is given just when the proposal won't do. It's true, and is about the lowest height
  // that was refused.
  claim (result.refusal is none) == (result.recommended?.design.eaves == survey.addition.eaves)
  claim if result.refusal is some(reason) { is_justified(reason, survey) }
  claim if result.refusal is some(reason) {
    any at, eaves in heights(survey.addition) {
      reason.design == survey.addition.at(eaves)
        and heights(survey.addition).get(at + 1) == result.recommended?.design.eaves
    }
  }

  proposed = survey.trial(survey.addition.proposal())
  var refusal: Refusal? = none
  offered = heights(survey.addition)
  for at, eaves in offered {
    invariant every taller in offered[..at] {
      not suits_every_window(survey, survey.scene(survey.addition.at(taller)))
    }

    invariant refusal?.design == offered.get(at - 1).map(last => survey.addition.at(last))
    invariant if refusal is some(last) { is_justified(last, survey) }

    design = survey.addition.at(eaves)

    // One window is enough to refuse a height, and it's usually the one that refused the last.
    if refusal is some(last) {
      outcome = survey.outcome(survey.scene(design), survey.openings[last.opening])
      if not outcome.is_allowed {
        refusal = Refusal { design, opening: last.opening, total: outcome.total }
        continue
      }
    }

    prove every lower in offered[at..] { lower <= eaves }
    prove every other in offered {
      if other > eaves { offered[..at].has(other) }
    }

    trial = if design == proposed.design { proposed } else { survey.trial(design) }
    refusal = refusal_of(trial) else return Findings { proposed, recommended: trial, refusal }
  }

  Findings { proposed, recommended: none, refusal }
}
