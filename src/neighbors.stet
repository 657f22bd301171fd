// A neighbor's copy of the findings, which is about their own windows.

import ./choices
import ./search { Findings, refusal_of }
import ./survey { Survey, Trial }

// What a trial of the whole street found at one neighbor's windows.
fn excerpt(street: Survey, trial: Trial, name: Str) -> Trial {
  var outcomes = List<survey.Outcome>()
  for at, opening in street.openings {
    if opening.building == name { outcomes.push(trial.outcomes[at]) }
  }

  Trial { design: trial.design, outcomes }
}

// Returns a survey and findings that have no other building's windows, so that whatever is shown of
// them can't give one away. It's none if no building of this name has a window.
pub fn find(street: Survey, name: Str) -> (Survey, Findings)? {
  own = try street.for_neighbor(name)

  // The search is of the whole street. A design that suits one neighbor may not suit the next.
  found = choices.find(street)
  findings = Findings {
    proposed: excerpt(street, found.proposed, name),
    recommended: found.recommended.map(trial => excerpt(street, trial, name)),

    // The search may have refused this design at one window, without tracing the others.
    refusal: if found.refusal is some(refusal) {
      refusal_of(own.trial(refusal.design))
    } else {
      none
    },
    choices: found.choices,
  }

  (own, findings)
}
