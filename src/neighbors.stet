// A neighbor's copy of the findings, which is about their own windows.

import ./choices
import ./search { Findings, is_justified, leads, refusal_of, suits_every_window }
import ./survey { Opening, Outcome, Survey, Trial }

// Whether `part` has an outcome for each of these windows, and it's the one that the window has in
// a trial of the whole street.
spec fn is_excerpt(part: [Outcome], windows: [Opening], whole: Trial, street: Survey) -> Bool {
  part.size == windows.size and every at, window in windows {
    any place, opening in street.openings {
      identical(opening, window) and whole.outcomes.get(place) == part[at]
    }
  }
}

// What a trial of the whole street found at one neighbor's windows.
fn excerpt(street: Survey, trial: Trial, name: Str) -> Trial {
  spec windows = street.openings.filter(opening => opening.building == name)
  claim result.design == trial.design and is_excerpt(result.outcomes, windows, trial, street)

  var outcomes = List<Outcome>()
  for at, opening in street.openings {
    if opening.building == name { outcomes.push(trial.outcomes[at]) }
  }

  Trial { design: trial.design, outcomes }
}

// Returns a survey and findings that have no other building's windows, so that whatever is shown of
// them can't give one away. It's none if no building of this name has a window.
pub fn find(street: Survey, name: Str) -> (Survey, Findings)? {
  proved require street.neighbor is none

  claim (result is none) == every opening in street.openings { opening.building != name }

  // It has all of their windows, in order, and nobody else's.
  claim if result is some((own, _)) {
    identical(own.openings, street.openings.filter(opening => opening.building == name))
  }

  // Its designs and figures are the architect's.
  claim if result is some((own, copied)) and choices.find(street) returns whole {
    copied.proposed.design == whole.proposed.design
      and is_excerpt(copied.proposed.outcomes, own.openings, whole.proposed, street)
      and copied.recommended?.design == whole.recommended?.design
      and copied.choices == whole.choices
      and if (copied.recommended, whole.recommended) is (some(part), some(trial)) {
        is_excerpt(part.outcomes, own.openings, trial, street)
      }
  }

  // Nothing that it offers is over the limit next door.
  claim if result is some((_, copied)) {
    (every choice in copied.choices { suits_every_window(street, street.scene(choice)) })
      and if copied.recommended is some(trial) {
        suits_every_window(street, street.scene(trial.design))
      }
  }

  // There's a reason just if one of their windows is over the limit with the design that was
  // refused. It's the first of those that loses most.
  claim if result is some((own, copied)) and choices.find(street) returns whole {
    if copied.refusal is some(reason) {
      reason.design == whole.refusal?.design
        and is_justified(reason, own)
        and every at, outcome in own.trial(reason.design).outcomes {
          outcome.is_allowed or leads(reason, at, outcome.total)
        }
    } else if whole.refusal is some(refused) {
      suits_every_window(own, own.scene(refused.design))
    }
  }

  own = try street.for_neighbor(name)

  // The search is of the whole street. A design that suits one neighbor may not suit the next.
  found = choices.find(street)
  findings = Findings {
    proposed: excerpt(street, found.proposed, name),
    recommended: found.recommended.map(trial => excerpt(street, trial, name)),

    // The search may have refused this design at one window, without tracing the others.
    refusal: if found.refusal is some(refusal) {
      refusal_of(own.trial(refusal.design))
    } else {
      none
    },
    choices: found.choices,
  }

  (own, findings)
}
