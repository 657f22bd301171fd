// A neighbor's copy of the findings, which is about their own windows.

import ./findings { Findings, a_full_trial_finds_the_worst, names_the_worst, refusal_of }
import ./search
import ./survey { Opening, Outcome, Survey, Trial, is_traced, suits_every_window }

// Whether `part` has an outcome for each of these windows, and it's the one that the window has in
// a trial of the whole street.
spec fn is_excerpt(part: [Outcome], windows: [Opening], whole: Trial, street: Survey) -> Bool {
  part.size == windows.size and every at, window in windows {
    any place, opening in street.openings {
      identical(opening, window) and whole.outcomes.get(place) == part[at]
    }
  }
}

// What a trial of the whole street found at one neighbor's windows.
fn excerpt(street: Survey, trial: Trial, name: Str) -> Trial {
  spec windows = street.openings.filter(opening => opening.building == name)
  claim result.design == trial.design and is_excerpt(result.outcomes, windows, trial, street)

  var outcomes = List<Outcome>()
  for at, opening in street.openings {
    if opening.building == name { outcomes.push(trial.outcomes[at]) }
  }

  Trial { design: trial.design, outcomes }
}

// A window's counts don't depend on which other windows are surveyed.
proof fn an_excerpt_is_traced(part: Trial, own: Survey, whole: Trial, street: Survey) {
  require is_traced(whole, street), is_excerpt(part.outcomes, own.openings, whole, street)
  require part.design == whole.design, own.limit == street.limit
  require identical(own.existing, street.existing), identical(own.sky, street.sky)

  claim is_traced(part, own)
}

// Returns a survey and findings that have no other building's windows, so that whatever is shown of
// them can't give one away. It's none if no building of this name has a window.
pub fn find(street: Survey, name: Str) -> (Survey, Findings)? {
  proved require street.neighbor is none

  claim (result is none) == every opening in street.openings { opening.building != name }

  // It has all of their windows, in order, and nobody else's.
  claim if result is some((own, _)) {
    identical(own.openings, street.openings.filter(opening => opening.building == name))
  }

  // Its designs and figures are the architect's.
  claim if result is some((own, copied)) and search.find(street) returns whole {
    copied.proposed.design == whole.proposed.design
      and is_excerpt(copied.proposed.outcomes, own.openings, whole.proposed, street)
      and copied.recommended?.design == whole.recommended?.design
      and copied.choices == whole.choices
      and if (copied.recommended, whole.recommended) is (some(part), some(trial)) {
        is_excerpt(part.outcomes, own.openings, trial, street)
      }
  }

  // Nothing that it offers is over the limit next door.
  claim if result is some((_, copied)) {
    (every choice in copied.choices { suits_every_window(street, street.scene(choice)) })
      and if copied.recommended is some(trial) {
        suits_every_window(street, street.scene(trial.design))
      }
  }

  // It refuses the design that she does. Its reason is the first of their windows that loses most,
  // of those that are over the limit with that design, and is none just if there are none.
  claim if result is some((_, copied)) and search.find(street) returns whole {
    copied.refused?.design == whole.refused?.design
  }

  claim if result is some((own, copied)) and copied.refused is some(trial) {
    names_the_worst(copied.refusal(), trial, own)
  }

  own = try street.for_neighbor(name)

  // The search is of the whole street. A design that suits one neighbor may not suit the next.
  found = search.find(street)
  refused = found.refused.map(trial => excerpt(street, trial, name))
  prove if refused is some(part) { names_the_worst(refusal_of(part), part, own) } by {
    if (refused, found.refused) is (some(part), some(whole)) {
      an_excerpt_is_traced(part, own, whole, street)
      a_full_trial_finds_the_worst(part, own)
    }
  }

  findings = Findings {
    proposed: excerpt(street, found.proposed, name),
    recommended: found.recommended.map(trial => excerpt(street, trial, name)),
    refused,
    choices: found.choices,
  }

  (own, findings)
}
