// A neighbor's copy of the findings, which is about their own windows.

import ./findings { Findings, Verdict, a_full_trial_finds_the_worst, names_the_worst, worst_window }
import ./search
import ./survey { Opening, Outcome, Survey, Trial, is_traced, suits_every_window }

// Whether `part` is of the same design as a trial of the whole street, and has just the outcome
// that each of these windows has there.
spec fn is_excerpt(part: Trial, whole: Trial, windows: [Opening], street: Survey) -> Bool {
  part.design == whole.design
    and part.outcomes.size == windows.size
    and every at, window in windows {
      any place, opening in street.openings {
        identical(opening, window) and whole.outcomes.get(place) == part.outcomes[at]
      }
    }
}

// Whether a neighbor's verdict is the architect's, with an excerpt in place of each trial.
spec fn is_same_verdict(
  theirs: Verdict,
  hers: Verdict,
  windows: [Opening],
  street: Survey,
) -> Bool {
  match (theirs, hers) {
    (:as_proposed, :as_proposed) => true
    (:lower_roof(part, refused_part), :lower_roof(whole, refused)) => is_excerpt(
      part, whole, windows, street,
    ) and is_excerpt(refused_part, refused, windows, street)
    (:tallest_choice(part, their_choices), :tallest_choice(whole, choices)) =>
      is_excerpt(part, whole, windows, street) and their_choices == choices
    (:no_height(part), :no_height(whole)) | (:no_design(part), :no_design(whole)) =>
      is_excerpt(part, whole, windows, street)
    else => false
  }
}

// What a trial of the whole street found at one neighbor's windows.
fn excerpt(street: Survey, trial: Trial, name: Str) -> Trial {
  spec windows = street.openings.filter(opening => opening.building == name)
  claim is_excerpt(result, trial, windows, street)

  var outcomes = List<Outcome>()
  for at, opening in street.openings {
    if opening.building == name { outcomes.push(trial.outcomes[at]) }
  }

  Trial { design: trial.design, outcomes }
}

fn excerpt_of_verdict(street: Survey, verdict: Verdict, name: Str) -> Verdict {
  spec windows = street.openings.filter(opening => opening.building == name)
  claim is_same_verdict(result, verdict, windows, street)

  match verdict {
    :as_proposed => :as_proposed
    :lower_roof(recommended, refused) =>
      :lower_roof(excerpt(street, recommended, name), excerpt(street, refused, name))
    :no_height(refused) => :no_height(excerpt(street, refused, name))
    :tallest_choice(recommended, choices) =>
      :tallest_choice(excerpt(street, recommended, name), choices)
    :no_design(refused) => :no_design(excerpt(street, refused, name))
  }
}

// A window's counts don't depend on which other windows are surveyed.
proof fn an_excerpt_is_traced(part: Trial, own: Survey, whole: Trial, street: Survey) {
  require is_traced(whole, street), is_excerpt(part, whole, own.openings, street)
  require own.limit == street.limit
  require identical(own.existing, street.existing), identical(own.sky, street.sky)

  claim is_traced(part, own)
}

// Returns a survey and findings that have no other building's windows, so that whatever is shown of
// them can't give one away. It's none if no building of this name has a window.
pub fn find(street: Survey, name: Str) -> (Survey, Findings)? {
  proved require street.neighbor is none

  claim (result is none) == every opening in street.openings { opening.building != name }

  // It has all of their windows, in order, and nobody else's.
  claim if result is some((own, _)) {
    identical(own.openings, street.openings.filter(opening => opening.building == name))
  }

  // Its verdict, designs and figures are the architect's.
  claim if result is some((own, copied)) and search.find(street) returns whole {
    is_excerpt(copied.proposed, whole.proposed, own.openings, street)
      and is_same_verdict(copied.verdict, whole.verdict, own.openings, street)
  }

  // Nothing that it offers is over the limit next door.
  claim if result is some((_, copied)) and copied.verdict is :as_proposed {
    suits_every_window(street, street.scene(copied.proposed.design))
  }

  claim if result is some((_, copied))
      and copied.verdict is :lower_roof(trial, _) | :tallest_choice(trial, _) {
    suits_every_window(street, street.scene(trial.design))
  }

  claim if result is some((_, copied)) and copied.verdict is :tallest_choice(_, choices) {
    every choice in choices { suits_every_window(street, street.scene(choice)) }
  }

  // Its reason is the first of their windows that loses most, of those that are over the limit with
  // the design that was refused, and is none just if there are none.
  claim if result is some((own, copied)) and copied.verdict.refused() is some(refused) {
    names_the_worst(worst_window(refused), refused, own)
  }

  own = try street.for_neighbor(name)

  // The search is of the whole street. A design that suits one neighbor may not suit the next.
  found = search.find(street)
  verdict = excerpt_of_verdict(street, found.verdict, name)
  prove if verdict.refused() is some(part) { names_the_worst(worst_window(part), part, own) } by {
    if (verdict.refused(), found.verdict.refused()) is (some(part), some(whole)) {
      an_excerpt_is_traced(part, own, whole, street)
      a_full_trial_finds_the_worst(part, own)
    }
  }

  (own, Findings { proposed: excerpt(street, found.proposed, name), verdict })
}
