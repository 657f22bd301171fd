// Tries each footprint at each height, to find how much floor each height can keep.

import ./buildings { Position }
import ./designs { Design, Floor, Moves }
import ./search { Findings, heights, refusal_of }
import ./survey { Survey }

// Of two designs at one height, the one that's preferred has the lower rank. `lost` is in rays, at
// all of the windows together.
data Rank { less_floor: Int, lost: Int, moves: Moves }

Rank is Ordered

fn Rank.new(design: Design, lost: Int) -> Rank {
  Rank { less_floor: -design.floor().units, lost, moves: design.moves }
}

// Returns the rays that are lost at all of the windows together, or none if one is over the limit.
// One window is enough to refuse a design, and it's usually `suspect`, which refused the last.
fn loss_if_allowed(survey: Survey, design: Design, edit suspect: Size) -> Int? {
  scene = survey.scene(design)
  if not survey.outcome(scene, survey.openings[suspect]).is_allowed { return none }
  var lost = 0
  for at, opening in survey.openings {
    outcome = survey.outcome(scene, opening)
    if not outcome.is_allowed {
      suspect = at
      return none
    }

    lost += outcome.total.lost
  }

  lost
}

// The best design at one height, or none if none meets the limit. It's quickest if the footprints
// with most floor come first.
fn best_at(survey: Survey, footprints: [Design], eaves: Position, edit suspect: Size) -> Design? {
  var best: (Design, Rank)? = none
  for footprint in footprints {
    design = Design { ..footprint, eaves }
    if best is some((leader, _)) and design.floor() < leader.floor() { continue }
    rank = Rank(design, loss_if_allowed(survey, design, edit suspect) else continue)
    if best is some((_, leading)) and leading <= rank { continue }
    best = (design, rank)
  }

  best?.0
}

// Each height's best design, from the tallest down, if it has more floor than those above it. This
// needn't assume that a smaller design always loses less, and a crooked one's roof may not.
fn find_choices(survey: Survey) -> List<Design> {
  var choices = List<Design>(), suspect: Size = 0
  var roomier = survey.addition.footprints().sorted_by(footprint => -footprint.floor().units)
  for eaves in heights(survey.addition) {
    choice = best_at(survey, roomier, eaves, edit suspect) else continue
    roomier.retain(footprint => footprint.floor() > choice.floor())
    choices.push(choice)
  }

  choices
}

// The lowest eaves on the footprint with least floor, with ties broken as for a choice.
fn smallest_design(survey: Survey) -> Design {
  footprints = survey.addition.footprints()
  least = footprints.map(footprint => footprint.floor()).min()
  footprints
      .filter(footprint => footprint.floor() == least)
      .map(footprint => Design { ..footprint, eaves: survey.addition.lowest_eaves })
      .min_by(
        design => Rank(design, survey.trial(design).outcomes.sum(outcome => outcome.total.lost))
      )
    else panic("the proposed footprint is always on offer")
}

// All that there is to report, whether or not any walls may move.
pub fn find(survey: Survey) -> Findings {
  if survey.addition.setbacks.is_empty() { return search.find_tallest(survey) }
  proposed = survey.trial(survey.addition.proposal())
  refusal = refusal_of(proposed)
    else return Findings { proposed, recommended: proposed, refusal: none }
  choices = find_choices(survey)
  if choices.first() is some(tallest) {
    return Findings { proposed, recommended: survey.trial(tallest), refusal, choices }
  }

  Findings {
    proposed,
    recommended: none,
    refusal: refusal_of(survey.trial(smallest_design(survey))),
  }
}
