// Tries each footprint at each height, to find how much floor each height can keep.

import ./additions { Addition }
import ./buildings { Position }
import ./designs { Design, Floor, Moves }
import ./findings { Findings, worst_window }
import ./survey { Survey, is_traced, meets_limit, suits_every_window }

// Whether a design is one of these footprints, at one of these heights.
spec fn is_among(design: Design, footprints: [Design], levels: [Position]) -> Bool {
  levels.has(design.eaves)
    and any footprint in footprints { design == Design { ..footprint, eaves: design.eaves } }
}

// Whether some choice is at least this tall, and has at least this much floor.
spec fn is_matched(choices: [Design], eaves: Position, floor: Floor) -> Bool {
  any choice in choices { choice.eaves >= eaves and choice.floor() >= floor }
}

// Whether each choice is lower than the one before it, and has more floor.
spec fn trades_height_for_floor(choices: [Design]) -> Bool {
  every at in 1..choices.size {
    choices[at].eaves < choices[at - 1].eaves and choices[at].floor() > choices[at - 1].floor()
  }
}

// Of two designs at one height, the one that's preferred has the lower rank. `lost` is in rays, at
// all of the windows together.
data Rank { less_floor: Int, lost: Int, moves: Moves }

Rank is Ordered

fn Rank.new(design: Design, lost: Int) -> Rank {
  Rank { less_floor: -design.floor().units, lost, moves: design.moves }
}

// Returns the rays that are lost at all of the windows together, or none if one is over the limit.
// One window is enough to refuse a design, and it's usually `suspect`, which refused the last.
fn loss_if_allowed(survey: Survey, design: Design, edit suspect: Size) -> Int? {
  claim (result is not none) == suits_every_window(survey, survey.scene(design))

  scene = survey.scene(design)
  if not survey.outcome(scene, survey.openings[suspect]).is_allowed { return none }
  var lost = 0
  for at, opening in survey.openings {
    // The windows so far all meet the limit.
    invariant every done in survey.openings[..at] { meets_limit(survey, scene, done) }

    outcome = survey.outcome(scene, opening)
    if not outcome.is_allowed {
      suspect = at
      return none
    }

    lost += outcome.total.lost
  }

  lost
}

// The best design at one height, or none if none meets the limit. It's quickest if the footprints
// with most floor come first.
fn best_at(survey: Survey, footprints: [Design], eaves: Position, edit suspect: Size) -> Design? {
  claim if result is some(design) {
    suits_every_window(survey, survey.scene(design))
      and any footprint in footprints { design == Design { ..footprint, eaves } }
  }

  claim every footprint in footprints {
    if suits_every_window(survey, survey.scene(Design { ..footprint, eaves })) {
      result is some(design) and design.floor() >= footprint.floor()
    }
  }

  var best: (Design, Rank)? = none
  for at, footprint in footprints {
    invariant if best is some((leader, leading)) {
      suits_every_window(survey, survey.scene(leader))
        and leading.less_floor == -leader.floor().units
        and any done in footprints { leader == Design { ..done, eaves } }
    }

    invariant every done in footprints[..at] {
      if suits_every_window(survey, survey.scene(Design { ..done, eaves })) {
        best is some((leader, _)) and leader.floor() >= done.floor()
      }
    }

    design = Design { ..footprint, eaves }
    if best is some((leader, _)) and design.floor() < leader.floor() { continue }
    rank = Rank(design, loss_if_allowed(survey, design, edit suspect) else continue)
    if best is some((_, leading)) and leading <= rank { continue }
    best = (design, rank)
  }

  best?.0
}

// Each height's best design, from the tallest down, if it has more floor than those above it. This
// needn't assume that a smaller design always loses less, and a crooked one's roof may not.
fn find_choices(survey: Survey, footprints: [Design], levels: [Position]) -> List<Design> {
  proved require every at, eaves in levels {
    every lower in levels[at + 1..] { lower < eaves }
  }

  claim every choice in result {
    is_among(choice, footprints, levels) and suits_every_window(survey, survey.scene(choice))
  }

  claim trades_height_for_floor(result)
  claim every eaves in levels {
    every footprint in footprints {
      if suits_every_window(survey, survey.scene(Design { ..footprint, eaves })) {
        is_matched(result, eaves, footprint.floor())
      }
    }
  }

  var choices = List<Design>(), suspect: Size = 0
  var roomier = footprints.sorted_by(footprint => -footprint.floor().units)
  for at, eaves in levels {
    invariant every choice in choices {
      is_among(choice, footprints, levels) and suits_every_window(survey, survey.scene(choice))
    }

    invariant trades_height_for_floor(choices)
    invariant if choices.last() is some(last) {
      every lower in levels[at..] { lower < last.eaves }
    }

    invariant every footprint in roomier {
      footprints.has(footprint)
        and if choices.last() is some(last) { footprint.floor() > last.floor() }
    }

    invariant every footprint in footprints {
      roomier.has(footprint) or (choices.last() is some(last) and footprint.floor() <= last.floor())
    }

    invariant every taller in levels[..at] {
      every footprint in footprints {
        if suits_every_window(survey, survey.scene(Design { ..footprint, eaves: taller })) {
          is_matched(choices, taller, footprint.floor())
        }
      }
    }

    choice = best_at(survey, roomier, eaves, edit suspect) else continue
    roomier.retain(footprint => footprint.floor() > choice.floor())
    choices.push(choice)
  }

  choices
}

// The lowest eaves on the footprint with least floor, with ties broken as for a choice.
fn smallest_design(survey: Survey) -> Design {
  claim is_among(result, survey.addition.footprints(), survey.addition.heights())
  claim result.eaves == survey.addition.lowest_eaves
  claim every footprint in survey.addition.footprints() { result.floor() <= footprint.floor() }

  footprints = survey.addition.footprints()
  least = footprints.map(footprint => footprint.floor()).min()
  footprints
      .filter(footprint => footprint.floor() == least)
      .map(footprint => Design { ..footprint, eaves: survey.addition.lowest_eaves })
      .min_by(
        design => Rank(design, survey.trial(design).outcomes.sum(outcome => outcome.total.lost))
      )
    else panic("the proposed footprint is always on offer")
}

pub fn find_with_setbacks(survey: Survey) -> Findings {
  spec footprints = survey.addition.footprints()
  spec levels = survey.addition.heights()

  claim result.proposed == survey.trial(survey.addition.proposal())
  claim if suits_every_window(survey, survey.scene(survey.addition.proposal())) {
    result.verdict is :as_proposed
  } else {
    result.verdict is :tallest_choice(_, _) | :no_design(_)
  }

  // Every choice is on offer, and meets the limit at every window. The tallest is recommended.
  claim if result.verdict is :tallest_choice(_, choices) {
    every choice in choices {
      is_among(choice, footprints, levels) and suits_every_window(survey, survey.scene(choice))
    }
  }

  claim if result.verdict is :tallest_choice(_, choices) {
    every choice in choices {
      designs.stays_within(choice, survey.addition.proposal())
        and survey.addition.least_floor <= choice.floor() <= survey.addition.proposal().floor()
    }
  }

  claim if result.verdict is :tallest_choice(recommended, choices) {
    trades_height_for_floor(choices)
      and choices.first() is some(tallest)
      and recommended == survey.trial(tallest)
  }

  claim if result.verdict is :no_design(refused) {
    is_traced(refused, survey) and not suits_every_window(survey, survey.scene(refused.design))
  }

  // Unless the proposal will do, every design that meets the limit is matched by a choice.
  claim if result.verdict is not :as_proposed {
    every eaves in levels {
      every footprint in footprints {
        if survey.scene(Design { ..footprint, eaves }) returns scene {
          if suits_every_window(survey, scene) {
            result.verdict is :tallest_choice(_, choices)
              and is_matched(choices, eaves, footprint.floor())
          }
        }
      }
    }
  }

  proposed = survey.trial(survey.addition.proposal())
  if worst_window(proposed) is none { return Findings { proposed, verdict: :as_proposed } }

  choices = find_choices(survey, survey.addition.footprints(), survey.addition.heights())
  if choices.first() is some(tallest) {
    return Findings { proposed, verdict: :tallest_choice(survey.trial(tallest), choices) }
  }

  smallest = survey.trial(smallest_design(survey))
  prove every footprint in footprints {
    if survey.scene(Design { ..footprint, eaves: survey.addition.lowest_eaves }) returns scene {
      not suits_every_window(survey, scene)
    }
  }

  prove not suits_every_window(survey, survey.scene(smallest.design))
  Findings { proposed, verdict: :no_design(smallest) }
}

// No design offers more than the proposal, so nothing is missed by not searching if that will do.
pub proof fn the_proposal_matches_every_design(addition: Addition) {
  claim every eaves in addition.heights() { eaves <= addition.eaves }
  claim every footprint in addition.footprints() {
    footprint.floor() <= addition.proposal().floor()
  }
}
