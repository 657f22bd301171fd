// The findings in words and figures.

import printf
import unicode
import ./designs { Design }
import ./findings { Findings, worst_window }
import ./limit { hours_of, percent_lost }
import ./setbacks
import ./study { Study }
import ./survey { Survey, Trial }
import ./buildings

fn number(length: buildings.Meters) -> Text { length.text().without_trailing_zeros() }

// A length as the architect would write it, such as "8.4 m".
pub fn meters(length: buildings.Meters) -> Text { "{number(length)} m" }

pub fn conditions(study: Study) -> Text {
  hemisphere = if study.latitude < 0.0 { "S" } else { "N" }
  "Direct sun from {study.period().label()} at {study.latitude.abs()}° {hemisphere}. "
    + "Each window may lose up to {study.limit.label()}."
}

// The line that says whose copy this is, if it's a neighbor's.
pub fn addressee(survey: Survey) -> Text? { "Prepared for {try survey.neighbor}." }

fn moved_walls(design: Design) -> List<Text> {
  var phrases = List<Text>()
  for at, move in design.moves {
    if move > 0 { phrases.push("wall {at + 1} back {meters(move)}") }
  }

  phrases
}

// As in "eaves at 8.4 m, top at 10.4 m, wall 3 back 2 m".
pub fn design_label(design: Design) -> Text {
  heights: List<Text> = ["eaves at {meters(design.eaves)}", "top at {meters(design.block().top())}"]
  (heights + moved_walls(design)).join(", ")
}

// A heading, and then a row for each window.
pub fn loss_rows(study: Study, survey: Survey, trial: Trial) -> List<List<Text>> {
  var rows: List<List<Text>> = [
    ["Window", "Faces", "Sun now", "Lost", "Share", "Before noon", "Limit"],
  ]
  for at, opening in survey.openings {
    outcome = trial.outcomes[at]
    rate = survey.rays_per_hour(opening)
    var mornings = 0
    for index, hour in survey.sky.hours {
      if hour.start < 12 { mornings += outcome.hourly[index].lost }
    }

    rows.push([
      opening.label(),
      opening.facade.compass_point(study.orientation),
      "{hours_of(outcome.total.now, rate)} h",
      "{hours_of(outcome.total.lost, rate)} h",
      "{percent_lost(outcome.total)}%",
      "{hours_of(mornings, rate)} h",
      if outcome.is_allowed { "met" } else { "OVER" },
    ])
  }

  rows
}

fn loss_table(study: Study, survey: Survey, trial: Trial) -> Text {
  rows = loss_rows(study, survey, trial)
  "{design_label(trial.design)}:\n"
    + unicode.format_table(rows, [:left, :left, :right, :right, :right, :right])
}

// As a study would give them, so that a choice can be proposed outright.
fn corners_label(design: Design) -> Text {
  spots = design.corners.map(spot => "[{number(spot[0])}, {number(spot[1])}]")
  "[{spots.join(", ")}]"
}

// A heading, and then a row for each choice.
pub fn choice_rows(study: Study, choices: [Design]) -> List<List<Text>> {
  walls = setbacks.walls(study.addition.setbacks)
  var rows: List<List<Text>> = [
    ["Eaves", "Top"] + walls.map(wall => "Wall {wall}") + ["Floor", "Corners"],
  ]
  for choice in choices {
    var row: List<Text> = [meters(choice.eaves), meters(choice.block().top())]
    row += walls.map(wall => meters(choice.moves[wall - 1]))
    rows.push(row + ["{choice.floor()} m²", corners_label(choice)])
  }

  rows
}

fn choice_table(study: Study, choices: [Design]) -> Text {
  rows = choice_rows(study, choices)
  "Choices that meet the limit:\n"
    + unicode.format_table(rows, List.filled(rows[0].size - 1, unicode.Align.right))
}

// As in "the eaves at 6 m, wall 1 back 3.3 m and wall 2 back 2 m".
fn design_phrase(design: Design) -> Text {
  var parts: List<Text> = ["the eaves at {meters(design.eaves)}"] + moved_walls(design)
  last = parts.pop() else panic("the eaves are always there")
  if parts.is_empty() { last } else { "{parts.join(", ")} and {last}" }
}

// Why a design was refused. A neighbor's copy has no window to name if that was for another
// building's sake.
fn reason(survey: Survey, refused: Trial) -> Text {
  start = "With {design_phrase(refused.design)},"
  worst = worst_window(refused)
    else return "{start} a window of another building would be over the limit."
  opening = survey.openings[worst]
  total = refused.outcomes[worst].total
  hours = hours_of(total.lost, survey.rays_per_hour(opening))
  "{start} {opening.label()} would lose {hours} h ({percent_lost(total)}%)."
}

pub fn verdict(survey: Survey, findings: Findings) -> Text {
  proposal = findings.proposed.design
  match findings.verdict {
    :as_proposed => "The addition meets the limit at every window as proposed."
    :lower_roof(Trial { design, .. }, refused) =>
      "Lower the eaves by {meters(proposal.eaves - design.eaves)}, to {meters(design.eaves)}, "
        + "to meet the limit at every window. {reason(survey, refused)}"
    :no_height(refused) => "No height that was tried meets the limit. {reason(survey, refused)}"
    :tallest_choice(Trial { design, .. }, _) =>
      "Build with {design_phrase(design)} to meet the limit at every window. "
        + "That keeps {design.floor()} m² of {proposal.floor()} m²."
    :no_design(refused) => "No design that was tried meets the limit. {reason(survey, refused)}"
  }
}

pub fn text(study: Study, survey: Survey, findings: Findings) -> Text {
  var heading = "{printf.replace_control_chars(study.title)}\n{conditions(study)}\n"
  if addressee(survey) is some(line) { heading += "{printf.replace_control_chars(line)}\n" }
  var sections: List<Text> = [
    heading,
    "As proposed, {loss_table(study, survey, findings.proposed)}",
  ]
  if findings.verdict.remedy() is some(trial) {
    sections.push("Recommended, {loss_table(study, survey, trial)}")
  }

  if findings.verdict is :tallest_choice(_, choices) { sections.push(choice_table(study, choices)) }
  sections.push("{printf.replace_control_chars(verdict(survey, findings))}\n")
  sections.join("\n")
}
