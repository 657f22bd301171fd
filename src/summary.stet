// The findings in words and figures.

import printf
import unicode
import ./designs { Design }
import ./limit { hours_of, percent_lost }
import ./search { Findings }
import ./study { Study }
import ./survey { Survey, Trial }
import ./buildings

// A length as the architect would write it, such as "8.4 m".
pub fn meters(length: buildings.Meters) -> Text { "{length.text().without_trailing_zeros()} m" }

pub fn conditions(study: Study) -> Text {
  hemisphere = if study.latitude < 0.0 { "S" } else { "N" }
  "Direct sun from {study.period().label()} at {study.latitude.abs()}° {hemisphere}. "
    + "Each window may lose up to {study.limit.label()}."
}

// As in "eaves at 8.4 m, top at 10.4 m".
pub fn design_label(design: Design) -> Text {
  "eaves at {meters(design.eaves)}, top at {meters(design.block().top())}"
}

// A heading, and then a row for each window.
pub fn loss_rows(study: Study, survey: Survey, trial: Trial) -> List<List<Text>> {
  var rows: List<List<Text>> = [
    ["Window", "Faces", "Sun now", "Lost", "Share", "Before noon", "Limit"],
  ]
  for at, opening in survey.openings {
    outcome = trial.outcomes[at]
    rate = survey.rays_per_hour(opening)
    var mornings = 0
    for index, hour in survey.sky.hours {
      if hour.start < 12 { mornings += outcome.hourly[index].lost }
    }

    rows.push([
      opening.label(),
      opening.facade.compass_point(study.orientation),
      "{hours_of(outcome.total.now, rate)} h",
      "{hours_of(outcome.total.lost, rate)} h",
      "{percent_lost(outcome.total)}%",
      "{hours_of(mornings, rate)} h",
      if outcome.is_allowed { "met" } else { "OVER" },
    ])
  }

  rows
}

fn loss_table(study: Study, survey: Survey, trial: Trial) -> Text {
  rows = loss_rows(study, survey, trial)
  "{design_label(trial.design)}:\n"
    + unicode.format_table(rows, [:left, :left, :right, :right, :right, :right])
}

// The recommended roof, if it isn't just the proposed one.
pub fn lower_roof(findings: Findings) -> read Trial? {
  if findings.refusal is none { return none }
  if findings.recommended is some(trial) { trial } else { none }
}

pub fn verdict(survey: Survey, findings: Findings) -> Text {
  refusal = findings.refusal else return "The addition meets the limit at every window as proposed."
  opening = survey.openings[refusal.opening]
  hours = hours_of(refusal.total.lost, survey.rays_per_hour(opening))
  reason =
    "With the eaves at {meters(refusal.design.eaves)}, {opening.label()} would lose {hours} h "
      + "({percent_lost(refusal.total)}%)."
  trial = findings.recommended else return "No height that was tried meets the limit. {reason}"
  eaves = trial.design.eaves
  "Lower the eaves by {meters(survey.addition.eaves - eaves)}, to {meters(eaves)}, "
    + "to meet the limit at every window. {reason}"
}

pub fn text(study: Study, survey: Survey, findings: Findings) -> Text {
  var sections: List<Text> = [
    "{printf.replace_control_chars(study.title)}\n{conditions(study)}\n",
    "As proposed, {loss_table(study, survey, findings.proposed)}",
  ]
  if lower_roof(findings) is some(trial) {
    sections.push("Recommended, {loss_table(study, survey, trial)}")
  }

  sections.push("{printf.replace_control_chars(verdict(survey, findings))}\n")
  sections.join("\n")
}
