// The illustrated report, as one page that needs no other files.

import markup
import ./buildings { Block }
import ./calendar { Cell }
import ./designs { Design }
import ./drawing
import ./elevation
import ./facades { WallNumber }
import ./findings { Findings }
import ./plan
import ./season { Day }
import ./solids { Solid }
import ./study { Study }
import ./summary
import ./survey { Survey, Trial }
import ./tracing { Scene }

const style: Html = embed "style.html"

pub fn page(study: Study, survey: Survey, findings: Findings) -> Html {
  var tables: List<Html> = [loss_table("As proposed", study, survey, findings.proposed)]
  if findings.verdict.remedy() is some(trial) {
    tables.push(loss_table("Recommended", study, survey, trial))
  }

  var outlined: Design? = none
  if findings.verdict is :tallest_choice(recommended, choices) {
    tables.push(choice_table(study, choices))
    outlined = recommended.design
  }

  var walls = Map<(Text, WallNumber, Block), List<Int>>()
  for at, opening in survey.openings {
    walls.get_or_insert((opening.building, opening.window.wall, opening.block), []).push(at)
  }

  sections = walls.map((_, members) => wall_section(study, survey, findings, members))
  addressee: Html = if summary.addressee(survey) is some(line) { "<p>{line}</p>" } else { "" }
  """
    <!doctype html>
    <html lang="en"><meta charset="utf-8"><title>{study.title}</title>{style}
    <h1>{study.title}</h1>
    <p>{summary.conditions(study)} Times are solar time, with the sun highest at 12:00.</p>{addressee}
    <p class="verdict">{summary.verdict(survey, findings)}</p>
    {plan.draw(study, survey, outlined)}{tables}{sections}
    </html>
    """
}

fn table_cells(row: [Text], is_heading: Bool) -> List<Html> {
  var cells = List<Html>()
  for cell in row {
    cells.push(if is_heading { "<th>{cell}</th>" } else { "<td>{cell}</td>" })
  }

  cells
}

fn loss_table(heading: Str, study: Study, survey: Survey, trial: Trial) -> Html {
  var rows = List<Html>()
  for index, row in summary.loss_rows(study, survey, trial) {
    cells = table_cells(row, is_heading: index == 0)
    is_over = index > 0 and not trial.outcomes[index - 1].is_allowed
    rows.push(if is_over { "<tr class='over'>{cells}</tr>" } else { "<tr>{cells}</tr>" })
  }

  "<h3>{heading}, {summary.design_label(trial.design)}</h3><table>{rows}</table>"
}

fn choice_table(study: Study, choices: [Design]) -> Html {
  var rows = List<Html>()
  for index, row in summary.choice_rows(study, choices) {
    rows.push("<tr>{table_cells(row, is_heading: index == 0)}</tr>")
  }

  "<h3>Choices that meet the limit</h3><table>{rows}</table>"
}

// `members` are the positions in the survey's list of the windows in one wall.
fn wall_section(study: Study, survey: Survey, findings: Findings, members: [Int]) -> Html {
  openings = members.map(at => survey.openings[at])
  first = openings[0]
  days = study.period().days()
  remedy = findings.verdict.remedy()
  shown = remedy else findings.proposed
  worst = worst_day(survey, findings.proposed, members)
  worst_as_shown = worst_day(survey, shown, members)
  day = worst else worst_as_shown else days[days.size / 2]
  remedy_name: Str = if findings.verdict is :lower_roof(_, _) {
    "the lower roof"
  } else {
    "the recommended design"
  }

  legend = drawing.legend(if remedy is none { none } else { remedy_name })
  figures = elevation.through_day(survey, openings, day, shown.design)
  caption = if worst is not none {
    "This is the wall on {day.label()}, the day on which its windows lose most."
  } else if worst_as_shown is not none {
    "These windows lose nothing as proposed. "
      + "This is the wall on {day.label()}, the day on which they lose most to {remedy_name}."
  } else {
    "These windows lose nothing. This is the wall on {day.label()}, in the middle of the season."
  }

  """
    <h2>{first.building}, facing {first.facade.compass_point(study.orientation)}</h2>
    <p>{caption}</p>{legend}<div class="elevations">{figures}</div>
    <p>In each calendar a column is a day and a row is an hour, and a cell's colors show how that
    hour's daylight is shared out. Point at a day to see its figures.</p>
    {members.map(at => window_section(study, survey, findings, at))}
    """
}

// Returns none if these windows lose nothing on any day.
fn worst_day(survey: Survey, trial: Trial, members: [Int]) -> Day? {
  var lost_by_day = Map<Day, Int>()
  for index, hour in survey.sky.hours {
    lost = members.sum(at => trial.outcomes[at].hourly[index].lost)
    if lost > 0 { lost_by_day.get_or_insert(hour.day, 0) += lost }
  }

  lost_by_day.entry_list().max_by(entry => entry.value)?.key
}

// `at` is the window's position in the survey's list.
fn window_section(study: Study, survey: Survey, findings: Findings, at: Int) -> Html {
  opening = survey.openings[at]
  proposed = findings.proposed.outcomes[at]
  shown = findings.verdict.remedy() else findings.proposed

  // Lower eaves alone stay inside the proposal. But once a wall moves, the roof may stick out of it
  // and take other rays in the same hour, so the two are traced together.
  either = if shown.design.moves == designs.unmoved {
    proposed
  } else {
    faces = findings.proposed.design.block().triangles() + shown.design.block().triangles()
    survey.outcome(Scene { existing: survey.existing, addition: Solid.new(faces) }, opening)
  }

  var cells = List<Cell>()
  for index, hour in survey.sky.hours {
    cells.push(Cell {
      day: hour.day,
      start: hour.start,
      daylight: hour.suns.size * opening.glass.points.size,
      proposed: proposed.hourly[index],
      lost_to_either: either.hourly[index].lost,
      still_lost: shown.outcomes[at].hourly[index].lost,
    })
  }

  picture = calendar.draw(study.period().days(), cells, survey.rays_per_hour(opening))
  "<h3>{opening.window.name}</h3>{picture}"
}
