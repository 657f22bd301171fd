// The illustrated report, as one page that needs no other files.

import markup
import ./buildings { Block }
import ./calendar
import ./designs { Design }
import ./drawing
import ./elevation
import ./facades { WallNumber }
import ./findings { Findings, Verdict }
import ./plan
import ./season { Day }
import ./study { Study }
import ./summary
import ./survey { Survey, Trial }

const style: Html = embed "style.html"

pub fn page(study: Study, survey: Survey, findings: Findings) -> Html {
  var tables: List<Html> = [loss_table("As proposed", study, survey, findings.proposed)]
  if findings.verdict.remedy() is some(trial) {
    tables.push(loss_table("Recommended", study, survey, trial))
  }

  var outlined: Design? = none
  if findings.verdict is :tallest_choice(recommended, choices) {
    tables.push(choice_table(study, choices))
    outlined = recommended.design
  }

  var walls = Map<(Text, WallNumber, Block), List<Int>>()
  for at, opening in survey.openings {
    walls.get_or_insert((opening.building, opening.window.wall, opening.block), []).push(at)
  }

  sections = walls.map((_, members) => wall_section(study, survey, findings, members))
  addressee: Html = if summary.addressee(survey) is some(line) { "<p>{line}</p>" } else { "" }
  """
    <!doctype html>
    <html lang="en"><meta charset="utf-8"><title>{study.title}</title>{style}
    <h1>{study.title}</h1>
    <p>{summary.conditions(study)} Times are solar time, with the sun highest at 12:00.</p>{addressee}
    <p class="verdict">{summary.verdict(survey, findings)}</p>
    {plan.draw(study, survey, outlined)}{tables}{sections}
    </html>
    """
}

fn table_cells(row: [Text], is_heading: Bool) -> List<Html> {
  var cells = List<Html>()
  for cell in row {
    cells.push(if is_heading { "<th>{cell}</th>" } else { "<td>{cell}</td>" })
  }

  cells
}

fn loss_table(heading: Str, study: Study, survey: Survey, trial: Trial) -> Html {
  var rows = List<Html>()
  for index, row in summary.loss_rows(study, survey, trial) {
    cells = table_cells(row, is_heading: index == 0)
    is_over = index > 0 and not trial.outcomes[index - 1].is_allowed
    rows.push(if is_over { "<tr class='over'>{cells}</tr>" } else { "<tr>{cells}</tr>" })
  }

  "<h3>{heading}, {summary.design_label(trial.design)}</h3><table>{rows}</table>"
}

fn choice_table(study: Study, choices: [Design]) -> Html {
  var rows = List<Html>()
  for index, row in summary.choice_rows(study, choices) {
    rows.push("<tr>{table_cells(row, is_heading: index == 0)}</tr>")
  }

  "<h3>Choices that meet the limit</h3><table>{rows}</table>"
}

// `members` are the positions in the survey's list of the windows in one wall.
fn wall_section(study: Study, survey: Survey, findings: Findings, members: [Int]) -> Html {
  openings = members.map(at => survey.openings[at])
  first = openings[0]
  remedy = remedy_name(findings.verdict)
  (day, occasion) = day_to_draw(study, survey, findings, members)
  legend = drawing.legend(remedy)
  figures = elevation.through_day(survey, openings, day, findings.shown().design)
  """
    <h2>{first.building}, facing {first.facade.compass_point(study.orientation)}</h2>
    <p>{caption(day, occasion, remedy)}</p>{legend}<div class="elevations">{figures}</div>
    <p>In each calendar a column is a day and a row is an hour, and a cell's colors show how that
    hour's daylight is shared out. Point at a day to see its figures.</p>
    {members.map(at => window_section(study, survey, findings, at))}
    """
}

// What the legend and the captions call the design that's recommended in place of the proposal.
fn remedy_name(verdict: Verdict) -> Str? {
  match verdict {
    :lower_roof(_, _) => "the lower roof"
    :tallest_choice(_, _) => "the recommended design"
    :as_proposed | :no_height(_) | :no_design(_) => none
  }
}

// Why a wall is drawn on the day that it is.
type Occasion = worst_as_proposed | worst_with_remedy | mid_season

fn day_to_draw(
  study: Study,
  survey: Survey,
  findings: Findings,
  members: [Int],
) -> (Day, Occasion) {
  if worst_day(survey, findings.proposed, members) is some(day) { return (day, :worst_as_proposed) }
  if findings.verdict.remedy() is some(trial) and worst_day(survey, trial, members) is some(day) {
    return (day, :worst_with_remedy)
  }

  days = study.period().days()
  (days[days.size / 2], :mid_season)
}

fn caption(day: Day, occasion: Occasion, remedy: Str?) -> Text {
  picture = "This is the wall on {day.label()}"
  match occasion {
    :worst_as_proposed => "{picture}, the day on which its windows lose most."
    :worst_with_remedy => {
      name = remedy else panic("the day was chosen for a remedy")
      "These windows lose nothing as proposed. "
        + "{picture}, the day on which they lose most to {name}."
    }
    :mid_season => "These windows lose nothing. {picture}, in the middle of the season."
  }
}

// Returns none if these windows lose nothing on any day.
fn worst_day(survey: Survey, trial: Trial, members: [Int]) -> Day? {
  var lost_by_day = Map<Day, Int>()
  for index, hour in survey.sky.hours {
    lost = members.sum(at => trial.outcomes[at].hourly[index].lost)
    if lost > 0 { lost_by_day.get_or_insert(hour.day, 0) += lost }
  }

  lost_by_day.entry_list().max_by(entry => entry.value)?.key
}

// `at` is the window's position in the survey's list.
fn window_section(study: Study, survey: Survey, findings: Findings, at: Int) -> Html {
  opening = survey.openings[at]
  cells = calendar.cells_of(survey, findings, at)
  picture = calendar.draw(study.period().days(), cells, survey.rays_per_hour(opening))
  "<h3>{opening.window.name}</h3>{picture}"
}
