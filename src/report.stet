// The illustrated report, as one page that needs no other files.

import markup
import ./calendar { Cell }
import ./drawing
import ./search { Findings }
import ./study { Study }
import ./summary
import ./survey { Survey, Trial }

const style: Html = embed "style.html"

pub fn page(study: Study, survey: Survey, findings: Findings) -> Html {
  var tables: List<Html> = [loss_table("As proposed", study, survey, findings.proposed)]
  if summary.lower_roof(findings) is some(trial) {
    tables.push(loss_table("Recommended", study, survey, trial))
  }

  legend = drawing.legend(summary.lower_roof(findings) is not none)
  windows = List.filled_by(survey.openings.size, at => window_section(study, survey, findings, at))
  """
    <!doctype html>
    <html lang="en"><meta charset="utf-8"><title>{study.title}</title>{style}
    <h1>{study.title}</h1>
    <p>{summary.conditions(study)} Times are solar time, with the sun highest at 12:00.</p>
    <p class="verdict">{summary.verdict(survey, findings)}</p>
    {tables}{legend}{windows}
    </html>
    """
}

fn loss_table(heading: Str, study: Study, survey: Survey, trial: Trial) -> Html {
  var rows = List<Html>()
  for index, row in summary.loss_rows(study, survey, trial) {
    var cells = List<Html>()
    for cell in row {
      cells.push(if index == 0 { "<th>{cell}</th>" } else { "<td>{cell}</td>" })
    }

    is_over = index > 0 and not trial.outcomes[index - 1].is_allowed
    rows.push(if is_over { "<tr class='over'>{cells}</tr>" } else { "<tr>{cells}</tr>" })
  }

  "<h3>{heading}, {summary.heights_label(study, trial.eaves)}</h3><table>{rows}</table>"
}

// `at` is the window's position in the survey's list.
fn window_section(study: Study, survey: Survey, findings: Findings, at: Int) -> Html {
  opening = survey.openings[at]
  proposed = findings.proposed.outcomes[at]
  lowered = (summary.lower_roof(findings) else findings.proposed).outcomes[at]
  var cells = List<Cell>()
  for index, hour in survey.sky.hours {
    cells.push(Cell {
      hour,
      proposed: proposed.hourly[index],
      still_lost: lowered.hourly[index].lost,
    })
  }

  picture = calendar.draw(study.period().days(), cells, survey.rays_per_hour(opening))
  "<h3>{opening.label()}</h3>{picture}"
}
