import ./buildings { Meters }
import ./samples { pole, street, trial_at }
import ./season
import ./limit
import ./study
import ./tracing { Tally }

fn at_the_pole(limit: Str) -> Findings {
  find_tallest(Survey.new(study.parse(pole.replace(`"hours": 6`, limit))))
}

// survey.tests works out that two more hours go at 5.37, 5.69, 6.46, 8.12 and 12.32 m.
test "it finds the tallest roof that meets the limit" {
  :lower_roof(recommended, refused) =
    at_the_pole(`"hours": 6`).verdict else panic("a lower roof will do")
  expect recommended.design.eaves == 8 and refused.design == study.parse(pole).addition.at(8.5)
  expect worst_window(refused) == 0 and refused.outcomes[0].total == Tally { now: 12, lost: 8 }
  expect at_the_pole(`"hours": 5.9`).verdict.remedy()?.design.eaves == 6
  expect at_the_pole(`"percent": 20`).verdict.remedy()?.design.eaves == 5.5
  expect at_the_pole(`"hours": 0`).verdict.remedy()?.design.eaves == 5
}

test "a proposal that meets the limit is kept" {
  expect at_the_pole(`"hours": 8`).verdict == :as_proposed
}

test "nothing is recommended if even the lowest roof takes too much" {
  described = study.parse(pole.replace(`"lowest_eaves": 5`, `"lowest_eaves": 9`))
  found = find_tallest(Survey.new(described))
  expect found.verdict is :no_height(refused)
    and refused.design.eaves == 9
    and worst_window(refused) == 0
}

type Allowance = Int where 0 <= it <= 300

// With a limit in percent, the window that loses most isn't always the last to come within it.
test "on the sample street it agrees with tracing every height in full" (permille: Allowance) {
  described = study.Study {
    ..study.parse(street),
    season: season.Season { from: season.Day { of_year: 15 }, to: season.Day { of_year: 15 } },
    samples_per_hour: 2,
    window_grid: 1,
    limit: limit.Limit { hours: none, percent: limit.Tenths.units(permille) },
  }

  survey = Survey.new(described)
  var tallest: Position? = none
  for decimeters in 70..=96 {
    eaves = Meters.units(decimeters * 100)
    totals = trial_at(survey, eaves).outcomes.map(outcome => outcome.total)
    if totals.all(total => total.lost * 1000 <= total.now * permille) { tallest = eaves }
  }

  verdict = find_tallest(survey).verdict
  expect (verdict is :as_proposed) == (tallest == 9.6)
  if tallest != 9.6 { expect verdict.remedy()?.design.eaves == tallest }
}
