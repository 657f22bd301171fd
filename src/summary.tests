import ./model { Model }
import ./samples { pole, trial_at, yard }
import ./search

// The window loses the four hours on each side of the time at which it faces the sun. Each turn of
// 15 degrees makes that an hour later.
test "before noon counts the hours from midnight to 12:00" {
  by_turns = [4, 3, 2, 1, 0, 0, 0, 0, 0, 1, 2, 3, 4, 5, 6, 7, 8, 8, 8, 8, 8, 7, 6, 5]
  for turns, hours in by_turns {
    described = study.parse(pole.replace(`"orientation": 0`, `"orientation": ` + "{turns * 15}"))
    survey = Survey.new(described)
    rows = loss_rows(described, survey, trial_at(survey, 12))
    expect rows[0][5] == "Before noon" and rows[1][5] == "{hours}.0 h" and rows[1][3] == "8.0 h"
  }
}

test "both tables and the verdict have a plain tracer's figures" {
  described = study.parse(yard)
  survey = Survey.new(described)
  plain = Model.new(described)
  barn = described.buildings[0]
  [_, proposed, recommended, last] = text(described, survey, search.find(survey))
      .split_text("\n\n")
      .list()
    else panic("there are four sections")
  for (section, heading, eaves, marks) in [
    (
      proposed,
      "As proposed, eaves at 6 m, top at 7 m:",
      buildings.Meters(6),
      ["OVER", "met", "OVER"],
    ),
    (
      recommended,
      "Recommended, eaves at 3 m, top at 4 m:",
      buildings.Meters(3),
      ["met", "met", "met"],
    ),
  ] {
    lines = section.lines()
    expect lines.size == 5 and lines[0] == heading
    for at, window in barn.windows {
      faces = if window.wall == 1 { "SSW" } else { "WNW" }
      expect lines[at + 2].words().list().join(" ")
        == "Barn, {window.name} {faces} {plain.figures(barn, window, described.addition.at(eaves)).join(" ")} {marks[at]}"
    }
  }

  dairy = plain.figures(barn, barn.windows[2], described.addition.at(3.5))
  expect last
    == "Lower the eaves by 3 m, to 3 m, to meet the limit at every window. "
      + "With the eaves at 3.5 m, Barn, Dairy would lose {dairy[1]} ({dairy[2]}).\n"
}

test "a southern study says so, and has the southern winter" {
  southern = Study { ..study.parse(yard), latitude: -33.9, season: none }
  expect conditions(southern)
    == "Direct sun from 1 Jun to 31 Aug at 33.9° S. Each window may lose up to 20.0%."
}

test "each choice, proposed outright from its row, meets the limit with the same figures" {
  shape = each("gable", "hip", "shed")
  listed =
    `"setbacks": [{ "wall": 4, "most": 7, "step": 3.333 }, { "wall": 3, "most": 3, "step": 1.7 }]`
  source = yard.replace("gable", shape)
  described = study.parse(source.replace(`"step": 0.5`, `"step": 1, ` + listed))
  survey = Survey.new(described)
  :tallest_choice(_, choices) = search.find(survey).verdict else panic("there are choices")
  expect choices.size >= 2
  for at, row in choice_rows(described, choices)[1..] {
    [eaves, top] = row[..2].filter_map(cell => buildings.Meters.read(cell.trim_suffix(" m")))
      else panic("a row starts with two heights")
    outright = study.parse(
      source
        .replace("[[9, -14], [24, -13], [23, -7], [9, -8]]", row[5])
        .replace(`"rise": 1`, `"rise": ` + "{top - eaves}")
        .replace(`"eaves": 6`, `"eaves": ` + "{eaves}")
    )

    again = search.find(Survey.new(outright))
    expect again.verdict == :as_proposed and "{again.proposed.design.floor()} m²" == row[4]
    expect again.proposed.outcomes == survey.trial(choices[at]).outcomes
  }
}
