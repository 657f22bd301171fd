import ./additions { Addition }
import ./limit { Limit, Tenths }
import ./model { Model, worst_of }
import ./samples { farm, pole }
import ./setbacks { Setback }
import ./sketches { meters }
import ./study { Study }
import ./summary

fn street_of(source: Str) -> Survey { Survey.new(study.parse(source)) }

fn copy_for(street: Survey, name: Str) -> (Survey, Findings) {
  find(street, name) else panic("that neighbor has a window")
}

test "a name is matched exactly, and takes every block that has it" {
  street = street_of(farm)
  expect copy_for(street, "Barn").0.openings.map(opening => opening.label())
    == ["Barn, Stall", "Barn, Manger", "Barn, Forge"]
  expect copy_for(street, "Barn End").0.openings.map(opening => opening.label())
    == ["Barn End, Dairy", "Barn End, Pantry"]
  expect find(street, each("barn", "Barn ", "Bar", "End", "Stall", "Barn, Stall", "")) is none
}

// The hut and a tall kennel beside it, whose two windows are both in one place at this height.
fn pole_with_kennel(sill: Str) -> Text {
  window = """
    "wall": 1, "left": 1, "sill": {sill}, "width": 2, "height": 1
    """
  kennel = """
    \{
      "name": "Kennel", "corners": [[2, 0], [6, 0], [6, 3], [2, 3]], "eaves": 20,
      "windows": [\{ "name": "First", {window} }, \{ "name": "Second", {window} }]
    },
    """
  pole.replace(`"buildings": [`, `"buildings": [` + kennel)
}

fn verdict_for(source: Str, name: Str) -> Text {
  (own, findings) = copy_for(street_of(source), name)
  summary.verdict(own, findings)
}

// The kennel's windows are so high that the slab takes nothing from them.
test "a neighbor who loses nothing is told of a height that takes too much next door" {
  source = pole_with_kennel(sill: "15")
  expect verdict_for(source, "Kennel")
    == "Lower the eaves by 4 m, to 8 m, to meet the limit at every window. "
      + "With the eaves at 8.5 m, a window of another building would be over the limit."
  expect verdict_for(source.replace(`"lowest_eaves": 5`, `"lowest_eaves": 9`), "Kennel")
    == "No height that was tried meets the limit. "
      + "With the eaves at 9 m, a window of another building would be over the limit."
  expect verdict_for(source.replace(`"hours": 6`, `"hours": 8`), "Kennel")
    == "The addition meets the limit at every window as proposed."
}

test "of two windows that lose the same, the first is the reason" {
  expect verdict_for(pole_with_kennel(sill: "0.5"), "Kennel")
    .ends_with(" With the eaves at 8.5 m, Kennel, First would lose 8.0 h (66.7%).")
}

type Allowance = Int where 0 <= it <= 700
type Lowest = Int where 2 <= it <= 6

// The farm on one day.
fn farm_with(permille: Allowance, lowest: Lowest, has_setbacks: Bool) -> Study {
  base = study.parse(farm.replace("11-30", "12-02"))
  Study {
    ..base,
    limit: Limit { hours: none, percent: Tenths.units(permille) },
    addition: Addition {
      ..base.addition,
      lowest_eaves: meters(lowest),
      setbacks: if has_setbacks { [Setback { wall: 3, most: 2, step: 2 }] } else { [] },
    },
  }
}

// Every trial that the findings have.
fn trials(found: Findings) -> List<Trial> {
  match found.verdict {
    :as_proposed => [found.proposed]
    :lower_roof(recommended, refused) => [found.proposed, recommended, refused]
    :no_height(trial) | :tallest_choice(trial, _) | :no_design(trial) => [found.proposed, trial]
  }
}

test "a copy has the street's designs, and a plain tracer's figures and reason" (
  permille: Allowance,
  lowest: Lowest,
  has_setbacks: Bool,
) {
  set_time_limit(120s)
  described = farm_with(permille, lowest, has_setbacks)
  plain = Model.new(described)
  street = Survey.new(described)
  whole = search.find(street)
  for name in ["Barn", "Barn End"] {
    (_, found) = copy_for(street, name)
    expect trials(found).map(trial => trial.design) == trials(whole).map(trial => trial.design)
    expect found.verdict.remedy()?.design == whole.verdict.remedy()?.design
    if whole.verdict is :tallest_choice(_, choices) {
      expect found.verdict is :tallest_choice(_, theirs) and theirs == choices
    } else {
      expect found.verdict is not :tallest_choice(_, _)
    }

    for trial in trials(found) {
      tallies = plain.tallies(name, trial.design)
      expect trial.outcomes.map(outcome => outcome.total) == tallies
      expect worst_window(trial) == worst_of(tallies, permille)
    }
  }
}

test "a neighbor's verdict has a reason just where the architect's does, and for her design" (
  permille: Allowance,
  lowest: Lowest,
  has_setbacks: Bool,
) {
  set_time_limit(120s)
  described = farm_with(permille, lowest, has_setbacks)
  plain = Model.new(described)
  street = Survey.new(described)
  whole = search.find(street)
  (advice, her_reason) = summary.verdict(street, whole).cut_text(" With ")
  for name in ["Barn", "Barn End"] {
    (own, found) = copy_for(street, name)
    verdict = summary.verdict(own, found)
    :lower_roof(_, refused) | :no_height(refused) | :no_design(refused) = whole.verdict else {
      expect her_reason is none and verdict == advice
      continue
    }

    reason = her_reason else panic("a design was refused")
    start = "{advice} With {reason.cut_text(", Barn").0}, "
    if worst_of(plain.tallies(name, refused.design), permille) is not none {
      expect verdict.starts_with("{start}{name}, ")
    } else {
      expect verdict == "{start}a window of another building would be over the limit."
    }
  }
}
