import ./buildings { Meters }
import ./findings { Verdict }
import ./limit { Limit, Tenths }
import ./model { Model, worst_of }
import ./samples { pole, yard }
import ./search
import ./season { Day, Season }
import ./setbacks { Setback }
import ./sketches { Shape, meters }
import ./study { Study }

fn verdict_of(source: Str) -> Verdict { search.find(Survey.new(study.parse(source))).verdict }

fn pole_with(listed: Str) -> Text {
  pole.replace(`"step": 0.5`, `"step": 1, "setbacks": [` + listed + "]")
}

// survey.tests works out that the slab may be 0.712 m above the window's middle for each meter that
// it's away. So eaves at 12, 11, 10 and 9 m need it to be 15.5, 14.1, 12.7 and 11.3 m away.
test "each lower height that keeps more floor is a choice, and the tallest is recommended" {
  verdict = verdict_of(pole_with(`{ "wall": 3, "most": 5, "step": 2.5 }`))
  :tallest_choice(recommended, choices) = verdict else panic("there are choices")
  expect choices.map(choice => "{choice.eaves} {choice.moves[2]} {choice.floor()}")
    == ["11.000 5.000 10000.0", "9.000 2.500 15000.0", "8.000 0.000 20000.0"]
  expect recommended.design == choices[0]
}

test "nothing is searched if the proposal meets the limit" {
  source = pole_with(`{ "wall": 3, "most": 5 }`).replace(`"hours": 6`, `"hours": 8`)
  expect verdict_of(source) == :as_proposed
}

test "a footprint whose floor shows as zero can be a choice" {
  source = pole_with(`{ "wall": 3, "most": 9.999, "step": 10 }`).replace("1000", "20")
  :tallest_choice(_, choices) = verdict_of(source) else panic("there are choices")
  expect choices[0].eaves == 12 and choices[0].floor() == 0
}

// This slab is 40 m long, and the window is opposite its middle. Taking 15 m off either end spares
// the same two hours.
test "if floor and sun are the same, the wall with the lower number stays" {
  ends = `{ "wall": 2, "most": 15, "step": 15 }, { "wall": 4, "most": 15, "step": 15 }`
  verdict = verdict_of(pole_with(ends).replace("1000", "20"))
  expect verdict.remedy()?.design.moves == [0, 0, 0, 15]
}

// What a plain tracer makes of one design. `worst` is the first of the windows that lose most, of
// those that are over the limit.
data Traced { design: Design, lost: Int, worst: Size? }

fn traced(plain: Model, design: Design, permille: Int) -> Traced {
  tallies = plain.tallies("Barn", design)
  Traced { design, lost: tallies.sum(tally => tally.lost), worst: worst_of(tallies, permille) }
}

fn Traced.tie_break(self) -> (Int, Meters, Meters, Meters, Meters) {
  [one, two, three, four] = @design.moves
  (@lost, one, two, three, four)
}

type Allowance = Int where 0 <= it <= 400
type Reach = Int where 0 <= it <= 6

// The yard on one day. If its addition is square, then many footprints have the same floor.
data Offer { is_square: Bool, shape: Shape, reaches: [Reach; 4] }

fn Offer.study(self, permille: Allowance) -> Study {
  described = study.parse(yard)
  listed = [4, 3, 2, 1].filter(wall => wall == 3 or @reaches[wall - 1] > 0).map(wall => {
    Setback { wall, most: meters(max(@reaches[wall - 1], 1)), step: 3 }
  })

  square: buildings.Footprint = [[9, -16], [18, -16], [18, -7], [9, -7]]
  corners = if @is_square { square } else { described.addition.corners }
  Study {
    ..described,
    addition: Addition {
      ..described.addition,
      corners,
      roof: @shape.roof(rise: 1.5),
      lowest_eaves: 3,
      step: 1,
      setbacks: listed,
    },
    season: Season { from: Day { of_year: 334 }, to: Day { of_year: 334 } },
    samples_per_hour: 6,
    window_grid: 1,
    limit: Limit { hours: none, percent: Tenths.units(permille) },
  }
}

fn expect_plain_findings(offer: Offer, permille: Allowance) {
  described = offer.study(permille)
  plain = Model.new(described)
  verdict = search.find(Survey.new(described)).verdict
  if traced(plain, described.addition.proposal(), permille).worst is none {
    expect verdict == :as_proposed
    return
  }

  var expected = List<Design>(), tried = List<Traced>()
  for eaves in [Meters(6), 5, 4, 3] {
    tried = described.addition.footprints()
      .map(footprint => traced(plain, Design { ..footprint, eaves }, permille))
    allowed = tried.filter(one => one.worst is none)
    most = allowed.map(one => one.design.floor()).max() else continue
    best = allowed.filter(one => one.design.floor() == most).sorted_by(one => one.tie_break())[0]
    if expected.all(taller => taller.floor() < most) { expected.push(best.design) }
  }

  if expected.first() is some(tallest) {
    :tallest_choice(recommended, choices) = verdict else panic("there are choices")
    expect choices == expected and recommended.design == tallest
  } else {
    smallest = tried.sorted_by(one => (one.design.floor(), one.tie_break()))[0]
    :no_design(refused) = verdict else panic("no design will do")
    expect refused.design == smallest.design and worst_window(refused) == smallest.worst
  }
}

test "the findings are those of a plain tracer that tries every design in full" (
  offer: Offer,
  permille: Allowance,
) {
  set_time_limit(120s)
  expect_plain_findings(offer, permille)
}

// Generated offers seldom have a tie that matters.
test "ties in floor are broken as a plain tracer breaks them, at any limit" {
  set_time_limit(120s)
  reaches: [Reach; 4] = each([3, 3, 3, 3], [0, 6, 6, 6], [1, 1, 1, 1])
  for permille in 0..=400 by 20 {
    expect_plain_findings(Offer { is_square: true, shape: :gable, reaches }, permille)
  }
}
