// The search with walls that may be set back, and its table of choices.

import server/scenarios { run_command, write_file }
import /src/main { refused, with_tool }
import /src/samples { pole }
import ./streets {
  Allowance, Street, building, cottage, expect_findings, kitchen, shop, story, window,
}

// The cottage and the shop, in December and January.
fn by_the_shop(limit: Allowance, addition: Str) -> Street {
  buildings: List<Text> = [cottage([window("Kitchen", left: 3, sill: 1)]), shop()]
  Street { period: :two_months, limit, addition, buildings }
}

const flat_story = """
  "eaves": 6.5, "lowest_eaves": 4.5, "step": 0.5, "setbacks": [\{ "wall": 3, "most": 5 }]
  """

const hipped_story = """
  "eaves": 6.5, "lowest_eaves": 5, "step": 0.5, "roof": \{ "shape": "hip", "rise": 2 },
  "setbacks": [\{ "wall": 4, "most": 6, "step": 2 }, \{ "wall": 3, "most": 2, "step": 1 }]
  """

test "a wall is set back, and each lower height's floor is shown" with scenarios {
  street = by_the_shop(:hours(50), story(flat_story))

  findings = """
    As proposed, eaves at 6.5 m, top at 6.5 m:
    Window            Faces  Sun now     Lost  Share  Before noon  Limit
    Cottage, Kitchen  S      503.0 h  135.3 h  26.9%       92.5 h  OVER

    Recommended, eaves at 6.5 m, top at 6.5 m, wall 3 back 2.5 m:
    Window            Faces  Sun now    Lost  Share  Before noon  Limit
    Cottage, Kitchen  S      503.0 h  47.3 h   9.4%       33.8 h  met

    Choices that meet the limit:
    Eaves    Top  Wall 3    Floor  Corners
    6.5 m  6.5 m   2.5 m  66.0 m²  [[0, -24], [12, -24], [12, -18.5], [0, -18.5]]
      6 m    6 m     1 m  84.0 m²  [[0, -24], [12, -24], [12, -17], [0, -17]]
    5.5 m  5.5 m     0 m  96.0 m²  [[0, -24], [12, -24], [12, -16], [0, -16]]

    Build with the eaves at 6.5 m and wall 3 back 2.5 m to meet the limit at every window. That keeps 66.0 m² of 96.0 m².
    """
  expect_findings(street, findings)
}

test "a hip narrows with its walls, which go in order of number" with scenarios {
  street = by_the_shop(:percent(13), story(hipped_story))

  findings = """
    As proposed, eaves at 6.5 m, top at 8.5 m:
    Window            Faces  Sun now     Lost  Share  Before noon  Limit
    Cottage, Kitchen  S      503.0 h  157.4 h  31.3%      107.5 h  OVER

    Recommended, eaves at 6.5 m, top at 8 m, wall 3 back 1 m, wall 4 back 6 m:
    Window            Faces  Sun now    Lost  Share  Before noon  Limit
    Cottage, Kitchen  S      503.0 h  60.3 h  12.0%       60.3 h  met

    Choices that meet the limit:
    Eaves     Top  Wall 3  Wall 4    Floor  Corners
    6.5 m     8 m     1 m     6 m  42.0 m²  [[6, -24], [12, -24], [12, -17], [6, -17]]
      6 m   7.5 m     2 m     0 m  72.0 m²  [[0, -24], [12, -24], [12, -18], [0, -18]]
    5.5 m  7.25 m     1 m     0 m  84.0 m²  [[0, -24], [12, -24], [12, -17], [0, -17]]
      5 m     7 m     0 m     0 m  96.0 m²  [[0, -24], [12, -24], [12, -16], [0, -16]]

    Build with the eaves at 6.5 m, wall 3 back 1 m and wall 4 back 6 m to meet the limit at every window. That keeps 42.0 m² of 96.0 m².
    """
  expect_findings(street, findings)
}

test "a shed roof keeps its pitch as its high wall is set back" with scenarios {
  street = Street {
    limit: :hours(40),
    addition: story(`
      "eaves": 6, "lowest_eaves": 4, "step": 1, "roof": { "shape": "shed", "rise": 1.6 },
      "setbacks": [{ "wall": 3, "most": 9, "step": 2 }]
      `),
    buildings: [cottage([kitchen]), shop()],
  }

  findings = """
    As proposed, eaves at 6 m, top at 7.6 m:
    Window            Faces  Sun now    Lost  Share  Before noon  Limit
    Cottage, Kitchen  S      248.0 h  93.0 h  37.5%       62.0 h  OVER

    Recommended, eaves at 6 m, top at 6.8 m, wall 3 back 4 m:
    Window            Faces  Sun now    Lost  Share  Before noon  Limit
    Cottage, Kitchen  S      248.0 h  18.8 h   7.6%       14.0 h  met

    Choices that meet the limit:
    Eaves    Top  Wall 3    Floor  Corners
      6 m  6.8 m     4 m  48.0 m²  [[0, -24], [12, -24], [12, -20], [0, -20]]
      5 m  6.2 m     2 m  72.0 m²  [[0, -24], [12, -24], [12, -18], [0, -18]]
      4 m  5.6 m     0 m  96.0 m²  [[0, -24], [12, -24], [12, -16], [0, -16]]

    Build with the eaves at 6 m and wall 3 back 4 m to meet the limit at every window. That keeps 48.0 m² of 96.0 m².
    """
  expect_findings(street, findings)
}

test "least_floor rules out the tallest choice" with scenarios {
  street = by_the_shop(:percent(13), story(hipped_story + `, "least_floor": 60`))

  findings = """
    As proposed, eaves at 6.5 m, top at 8.5 m:
    Window            Faces  Sun now     Lost  Share  Before noon  Limit
    Cottage, Kitchen  S      503.0 h  157.4 h  31.3%      107.5 h  OVER

    Recommended, eaves at 6 m, top at 7.5 m, wall 3 back 2 m:
    Window            Faces  Sun now    Lost  Share  Before noon  Limit
    Cottage, Kitchen  S      503.0 h  57.4 h  11.5%       44.9 h  met

    Choices that meet the limit:
    Eaves     Top  Wall 3  Wall 4    Floor  Corners
      6 m   7.5 m     2 m     0 m  72.0 m²  [[0, -24], [12, -24], [12, -18], [0, -18]]
    5.5 m  7.25 m     1 m     0 m  84.0 m²  [[0, -24], [12, -24], [12, -17], [0, -17]]
      5 m     7 m     0 m     0 m  96.0 m²  [[0, -24], [12, -24], [12, -16], [0, -16]]

    Build with the eaves at 6 m and wall 3 back 2 m to meet the limit at every window. That keeps 72.0 m² of 96.0 m².
    """
  expect_findings(street, findings)
}

test "a tie in floor goes to the least sun lost at all windows" with scenarios {
  parlor = window("Parlor", left: 2, sill: 1)
  street = Street {
    period: :two_months,
    limit: :hours(150),
    addition: story(`
      "eaves": 7, "lowest_eaves": 7,
      "setbacks": [{ "wall": 2, "most": 4, "step": 2 }, { "wall": 4, "most": 4, "step": 2 }]
      `),
    buildings: [
      cottage([window("Kitchen", left: 3, sill: 1)]),
      building("Lodge", "[[13, 0], [20, 0], [20, 6], [13, 6]]", eaves: 5, [parlor]),
      shop(),
    ],
  }

  findings = """
    As proposed, eaves at 7 m, top at 7 m:
    Window            Faces  Sun now     Lost  Share  Before noon  Limit
    Cottage, Kitchen  S      503.0 h  161.2 h  32.1%      107.9 h  OVER
    Lodge, Parlor     S      496.3 h  144.3 h  29.1%        0.0 h  met

    Recommended, eaves at 7 m, top at 7 m, wall 2 back 2 m:
    Window            Faces  Sun now     Lost  Share  Before noon  Limit
    Cottage, Kitchen  S      503.0 h  134.8 h  26.8%       81.5 h  met
    Lodge, Parlor     S      496.3 h  126.9 h  25.6%        0.0 h  met

    Choices that meet the limit:
    Eaves  Top  Wall 2  Wall 4    Floor  Corners
      7 m  7 m     2 m     0 m  80.0 m²  [[0, -24], [10, -24], [10, -16], [0, -16]]

    Build with the eaves at 7 m and wall 2 back 2 m to meet the limit at every window. That keeps 80.0 m² of 96.0 m².
    """
  expect_findings(street, findings)
}

test "a crooked gable's walls move parallel to themselves" with scenarios {
  corners = "[[-1, -23], [0, -15], [12, -16.5], [13, -25]]"
  gabled_story = `
    "eaves": 6, "lowest_eaves": 4, "step": 1, "roof": { "shape": "gable", "rise": 2 },
    "setbacks": [{ "wall": 1, "most": 3.3, "step": 1.5 }, { "wall": 2, "most": 2, "step": 1 }]
    `
  street = Street {
    period: :two_months,
    limit: :hours(70),
    addition: story(gabled_story, corners),
    buildings: [cottage([window("Kitchen", left: 3, sill: 1)]), shop(corners)],
  }

  findings = """
    As proposed, eaves at 6 m, top at 8 m:
    Window            Faces  Sun now     Lost  Share  Before noon  Limit
    Cottage, Kitchen  S      503.0 h  151.0 h  30.1%       99.8 h  OVER

    Recommended, eaves at 6 m, top at 7.534 m, wall 1 back 3.3 m, wall 2 back 2 m:
    Window            Faces  Sun now    Lost  Share  Before noon  Limit
    Cottage, Kitchen  S      503.0 h  67.5 h  13.5%       64.9 h  met

    Choices that meet the limit:
    Eaves      Top  Wall 1  Wall 2     Floor  Corners
      6 m  7.534 m   3.3 m     2 m   62.5 m²  [[2.267, -23.467], [3.026, -17.394], [12.241, -18.546], [13, -25]]
      5 m  6.771 m   1.5 m     0 m   95.1 m²  [[0.485, -23.212], [1.488, -15.186], [12, -16.5], [13, -25]]
      4 m      6 m     0 m     0 m  107.3 m²  [[-1, -23], [0, -15], [12, -16.5], [13, -25]]

    Build with the eaves at 6 m, wall 1 back 3.3 m and wall 2 back 2 m to meet the limit at every window. That keeps 62.5 m² of 107.3 m².
    """
  expect_findings(street, findings)
}

test "a verdict never keeps more floor than was proposed" with scenarios {
  corners = "[[-7.1, -30.8], [15.3, -19.2], [15.0, -14.1], [-10.1, -24.1]]"
  offer = `"eaves": 6.5, "lowest_eaves": 5, "step": 0.5, "setbacks": [{ "wall": 2, "most": 0.001 }]`
  street = Street {
    limit: :hours(30),
    addition: story(offer, corners),
    buildings: [cottage([window("Kitchen", left: 3.1, sill: 1.1)]), shop(corners)],
  }

  findings = """
    As proposed, eaves at 6.5 m, top at 6.5 m:
    Window            Faces  Sun now    Lost  Share  Before noon  Limit
    Cottage, Kitchen  S      248.0 h  75.3 h  30.4%       68.9 h  OVER

    Recommended, eaves at 5 m, top at 5 m:
    Window            Faces  Sun now    Lost  Share  Before noon  Limit
    Cottage, Kitchen  S      248.0 h  24.2 h   9.8%       24.2 h  met

    Choices that meet the limit:
    Eaves  Top  Wall 2     Floor  Corners
      5 m  5 m     0 m  157.9 m²  [[-7.1, -30.8], [15.3, -19.2], [15, -14.1], [-10.1, -24.1]]

    Build with the eaves at 5 m to meet the limit at every window. That keeps 157.9 m² of 157.9 m².
    """
  expect_findings(street, findings)
}

test "if no design will do, the reason is for the smallest that loses least" with scenarios {
  tall_story = `
    "eaves": 8, "lowest_eaves": 7, "step": 1,
    "setbacks": [{ "wall": 1, "most": 6, "step": 3 }, { "wall": 3, "most": 6, "step": 3 }]
    `
  street = by_the_shop(:hours(5), story(tall_story))

  findings = """
    As proposed, eaves at 8 m, top at 8 m:
    Window            Faces  Sun now     Lost  Share  Before noon  Limit
    Cottage, Kitchen  S      503.0 h  182.0 h  36.2%      120.0 h  OVER

    No design that was tried meets the limit. With the eaves at 7 m and wall 3 back 6 m, Cottage, Kitchen would lose 6.3 h (1.3%).
    """
  expect_findings(street, findings)
}

test "setbacks aren't mentioned if the proposal meets the limit" with scenarios {
  street = by_the_shop(:hours(135.3), story(flat_story))

  findings = """
    As proposed, eaves at 6.5 m, top at 6.5 m:
    Window            Faces  Sun now     Lost  Share  Before noon  Limit
    Cottage, Kitchen  S      503.0 h  135.3 h  26.9%       92.5 h  met

    The addition meets the limit at every window as proposed.
    """
  expect_findings(street, findings)
}

test "a verdict names no wall if none moves" with scenarios {
  (lowest, verdict) = each(
    (
      "4.5",
      "Build with the eaves at 5.5 m to meet the limit at every window. That keeps 96.0 m² of 96.0 m².",
    ),
    (
      "6.5",
      "No design that was tried meets the limit. With the eaves at 6.5 m, Cottage, Kitchen would lose 135.3 h (26.9%).",
    ),
  )
  whole_floor = """
    "eaves": 6.5, "lowest_eaves": {lowest}, "step": 0.5,
    "setbacks": [\{ "wall": 3, "most": 5 }], "least_floor": 96
    """
  with_tool(() => {
    write_file("x", by_the_shop(:hours(50), story(whole_floor)).json())
    expect run_command("x").stdout.ends_with("\n{verdict}\n")
  })
}

test "with no setbacks listed, least_floor changes nothing" with scenarios {
  with_tool(() => {
    write_file("x", pole.replace(`"step"`, `"setbacks": [], "least_floor": 20000, "step"`))
    expect run_command("x") == run_command("pole.json")
  })
}

test "a wall that's listed twice is refused" with scenarios {
  twice = `
    "eaves": 6.5, "lowest_eaves": 4.5, "step": 0.5,
    "setbacks": [{ "wall": 3, "most": 5 }, { "wall": 3, "most": 2 }]
    `
  with_tool(() => {
    write_file("x", by_the_shop(:hours(50), story(twice)).json())
    expect run_command("x") == refused(2, `x: "addition.setbacks": can't list a wall twice`)
  })
}
