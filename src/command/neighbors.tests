// A copy for one neighbor, from --neighbor.

import server/scenarios { read_file, run_command, write_file }
import /src/main { refused, with_tool }
import /src/samples { pole }
import ./streets {
  Street, bedroom, building, cottage, expect_findings, forge, kitchen, plain_story, shop, story,
  two_neighbors, window,
}

test "a neighbor's tables have only their rows, in columns that fit them" with scenarios {
  street = Street {
    limit: :hours(65),
    addition: plain_story(eaves: 6.5, lowest: 5),
    buildings: two_neighbors,
  }

  findings = """
    As proposed, eaves at 6.5 m, top at 6.5 m:
    Window            Faces  Sun now    Lost  Share  Before noon  Limit
    Cottage, Kitchen  S      248.0 h  85.8 h  34.6%       58.3 h  OVER
    Cottage, Bedroom  S      248.0 h   0.0 h   0.0%        0.0 h  met

    Recommended, eaves at 6 m, top at 6 m:
    Window            Faces  Sun now    Lost  Share  Before noon  Limit
    Cottage, Kitchen  S      248.0 h  51.5 h  20.8%       38.3 h  met
    Cottage, Bedroom  S      248.0 h   0.0 h   0.0%        0.0 h  met

    Lower the eaves by 0.5 m, to 6 m, to meet the limit at every window. With the eaves at 6.5 m, Cottage, Kitchen would lose 85.8 h (34.6%).
    """
  expect_findings(street, findings, neighbor: "Cottage")
}

test "a neighbor's copy has the table of choices" with scenarios {
  street = Street {
    limit: :hours(65),
    addition: story(`
      "eaves": 6.5, "lowest_eaves": 5.5, "step": 0.5,
      "setbacks": [{ "wall": 3, "most": 3, "step": 1 }]
      `),
    buildings: [
      cottage([window("Kitchen", left: 3.3, sill: 1.25), bedroom]),
      forge([window("Living room", left: 1.5, sill: 1.25, width: 2.4)]),
      shop(),
    ],
  }

  findings = """
    As proposed, eaves at 6.5 m, top at 6.5 m:
    Window            Faces  Sun now    Lost  Share  Before noon  Limit
    Cottage, Kitchen  S      248.0 h  70.8 h  28.6%       46.5 h  OVER
    Cottage, Bedroom  S      248.0 h   0.0 h   0.0%        0.0 h  met

    Recommended, eaves at 6.5 m, top at 6.5 m, wall 3 back 1 m:
    Window            Faces  Sun now    Lost  Share  Before noon  Limit
    Cottage, Kitchen  S      248.0 h  48.3 h  19.5%       34.3 h  met
    Cottage, Bedroom  S      248.0 h   0.0 h   0.0%        0.0 h  met

    Choices that meet the limit:
    Eaves    Top  Wall 3    Floor  Corners
    6.5 m  6.5 m     1 m  84.0 m²  [[0, -24], [12, -24], [12, -17], [0, -17]]
      6 m    6 m     0 m  96.0 m²  [[0, -24], [12, -24], [12, -16], [0, -16]]

    Build with the eaves at 6.5 m and wall 3 back 1 m to meet the limit at every window. That keeps 84.0 m² of 96.0 m².
    """
  expect_findings(street, findings, neighbor: "Cottage")
}

test "a neighbor is told if the proposal meets the limit" with scenarios {
  street = Street {
    limit: :percent(40),
    addition: plain_story(eaves: 6.5, lowest: 5),
    buildings: two_neighbors,
  }

  findings = """
    As proposed, eaves at 6.5 m, top at 6.5 m:
    Window                      Faces  Sun now    Lost  Share  Before noon  Limit
    The Old Forge, Living room  S      248.0 h  81.4 h  32.9%        0.0 h  met

    The addition meets the limit at every window as proposed.
    """
  expect_findings(street, findings, neighbor: "The Old Forge")
}

test "a neighbor is told if no height will do" with scenarios {
  street = Street {
    limit: :hours(35),
    addition: plain_story(eaves: 6.5, lowest: 6),
    buildings: two_neighbors,
  }

  findings = """
    As proposed, eaves at 6.5 m, top at 6.5 m:
    Window                      Faces  Sun now    Lost  Share  Before noon  Limit
    The Old Forge, Living room  S      248.0 h  81.4 h  32.9%        0.0 h  OVER

    No height that was tried meets the limit. With the eaves at 6 m, The Old Forge, Living room would lose 64.9 h (26.2%).
    """
  expect_findings(street, findings, neighbor: "The Old Forge")
}

test "a house and its wing are one neighbor" with scenarios {
  upstairs = window("Living room", left: 1.9, sill: 3.4, width: 2.4)
  scullery = window("Scullery", left: 1, sill: 1.2, width: 1.2, height: 1)
  street = Street {
    limit: :hours(60),
    addition: plain_story(eaves: 6.5, lowest: 5),
    buildings: [
      cottage([kitchen, bedroom]),
      building("The Old Forge", "[[10, -4], [18, -4], [18, 6], [10, 6]]", eaves: 5, [upstairs]),
      shop(),
      building("Cottage", "[[-4, 1], [0, 1], [0, 5], [-4, 5]]", eaves: 3, [scullery]),
    ],
  }

  findings = """
    As proposed, eaves at 6.5 m, top at 6.5 m:
    Window             Faces  Sun now    Lost  Share  Before noon  Limit
    Cottage, Kitchen   S      248.0 h  85.8 h  34.6%       58.3 h  OVER
    Cottage, Bedroom   S      248.0 h   0.0 h   0.0%        0.0 h  met
    Cottage, Scullery  S      248.0 h  73.0 h  29.5%       73.0 h  OVER

    Recommended, eaves at 6 m, top at 6 m:
    Window             Faces  Sun now    Lost  Share  Before noon  Limit
    Cottage, Kitchen   S      248.0 h  51.5 h  20.8%       38.3 h  met
    Cottage, Bedroom   S      248.0 h   0.0 h   0.0%        0.0 h  met
    Cottage, Scullery  S      248.0 h  55.3 h  22.3%       55.3 h  met

    Lower the eaves by 0.5 m, to 6 m, to meet the limit at every window. With the eaves at 6.5 m, Cottage, Kitchen would lose 85.8 h (34.6%).
    """
  expect_findings(street, findings, neighbor: "Cottage")
}

// With the eaves at 6 m the kitchen loses 51.5 h, but the living room next door loses 64.9 h.
test "a neighbor's copy recommends no height that's over the limit next door" with scenarios {
  street = Street {
    limit: :hours(60),
    addition: plain_story(eaves: 6.5, lowest: 5),
    buildings: two_neighbors,
  }

  with_tool(() => {
    write_file("x", street.json())
    verdict = "\nLower the eaves by 1 m, to 5.5 m, to meet the limit at every window."
    expect run_command("x").stdout.contains(verdict + " With the eaves at 6 m, The Old Forge")
    expect run_command("x --neighbor Cottage").stdout.ends_with(
      verdict + " With the eaves at 6 m, a window of another building would be over the limit.\n"
    )
  })
}

test "a neighbor who has no window is refused, and no report is written" with scenarios {
  street = Street {
    limit: :hours(65),
    addition: plain_story(eaves: 6.5, lowest: 5),
    buildings: two_neighbors,
  }

  name = each("Shop", "cottage", "")
  with_tool(() => {
    write_file("x", street.json())
    expect run_command("x --neighbor '{name}' --report out")
      == refused(2, "--neighbor: no building named \"{name}\" has a window")
    expect read_file("out") is none
  })
}

test "a neighbor's name can't add a line to their copy" with scenarios {
  with_tool(() => {
    write_file("x", pole.replace("Hut", `H\nut`))
    expect run_command("x --neighbor 'H\nut'").stdout.lines()[2] == "Prepared for H\u{FFFD}ut."
  })
}
