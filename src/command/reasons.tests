// Which window a verdict names as its reason, for the architect and for a neighbor.

import server/scenarios { run_command, write_file }
import /src/buildings { Meters }
import /src/limit { Tenths }
import /src/main { with_tool }
import ./streets {
  Street, bedroom, building, cottage, expect_findings, forge, kitchen, living_room, plain_story,
  shop, story, two_neighbors, window,
}

test "the architect's reason is the worst window, whether or not a height will do" with scenarios {
  lowered = """
    Recommended, eaves at 5.5 m, top at 5.5 m:
    Window                      Faces  Sun now    Lost  Share  Before noon  Limit
    Cottage, Kitchen            S      248.0 h  12.3 h   5.0%       12.3 h  met
    Cottage, Bedroom            S      248.0 h   0.0 h   0.0%        0.0 h  met
    The Old Forge, Living room  S      248.0 h  41.0 h  16.6%        0.0 h  met

    Lower the eaves by 1 m, to 5.5 m, to meet the limit at every window.
    """
  (hours, lowest, verdict) = each(
    (Tenths(35), Meters(6), "No height that was tried meets the limit."),
    (Tenths(50), Meters(5), lowered),
  )
  street = Street {
    limit: :hours(hours),
    addition: plain_story(eaves: 6.5, lowest),
    buildings: two_neighbors,
  }

  findings = """
    As proposed, eaves at 6.5 m, top at 6.5 m:
    Window                      Faces  Sun now    Lost  Share  Before noon  Limit
    Cottage, Kitchen            S      248.0 h  85.8 h  34.6%       58.3 h  OVER
    Cottage, Bedroom            S      248.0 h   0.0 h   0.0%        0.0 h  met
    The Old Forge, Living room  S      248.0 h  81.4 h  32.9%        0.0 h  OVER

    {verdict} With the eaves at 6 m, The Old Forge, Living room would lose 64.9 h (26.2%).
    """
  expect_findings(street, findings)
}

// The kitchen loses most as proposed, and is still over the limit at 6 m, which is enough for the
// search to refuse that height.
test "a reason is the window that loses most, not the one the search met" with scenarios {
  street = Street {
    limit: :hours(35),
    addition: plain_story(eaves: 6.5, lowest: 6),
    buildings: [cottage([kitchen, bedroom]), forge([living_room], name: "Cottage"), shop()],
  }

  with_tool(() => {
    write_file("x", street.json())
    for command in ["x", "x --neighbor Cottage"] {
      expect run_command(command).stdout
        .ends_with(" 6 m, Cottage, Living room would lose 64.9 h (26.2%).\n")
    }
  })
}

test "a neighbor's reason is their own window, though next door loses more" with scenarios {
  street = Street {
    limit: :hours(65),
    addition: plain_story(eaves: 6.5, lowest: 5),
    buildings: two_neighbors,
  }

  findings = """
    As proposed, eaves at 6.5 m, top at 6.5 m:
    Window                      Faces  Sun now    Lost  Share  Before noon  Limit
    The Old Forge, Living room  S      248.0 h  81.4 h  32.9%        0.0 h  OVER

    Recommended, eaves at 6 m, top at 6 m:
    Window                      Faces  Sun now    Lost  Share  Before noon  Limit
    The Old Forge, Living room  S      248.0 h  64.9 h  26.2%        0.0 h  met

    Lower the eaves by 0.5 m, to 6 m, to meet the limit at every window. With the eaves at 6.5 m, The Old Forge, Living room would lose 81.4 h (32.9%).
    """
  expect_findings(street, findings, neighbor: "The Old Forge")
}

test "a neighbor whose rows all say met is told why no height will do" with scenarios {
  street = Street {
    limit: :hours(55),
    addition: plain_story(eaves: 6, lowest: 6),
    buildings: two_neighbors,
  }

  findings = """
    As proposed, eaves at 6 m, top at 6 m:
    Window            Faces  Sun now    Lost  Share  Before noon  Limit
    Cottage, Kitchen  S      248.0 h  51.5 h  20.8%       38.3 h  met
    Cottage, Bedroom  S      248.0 h   0.0 h   0.0%        0.0 h  met

    No height that was tried meets the limit. With the eaves at 6 m, a window of another building would be over the limit.
    """
  expect_findings(street, findings, neighbor: "Cottage")
}

test "a neighbor is told if the last step down is for another building's sake" with scenarios {
  street = Street {
    limit: :hours(55),
    addition: plain_story(eaves: 6.5, lowest: 5),
    buildings: two_neighbors,
  }

  findings = """
    As proposed, eaves at 6.5 m, top at 6.5 m:
    Window            Faces  Sun now    Lost  Share  Before noon  Limit
    Cottage, Kitchen  S      248.0 h  85.8 h  34.6%       58.3 h  OVER
    Cottage, Bedroom  S      248.0 h   0.0 h   0.0%        0.0 h  met

    Recommended, eaves at 5.5 m, top at 5.5 m:
    Window            Faces  Sun now    Lost  Share  Before noon  Limit
    Cottage, Kitchen  S      248.0 h  12.3 h   5.0%       12.3 h  met
    Cottage, Bedroom  S      248.0 h   0.0 h   0.0%        0.0 h  met

    Lower the eaves by 1 m, to 5.5 m, to meet the limit at every window. With the eaves at 6 m, a window of another building would be over the limit.
    """
  expect_findings(street, findings, neighbor: "Cottage")
}

test "a design that's refused for another building's sake is named with its setbacks"
    with scenarios {
  street = Street {
    limit: :hours(52),
    addition: story(`
      "eaves": 6.5, "lowest_eaves": 6, "step": 0.5, "setbacks": [{ "wall": 3, "most": 0.5 }]
      `),
    buildings: two_neighbors,
  }

  findings = """
    As proposed, eaves at 6.5 m, top at 6.5 m:
    Window            Faces  Sun now    Lost  Share  Before noon  Limit
    Cottage, Kitchen  S      248.0 h  85.8 h  34.6%       58.3 h  OVER
    Cottage, Bedroom  S      248.0 h   0.0 h   0.0%        0.0 h  met

    No design that was tried meets the limit. With the eaves at 6 m and wall 3 back 0.5 m, a window of another building would be over the limit.
    """
  expect_findings(street, findings, neighbor: "Cottage")
}

test "the reason is a window that's over the limit, though another loses more hours"
    with scenarios {
  parlor = window("Parlor", left: 2, sill: 1.1)
  street = Street {
    limit: :percent(36),
    addition: plain_story(eaves: 6.5, lowest: 6.5),
    buildings: [
      cottage([kitchen]),
      building("Lodge", "[[13, 0], [20, 0], [20, 6], [13, 6]]", eaves: 5, [parlor]),
      shop(),
    ],
    walls: [`{ "from": [17.3, -9], "to": [17.3, 0], "top": 4 }`],
  }

  findings = """
    As proposed, eaves at 6.5 m, top at 6.5 m:
    Window            Faces  Sun now    Lost  Share  Before noon  Limit
    Cottage, Kitchen  S      248.0 h  85.8 h  34.6%       58.3 h  met
    Lodge, Parlor     S      142.3 h  73.3 h  51.5%        0.0 h  OVER

    No height that was tried meets the limit. With the eaves at 6.5 m, Lodge, Parlor would lose 73.3 h (51.5%).
    """
  expect_findings(street, findings)
}

test "if the steps miss the lowest height, the reason is for the last step above it"
    with scenarios {
  street = Street {
    limit: :hours(30),
    addition: story(`"eaves": 6.5, "lowest_eaves": 5.65, "step": 0.35`),
    buildings: [cottage([kitchen]), shop()],
  }

  findings = """
    As proposed, eaves at 6.5 m, top at 6.5 m:
    Window            Faces  Sun now    Lost  Share  Before noon  Limit
    Cottage, Kitchen  S      248.0 h  85.8 h  34.6%       58.3 h  OVER

    Recommended, eaves at 5.65 m, top at 5.65 m:
    Window            Faces  Sun now    Lost  Share  Before noon  Limit
    Cottage, Kitchen  S      248.0 h  24.5 h   9.9%       20.8 h  met

    Lower the eaves by 0.85 m, to 5.65 m, to meet the limit at every window. With the eaves at 5.8 m, Cottage, Kitchen would lose 41.3 h (16.7%).
    """
  expect_findings(street, findings)
}
