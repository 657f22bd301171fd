// A hip roof is the same from whichever wall it's described.

import server/scenarios
import ./streets { Street, building, cottage, expect_findings, window }

test "an oblong hip roof comes down as far, whichever wall is first" with scenarios {
  corners = each(
    "[[19, -24], [19, -16], [-11, -16], [-11, -24]]",
    "[[-11, -24], [19, -24], [19, -16], [-11, -16]]",
  )
  street = Street {
    period: :ten_days,
    limit: :hours(20),
    addition: """
      \{
        "corners": {corners}, "roof": \{ "shape": "hip", "rise": 2.8 },
        "base": 3, "eaves": 5, "lowest_eaves": 3, "step": 0.5
      }
      """,
    buildings: [
      cottage([window("Kitchen", left: 3, sill: 1.05)]),
      building("Hall", "[[-11, -24], [19, -24], [19, -16], [-11, -16]]", eaves: 3),
    ],
  }

  findings = """
    As proposed, eaves at 5 m, top at 7.8 m:
    Window            Faces  Sun now    Lost  Share  Before noon  Limit
    Cottage, Kitchen  S       75.0 h  62.5 h  83.4%       31.3 h  OVER

    Recommended, eaves at 3 m, top at 5.8 m:
    Window            Faces  Sun now    Lost  Share  Before noon  Limit
    Cottage, Kitchen  S       75.0 h  10.5 h  14.0%        5.3 h  met

    Lower the eaves by 2 m, to 3 m, to meet the limit at every window. With the eaves at 3.5 m, Cottage, Kitchen would lose 25.9 h (34.5%).
    """
  expect_findings(street, findings)
}

test "a copy takes nothing from an oblong hip roof that starts from a short wall" with scenarios {
  hall = `
    {
      "name": "Hall", "corners": [[19, -24], [19, -16], [-11, -16], [-11, -24]],
      "eaves": 3.5, "roof": { "shape": "hip", "rise": 3 }
    }
    `
  street = Street {
    period: :ten_days,
    limit: :hours(0),
    addition: `
      {
        "corners": [[-11, -24], [19, -24], [19, -16], [-11, -16]],
        "base": 0, "eaves": 3.5, "lowest_eaves": 3.5, "roof": { "shape": "hip", "rise": 3 }
      }
      `,
    buildings: [cottage([window("Kitchen", left: 3, sill: 1)]), hall],
  }

  findings = """
    As proposed, eaves at 3.5 m, top at 6.5 m:
    Window            Faces  Sun now   Lost  Share  Before noon  Limit
    Cottage, Kitchen  S       41.0 h  0.0 h   0.0%        0.0 h  met

    The addition meets the limit at every window as proposed.
    """
  expect_findings(street, findings)
}
