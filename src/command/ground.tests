// What stands on the ground, and what has open air below it.

import server/scenarios { run_command, write_file }
import /src/main { refused, with_tool }
import ./streets { Street, building, cottage, expect_findings, window }

test "no sun comes through the hill under a terrace" with scenarios {
  terrace = `
    {
      "name": "Terrace", "corners": [[-26, -20], [34, -20], [34, -12], [-26, -12]],
      "base": 7, "eaves": 13, "roof": { "shape": "gable", "rise": 3 }
    }
    `
  street = Street {
    period: :ten_days,
    limit: :hours(0),
    addition: `
      {
        "corners": [[-2, -38], [10, -38], [10, -30], [-2, -30]],
        "base": 6, "eaves": 10, "lowest_eaves": 8, "step": 0.5
      }
      `,
    buildings: [
      cottage([window("Kitchen", left: 3, sill: 1)]),
      terrace,
      building("House", "[[-2, -38], [10, -38], [10, -30], [-2, -30]]", eaves: 6),
    ],
  }

  findings = """
    As proposed, eaves at 10 m, top at 10 m:
    Window            Faces  Sun now   Lost  Share  Before noon  Limit
    Cottage, Kitchen  S        0.0 h  0.0 h   0.0%        0.0 h  met

    The addition meets the limit at every window as proposed.
    """
  expect_findings(street, findings)
}

test "no sun reaches a basement under a garden wall" with scenarios {
  flats = """
    \{
      "name": "Flats", "corners": [[0, 0], [8, 0], [8, 6], [0, 6]], "base": -2.5, "eaves": 6,
      "windows": [{window("Basement", left: 3, sill: -1.4)}]
    }
    """
  street = Street {
    period: :ten_days,
    limit: :percent(20),
    addition: `
      {
        "corners": [[6, -34], [18, -34], [18, -26], [6, -26]],
        "base": 3, "eaves": 7, "lowest_eaves": 3.5, "step": 0.5
      }
      `,
    buildings: [flats, building("Shop", "[[6, -34], [18, -34], [18, -26], [6, -26]]", eaves: 3)],
    walls: [`{ "from": [-9, -6.1], "to": [3.1, -6.1], "top": 1.8 }`],
  }

  findings = """
    As proposed, eaves at 7 m, top at 7 m:
    Window           Faces  Sun now    Lost  Share  Before noon  Limit
    Flats, Basement  S       43.8 h  17.5 h  40.0%       17.5 h  OVER

    Recommended, eaves at 5.5 m, top at 5.5 m:
    Window           Faces  Sun now   Lost  Share  Before noon  Limit
    Flats, Basement  S       43.8 h  5.9 h  13.5%        5.9 h  met

    Lower the eaves by 1.5 m, to 5.5 m, to meet the limit at every window. With the eaves at 6 m, Flats, Basement would lose 11.9 h (27.2%).
    """
  expect_findings(street, findings)
}

test "light passes under a footbridge, and under a wall only if that's raised too" with scenarios {
  (raised, row) = each(("true", "29.9 h  3.7 h  12.2%"), ("false", "21.2 h  3.7 h  17.2%"))
  footbridge = `
    {
      "name": "Footbridge", "corners": [[-20, -13], [28, -13], [28, -11], [-20, -11]],
      "base": 4.5, "eaves": 7, "raised": true
    }
    `
  wall = """
    \{ "from": [-3, -6.1], "to": [3.1, -6.1], "base": 2.5, "top": 4, "raised": {raised} }
    """
  street = Street {
    period: :ten_days,
    limit: :hours(5),
    addition: `
      {
        "corners": [[6, -34], [18, -34], [18, -26], [6, -26]],
        "base": 3, "eaves": 8, "lowest_eaves": 3.5, "step": 0.5
      }
      `,
    buildings: [
      cottage([window("Kitchen", left: 3, sill: 1)]),
      footbridge,
      building("Shop", "[[6, -34], [18, -34], [18, -26], [6, -26]]", eaves: 3),
    ],
    walls: [wall],
  }

  findings = """
    As proposed, eaves at 8 m, top at 8 m:
    Window            Faces  Sun now   Lost  Share  Before noon  Limit
    Cottage, Kitchen  S       {row}        3.7 h  met

    The addition meets the limit at every window as proposed.
    """
  expect_findings(street, findings)
}

const over_a_lobby = Street {
  period: :ten_days,
  limit: :percent(50),
  addition: `
    {
      "corners": [[-8, -13], [16, -13], [16, -7], [-8, -7]], "base": 4, "eaves": 7,
      "lowest_eaves": 7
    }
    `,
  buildings: [
    cottage([window("Kitchen", left: 3, sill: 1.05)]),
    building("Lobby", "[[2, -13], [6, -13], [6, -10], [2, -10]]", eaves: 4),
  ],
}

test "an addition may overhang" with scenarios {
  findings = """
    As proposed, eaves at 7 m, top at 7 m:
    Window            Faces  Sun now    Lost  Share  Before noon  Limit
    Cottage, Kitchen  S       73.0 h  46.5 h  63.7%       23.3 h  OVER

    No height that was tried meets the limit. With the eaves at 7 m, Cottage, Kitchen would lose 46.5 h (63.7%).
    """
  expect_findings(over_a_lobby, findings)
}

test "an addition can't be called raised" with scenarios {
  source = over_a_lobby.json().replace(`"lowest_eaves": 7`, `"lowest_eaves": 7, "raised": true`)
  with_tool(() => {
    write_file("x", source)
    expect run_command("x")
      == refused(2, `x: "addition": line 7: the name at column 22 isn't allowed here`)
  })
}
