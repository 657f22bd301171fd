// A study with a window that's buried is refused, and one that's only close isn't.

import server/scenarios { read_file, run_command, write_file }
import /src/main { refused, with_tool }
import ./streets {
  Street, bedroom, building, cottage, expect_findings, forge, kitchen, living_room, plain_story,
  shop, two_neighbors, window,
}

// It's above the right half of the forge's window. `more` is any other fields.
fn oriel(more: Str = "") -> Text {
  """
    \{
      "name": "Oriel", "corners": [[13.1, -0.6], [16, -0.6], [16, 1], [13.1, 1]],
      "base": 3, "eaves": 4.8{more}
    }
    """
}

test "a buried window is refused in any copy, and no report is written" with scenarios {
  proud_wing = building("Wing", "[[0, -0.01], [6, -0.01], [6, 9], [0, 9]]", eaves: 2.6)
  (block, message) = each(
    (proud_wing, "Cottage: the window Kitchen is inside Wing"),
    (oriel(), "The Old Forge: the window Living room is inside Oriel"),
  )
  street = Street {
    limit: :hours(65),
    addition: plain_story(eaves: 6.5, lowest: 5),
    buildings: two_neighbors + [block],
  }

  with_tool(() => {
    write_file("x", street.json())
    for options in ["", " --neighbor Cottage", " --report out"] {
      expect run_command("x{options}") == refused(2, "x: {message}, or the ground under it")
    }

    expect read_file("out") is none
  })
}

test "a flush wing, a raised oriel and a window with no sun are accepted" with scenarios {
  larder = window("Larder", left: 2, sill: 1.2, width: 1, height: 1, wall: 3)
  street = Street {
    limit: :hours(65),
    addition: plain_story(eaves: 6.5, lowest: 5),
    buildings: [
      cottage([kitchen, bedroom]),
      forge([living_room, larder]),
      shop(),
      building("Wing", "[[0, 0], [6, 0], [6, 9], [0, 9]]", eaves: 2.6),
      oriel(more: `, "raised": true`),
    ],
  }

  findings = """
    As proposed, eaves at 6.5 m, top at 6.5 m:
    Window                      Faces  Sun now    Lost  Share  Before noon  Limit
    Cottage, Kitchen            S      248.0 h  85.8 h  34.6%       58.3 h  OVER
    Cottage, Bedroom            S      248.0 h   0.0 h   0.0%        0.0 h  met
    The Old Forge, Living room  S      248.0 h  81.4 h  32.9%        0.0 h  OVER
    The Old Forge, Larder       N        0.0 h   0.0 h   0.0%        0.0 h  met

    Recommended, eaves at 6 m, top at 6 m:
    Window                      Faces  Sun now    Lost  Share  Before noon  Limit
    Cottage, Kitchen            S      248.0 h  51.5 h  20.8%       38.3 h  met
    Cottage, Bedroom            S      248.0 h   0.0 h   0.0%        0.0 h  met
    The Old Forge, Living room  S      248.0 h  64.9 h  26.2%        0.0 h  met
    The Old Forge, Larder       N        0.0 h   0.0 h   0.0%        0.0 h  met

    Lower the eaves by 0.5 m, to 6 m, to meet the limit at every window. With the eaves at 6.5 m, Cottage, Kitchen would lose 85.8 h (34.6%).
    """
  expect_findings(street, findings)
}

test "a window that doesn't fit is reported before an earlier one that's buried" with scenarios {
  street = Street {
    limit: :hours(65),
    addition: plain_story(eaves: 6.5, lowest: 5),
    buildings: [
      cottage([kitchen, window("Landing", left: 5, sill: 3, wall: 2)]),
      shop(),
      building("Wing", "[[0, -0.01], [6, -0.01], [6, 4], [0, 4]]", eaves: 2.6),
    ],
  }

  with_tool(() => {
    write_file("x", street.json())
    expect run_command("x") == refused(2, "x: Cottage: the window Landing doesn't fit in wall 2")
  })
}
