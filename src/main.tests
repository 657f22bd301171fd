// These tests run the real main on a simulated machine.
import server/scenarios { CommandResult, read_file, run_command, write_file }
import ./samples { pole }
import ./trig { Libm, SinCos }

pub fn with_tool(scene: fn()) {
  scenarios.run(main, autostart: false, files: [("pole.json", pole)], scene)
}

pub fn refused(exit_code: u8, message: Str) -> CommandResult {
  CommandResult { exit_code, stderr: "lost-winter-sun: {message}\n" }
}

test "it prints what each window loses, and the roof that gives it back" with scenarios {
  expected = """
    Lost winter sun
    Direct sun from 21 Jun to 21 Jun at 90° N. Each window may lose up to 6.0 h.

    As proposed, eaves at 12 m, top at 12 m:
    Window      Faces  Sun now   Lost  Share  Before noon  Limit
    Hut, Front  S       12.0 h  8.0 h  66.7%        4.0 h  OVER

    Recommended, eaves at 8 m, top at 8 m:
    Window      Faces  Sun now   Lost  Share  Before noon  Limit
    Hut, Front  S       12.0 h  6.0 h  50.0%        3.0 h  met

    Lower the eaves by 4 m, to 8 m, to meet the limit at every window. With the eaves at 8.5 m, Hut, Front would lose 8.0 h (66.7%).

    """
  with_tool(() => {
    expect run_command("pole.json") == CommandResult { stdout: expected }
  })
}

test "it recommends no lower roof when none is needed, or none would help" with scenarios {
  with_tool(() => {
    write_file("fine", pole.replace(`"hours": 6`, `"hours": 8`))
    fine = run_command("fine")
    expect fine.stdout.ends_with("\nThe addition meets the limit at every window as proposed.\n")

    write_file("hopeless", pole.replace(`"lowest_eaves": 5`, `"lowest_eaves": 9`))
    hopeless = run_command("hopeless")
    expect hopeless.stdout.ends_with(
      "\nNo height that was tried meets the limit. "
        + "With the eaves at 9 m, Hut, Front would lose 8.0 h (66.7%).\n"
    )

    for run in [fine, hopeless] {
      expect run.exit_code == 0 and not run.stdout.contains("Recommended")
    }
  })
}

test "a study that's missing or wrong is refused" with scenarios {
  with_tool(() => {
    expect run_command("x") == refused(2, "x: no such file or folder")
    write_file("x", pole.replace(`"latitude": 90`, `"latitude": 91`))
    expect run_command("x") == refused(2, `x: "latitude": must be -90 to 90`)
  })
}

test "a wrong answer from the C library stops the study" with scenarios {
  Libm.sincos.answer_next(SinCos { sin: 0.5, cos: 0.5 })
  with_tool(() => {
    expect run_command("pole.json")
      == refused(1, "the C library's sincos gave a direction that doesn't have unit length")
  })
}

test "the report has the verdict and the drawings, and names can't add markup" with scenarios {
  with_tool(() => {
    write_file("in", pole.replace("Hut", "<b>Hut"))
    expect run_command("in --report out") == run_command("in")
    page = read_file("out") else panic("the report was saved")
    expect page.contains("Lower the eaves by 4 m") and page.count(`class="calendar"`) == 1
    expect page.contains("on 21 Jun, the day on which") and page.count(":30</figcaption>") == 12
    expect page.count(`class="plan"`) == 1 and page.count("<figure>") == 13
    expect page.contains("21 Jun: 12.0 h of sun now, 8.0 h lost as proposed")
    expect page.contains("&lt;b&gt;Hut") and not page.contains("<b>")
  })
}

test "the report never replaces the study" with scenarios {
  with_tool(() => {
    expect run_command("pole.json --report ./pole.json")
      == refused(2, "the report would overwrite the study")
    expect read_file("pole.json") == pole
  })
}

test "a report that can't be saved is an error" with scenarios {
  with_tool(() => {
    expect run_command("pole.json --report nowhere/out")
      == refused(3, "nowhere/out: no such file or folder")
  })
}

const shop = "[[0, -24], [12, -24], [12, -16], [0, -16]]"

// A December study, with a story on the shop and two neighbors to the north of it.
fn two_neighbors(limit: Str, lowest: Str = "5") -> Text {
  """
    \{
      "latitude": 51.5, "orientation": 0, "season": \{ "from": "12-01", "to": "12-31" },
      "samples_per_hour": 2, "window_grid": 2, "limit": \{ {limit} },
      "addition": \{
        "corners": {shop}, "base": 3, "eaves": 6.5, "lowest_eaves": {lowest}, "step": 0.5
      },
      "buildings": [\{
        "name": "Cottage", "corners": [[0, 0], [8, 0], [8, 6], [0, 6]], "eaves": 5,
        "windows": [
          \{ "name": "Kitchen", "wall": 1, "left": 2.8, "sill": 1.1, "width": 2, "height": 1.2 },
          \{ "name": "Bedroom", "wall": 1, "left": 3.1, "sill": 2.8, "width": 1.6, "height": 1.2 }
        ]
      }, \{
        "name": "The Old Forge", "corners": [[10, 0], [18, 0], [18, 6], [10, 6]], "eaves": 5,
        "windows": [\{
          "name": "Living room", "wall": 1, "left": 1.9, "sill": 1.1, "width": 2.4, "height": 1.2
        }]
      }, \{ "name": "Shop", "corners": {shop}, "eaves": 3 }]
    }
    """
}

fn expect_copy(study: Str, neighbor: Str, limit: Str, findings: Str) {
  stdout = """
    Lost winter sun
    Direct sun from 1 Dec to 31 Dec at 51.5° N. Each window may lose up to {limit}.
    Prepared for {neighbor}.

    {findings}

    """
  with_tool(() => {
    write_file("study.json", study)
    expect run_command("study.json --neighbor '{neighbor}'") == CommandResult { stdout }
  })
}

test "a neighbor's tables have only their rows, in columns that fit them" with scenarios {
  findings = """
    As proposed, eaves at 6.5 m, top at 6.5 m:
    Window            Faces  Sun now    Lost  Share  Before noon  Limit
    Cottage, Kitchen  S      248.0 h  85.8 h  34.6%       58.3 h  OVER
    Cottage, Bedroom  S      248.0 h   0.0 h   0.0%        0.0 h  met

    Recommended, eaves at 6 m, top at 6 m:
    Window            Faces  Sun now    Lost  Share  Before noon  Limit
    Cottage, Kitchen  S      248.0 h  51.5 h  20.8%       38.3 h  met
    Cottage, Bedroom  S      248.0 h   0.0 h   0.0%        0.0 h  met

    Lower the eaves by 0.5 m, to 6 m, to meet the limit at every window. With the eaves at 6.5 m, Cottage, Kitchen would lose 85.8 h (34.6%).
    """
  expect_copy(two_neighbors(`"hours": 65`), "Cottage", "65.0 h", findings)
}

test "a neighbor's reason is their own window, though next door loses more" with scenarios {
  findings = """
    As proposed, eaves at 6.5 m, top at 6.5 m:
    Window                      Faces  Sun now    Lost  Share  Before noon  Limit
    The Old Forge, Living room  S      248.0 h  81.4 h  32.9%        0.0 h  OVER

    Recommended, eaves at 6 m, top at 6 m:
    Window                      Faces  Sun now    Lost  Share  Before noon  Limit
    The Old Forge, Living room  S      248.0 h  64.9 h  26.2%        0.0 h  met

    Lower the eaves by 0.5 m, to 6 m, to meet the limit at every window. With the eaves at 6.5 m, The Old Forge, Living room would lose 81.4 h (32.9%).
    """
  expect_copy(two_neighbors(`"hours": 65`), "The Old Forge", "65.0 h", findings)
}

test "a neighbor's copy has the table of choices" with scenarios {
  study = two_neighbors(`"hours": 65`, `5.5, "setbacks": [{ "wall": 3, "most": 3, "step": 1 }]`)
    .replace(`"left": 2.8, "sill": 1.1`, `"left": 3.3, "sill": 1.25`)
    .replace(`"left": 1.9, "sill": 1.1`, `"left": 1.5, "sill": 1.25`)
  findings = """
    As proposed, eaves at 6.5 m, top at 6.5 m:
    Window            Faces  Sun now    Lost  Share  Before noon  Limit
    Cottage, Kitchen  S      248.0 h  70.8 h  28.6%       46.5 h  OVER
    Cottage, Bedroom  S      248.0 h   0.0 h   0.0%        0.0 h  met

    Recommended, eaves at 6.5 m, top at 6.5 m, wall 3 back 1 m:
    Window            Faces  Sun now    Lost  Share  Before noon  Limit
    Cottage, Kitchen  S      248.0 h  48.3 h  19.5%       34.3 h  met
    Cottage, Bedroom  S      248.0 h   0.0 h   0.0%        0.0 h  met

    Choices that meet the limit:
    Eaves    Top  Wall 3    Floor  Corners
    6.5 m  6.5 m     1 m  84.0 m²  [[0, -24], [12, -24], [12, -17], [0, -17]]
      6 m    6 m     0 m  96.0 m²  [[0, -24], [12, -24], [12, -16], [0, -16]]

    Build with the eaves at 6.5 m and wall 3 back 1 m to meet the limit at every window. That keeps 84.0 m² of 96.0 m².
    """
  expect_copy(study, "Cottage", "65.0 h", findings)
}

test "a neighbor is told if the proposal meets the limit" with scenarios {
  findings = """
    As proposed, eaves at 6.5 m, top at 6.5 m:
    Window                      Faces  Sun now    Lost  Share  Before noon  Limit
    The Old Forge, Living room  S      248.0 h  81.4 h  32.9%        0.0 h  met

    The addition meets the limit at every window as proposed.
    """
  expect_copy(two_neighbors(`"percent": 40`), "The Old Forge", "40.0%", findings)
}

test "a neighbor is told if no height will do" with scenarios {
  findings = """
    As proposed, eaves at 6.5 m, top at 6.5 m:
    Window                      Faces  Sun now    Lost  Share  Before noon  Limit
    The Old Forge, Living room  S      248.0 h  81.4 h  32.9%        0.0 h  OVER

    No height that was tried meets the limit. With the eaves at 6 m, The Old Forge, Living room would lose 64.9 h (26.2%).
    """
  expect_copy(two_neighbors(`"hours": 35`, lowest: "6"), "The Old Forge", "35.0 h", findings)
}

test "a house and its wing are one neighbor" with scenarios {
  wing = """
    \{
      "name": "Cottage", "corners": [[-4, 1], [0, 1], [0, 5], [-4, 5]], "eaves": 3,
      "windows": [
        \{ "name": "Scullery", "wall": 1, "left": 1, "sill": 1.2, "width": 1.2, "height": 1 }
      ]
    }
    """
  study = two_neighbors(`"hours": 60`)
    .replace("[[10, 0], [18, 0]", "[[10, -4], [18, -4]")
    .replace(`"left": 1.9, "sill": 1.1`, `"left": 1.9, "sill": 3.4`)
    .replace(`"eaves": 3 }]`, `"eaves": 3 }, ` + wing + "]")
  findings = """
    As proposed, eaves at 6.5 m, top at 6.5 m:
    Window             Faces  Sun now    Lost  Share  Before noon  Limit
    Cottage, Kitchen   S      248.0 h  85.8 h  34.6%       58.3 h  OVER
    Cottage, Bedroom   S      248.0 h   0.0 h   0.0%        0.0 h  met
    Cottage, Scullery  S      248.0 h  73.0 h  29.5%       73.0 h  OVER

    Recommended, eaves at 6 m, top at 6 m:
    Window             Faces  Sun now    Lost  Share  Before noon  Limit
    Cottage, Kitchen   S      248.0 h  51.5 h  20.8%       38.3 h  met
    Cottage, Bedroom   S      248.0 h   0.0 h   0.0%        0.0 h  met
    Cottage, Scullery  S      248.0 h  55.3 h  22.3%       55.3 h  met

    Lower the eaves by 0.5 m, to 6 m, to meet the limit at every window. With the eaves at 6.5 m, Cottage, Kitchen would lose 85.8 h (34.6%).
    """
  expect_copy(study, "Cottage", "60.0 h", findings)
}

test "a neighbor who has no window is refused, and no report is written" with scenarios {
  name = each("Shop", "cottage", "")
  with_tool(() => {
    write_file("x", two_neighbors(`"hours": 65`))
    expect run_command("x --neighbor '{name}' --report out")
      == refused(2, "--neighbor: no building named \"{name}\" has a window")
    expect read_file("out") is none
  })
}

// With the eaves at 6 m the kitchen loses 51.5 h, but the living room next door loses 64.9 h.
test "a neighbor's copy recommends no height that's over the limit next door" with scenarios {
  with_tool(() => {
    write_file("x", two_neighbors(`"hours": 60`))
    verdict = "\nLower the eaves by 1 m, to 5.5 m, to meet the limit at every window."
    expect run_command("x").stdout.contains(verdict + " With the eaves at 6 m, The Old Forge")
    expect run_command("x --neighbor Cottage").stdout.ends_with(
      verdict + " With the eaves at 6 m, a window of another building would be over the limit.\n"
    )
  })
}

test "a neighbor's name can't add a line to their copy" with scenarios {
  with_tool(() => {
    write_file("x", pole.replace("Hut", `H\nut`))
    expect run_command("x --neighbor 'H\nut'").stdout.lines()[2] == "Prepared for H\u{FFFD}ut."
  })
}

test "a neighbor's report says whose it is, and their name can't add markup" with scenarios {
  with_tool(() => {
    write_file("x", two_neighbors(`"hours": 65`).replace("The Old Forge", "<b>Forge"))
    expect run_command("x --neighbor '<b>Forge' --report out")
      == run_command("x --neighbor '<b>Forge'")
    page = read_file("out") else panic("the report was saved")
    expect page.contains("<p>Prepared for &lt;b&gt;Forge.</p>") and not page.contains("<b>")
    expect page.count(`class="calendar"`) == 1 and page.contains(">Cottage</text>")
    expect not page.contains("Kitchen") and not page.contains("Bedroom")
  })
}

// The kitchen loses most as proposed, and is still over the limit at 6 m, which is enough for the
// search to refuse that height.
test "a reason is the window that loses most, not the one the search met" with scenarios {
  with_tool(() => {
    write_file("x", two_neighbors(`"hours": 35`, lowest: "6").replace("The Old Forge", "Cottage"))
    for command in ["x", "x --neighbor Cottage"] {
      expect run_command(command).stdout
        .ends_with(" 6 m, Cottage, Living room would lose 64.9 h (26.2%).\n")
    }
  })
}

test "the architect's reason is the worst window, whether or not a height will do" with scenarios {
  lowered = """
    Recommended, eaves at 5.5 m, top at 5.5 m:
    Window                      Faces  Sun now    Lost  Share  Before noon  Limit
    Cottage, Kitchen            S      248.0 h  12.3 h   5.0%       12.3 h  met
    Cottage, Bedroom            S      248.0 h   0.0 h   0.0%        0.0 h  met
    The Old Forge, Living room  S      248.0 h  41.0 h  16.6%        0.0 h  met

    Lower the eaves by 1 m, to 5.5 m, to meet the limit at every window.
    """
  (hours, lowest, verdict) =
    each(("35", "6", "No height that was tried meets the limit."), ("50", "5", lowered))
  stdout = """
    Lost winter sun
    Direct sun from 1 Dec to 31 Dec at 51.5° N. Each window may lose up to {hours}.0 h.

    As proposed, eaves at 6.5 m, top at 6.5 m:
    Window                      Faces  Sun now    Lost  Share  Before noon  Limit
    Cottage, Kitchen            S      248.0 h  85.8 h  34.6%       58.3 h  OVER
    Cottage, Bedroom            S      248.0 h   0.0 h   0.0%        0.0 h  met
    The Old Forge, Living room  S      248.0 h  81.4 h  32.9%        0.0 h  OVER

    {verdict} With the eaves at 6 m, The Old Forge, Living room would lose 64.9 h (26.2%).

    """
  with_tool(() => {
    write_file("x", two_neighbors(`"hours": ` + hours, lowest))
    expect run_command("x") == CommandResult { stdout }
  })
}

test "a neighbor whose rows all say met is told why no height will do" with scenarios {
  findings = """
    As proposed, eaves at 6 m, top at 6 m:
    Window            Faces  Sun now    Lost  Share  Before noon  Limit
    Cottage, Kitchen  S      248.0 h  51.5 h  20.8%       38.3 h  met
    Cottage, Bedroom  S      248.0 h   0.0 h   0.0%        0.0 h  met

    No height that was tried meets the limit. With the eaves at 6 m, a window of another building would be over the limit.
    """
  study = two_neighbors(`"hours": 55`, lowest: "6").replace(`"eaves": 6.5`, `"eaves": 6`)
  expect_copy(study, "Cottage", "55.0 h", findings)
}

test "a neighbor is told if the last step down is for another building's sake" with scenarios {
  findings = """
    As proposed, eaves at 6.5 m, top at 6.5 m:
    Window            Faces  Sun now    Lost  Share  Before noon  Limit
    Cottage, Kitchen  S      248.0 h  85.8 h  34.6%       58.3 h  OVER
    Cottage, Bedroom  S      248.0 h   0.0 h   0.0%        0.0 h  met

    Recommended, eaves at 5.5 m, top at 5.5 m:
    Window            Faces  Sun now    Lost  Share  Before noon  Limit
    Cottage, Kitchen  S      248.0 h  12.3 h   5.0%       12.3 h  met
    Cottage, Bedroom  S      248.0 h   0.0 h   0.0%        0.0 h  met

    Lower the eaves by 1 m, to 5.5 m, to meet the limit at every window. With the eaves at 6 m, a window of another building would be over the limit.
    """
  expect_copy(two_neighbors(`"hours": 55`), "Cottage", "55.0 h", findings)
}

test "a design that's refused for another building's sake is named with its setbacks"
    with scenarios {
  findings = """
    As proposed, eaves at 6.5 m, top at 6.5 m:
    Window            Faces  Sun now    Lost  Share  Before noon  Limit
    Cottage, Kitchen  S      248.0 h  85.8 h  34.6%       58.3 h  OVER
    Cottage, Bedroom  S      248.0 h   0.0 h   0.0%        0.0 h  met

    No design that was tried meets the limit. With the eaves at 6 m and wall 3 back 0.5 m, a window of another building would be over the limit.
    """
  study = two_neighbors(`"hours": 52`, `6, "setbacks": [{ "wall": 3, "most": 0.5 }]`)
  expect_copy(study, "Cottage", "52.0 h", findings)
}

// Lists more blocks after the shop in a study from `two_neighbors`.
fn with_blocks(study: Str, blocks: Str) -> Text {
  study.replace(`"eaves": 3 }]`, `"eaves": 3 }, ` + blocks + "]")
}

const proud_wing =
  `{ "name": "Wing", "corners": [[0, -0.01], [6, -0.01], [6, 9], [0, 9]], "eaves": 2.6 }`

// It's above the right half of the forge's window.
const oriel = """
  \{
    "name": "Oriel", "corners": [[13.1, -0.6], [16, -0.6], [16, 1], [13.1, 1]],
    "base": 3, "eaves": 4.8
  }
  """

test "a buried window is refused in any copy, and no report is written" with scenarios {
  (block, message) = each(
    (proud_wing, "Cottage: the window Kitchen is inside Wing"),
    (oriel, "The Old Forge: the window Living room is inside Oriel"),
  )
  with_tool(() => {
    write_file("x", with_blocks(two_neighbors(`"hours": 65`), block))
    for options in ["", " --neighbor Cottage", " --report out"] {
      expect run_command("x{options}") == refused(2, "x: {message}, or the ground under it")
    }

    expect read_file("out") is none
  })
}

test "a flush wing, a raised oriel and a window with no sun are accepted" with scenarios {
  larder = `{ "name": "Larder", "wall": 3, "left": 2, "sill": 1.2, "width": 1, "height": 1 }`
  blocks = proud_wing.replace("-0.01", "0") + ", " + oriel.replace("4.8", `4.8, "raised": true`)
  study =
    with_blocks(two_neighbors(`"hours": 65`), blocks).replace("1.2\n    }]", "1.2 }, {larder}]")
  stdout = """
    Lost winter sun
    Direct sun from 1 Dec to 31 Dec at 51.5° N. Each window may lose up to 65.0 h.

    As proposed, eaves at 6.5 m, top at 6.5 m:
    Window                      Faces  Sun now    Lost  Share  Before noon  Limit
    Cottage, Kitchen            S      248.0 h  85.8 h  34.6%       58.3 h  OVER
    Cottage, Bedroom            S      248.0 h   0.0 h   0.0%        0.0 h  met
    The Old Forge, Living room  S      248.0 h  81.4 h  32.9%        0.0 h  OVER
    The Old Forge, Larder       N        0.0 h   0.0 h   0.0%        0.0 h  met

    Recommended, eaves at 6 m, top at 6 m:
    Window                      Faces  Sun now    Lost  Share  Before noon  Limit
    Cottage, Kitchen            S      248.0 h  51.5 h  20.8%       38.3 h  met
    Cottage, Bedroom            S      248.0 h   0.0 h   0.0%        0.0 h  met
    The Old Forge, Living room  S      248.0 h  64.9 h  26.2%        0.0 h  met
    The Old Forge, Larder       N        0.0 h   0.0 h   0.0%        0.0 h  met

    Lower the eaves by 0.5 m, to 6 m, to meet the limit at every window. With the eaves at 6.5 m, Cottage, Kitchen would lose 85.8 h (34.6%).

    """
  with_tool(() => {
    write_file("x", study)
    expect run_command("x") == CommandResult { stdout }
  })
}
