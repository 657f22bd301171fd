// These tests run the real main on a simulated machine.
import server/scenarios { CommandResult, read_file, run_command, write_file }
import ./samples { pole }
import ./trig { Libm, SinCos }

pub fn with_tool(scene: fn()) {
  scenarios.run(main, autostart: false, files: [("pole.json", pole)], scene)
}

pub fn refused(exit_code: u8, message: Str) -> CommandResult {
  CommandResult { exit_code, stderr: "lost-winter-sun: {message}\n" }
}

test "it prints what each window loses, and the roof that gives it back" with scenarios {
  expected = """
    Lost winter sun
    Direct sun from 21 Jun to 21 Jun at 90° N. Each window may lose up to 6.0 h.

    As proposed, eaves at 12 m, top at 12 m:
    Window      Faces  Sun now   Lost  Share  Before noon  Limit
    Hut, Front  S       12.0 h  8.0 h  66.7%        4.0 h  OVER

    Recommended, eaves at 8 m, top at 8 m:
    Window      Faces  Sun now   Lost  Share  Before noon  Limit
    Hut, Front  S       12.0 h  6.0 h  50.0%        3.0 h  met

    Lower the eaves by 4 m, to 8 m, to meet the limit at every window. With the eaves at 8.5 m, Hut, Front would lose 8.0 h (66.7%).

    """
  with_tool(() => {
    expect run_command("pole.json") == CommandResult { stdout: expected }
  })
}

test "it recommends no lower roof when none is needed, or none would help" with scenarios {
  with_tool(() => {
    write_file("fine", pole.replace(`"hours": 6`, `"hours": 8`))
    fine = run_command("fine")
    expect fine.stdout.ends_with("\nThe addition meets the limit at every window as proposed.\n")

    write_file("hopeless", pole.replace(`"lowest_eaves": 5`, `"lowest_eaves": 9`))
    hopeless = run_command("hopeless")
    expect hopeless.stdout.ends_with(
      "\nNo height that was tried meets the limit. "
        + "With the eaves at 9 m, Hut, Front would lose 8.0 h (66.7%).\n"
    )

    for run in [fine, hopeless] {
      expect run.exit_code == 0 and not run.stdout.contains("Recommended")
    }
  })
}

test "a study that's missing or wrong is refused" with scenarios {
  with_tool(() => {
    expect run_command("x") == refused(2, "x: no such file or folder")
    write_file("x", pole.replace(`"latitude": 90`, `"latitude": 91`))
    expect run_command("x") == refused(2, `x: "latitude": must be -90 to 90`)
  })
}

test "a wrong answer from the C library stops the study" with scenarios {
  Libm.sincos.answer_next(SinCos { sin: 0.5, cos: 0.5 })
  with_tool(() => {
    expect run_command("pole.json")
      == refused(1, "the C library's sincos gave a direction that doesn't have unit length")
  })
}

test "the report has the verdict and the drawings, and names can't add markup" with scenarios {
  with_tool(() => {
    write_file("in", pole.replace("Hut", "<b>Hut"))
    expect run_command("in --report out") == run_command("in")
    page = read_file("out") else panic("the report was saved")
    expect page.contains("Lower the eaves by 4 m") and page.count(`class="calendar"`) == 1
    expect page.contains("on 21 Jun, the day on which") and page.count(":30</figcaption>") == 12
    expect page.count(`class="plan"`) == 1 and page.count("<figure>") == 13
    expect page.contains("21 Jun: 12.0 h of sun now, 8.0 h lost as proposed")
    expect page.contains("&lt;b&gt;Hut") and not page.contains("<b>")
  })
}

test "the report never replaces the study" with scenarios {
  with_tool(() => {
    expect run_command("pole.json --report ./pole.json")
      == refused(2, "the report would overwrite the study")
    expect read_file("pole.json") == pole
  })
}

test "a report that can't be saved is an error" with scenarios {
  with_tool(() => {
    expect run_command("pole.json --report nowhere/out")
      == refused(3, "nowhere/out: no such file or folder")
  })
}

const shop = "[[0, -24], [12, -24], [12, -16], [0, -16]]"

// A December study, with a story on the shop and two neighbors to the north of it.
fn two_neighbors(limit: Str, lowest: Str = "5") -> Text {
  """
    \{
      "latitude": 51.5, "orientation": 0, "season": \{ "from": "12-01", "to": "12-31" },
      "samples_per_hour": 2, "window_grid": 2, "limit": \{ {limit} },
      "addition": \{
        "corners": {shop}, "base": 3, "eaves": 6.5, "lowest_eaves": {lowest}, "step": 0.5
      },
      "buildings": [\{
        "name": "Cottage", "corners": [[0, 0], [8, 0], [8, 6], [0, 6]], "eaves": 5,
        "windows": [
          \{ "name": "Kitchen", "wall": 1, "left": 2.8, "sill": 1.1, "width": 2, "height": 1.2 },
          \{ "name": "Bedroom", "wall": 1, "left": 3.1, "sill": 2.8, "width": 1.6, "height": 1.2 }
        ]
      }, \{
        "name": "The Old Forge", "corners": [[10, 0], [18, 0], [18, 6], [10, 6]], "eaves": 5,
        "windows": [\{
          "name": "Living room", "wall": 1, "left": 1.9, "sill": 1.1, "width": 2.4, "height": 1.2
        }]
      }, \{ "name": "Shop", "corners": {shop}, "eaves": 3 }]
    }
    """
}

test "a neighbor's report says whose it is, and their name can't add markup" with scenarios {
  with_tool(() => {
    write_file("x", two_neighbors(`"hours": 65`).replace("The Old Forge", "<b>Forge"))
    expect run_command("x --neighbor '<b>Forge' --report out")
      == run_command("x --neighbor '<b>Forge'")
    page = read_file("out") else panic("the report was saved")
    expect page.contains("<p>Prepared for &lt;b&gt;Forge.</p>") and not page.contains("<b>")
    expect page.count(`class="calendar"`) == 1 and page.contains(">Cottage</text>")
    expect not page.contains("Kitchen") and not page.contains("Bedroom")
  })
}

// Lists more blocks after the shop in a study from `two_neighbors`.
fn with_blocks(study: Str, blocks: Str) -> Text {
  study.replace(`"eaves": 3 }]`, `"eaves": 3 }, ` + blocks + "]")
}

const proud_wing =
  `{ "name": "Wing", "corners": [[0, -0.01], [6, -0.01], [6, 9], [0, 9]], "eaves": 2.6 }`

// It's above the right half of the forge's window.
const oriel = """
  \{
    "name": "Oriel", "corners": [[13.1, -0.6], [16, -0.6], [16, 1], [13.1, 1]],
    "base": 3, "eaves": 4.8
  }
  """

test "a buried window is refused in any copy, and no report is written" with scenarios {
  (block, message) = each(
    (proud_wing, "Cottage: the window Kitchen is inside Wing"),
    (oriel, "The Old Forge: the window Living room is inside Oriel"),
  )
  with_tool(() => {
    write_file("x", with_blocks(two_neighbors(`"hours": 65`), block))
    for options in ["", " --neighbor Cottage", " --report out"] {
      expect run_command("x{options}") == refused(2, "x: {message}, or the ground under it")
    }

    expect read_file("out") is none
  })
}

test "a flush wing, a raised oriel and a window with no sun are accepted" with scenarios {
  larder = `{ "name": "Larder", "wall": 3, "left": 2, "sill": 1.2, "width": 1, "height": 1 }`
  blocks = proud_wing.replace("-0.01", "0") + ", " + oriel.replace("4.8", `4.8, "raised": true`)
  study =
    with_blocks(two_neighbors(`"hours": 65`), blocks).replace("1.2\n    }]", "1.2 }, {larder}]")
  stdout = """
    Lost winter sun
    Direct sun from 1 Dec to 31 Dec at 51.5° N. Each window may lose up to 65.0 h.

    As proposed, eaves at 6.5 m, top at 6.5 m:
    Window                      Faces  Sun now    Lost  Share  Before noon  Limit
    Cottage, Kitchen            S      248.0 h  85.8 h  34.6%       58.3 h  OVER
    Cottage, Bedroom            S      248.0 h   0.0 h   0.0%        0.0 h  met
    The Old Forge, Living room  S      248.0 h  81.4 h  32.9%        0.0 h  OVER
    The Old Forge, Larder       N        0.0 h   0.0 h   0.0%        0.0 h  met

    Recommended, eaves at 6 m, top at 6 m:
    Window                      Faces  Sun now    Lost  Share  Before noon  Limit
    Cottage, Kitchen            S      248.0 h  51.5 h  20.8%       38.3 h  met
    Cottage, Bedroom            S      248.0 h   0.0 h   0.0%        0.0 h  met
    The Old Forge, Living room  S      248.0 h  64.9 h  26.2%        0.0 h  met
    The Old Forge, Larder       N        0.0 h   0.0 h   0.0%        0.0 h  met

    Lower the eaves by 0.5 m, to 6 m, to meet the limit at every window. With the eaves at 6.5 m, Cottage, Kitchen would lose 85.8 h (34.6%).

    """
  with_tool(() => {
    write_file("x", study)
    expect run_command("x") == CommandResult { stdout }
  })
}
