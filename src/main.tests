// These tests run the real main on a simulated machine.
import server/scenarios { CommandResult, read_file, run_command, write_file }
import ./samples { pole }
import ./trig { Libm, SinCos }

fn with_tool(scene: fn()) {
  scenarios.run(main, autostart: false, files: [("pole.json", pole)], scene)
}

fn refused(exit_code: u8, message: Str) -> CommandResult {
  CommandResult { exit_code, stderr: "lost-winter-sun: {message}\n" }
}

test "it prints what each window loses, and the roof that gives it back" with scenarios {
  expected = """
    Lost winter sun
    Direct sun from 21 Jun to 21 Jun at 90° N. Each window may lose up to 6.0 h.

    As proposed, eaves at 12 m, top at 12 m:
    Window      Faces  Sun now   Lost  Share  Before noon  Limit
    Hut, Front  S       12.0 h  8.0 h  66.7%        4.0 h  OVER

    Recommended, eaves at 8 m, top at 8 m:
    Window      Faces  Sun now   Lost  Share  Before noon  Limit
    Hut, Front  S       12.0 h  6.0 h  50.0%        3.0 h  met

    Lower the eaves by 4 m, to 8 m, to meet the limit at every window. With the eaves at 8.5 m, Hut, Front would lose 8.0 h (66.7%).

    """
  with_tool(() => {
    expect run_command("pole.json") == CommandResult { stdout: expected }
  })
}

test "it recommends no lower roof when none is needed, or none would help" with scenarios {
  with_tool(() => {
    write_file("fine", pole.replace(`"hours": 6`, `"hours": 8`))
    fine = run_command("fine")
    expect fine.stdout.ends_with("\nThe addition meets the limit at every window as proposed.\n")

    write_file("hopeless", pole.replace(`"lowest_eaves": 5`, `"lowest_eaves": 9`))
    hopeless = run_command("hopeless")
    expect hopeless.stdout.ends_with(
      "\nNo height that was tried meets the limit. "
        + "With the eaves at 9 m, Hut, Front would lose 8.0 h (66.7%).\n"
    )

    for run in [fine, hopeless] {
      expect run.exit_code == 0 and not run.stdout.contains("Recommended")
    }
  })
}

test "a study that's missing or wrong is refused" with scenarios {
  with_tool(() => {
    expect run_command("x") == refused(2, "x: no such file or folder")
    write_file("x", pole.replace(`"latitude": 90`, `"latitude": 91`))
    expect run_command("x") == refused(2, `x: "latitude": must be -90 to 90`)
  })
}

test "a wrong answer from the C library stops the study" with scenarios {
  Libm.sincos.answer_next(SinCos { sin: 0.5, cos: 0.5 })
  with_tool(() => {
    expect run_command("pole.json")
      == refused(1, "the C library's sincos gave a direction that doesn't have unit length")
  })
}

test "the report has the verdict and the drawings, and names can't add markup" with scenarios {
  with_tool(() => {
    write_file("in", pole.replace("Hut", "<b>Hut"))
    expect run_command("in --report out") == run_command("in")
    page = read_file("out") else panic("the report was saved")
    expect page.contains("Lower the eaves by 4 m") and page.count(`class="calendar"`) == 1
    expect page.contains("on 21 Jun, the day on which") and page.count(":30</figcaption>") == 12
    expect page.count(`class="plan"`) == 1 and page.count("<figure>") == 13
    expect page.contains("21 Jun: 12.0 h of sun now, 8.0 h lost as proposed")
    expect page.contains("&lt;b&gt;Hut") and not page.contains("<b>")
  })
}

test "the report never replaces the study" with scenarios {
  with_tool(() => {
    expect run_command("pole.json --report ./pole.json")
      == refused(2, "the report would overwrite the study")
    expect read_file("pole.json") == pole
  })
}

test "a report that can't be saved is an error" with scenarios {
  with_tool(() => {
    expect run_command("pole.json --report nowhere/out")
      == refused(3, "nowhere/out: no such file or folder")
  })
}

// Runs a study of ten December days at 51.5° N, and expects the output from its first table on.
fn expect_findings(street: Str, limit: Str, findings: Str) {
  study = """
    \{
      "latitude": 51.5, "orientation": 0, "season": \{ "from": "12-15", "to": "12-24" },
      "samples_per_hour": 4, "window_grid": 2, {street}
    }
    """
  write_file("study.json", study)
  stdout = """
    Lost winter sun
    Direct sun from 15 Dec to 24 Dec at 51.5° N. Each window may lose up to {limit}.

    {findings}

    """
  expect run_command("study.json") == CommandResult { stdout }
}

fn cottage(sill: Str) -> Text {
  """
    \{
      "name": "Cottage", "corners": [[0, 0], [8, 0], [8, 6], [0, 6]], "eaves": 5,
      "windows": [
        \{ "name": "Kitchen", "wall": 1, "left": 3, "sill": {sill}, "width": 2, "height": 1.2 }
      ]
    }
    """
}

test "no sun comes through the hill under a terrace" with scenarios {
  street = """
    "limit": \{ "hours": 0 },
    "addition": \{
      "corners": [[-2, -38], [10, -38], [10, -30], [-2, -30]],
      "base": 6, "eaves": 10, "lowest_eaves": 8, "step": 0.5
    },
    "buildings": [{cottage(sill: "1")}, \{
      "name": "Terrace", "corners": [[-26, -20], [34, -20], [34, -12], [-26, -12]],
      "base": 7, "eaves": 13, "roof": \{ "shape": "gable", "rise": 3 }
    }, \{
      "name": "House", "corners": [[-2, -38], [10, -38], [10, -30], [-2, -30]], "eaves": 6
    }]
    """
  findings = """
    As proposed, eaves at 10 m, top at 10 m:
    Window            Faces  Sun now   Lost  Share  Before noon  Limit
    Cottage, Kitchen  S        0.0 h  0.0 h   0.0%        0.0 h  met

    The addition meets the limit at every window as proposed.
    """
  with_tool(() => expect_findings(street, "0.0 h", findings))
}

test "no sun reaches a basement under a garden wall" with scenarios {
  street = """
    "limit": \{ "percent": 20 },
    "addition": \{
      "corners": [[6, -34], [18, -34], [18, -26], [6, -26]],
      "base": 3, "eaves": 7, "lowest_eaves": 3.5, "step": 0.5
    },
    "buildings": [\{
      "name": "Flats", "corners": [[0, 0], [8, 0], [8, 6], [0, 6]], "base": -2.5, "eaves": 6,
      "windows": [
        \{ "name": "Basement", "wall": 1, "left": 3, "sill": -1.4, "width": 2, "height": 1.2 }
      ]
    }, \{
      "name": "Shop", "corners": [[6, -34], [18, -34], [18, -26], [6, -26]], "eaves": 3
    }],
    "walls": [\{ "from": [-9, -6.1], "to": [3.1, -6.1], "top": 1.8 }]
    """
  findings = """
    As proposed, eaves at 7 m, top at 7 m:
    Window           Faces  Sun now    Lost  Share  Before noon  Limit
    Flats, Basement  S       43.8 h  17.5 h  40.0%       17.5 h  OVER

    Recommended, eaves at 5.5 m, top at 5.5 m:
    Window           Faces  Sun now   Lost  Share  Before noon  Limit
    Flats, Basement  S       43.8 h  5.9 h  13.5%        5.9 h  met

    Lower the eaves by 1.5 m, to 5.5 m, to meet the limit at every window. With the eaves at 6 m, Flats, Basement would lose 11.9 h (27.2%).
    """
  with_tool(() => expect_findings(street, "20.0%", findings))
}

test "light passes under a footbridge, and under a wall only if that's raised too" with scenarios {
  (raised, row) = each(("true", "29.9 h  3.7 h  12.2%"), ("false", "21.2 h  3.7 h  17.2%"))
  street = """
    "limit": \{ "hours": 5 },
    "addition": \{
      "corners": [[6, -34], [18, -34], [18, -26], [6, -26]],
      "base": 3, "eaves": 8, "lowest_eaves": 3.5, "step": 0.5
    },
    "buildings": [{cottage(sill: "1")}, \{
      "name": "Footbridge", "corners": [[-20, -13], [28, -13], [28, -11], [-20, -11]],
      "base": 4.5, "eaves": 7, "raised": true
    }, \{
      "name": "Shop", "corners": [[6, -34], [18, -34], [18, -26], [6, -26]], "eaves": 3
    }],
    "walls": [\{ "from": [-3, -6.1], "to": [3.1, -6.1], "base": 2.5, "top": 4, "raised": {raised} }]
    """
  findings = """
    As proposed, eaves at 8 m, top at 8 m:
    Window            Faces  Sun now   Lost  Share  Before noon  Limit
    Cottage, Kitchen  S       {row}        3.7 h  met

    The addition meets the limit at every window as proposed.
    """
  with_tool(() => expect_findings(street, "5.0 h", findings))
}

test "an addition may overhang, and can't be called raised" with scenarios {
  street = """
    "limit": \{ "percent": 50 },
    "addition": \{
      "corners": [[-8, -13], [16, -13], [16, -7], [-8, -7]], "base": 4, "eaves": 7,
      "lowest_eaves": 7
    },
    "buildings": [{cottage(sill: "1.05")}, \{
      "name": "Lobby", "corners": [[2, -13], [6, -13], [6, -10], [2, -10]], "eaves": 4
    }]
    """
  findings = """
    As proposed, eaves at 7 m, top at 7 m:
    Window            Faces  Sun now    Lost  Share  Before noon  Limit
    Cottage, Kitchen  S       73.0 h  46.5 h  63.7%       23.3 h  OVER

    No height that was tried meets the limit. With the eaves at 7 m, Cottage, Kitchen would lose 46.5 h (63.7%).
    """
  with_tool(() => {
    expect_findings(street, "50.0%", findings)

    accepted = read_file("study.json") else panic("it was just written")
    write_file("x", accepted.replace(`"lowest_eaves": 7`, `"lowest_eaves": 7, "raised": true`))
    expect run_command("x")
      == refused(2, `x: "addition": line 6: the name at column 22 isn't allowed here`)
  })
}

test "an oblong hip roof comes down as far, whichever wall is first" with scenarios {
  corners = each(
    "[[19, -24], [19, -16], [-11, -16], [-11, -24]]",
    "[[-11, -24], [19, -24], [19, -16], [-11, -16]]",
  )
  street = """
    "limit": \{ "hours": 20 },
    "addition": \{
      "corners": {corners}, "roof": \{ "shape": "hip", "rise": 2.8 },
      "base": 3, "eaves": 5, "lowest_eaves": 3, "step": 0.5
    },
    "buildings": [{cottage(sill: "1.05")}, \{
      "name": "Hall", "corners": [[-11, -24], [19, -24], [19, -16], [-11, -16]], "eaves": 3
    }]
    """
  findings = """
    As proposed, eaves at 5 m, top at 7.8 m:
    Window            Faces  Sun now    Lost  Share  Before noon  Limit
    Cottage, Kitchen  S       75.0 h  62.5 h  83.4%       31.3 h  OVER

    Recommended, eaves at 3 m, top at 5.8 m:
    Window            Faces  Sun now    Lost  Share  Before noon  Limit
    Cottage, Kitchen  S       75.0 h  10.5 h  14.0%        5.3 h  met

    Lower the eaves by 2 m, to 3 m, to meet the limit at every window. With the eaves at 3.5 m, Cottage, Kitchen would lose 25.9 h (34.5%).
    """
  with_tool(() => expect_findings(street, "20.0 h", findings))
}

test "a copy takes nothing from an oblong hip roof that starts from a short wall" with scenarios {
  street = """
    "limit": \{ "hours": 0 },
    "addition": \{
      "corners": [[-11, -24], [19, -24], [19, -16], [-11, -16]],
      "base": 0, "eaves": 3.5, "lowest_eaves": 3.5, "roof": \{ "shape": "hip", "rise": 3 }
    },
    "buildings": [{cottage(sill: "1")}, \{
      "name": "Hall", "corners": [[19, -24], [19, -16], [-11, -16], [-11, -24]],
      "eaves": 3.5, "roof": \{ "shape": "hip", "rise": 3 }
    }]
    """
  findings = """
    As proposed, eaves at 3.5 m, top at 6.5 m:
    Window            Faces  Sun now   Lost  Share  Before noon  Limit
    Cottage, Kitchen  S       41.0 h  0.0 h   0.0%        0.0 h  met

    The addition meets the limit at every window as proposed.
    """
  with_tool(() => expect_findings(street, "0.0 h", findings))
}
