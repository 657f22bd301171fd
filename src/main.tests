// These tests run the real main on a simulated machine. Those of its other subjects are in
// command/.
import server/scenarios { CommandResult, run_command, write_file }
import ./samples { pole }
import ./trig { Libm, SinCos }

pub fn with_tool(scene: fn()) {
  scenarios.run(main, autostart: false, files: [("pole.json", pole)], scene)
}

pub fn refused(exit_code: u8, message: Str) -> CommandResult {
  CommandResult { exit_code, stderr: "lost-winter-sun: {message}\n" }
}

test "it prints what each window loses, and the roof that gives it back" with scenarios {
  expected = """
    Lost winter sun
    Direct sun from 21 Jun to 21 Jun at 90° N. Each window may lose up to 6.0 h.

    As proposed, eaves at 12 m, top at 12 m:
    Window      Faces  Sun now   Lost  Share  Before noon  Limit
    Hut, Front  S       12.0 h  8.0 h  66.7%        4.0 h  OVER

    Recommended, eaves at 8 m, top at 8 m:
    Window      Faces  Sun now   Lost  Share  Before noon  Limit
    Hut, Front  S       12.0 h  6.0 h  50.0%        3.0 h  met

    Lower the eaves by 4 m, to 8 m, to meet the limit at every window. With the eaves at 8.5 m, Hut, Front would lose 8.0 h (66.7%).

    """
  with_tool(() => {
    expect run_command("pole.json") == CommandResult { stdout: expected }
  })
}

test "it recommends no lower roof when none is needed, or none would help" with scenarios {
  with_tool(() => {
    write_file("fine", pole.replace(`"hours": 6`, `"hours": 8`))
    fine = run_command("fine")
    expect fine.stdout.ends_with("\nThe addition meets the limit at every window as proposed.\n")

    write_file("hopeless", pole.replace(`"lowest_eaves": 5`, `"lowest_eaves": 9`))
    hopeless = run_command("hopeless")
    expect hopeless.stdout.ends_with(
      "\nNo height that was tried meets the limit. "
        + "With the eaves at 9 m, Hut, Front would lose 8.0 h (66.7%).\n"
    )

    for run in [fine, hopeless] {
      expect run.exit_code == 0 and not run.stdout.contains("Recommended")
    }
  })
}

test "a study that's missing or wrong is refused" with scenarios {
  with_tool(() => {
    expect run_command("x") == refused(2, "x: no such file or folder")
    write_file("x", pole.replace(`"latitude": 90`, `"latitude": 91`))
    expect run_command("x") == refused(2, `x: "latitude": must be -90 to 90`)
  })
}

test "a wrong answer from the C library stops the study" with scenarios {
  Libm.sincos.answer_next(SinCos { sin: 0.5, cos: 0.5 })
  with_tool(() => {
    expect run_command("pole.json")
      == refused(1, "the C library's sincos gave a direction that doesn't have unit length")
  })
}
