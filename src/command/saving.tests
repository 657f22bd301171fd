// The page that --report saves. What it shows is tested in detail beside report.stet.

import server/scenarios { read_file, run_command, write_file }
import /src/main { refused, with_tool }
import /src/samples { pole }
import ./streets { Street, bedroom, cottage, forge, kitchen, living_room, plain_story, shop }

test "the report has the verdict and the drawings, and names can't add markup" with scenarios {
  with_tool(() => {
    write_file("in", pole.replace("Hut", "<b>Hut"))
    expect run_command("in --report out") == run_command("in")
    page = read_file("out") else panic("the report was saved")
    expect page.contains("Lower the eaves by 4 m") and page.count(`class="calendar"`) == 1
    expect page.contains("on 21 Jun, the day on which") and page.count(":30</figcaption>") == 12
    expect page.count(`class="plan"`) == 1 and page.count("<figure>") == 13
    expect page.contains("21 Jun: 12.0 h of sun now, 8.0 h lost as proposed")
    expect page.contains("&lt;b&gt;Hut") and not page.contains("<b>")
  })
}

test "a neighbor's report says whose it is, and their name can't add markup" with scenarios {
  street = Street {
    limit: :hours(65),
    addition: plain_story(eaves: 6.5, lowest: 5),
    buildings: [cottage([kitchen, bedroom]), forge([living_room], name: "<b>Forge"), shop()],
  }

  with_tool(() => {
    write_file("x", street.json())
    expect run_command("x --neighbor '<b>Forge' --report out")
      == run_command("x --neighbor '<b>Forge'")
    page = read_file("out") else panic("the report was saved")
    expect page.contains("<p>Prepared for &lt;b&gt;Forge.</p>") and not page.contains("<b>")
    expect page.count(`class="calendar"`) == 1 and page.contains(">Cottage</text>")
    expect not page.contains("Kitchen") and not page.contains("Bedroom")
  })
}

test "the report never replaces the study" with scenarios {
  with_tool(() => {
    expect run_command("pole.json --report ./pole.json")
      == refused(2, "the report would overwrite the study")
    expect read_file("pole.json") == pole
  })
}

test "a report that can't be saved is an error" with scenarios {
  with_tool(() => {
    expect run_command("pole.json --report nowhere/out")
      == refused(3, "nowhere/out: no such file or folder")
  })
}
