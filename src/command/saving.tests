// The page that --report saves. What it shows is tested in detail beside report.stet.

import server/scenarios { CommandResult, read_file, run_command, write_file }
import /src/main { refused, with_tool }
import /src/reading { pieces }
import /src/samples { pole }
import ./streets { Street, bedroom, cottage, forge, kitchen, living_room, plain_story, shop }

test "the report has the verdict and the drawings, and names can't add markup" with scenarios {
  with_tool(() => {
    write_file("in", pole.replace("Hut", "<b>Hut"))
    expect run_command("in --report out") == run_command("in")
    page = read_file("out") else panic("the report was saved")
    expect page.contains("Lower the eaves by 4 m") and page.count(`class="calendar"`) == 1
    expect page.contains("on 21 Jun, the day on which") and page.count(":30</figcaption>") == 12
    expect page.count(`class="plan"`) == 1 and page.count("<figure>") == 13
    expect page.contains("21 Jun: 12.0 h of sun now, 8.0 h lost as proposed")
    expect page.contains("&lt;b&gt;Hut") and not page.contains("<b>")
  })
}

test "a southern study's report has a plan, and each wall's elevations and calendar"
    with scenarios {
  source = `
    {
      "title": "A studio over the garage", "latitude": -33.9, "orientation": 200,
      "samples_per_hour": 2, "window_grid": 2, "limit": { "hours": 150, "percent": 20 },
      "addition": {
        "corners": [[-2, -13], [9, -13], [9, -7], [-2, -7]], "base": 2.7, "eaves": 6,
        "lowest_eaves": 3, "step": 0.5, "roof": { "shape": "shed", "rise": 1.2 }
      },
      "buildings": [{
        "name": "Bungalow", "corners": [[0, 0], [10, 0], [10, 7], [0, 7]], "eaves": 3,
        "roof": { "shape": "gable", "rise": 2 },
        "windows": [
          { "name": "Lounge", "wall": 1, "left": 2, "sill": 0.9, "width": 2, "height": 1.2 },
          { "name": "Loft", "wall": 2, "left": 3, "sill": 3.2, "width": 1, "height": 0.8 }
        ]
      }, { "name": "Garage", "corners": [[-2, -13], [9, -13], [9, -7], [-2, -7]], "eaves": 2.7 }]
    }
    `
  stdout = """
    A studio over the garage
    Direct sun from 1 Jun to 31 Aug at 33.9° S. Each window may lose up to 150.0 h and 20.0%.

    As proposed, eaves at 6 m, top at 7.2 m:
    Window            Faces  Sun now     Lost  Share  Before noon  Limit
    Bungalow, Lounge  NNE    921.7 h  379.5 h  41.2%      317.4 h  OVER
    Bungalow, Loft    WNW    573.0 h    0.0 h   0.0%        0.0 h  met

    Recommended, eaves at 4 m, top at 5.2 m:
    Window            Faces  Sun now     Lost  Share  Before noon  Limit
    Bungalow, Lounge  NNE    921.7 h  144.3 h  15.7%      144.3 h  met
    Bungalow, Loft    WNW    573.0 h    0.0 h   0.0%        0.0 h  met

    Lower the eaves by 2 m, to 4 m, to meet the limit at every window. With the eaves at 4.5 m, Bungalow, Lounge would lose 197.0 h (21.4%).

    """
  with_tool(() => {
    write_file("x", source)
    expect run_command("x --report out") == CommandResult { stdout }
    page = read_file("out") else panic("the report was saved")
    expect page.count(`class="plan"`) == 1
    expect pieces(page, "<h2>", "</h2>") == ["Bungalow, facing NNE", "Bungalow, facing WNW"]
    for wall in pieces(page, "<h2>", "</html>") {
      expect wall.contains("<figcaption>12:30<") and wall.count(`class="calendar"`) == 1
    }
  })
}

test "the report of a polar night says that the sun doesn't rise" with scenarios {
  street = Street {
    latitude: 78.2,
    limit: :hours(0),
    addition: plain_story(eaves: 6.5, lowest: 5),
    buildings: [cottage([kitchen]), shop()],
  }

  stdout = """
    Lost winter sun
    Direct sun from 1 Dec to 31 Dec at 78.2° N. Each window may lose up to 0.0 h.

    As proposed, eaves at 6.5 m, top at 6.5 m:
    Window            Faces  Sun now   Lost  Share  Before noon  Limit
    Cottage, Kitchen  S        0.0 h  0.0 h   0.0%        0.0 h  met

    The addition meets the limit at every window as proposed.

    """
  with_tool(() => {
    write_file("x", street.json())
    expect run_command("x --report out") == CommandResult { stdout }
    page = read_file("out") else panic("the report was saved")
    expect page.contains("<h3>Kitchen</h3><p>The sun doesn't rise in this season.</p>")
  })
}

test "a neighbor's report says whose it is, and their name can't add markup" with scenarios {
  street = Street {
    limit: :hours(65),
    addition: plain_story(eaves: 6.5, lowest: 5),
    buildings: [cottage([kitchen, bedroom]), forge([living_room], name: "<b>Forge"), shop()],
  }

  with_tool(() => {
    write_file("x", street.json())
    expect run_command("x --neighbor '<b>Forge' --report out")
      == run_command("x --neighbor '<b>Forge'")
    page = read_file("out") else panic("the report was saved")
    expect page.contains("<p>Prepared for &lt;b&gt;Forge.</p>") and not page.contains("<b>")
    expect page.count(`class="calendar"`) == 1 and page.contains(">Cottage</text>")
    expect not page.contains("Kitchen") and not page.contains("Bedroom")
  })
}

test "the report never replaces the study" with scenarios {
  street = Street {
    limit: :hours(65),
    addition: plain_story(eaves: 6.5, lowest: 5),
    buildings: [cottage([kitchen]), shop()],
  }

  source = each(street.json(), pole)
  with_tool(() => {
    write_file("study.json", source)
    expect run_command("study.json --report ./study.json")
      == refused(2, "the report would overwrite the study")
    expect read_file("study.json") == source
  })
}

test "a report that can't be saved is an error" with scenarios {
  with_tool(() => {
    expect run_command("pole.json --report nowhere/out")
      == refused(3, "nowhere/out: no such file or folder")
  })
}
