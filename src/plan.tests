import ./samples { street, yard }
import ./sun

test "the plan has every building, the addition and every window" {
  described = study.parse(street)
  svg = draw(described, Survey.new(described)).into_text()
  for building in described.buildings { expect svg.contains(">{building.name}</text>") }
  expect svg.count(Paint.regained.color) == 1 and svg.count("#1f6fd0") == 6
}

test "the plan's y axis points up the page" {
  corners = [Point { x: -1000, y: 0, z: 0 }, Point { x: 1000, y: 1000, z: 0 }]
  expect Frame.around(corners).places(corners) == "60,320 580,60"
}

test "if the y axis points east, north is to the left" {
  expect north_arrow(sun.Site.new(51.5, 90.0)).text().contains(`points="18,30 46,`)
}

test "if the y axis points south, north is down the page" {
  expect north_arrow(sun.Site.new(51.5, 180.0)).text().contains(`points="30,42 `)
}

// The yard runs from x = -3 to 24 and from y = 16 to -14, so a meter is 17.33 pixels.
test "each thing on the plan is where the study puts it" {
  described = study.parse(yard)
  svg = draw(described, Survey.new(described)).into_text()
  for shape in [
    "points='112,337.33 458.67,337.33 458.67,60 112,60' fill='#d5dae2'",
    "points='268,580 528,562.67 510.67,458.67 268,476' fill='{Paint.regained.color}'",
    "points='60,406.67 198.67,389.33' fill='none' stroke='{ink}'",
    "points='164,337.42 198.67,337.42' fill='none' stroke='#1f6fd0'",
    "points='111.91,216 111.91,233.33' fill='none' stroke='#1f6fd0'",
  ] {
    expect svg.contains(shape)
  }
}

// The hip runs from x = 0 to 4 and from y = 0 to 9, and a meter is 10 pixels.
test "a hip's ridge is drawn the long way, and joined to the corners at each end" {
  frame = Frame { left: 0, top: 9000, scale: 0.01, width: 160.0, height: 210.0 }
  [a, b, c, d]: [buildings.Spot; 4] = [[0, 0], [4, 0], [4, 9], [0, 9]]
  corners = each([a, b, c, d], [b, c, d, a], [c, b, a, d], [d, c, b, a])
  block = Block { corners, base: 0, eaves: 5, roof: :hip(buildings.Pitch { rise: 2 }) }
  svg = Html.join(frame.block(block, "#000")).into_text()
  for line in ["80,80 80,130", "60,60 80,80 100,60", "60,150 80,130 100,150"] {
    expect svg.contains("<polyline points='{line}'")
  }
}
