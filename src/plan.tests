import ./samples { street }
import ./sun

test "the plan has every building, the addition and every window" {
  described = study.parse(street)
  svg = draw(described, Survey.new(described)).into_text()
  for building in described.buildings { expect svg.contains(">{building.name}</text>") }
  expect svg.count(Paint.regained.color) == 1 and svg.count("#1f6fd0") == 6
}

test "the plan's y axis points up the page" {
  corners = [Point { x: -1000, y: 0, z: 0 }, Point { x: 1000, y: 1000, z: 0 }]
  expect Frame.around(corners).places(corners) == "60,320 580,60"
}

test "if the y axis points east, north is to the left" {
  expect north_arrow(sun.Site.new(51.5, 90.0)).text().contains(`points="18,30 46,`)
}
