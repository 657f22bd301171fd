import ./samples { pole }
import ./study

test "the lowest height is on offer even if the steps miss it" {
  addition = Addition { ..study.parse(pole).addition, eaves: 6.2 }
  expect addition.heights() == [6.2, 5.7, 5.2, 5]
  expect Addition { ..addition, eaves: 5 }.heights() == [5]
}

// The pole's slab is 2,000 m by 10 m, and its walls 1 and 3 are the long ones.
test "a footprint isn't offered if a wall would vanish, or it has too little floor" {
  listed = `"setbacks": [{ "wall": 3, "most": 12, "step": 2.5 }], "least_floor": `
  for (least, count) in [("0", 4), ("10000", 3), ("10000.1", 2), ("20000", 1)] {
    offered = study.parse(pole.replace(`"step": 0.5`, listed + least)).addition.footprints()
    floors: List<Floor> = [20_000, 15_000, 10_000, 5000]
    expect offered.map(design => design.floor()) == floors[..count]
  }
}

test "floor is compared with least_floor as it's shown" {
  listed = `"setbacks": [{ "wall": 2, "most": 0.006, "step": 0.005 }], "least_floor": 20000`
  offered = study.parse(pole.replace(`"step": 0.5`, listed)).addition.footprints()
  expect offered.map(design => design.moves[1]) == [0, 0.005]
}

test "a footprint isn't offered if rounding gives it more floor than the proposal" {
  addition = Addition {
    ..study.parse(pole).addition,
    corners: [[-7.1, -30.8], [15.3, -19.2], [15, -14.1], [-10.1, -24.1]],
    setbacks: [setbacks.Setback { wall: 2, most: 0.001 }],
  }

  expect addition.proposal().floor() == 157.9
  expect designs.set_back(addition.proposal(), [0, 0.001, 0, 0])?.floor() == 158
  expect addition.footprints() == [addition.proposal()]
}
