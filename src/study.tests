import ./samples { pole, street }

pub fn reason_for(source: [u8]) -> Text {
  _ = parse(source) catch e { return e.reason }
  "accepted"
}

// Why the pole's study is refused once `before` is changed to `after`.
pub fn refusal(before: Str, after: Str) -> Text { reason_for(pole.replace(before, after)) }

test "the sample street is read, with defaults for what it leaves out" {
  study = parse(street)
  expect study.buildings.size == 6 and study.walls.size == 1
  expect study.buildings[1].roof == :flat and study.buildings[1].base == 0
  expect study.addition.roof == :hip(buildings.Pitch { rise: 2 }) and study.addition.step == 0.1
  expect study.period().label() == "1 Dec to 28 Feb"
}

test "a study may name its own season" { expect parse(pole).period().label() == "21 Jun to 21 Jun" }

test "a mistake is refused, with its place" {
  expect refusal(`"latitude": 90`, `"latitude": 91`) == `"latitude": must be -90 to 90`
  expect refusal(`"latitude": 90`, `"latitude": "NaN"`) == `"latitude": must be -90 to 90`
  expect refusal(`"orientation": 0,`, "") == `"orientation": is needed`
  expect refusal(`"step"`, `"stpe"`)
    == `"addition": line 8: stpe isn't allowed here. Did you mean step?`
  expect refusal(`"step": 0.5`, `"step": 0`)
    == `"addition.step": must be above 0, and at most 100 km`
  expect refusal(`"to": "06-21"`, `"to": "02-29"`)
    == `"season.to": must be a month and a day such as 12-21, and not 02-29`
  expect refusal(`"hours": 6`, "") == `"limit": needs hours, percent or both`
  expect refusal(`"lowest_eaves": 5`, `"lowest_eaves": 13`)
    == `"addition": must have lowest_eaves between base and eaves`
  expect refusal(`[2, 0], [2, 3]`, `[2, 3], [2, 0]`)
    == `"buildings[0].corners": must go around a convex shape, with no three corners in a line`
  expect refusal(`[2, 0], [2, 3]`, `[2, 0]`)
    == `"buildings[0].corners": has the wrong number of items`
  expect refusal(`"eaves": 3`, `"eaves": 3.0001`)
    == `"buildings[0].eaves": must have at most 3 digits after the point`
  expect refusal(`"eaves": 3`, `"eaves": 1e9`)
    == `"buildings[0].eaves": must be within 100 km of zero`
  expect refusal(`"left": 1`, `"left": 3`) == "Hut: the window Front doesn't fit in wall 1"
}

test "raised is true or false, and isn't for the addition" {
  building = `"eaves": 3, "raised": VALUE`
  wall = `"walls": [{ "from": [0, -5], "to": [9, -5], "top": 2, "raised": VALUE }], "limit"`
  for value in ["true", "false"] {
    expect refusal(`"eaves": 3`, building.replace("VALUE", value)) == "accepted"
    expect refusal(`"limit"`, wall.replace("VALUE", value)) == "accepted"
    expect refusal(`"step"`, `"raised": ` + value + `, "step"`)
      == `"addition": line 8: the name at column 48 isn't allowed here`
  }

  value = each("null", "0", "1", `"true"`, `""`, "[]", "[true]", `{}`)
  expect refusal(`"eaves": 3`, building.replace("VALUE", value))
    .starts_with(`"buildings[0].raised"`)
  expect refusal(`"limit"`, wall.replace("VALUE", value)).starts_with(`"walls[0].raised"`)
}

// The pole's slab is 2,000 m by 10 m, and its walls 1 and 3 are the long ones.
fn refusal_with(fields: Str) -> Text { refusal(`"step": 0.5`, fields) }

test "a mistake in the setbacks is refused, by name" {
  for (listed, reason) in [
    (`{ "wall": 3, "most": 5 }, { "wall": 3, "most": 2 }`, `": can't list a wall twice`),
    (`{ "wall": 0, "most": 5 }`, `[0].wall": must be 1 to 4`),
    (`{ "wall": 5, "most": 5 }`, `[0].wall": must be 1 to 4`),
    (`{ "wall": 3 }`, `[0].most": is needed`),
    (`{ "wall": 3, "most": 0 }`, `[0].most": must be above 0, and at most 100 km`),
    (`{ "wall": 3, "most": 5, "step": -1 }`, `[0].step": must be above 0, and at most 100 km`),
  ] {
    expect refusal_with(`"setbacks": [` + listed + "]") == `"addition.setbacks` + reason
  }
}

test "there may be 5,000 combinations and no more, counting those that aren't offered" {
  too_many = `"addition.setbacks": can't have over 5,000 combinations`
  listed = `"setbacks": [{ "wall": 1, "most": 24.5 }, { "wall": 2, "most": 49.5 }]`
  expect refusal_with(listed) == "accepted"
  expect refusal_with(listed.replace("49.5", "49.501")) == too_many
  expect refusal_with(`"setbacks": [{ "wall": 1, "most": 5, "step": 0.001 }]`) == too_many

  finest = [1, 2, 3, 4].map(wall => "\{ \"wall\": {wall}, \"most\": 100000, \"step\": 0.001 }")
  expect refusal_with(`"setbacks": [` + finest.join(", ") + "]") == too_many
}

test "least_floor is in tenths, from 0 to the proposed floor" {
  expect refusal_with(each(`"least_floor": 0`, `"least_floor": 20000`)) == "accepted"
  expect refusal_with(`"least_floor": 20000.1`)
    == `"addition": can't have least_floor above its proposed floor`
  expect refusal_with(`"least_floor": -0.1`) == `"addition.least_floor": can't be negative`
  expect refusal_with(`"least_floor": 0.05`).starts_with(`"addition.least_floor": must have`)
}
