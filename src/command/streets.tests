// The tests in this folder run the whole command, with a file for each subject. These are the parts
// that they write their studies from.

import server/scenarios { CommandResult, run_command, write_file }
import /src/buildings { Meters }
import /src/limit { Tenths }
import /src/main { with_tool }

pub table Period | first: Str | last: Str | label: Str         | samples_per_hour: Int {
  ten_days       | "12-15"    | "12-24"   | "15 Dec to 24 Dec" | 4
  december       | "12-01"    | "12-31"   | "1 Dec to 31 Dec"  | 2
  two_months     | "12-01"    | "01-31"   | "1 Dec to 31 Jan"  | 2
}

pub type Allowance = hours(Tenths) | percent(Tenths)

// The addition, the buildings and the walls are JSON, as an architect would write them.
pub data Street {
  latitude: F64 = 51.5,
  period: Period = :december,
  limit: Allowance,
  addition: Text,
  buildings: List<Text>,
  walls: List<Text> = [],
}

pub fn Street.json(self) -> Text {
  limit = match @limit {
    :hours(hours) => "\"hours\": {hours.text().without_trailing_zeros()}"
    :percent(percent) => "\"percent\": {percent.text().without_trailing_zeros()}"
  }

  """
    \{
      "latitude": {@latitude}, "orientation": 0, "limit": \{ {limit} },
      "season": \{ "from": "{@period.first}", "to": "{@period.last}" },
      "samples_per_hour": {@period.samples_per_hour}, "window_grid": 2,
      "addition": {@addition},
      "buildings": [{@buildings.join(", ")}],
      "walls": [{@walls.join(", ")}]
    }
    """
}

pub fn window(
  name: Str,
  left: Meters,
  sill: Meters,
  width: Meters = 2,
  height: Meters = 1.2,
  wall: Int = 1,
) -> Text {
  """
    \{
      "name": "{name}", "wall": {wall},
      "left": {left}, "sill": {sill}, "width": {width}, "height": {height}
    }
    """
}

// A flat-roofed building.
pub fn building(name: Str, corners: Str, eaves: Meters, windows: [Text] = []) -> Text {
  """
    \{ "name": "{name}", "corners": {corners}, "eaves": {eaves}, "windows": [{windows.join(", ")}] }
    """
}

// Its wall 1 faces south.
pub fn cottage(windows: [Text]) -> Text {
  building("Cottage", "[[0, 0], [8, 0], [8, 6], [0, 6]]", eaves: 5, windows)
}

// The shop is to the south of the cottage, and most of these studies add a story to it.
const shop_corners = "[[0, -24], [12, -24], [12, -16], [0, -16]]"

pub fn shop(corners: Str = shop_corners) -> Text { building("Shop", corners, eaves: 3) }

// An addition on the shop, with these other fields.
pub fn story(fields: Str, corners: Str = shop_corners) -> Text {
  """
    \{ "corners": {corners}, "base": 3, {fields} }
    """
}

// A flat-roofed story on the shop, which may come down half a meter at a time.
pub fn plain_story(eaves: Meters, lowest: Meters) -> Text {
  story("\"eaves\": {eaves}, \"lowest_eaves\": {lowest}, \"step\": 0.5")
}

// It's to the east of the cottage, and its wall 1 faces south too.
pub fn forge(windows: [Text], name: Str = "The Old Forge") -> Text {
  building(name, "[[10, 0], [18, 0], [18, 6], [10, 6]]", eaves: 5, windows)
}

pub const kitchen = window("Kitchen", left: 2.8, sill: 1.1)
pub const bedroom = window("Bedroom", left: 3.1, sill: 2.8, width: 1.6)
pub const living_room = window("Living room", left: 1.9, sill: 1.1, width: 2.4)

pub const two_neighbors: List<Text> = [cottage([kitchen, bedroom]), forge([living_room]), shop()]

// Runs the command, and expects exactly these findings under the heading.
pub fn expect_findings(street: Street, findings: Str, neighbor: Str? = none) {
  limit = match street.limit {
    :hours(hours) => "{hours} h"
    :percent(percent) => "{percent}%"
  }

  var command = "study.json"
  var heading = "Lost winter sun\nDirect sun from {street.period.label} at {street.latitude}° N. "
    + "Each window may lose up to {limit}.\n"
  if neighbor is some(name) {
    command += " --neighbor '{name}'"
    heading += "Prepared for {name}.\n"
  }

  with_tool(() => {
    write_file("study.json", street.json())
    expect run_command(command) == CommandResult { stdout: "{heading}\n{findings}\n" }
  })
}
