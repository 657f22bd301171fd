// Studies that several modules' tests share.

import ./buildings { Position }
import ./survey { Survey, Trial }

// Traces the proposed footprint, with its eaves at this height.
pub fn trial_at(survey: Survey, eaves: Position) -> Trial {
  survey.trial(survey.addition.at(eaves))
}

pub const street: Str = embed "../examples/street.json"

// Simple enough to work out by hand. At the pole the midsummer sun circles all day at 23.4 degrees,
// so one ray an hour reaches the window for twelve hours. The addition is a long slab, 10 m away.
pub const pole = """
  \{
    "latitude": 90, "orientation": 0,
    "season": \{ "from": "06-21", "to": "06-21" },
    "samples_per_hour": 1, "window_grid": 1,
    "limit": \{ "hours": 6 },
    "addition": \{
      "corners": [[-1000, -20], [1000, -20], [1000, -10], [-1000, -10]],
      "base": 0, "eaves": 12, "lowest_eaves": 5, "step": 0.5
    },
    "buildings": [\{
      "name": "Hut", "corners": [[-2, 0], [2, 0], [2, 3], [-2, 3]], "eaves": 3,
      "windows": [\{ "name": "Front", "wall": 1, "left": 1, "sill": 0.5, "width": 2, "height": 1 }]
    }]
  }
  """

// The losses here differ by window, by day and between morning and afternoon, so a figure that's
// shown in the wrong place is a wrong figure. The walls are long and low, which makes them quick to
// draw. The garden wall is uphill of the barn.
pub const yard = """
  \{
    "latitude": 48, "orientation": 20,
    "season": \{ "from": "11-17", "to": "12-17" },
    "samples_per_hour": 2, "window_grid": 2,
    "limit": \{ "percent": 20 },
    "addition": \{
      "corners": [[9, -14], [24, -13], [23, -7], [9, -8]], "roof": \{ "shape": "gable", "rise": 1 },
      "base": 0, "eaves": 6, "lowest_eaves": 2, "step": 0.5
    },
    "buildings": [\{
      "name": "Barn", "corners": [[0, 0], [20, 0], [20, 16], [0, 16]], "eaves": 2.5,
      "windows": [
        \{ "name": "Stall", "wall": 1, "left": 3, "sill": 0.4, "width": 2, "height": 1.4 },
        \{ "name": "Side", "wall": 4, "left": 9, "sill": 1, "width": 1, "height": 1 },
        \{ "name": "Dairy", "wall": 1, "left": 14, "sill": 0.7, "width": 3, "height": 1.6 }
      ]
    }],
    "walls": [\{ "from": [-3, -4], "to": [5, -3], "base": 1.5, "top": 2.2 }]
  }
  """

// The yard's barn in three blocks, of which the first and the last are one neighbor's. No window's
// name is part of any other word that's shown.
pub const farm = """
  \{
    "latitude": 48, "orientation": 20,
    "season": \{ "from": "11-30", "to": "12-02" },
    "samples_per_hour": 2, "window_grid": 2,
    "limit": \{ "percent": 20 },
    "addition": \{
      "corners": [[9, -14], [24, -13], [23, -7], [9, -8]], "roof": \{ "shape": "gable", "rise": 1 },
      "base": 0, "eaves": 6, "lowest_eaves": 2, "step": 0.5
    },
    "buildings": [\{
      "name": "Barn", "corners": [[0, 0], [10, 0], [10, 16], [0, 16]], "eaves": 2.5,
      "windows": [
        \{ "name": "Stall", "wall": 1, "left": 3, "sill": 0.4, "width": 2, "height": 1.4 },
        \{ "name": "Manger", "wall": 4, "left": 9, "sill": 1, "width": 1, "height": 1 }
      ]
    }, \{
      "name": "Barn End", "corners": [[10, -1], [20, -1], [20, 16], [10, 16]], "eaves": 2.5,
      "windows": [
        \{ "name": "Dairy", "wall": 1, "left": 4, "sill": 0.7, "width": 3, "height": 1.6 },
        \{ "name": "Pantry", "wall": 1, "left": 1, "sill": 1.5, "width": 1, "height": 0.8 }
      ]
    }, \{
      "name": "Barn", "corners": [[20, 3], [30, 3], [30, 16], [20, 16]], "eaves": 2.5,
      "windows": [\{ "name": "Forge", "wall": 1, "left": 1, "sill": 0.9, "width": 2, "height": 1 }]
    }]
  }
  """
