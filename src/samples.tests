// Studies that several modules' tests share.

pub const street: Str = embed "../examples/street.json"

// Simple enough to work out by hand. At the pole the midsummer sun circles all day at 23.4 degrees,
// so one ray an hour reaches the window for twelve hours. The addition is a long slab, 10 m away.
pub const pole = """
  \{
    "latitude": 90, "orientation": 0,
    "season": \{ "from": "06-21", "to": "06-21" },
    "samples_per_hour": 1, "window_grid": 1,
    "limit": \{ "hours": 6 },
    "addition": \{
      "corners": [[-1000, -20], [1000, -20], [1000, -10], [-1000, -10]],
      "base": 0, "eaves": 12, "lowest_eaves": 5, "step": 0.5
    },
    "buildings": [\{
      "name": "Hut", "corners": [[-2, 0], [2, 0], [2, 3], [-2, 3]], "eaves": 3,
      "windows": [\{ "name": "Front", "wall": 1, "left": 1, "sill": 0.5, "width": 2, "height": 1 }]
    }]
  }
  """
