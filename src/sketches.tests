// What the tests build their generated buildings from.

import ./buildings { Length, Meters, Pitch, Roof }

pub fn meters(whole: Int) -> Meters { Meters.units(whole * 1000) }

// How far a corner is out of square, in millimeters.
pub type Nudge = Int where -2000 <= it <= 2000

pub type Shape = flat | gable | hip | shed

pub fn Shape.roof(self, rise: Length) -> Roof {
  match self {
    :flat => :flat
    :gable => :gable(Pitch { rise })
    :hip => :hip(Pitch { rise })
    :shed => :shed(Pitch { rise })
  }
}
