// The checks that a study's windows have to pass before they're traced. The spec functions find a
// window's wall without `Building.facade_of`, so that a slip there can't change them too.

import ./facades { Facade }
import ./study { BadStudy, Study }

pub spec fn has_a_window(study: Study) -> Bool {
  any building in study.buildings { not building.windows.is_empty() }
}

pub spec fn every_window_fits(study: Study) -> Bool {
  every building in study.buildings {
    every window in building.windows { Facade.of(building.block(), window.wall).holds(window) }
  }
}

// Whether every ray of every window starts outside all of the existing buildings.
pub spec fn has_no_buried_window(study: Study) -> Bool {
  every building in study.buildings {
    every window in building.windows {
      every point in Facade.of(building.block(), window.wall)
          .sample_points(window, study.window_grid) {
        every cover in study.buildings { not cover.contains(point) }
      }
    }
  }
}

fn refuse_windowless(study: Study) {
  claim succeeds == has_a_window(study)

  if study.buildings.all(building => building.windows.is_empty()) {
    fail BadStudy { reason: "no building has a window" }
  }
}

fn refuse_misfits(study: Study) {
  claim succeeds == every_window_fits(study)

  for building in study.buildings {
    for window in building.windows {
      if not building.facade_of(window).holds(window) {
        fail BadStudy {
          reason: "{building.name}: the window {window.name} doesn't fit in wall {window.wall}",
        }
      }
    }
  }
}

// A buried window has no sun to lose, and so would meet the limit under any roof.
fn refuse_buried(study: Study) {
  claim succeeds == has_no_buried_window(study)

  for building in study.buildings {
    for window in building.windows {
      points = building.facade_of(window).sample_points(window, study.window_grid)
      for cover in study.buildings {
        if points.any(point => cover.contains(point)) {
          fail BadStudy {
            reason: "{building.name}: the window {window.name} is inside {cover.name}, "
              + "or the ground under it",
          }
        }
      }
    }
  }
}

// A window that doesn't fit is reported before any that's buried.
pub fn check_windows(study: Study) {
  refuse_windowless(study)
  refuse_misfits(study)
  refuse_buried(study)
}
