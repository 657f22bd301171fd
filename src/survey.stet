// A study made ready for tracing, and the result of tracing it with the addition at one height.

import parallel
import ./buildings { Block, Position }
import ./facades { Facade, Window }
import ./limit { Limit }
import ./solids { Solid }
import ./study { Addition, Study }
import ./sun { Site, Sky }
import ./tracing { Glass, Scene, Tally }

// A window in its place.
pub data Opening { building: Text, block: Block, window: Window, facade: Facade, glass: Glass }

pub data Survey {
  site: Site,
  sky: Sky,
  existing: List<Solid>,
  addition: Addition,
  openings: List<Opening>,
  limit: Limit,
}

// What happens to one window: a tally for each of the sky's hours, and one for the season.
pub data Outcome { hourly: List<Tally>, total: Tally, is_allowed: Bool }

// There's an outcome for each of the survey's openings.
pub data Trial { eaves: Position, outcomes: List<Outcome> }

pub fn Survey.new(study: Study) -> Survey {
  var existing = study.walls.map(wall => Solid.new(wall.triangles())), openings = List<Opening>()
  for building in study.buildings {
    block = building.block()
    existing.push(Solid.new(block.triangles()))
    for window in building.windows {
      facade = Facade.of(block, window.wall)
      points = facade.sample_points(window, study.window_grid)
      glass = Glass { points, outward: facade.outward() }
      openings.push(Opening { building: building.name, block, window, facade, glass })
    }
  }

  site = Site.new(study.latitude, study.orientation)
  sky = site.sky(study.period(), study.samples_per_hour)
  Survey { site, sky, existing, addition: study.addition, openings, limit: study.limit }
}

pub fn Opening.label(self) -> Text { "{@building}, {@window.name}" }

// How many rays reach a window in an hour of full sun.
pub fn Survey.rays_per_hour(self, opening: Opening) -> Int {
  opening.glass.points.size * @sky.samples_per_hour
}

pub fn Survey.scene(self, eaves: Position) -> Scene {
  Scene { existing: @existing, addition: Solid.new(@addition.block(eaves).triangles()) }
}

// Whether a window keeps enough sun, counting every ray from each of its points in every hour.
pub spec fn meets_limit(survey: Survey, scene: Scene, opening: Opening) -> Bool {
  limit.is_within(
    survey.limit,
    survey.sky.hours.sum(hour => tracing.rays_now(scene, opening.glass, hour.suns)),
    survey.sky.hours.sum(hour => tracing.rays_lost(scene, opening.glass, hour.suns)),
    opening.glass.points.size * survey.sky.samples_per_hour,
  )
}

pub fn Survey.outcome(self, scene: Scene, opening: Opening) -> Outcome {
  claim result.is_allowed == meets_limit(self, scene, opening)

  hourly = tracing.trace_window(scene, opening.glass, @sky)
  total = tracing.total(hourly)
  Outcome { hourly, total, is_allowed: @limit.allows(total, @rays_per_hour(opening)) }
}

// Traces every window for the whole season.
pub fn Survey.trial(self, eaves: Position) -> Trial {
  claim result.eaves == eaves and result.outcomes.size == @openings.size
  claim every at, opening in @openings {
    result.outcomes[at].is_allowed == meets_limit(self, @scene(eaves), opening)
  }

  scene = @scene(eaves)
  Trial { eaves, outcomes: parallel.map(@openings, opening => @outcome(scene, opening)) }
}
