// A study made ready for tracing, and the result of tracing it with one design of the addition.

import parallel
import ./additions { Addition }
import ./buildings { Block, Crossing }
import ./designs { Design }
import ./facades { Facade, GridSize, Window }
import ./geometry { Normal, Point }
import ./limit { Limit }
import ./seams { Probe }
import ./solids { Solid }
import ./study { Building, Study }
import ./sun { Site, Sky, Sun }
import ./tracing { Glass, Scene, Tally, View }
import ./windows { has_no_buried_window }

// A window in its place.
pub data Opening { building: Text, block: Block, window: Window, facade: Facade, glass: Glass }

// Only `Survey.new` makes one with no `neighbor`, so whatever is proved of that is proved of a
// whole study. One with a neighbor has only the windows of the buildings that have that name.
pub type Survey {
  pub readonly site: Site,
  pub readonly sky: Sky,
  pub readonly existing: List<Solid>,
  pub readonly addition: Addition,
  pub readonly openings: List<Opening>,
  pub readonly limit: Limit,
  pub readonly neighbor: Text? = none,
}

// What happens to one window: a tally for each of the sky's hours, and one for the season.
pub data Outcome { hourly: List<Tally>, total: Tally, is_allowed: Bool }

// There's an outcome for each of the survey's openings.
pub data Trial { design: Design, outcomes: List<Outcome> }

// Whether these are the study's walls and buildings, with none left out or added.
pub spec fn is_the_street(solids: [Solid], study: Study) -> Bool {
  solids.size == study.walls.size + study.buildings.size
    and (every at, wall in study.walls { solids[at].faces == wall.obstacle() })
    and every at, building in study.buildings {
      solids[study.walls.size + at].faces == building.obstacle()
    }
}

fn Opening.new(building: Building, window: Window, grid: GridSize) -> Opening {
  claim result.building == building.name and result.window == window
  claim identical(result.facade, Facade.of(building.block(), window.wall))
  claim result.glass.points == result.facade.sample_points(window, grid)
  claim result.glass.points.size == grid * grid and result.glass.outward == result.facade.outward()

  facade = building.facade_of(window)
  glass = Glass { points: facade.sample_points(window, grid), outward: facade.outward() }
  Opening { building: building.name, block: building.block(), window, facade, glass }
}

pub fn Survey.new(study: Study) -> Survey {
  proved require has_no_buried_window(study)

  claim if succeeds { is_the_street(result.existing, study) }
  claim if succeeds {
    result.addition == study.addition and result.limit == study.limit and result.neighbor is none
  }

  // Every window is there, once.
  claim if succeeds {
    identical(result.openings, study.buildings.flat_map(building => {
      building.windows.map(window => Opening.new(building, window, study.window_grid))
    }))
  }

  // No window is traced from inside an existing building, or the ground under it.
  claim if succeeds {
    every opening in result.openings {
      every point in opening.glass.points {
        every building in study.buildings { not building.contains(point) }
      }
    }
  }

  // The sky is the whole season's, at the study's place.
  claim if succeeds {
    any Site.new(latitude, orientation) returned site {
      identical((latitude, orientation, site), (study.latitude, study.orientation, result.site))
    }
  }

  claim if succeeds {
    any Site.sky(site, season, samples) returned sky {
      identical(site, result.site)
        and season == study.period()
        and samples == study.samples_per_hour
        and identical(sky, result.sky)
    }
  }

  existing = study.walls.map(wall => Solid.new(wall.obstacle()))
    + study.buildings.map(building => Solid.new(building.obstacle()))
  openings = study.buildings.flat_map(building => {
    building.windows.map(window => Opening.new(building, window, study.window_grid))
  })

  site = Site.new(study.latitude, study.orientation)
  sky = site.sky(study.period(), study.samples_per_hour)
  Survey { site, sky, existing, addition: study.addition, openings, limit: study.limit }
}

// Leaves out the other buildings' windows, but not their shadows. Returns none if no window is
// left.
pub fn Survey.for_neighbor(self, name: Str) -> Survey? {
  claim (result is none) == every opening in @openings { opening.building != name }
  claim if result is some(own) {
    own.neighbor == name
      and identical(own.openings, @openings.filter(opening => opening.building == name))
      and identical(self, Survey { ..own, openings: @openings, neighbor: @neighbor })
  }

  openings = @openings.filter(opening => opening.building == name)
  if openings.is_empty() { none } else { Survey { ..self, openings, neighbor: name } }
}

pub fn Opening.label(self) -> Text { "{@building}, {@window.name}" }

// How many rays reach a window in an hour of full sun.
pub fn Survey.rays_per_hour(self, opening: Opening) -> Int {
  opening.glass.points.size * @sky.samples_per_hour
}

pub fn Survey.scene(self, design: Design) -> Scene {
  claim identical(result.existing, @existing)
  claim result.addition.faces == design.block().triangles()

  Scene { existing: @existing, addition: Solid.new(design.block().triangles()) }
}

// A scene whose addition takes every ray that either of two designs does.
pub fn Survey.scene_with_both(self, first: Design, second: Design) -> Scene {
  faces = first.block().triangles() + second.block().triangles()
  Scene { existing: @existing, addition: Solid.new(faces) }
}

// Whether a window keeps enough sun, counting every ray from each of its points in every hour.
pub spec fn meets_limit(survey: Survey, scene: Scene, opening: Opening) -> Bool {
  limit.is_within(
    survey.limit,
    survey.sky.hours.sum(hour => tracing.rays_now(scene, opening.glass, hour.suns)),
    survey.sky.hours.sum(hour => tracing.rays_lost(scene, opening.glass, hour.suns)),
    opening.glass.points.size * survey.sky.samples_per_hour,
  )
}

pub spec fn suits_every_window(survey: Survey, scene: Scene) -> Bool {
  opaque
  every opening in survey.openings { meets_limit(survey, scene, opening) }
}

// Whether a tally counts every ray from each of a window's points, over the whole season.
pub spec fn is_total(tally: Tally, survey: Survey, scene: Scene, opening: Opening) -> Bool {
  opaque
  tally.now == survey.sky.hours.sum(hour => tracing.rays_now(scene, opening.glass, hour.suns))
    and tally.lost
      == survey.sky.hours.sum(hour => tracing.rays_lost(scene, opening.glass, hour.suns))
}

pub fn Survey.outcome(self, scene: Scene, opening: Opening) -> Outcome {
  claim result.is_allowed == meets_limit(self, scene, opening)
  claim is_total(result.total, self, scene, opening) and result.hourly.size == @sky.hours.size
  claim every at, hour in @sky.hours {
    result.hourly[at].now == tracing.rays_now(scene, opening.glass, hour.suns)
      and result.hourly[at].lost == tracing.rays_lost(scene, opening.glass, hour.suns)
  }

  hourly = tracing.trace_window(scene, opening.glass, @sky)
  total = tracing.total(hourly)
  Outcome { hourly, total, is_allowed: @limit.allows(total, @rays_per_hour(opening)) }
}

// Whether a trial has every window's count of rays for its design, and whether that's allowed.
pub spec fn is_traced(trial: Trial, survey: Survey) -> Bool {
  opaque
  survey.scene(trial.design) returns _
    and trial.outcomes.size == survey.openings.size
    and every at, opening in survey.openings {
      trial.outcomes[at].is_allowed == meets_limit(survey, survey.scene(trial.design), opening)
        and is_total(trial.outcomes[at].total, survey, survey.scene(trial.design), opening)
    }
}

// Traces every window for the whole season.
pub fn Survey.trial(self, design: Design) -> Trial {
  claim result.design == design and is_traced(result, self)

  // `is_traced` is about the season's totals. This adds each hour's counts.
  claim every at, opening in @openings {
    result.outcomes.get(at) == @outcome(@scene(design), opening)
  }

  scene = @scene(design)
  Trial { design, outcomes: parallel.map(@openings, opening => @outcome(scene, opening)) }
}

// A ray that's counted as sun, whether or not the addition takes it, is stopped by none of the
// study's walls and buildings, and passes through the inside of none.
pub proof fn no_existing_shadow_is_blamed(
  study: Study,
  scene: Scene,
  outward: Normal,
  sun: Sun,
  probe: Probe,
) {
  require is_the_street(scene.existing, study), probe.direction == sun.direction
  require View.new(scene, probe.eye, outward).light(sun) != :shaded

  claim every wall in study.walls {
    every face in wall.obstacle() { not face.blocks(probe.eye, sun.direction) }
  }

  claim every building in study.buildings {
    every face in building.obstacle() { not face.blocks(probe.eye, sun.direction) }
  }

  claim every building in study.buildings {
    if building.obstacle() returns _ {
      not seams.starts_inside(probe, building.block().triangles())
    }
  } by {
    if seams.starts_inside(probe, building.block().triangles()) {
      seams.no_light_gets_through(building.block().triangles(), probe)
    }
  }

  tracing.blame_is_fair(scene, probe.eye, outward, sun)
}

// A ray that passes under a wall or a building that isn't raised, however far down, is shade that's
// there already. So it isn't counted as sun, and the addition isn't blamed for it.
pub proof fn no_light_passes_under(
  study: Study,
  scene: Scene,
  outward: Normal,
  sun: Sun,
  ray: Crossing,
) {
  require is_the_street(scene.existing, study), ray.direction == sun.direction
  require View.new(scene, ray.eye, outward).light(sun) != :shaded

  claim every wall in study.walls {
    wall.raised or not buildings.passes_under(wall.from, wall.to, wall.base, ray)
  } by {
    if not wall.raised and buildings.passes_under(wall.from, wall.to, wall.base, ray) {
      buildings.nothing_passes_under_a_wall(wall, ray)
    }
  }

  claim every building in study.buildings {
    if not building.raised and building.obstacle() returns _ {
      not buildings.passes_under_a_side(building.block(), ray)
    }
  } by {
    if buildings.passes_under_a_side(building.block(), ray) {
      buildings.nothing_passes_under_a_block(building.block(), ray)
    }
  }

  tracing.blame_is_fair(scene, ray.eye, outward, sun)
}

// No ray that the addition is said to spare passes through its inside.
pub proof fn no_light_gets_through_the_addition(
  survey: Survey,
  design: Design,
  outward: Normal,
  sun: Sun,
  probe: Probe,
) {
  require probe.direction == sun.direction

  claim if survey.scene(design) returns scene {
    if seams.starts_inside(probe, scene.addition.faces) {
      View.new(scene, probe.eye, outward).light(sun) != :sunlit
    }
  }

  if survey.scene(design) returns scene {
    tracing.blame_is_fair(scene, probe.eye, outward, sun)
    if seams.starts_inside(probe, scene.addition.faces) {
      seams.no_light_gets_through(scene.addition.faces, probe)
    }
  }
}

// An addition that's the same as a building in the study is blamed for no ray, however either of
// them is described.
pub proof fn a_copy_takes_nothing(
  study: Study,
  scene: Scene,
  original: Building,
  addition: Block,
  eye: Point,
  outward: Normal,
  sun: Sun,
) {
  require is_the_street(scene.existing, study), study.buildings.has(original)
  require scene.addition.faces == addition.triangles(),
    buildings.is_copy(addition, original.block())

  claim View.new(scene, eye, outward).light(sun) != :lost

  buildings.a_copy_has_the_same_faces(addition, original.block())
  own = original.block().triangles()
  obstacle = original.obstacle()
  prove every face in own { obstacle.has(face) }
  tracing.blame_is_fair(scene, eye, outward, sun)
}
