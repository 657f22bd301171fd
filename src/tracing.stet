// Casts rays from points on a wall toward the sun, with and without the addition.

import parallel
import ./geometry { Normal, Point }
import ./solids { Silhouette, Solid }
import ./sun { Sky, Sun }

pub data Scene { existing: List<Solid>, addition: Solid }

// The points of one window, and the way that it faces.
pub data Glass { points: List<Point>, outward: Normal }

// What becomes of one ray. `shaded` means that it's dark with or without the addition.
pub type Light = shaded | lost | sunlit

// The plain meaning of a ray's fate, which the claims below compare the tracer with.
pub spec fn is_hidden(solid: Solid, eye: Point, sun: Sun) -> Bool {
  any face in solid.faces { face.blocks(eye, sun.direction) }
}

pub spec fn is_sunny_now(scene: Scene, eye: Point, outward: Normal, sun: Sun) -> Bool {
  outward.dot(sun.direction) > 0
    and every solid in scene.existing { not is_hidden(solid, eye, sun) }
}

pub spec fn is_lost(scene: Scene, eye: Point, outward: Normal, sun: Sun) -> Bool {
  is_sunny_now(scene, eye, outward, sun) and is_hidden(scene.addition, eye, sun)
}

pub spec fn rays_now(scene: Scene, glass: Glass, suns: [Sun]) -> Int {
  glass.points.sum(eye => suns.count(sun => is_sunny_now(scene, eye, glass.outward, sun)))
}

pub spec fn rays_lost(scene: Scene, glass: Glass, suns: [Sun]) -> Int {
  glass.points.sum(eye => suns.count(sun => is_lost(scene, eye, glass.outward, sun)))
}

// The scene as one point sees it. Working this out once makes each of its rays cheap.
pub type View { outward: Normal, existing: List<Silhouette>, addition: Silhouette }

pub fn View.new(scene: Scene, eye: Point, outward: Normal) -> View {
  View {
    outward,
    existing: scene.existing.map(solid => solid.seen_from(eye)),
    addition: scene.addition.seen_from(eye),
  }
}

pub fn View.light(self, sun: Sun) -> Light {
  if @outward.dot(sun.direction) <= 0 { return :shaded }
  if @existing.any(solid => solid.contains(sun.direction)) { return :shaded }
  if @addition.contains(sun.direction) { :lost } else { :sunlit }
}

// The addition is blamed for a ray just when it blocks that ray and nothing that exists does.
pub proof fn blame_is_fair(scene: Scene, eye: Point, outward: Normal, sun: Sun) {
  claim (View.new(scene, eye, outward).light(sun) == :lost) == is_lost(scene, eye, outward, sun)
  claim (View.new(scene, eye, outward).light(sun) != :shaded)
    == is_sunny_now(scene, eye, outward, sun)

  solids.box_loses_nothing(scene.addition, eye, sun.direction)
  prove every solid in scene.existing {
    solid.seen_from(eye).contains(sun.direction) == is_hidden(solid, eye, sun)
  }
}

// Counts of rays: those that reach the window now, and those of them that the addition takes.
pub data Tally { now: Int = 0, lost: Int = 0 }

pub fn total(tallies: [Tally]) -> Tally {
  Tally { now: tallies.sum(tally => tally.now), lost: tallies.sum(tally => tally.lost) }
}

// Returns a tally of one point's rays for each of the sky's hours.
fn trace_point(scene: Scene, eye: Point, outward: Normal, sky: Sky) -> List<Tally> {
  claim result.size == sky.hours.size
  claim every at, hour in sky.hours {
    result[at].now == hour.suns.count(sun => is_sunny_now(scene, eye, outward, sun))
      and result[at].lost == hour.suns.count(sun => is_lost(scene, eye, outward, sun))
  }

  view = View.new(scene, eye, outward)
  var tallies = List<Tally>()
  for hour in sky.hours {
    var now = 0, lost = 0
    for at, sun in hour.suns {
      invariant now == hour.suns[..at].count(done => is_sunny_now(scene, eye, outward, done))
      invariant lost == hour.suns[..at].count(done => is_lost(scene, eye, outward, done))

      light = view.light(sun)
      proof blame_is_fair(scene, eye, outward, sun)
      if light != :shaded { now += 1 }
      if light == :lost { lost += 1 }
    }

    tallies.push(Tally { now, lost })
  }

  tallies
}

// Returns a tally for each of the sky's hours.
pub fn trace_window(scene: Scene, glass: Glass, sky: Sky) -> List<Tally> {
  claim result.size == sky.hours.size
  claim every at, hour in sky.hours { result[at].now == rays_now(scene, glass, hour.suns) }
  claim every at, hour in sky.hours { result[at].lost == rays_lost(scene, glass, hour.suns) }

  by_point = parallel.map(glass.points, eye => trace_point(scene, eye, glass.outward, sky))
  List.filled_by(sky.hours.size, at => Tally {
    now: by_point.sum(tallies => tallies[at].now),
    lost: by_point.sum(tallies => tallies[at].lost),
  })
}
