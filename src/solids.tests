// Small numbers make many rays that graze a box, or run along an axis.
type Small = Int where -3 <= it <= 3

fn point(place: [Small; 3]) -> Point { Point { x: place[0], y: place[1], z: place[2] } }

test "the box never changes the answer" (corners: [[Small; 3]; 4], from: [Small; 3]) {
  [a, b, c, d] = [point(corners[0]), point(corners[1]), point(corners[2]), point(corners[3])]
  faces: List<Triangle> = [Triangle { a, b, c }, Triangle { a, b: c, c: d }]
  eye = point(from)
  silhouette = Solid.new(faces).seen_from(eye)
  for x in -3..=3 {
    for y in -3..=3 {
      for z in 1..=3 {
        ray = Vector { x, y, z }
        expect silhouette.contains(ray) == faces.any(face => face.blocks(eye, ray))
      }
    }
  }
}
