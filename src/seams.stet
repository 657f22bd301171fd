// What it means for faces to leave no gap between them. This is only for proofs.

import ./geometry { Point, Triangle }

// 1 if the edge from p to q is the one from `from` to `to`, and -1 if it's that edge backward.
pub spec fn along(p: Point, q: Point, from: Point, to: Point) -> Int {
  (if p == from and q == to { 1 } else { 0 }) - (if q == from and p == to { 1 } else { 0 })
}

// How many more of the faces' edges run from one point to the other than run back.
pub spec fn unmatched(faces: [Triangle], from: Point, to: Point) -> Int {
  faces.sum(face => {
    along(face.a, face.b, from, to)
      + along(face.b, face.c, from, to)
      + along(face.c, face.a, from, to)
  })
}

// Every edge is matched by one that runs back between exactly the same points.
pub spec fn is_closed(faces: [Triangle]) -> Bool {
  every from: Point, to: Point { unmatched(faces, from, to) == 0 }
}
