// Whether two solids are inside each other.
import ./geometry { Vec, nearest, origin }
import ./solid { Shape }

// Solids that touch may press this far into each other.
pub const give = 0.01

const tries = 16

// Returns true only on finding a direction in which the shapes overlap by no more than `give`. So a
// search that runs out of tries can refuse a close fit, but can't let a collision through.
//
// The directions are chosen as in the GJK algorithm. Each one points from the shortest offset found
// so far, between a point of `a` and a point of `b`, toward no offset at all.
pub fn are_clear(a: Shape, b: Shape) -> Bool {
  var shortest = a.center() - b.center(), previous = shortest
  for _ in 0..tries {
    direction = (-shortest).normalize() else return false
    offset = a.farthest(direction) - b.farthest(-direction)
    if offset.dot(direction) <= give { return true }
    eased = offset - direction * give
    (shortest, previous) = (shortest_in_triangle(shortest, previous, eased), eased)
  }

  false
}

// The edge from `a` to `b` has been tried already.
fn shortest_in_triangle(a: Vec, b: Vec, c: Vec) -> Vec {
  normal = (b - a).cross(c - a)
  if [a.cross(b), b.cross(c), c.cross(a)].all(corner => corner.dot(normal) > 0.0) {
    return normal * (a.dot(normal) / normal.length_squared())
  }

  (first, second) = (nearest(a, c, origin), nearest(b, c, origin))
  if first.length_squared() < second.length_squared() { first } else { second }
}
