// Slow, plain measurements of solids, for tests to hold the program's quick ones against.
import ./geometry { Vec, unit, up, vec }
import ./solid { Shape }

// These are spread evenly over a sphere.
const directions: List<Vec> = List.filled_by(60, i => {
  (y, angle) = (1.0 - (2.0 * F64(i) + 1.0) / 60.0, 2.399963 * F64(i))
  vec(angle.cos(), 0.0, angle.sin()) * (1.0 - y * y).sqrt() + up * y
})

fn overlap_along(a: Shape, b: Shape, direction: Vec) -> F64 {
  (a.farthest(direction) - b.farthest(-direction)).dot(direction)
}

// Returns whether moving one shape by `distance` could get it out of the other. It tries every
// direction, and then ever closer around the best one.
pub fn can_part(a: Shape, b: Shape, distance: F64) -> Bool {
  var best = up, least = F64.infinity(), around = geometry.origin, spread = 1.0
  for _ in 0..40 {
    for nudge in directions {
      direction = unit(around + nudge * spread)
      overlap = overlap_along(a, b, direction)
      if overlap <= distance { return true }
      if overlap < least { (best, least) = (direction, overlap) }
    }

    (around, spread) = (best, 0.85 * spread)
  }

  false
}
