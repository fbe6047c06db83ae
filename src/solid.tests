import random
import ./geometry { about_x, about_y, origin, up, vec }
import ./picture { color }

fn any_point(edit rng: random.Rng) -> Vec { vec(rng.float(), rng.float(), rng.float()) - 0.5 }

fn any_shape(edit rng: random.Rng) -> Shape {
  from = any_point(edit rng) * 0.5
  taper = Taper {
    from,
    to: from + unit(any_point(edit rng)) * 0.6,
    from_radius: 0.3 * rng.float(),
    to_radius: 0.3,
  }

  axes = about_y(6.0 * rng.float()).times(about_x(6.0 * rng.float()))
  match rng.below(4) {
    0 => :ball(from, 0.4)
    1 => :peg(taper)
    2 => :drum(taper)
    else => :block(Block { center: from, axes, half_size: vec(0.1, 0.3, 0.4) })
  }
}

// This says what each shape is, with no rays.
fn holds(shape: Shape, at: Vec, margin: F64) -> Bool {
  match shape {
    :ball(center, radius) => (at - center).length() <= radius + margin
    :peg(taper) => {
      for step in 0..=30 {
        if taper.is_near(at, F64(step) / 30.0, margin) { return true }
      }

      false
    }
    :drum(taper) => {
      axis = taper.to - taper.from
      share = (at - taper.from).dot(axis) / axis.length_squared()
      -margin <= share <= 1.0 + margin and taper.is_near(at, share, margin)
    }
    :block(block) => {
      beyond = block.axes.transpose().apply(at - block.center).abs() - block.half_size
      beyond.x <= margin and beyond.y <= margin and beyond.z <= margin
    }
  }
}

fn Taper.is_near(self, at: Vec, share: F64, margin: F64) -> Bool {
  (at - @from.mix(@to, share)).length()
    <= @from_radius + (@to_radius - @from_radius) * share + margin
}

test "a ray enters a shape where walking along it first gets inside" (seed: u32) {
  var rng = random.new(seed)
  shape = any_shape(edit rng)
  ray = Ray { from: any_point(edit rng), direction: unit(any_point(edit rng)) }
  hit = shape.entry(ray)
  if hit is some(entry) {
    expect holds(shape, ray.at(entry.distance), 0.005)
    expect entry.normal.dot(ray.direction) <= 0.0
  }

  (low, high) = shape.extent(ray.direction)
  for step in -40..=40 {
    distance = F64(step) / 20.0
    if holds(shape, ray.at(distance), 0.0) {
      expect hit is some(entry) and entry.distance <= distance
      expect low <= ray.at(distance).dot(ray.direction) <= high
    }
  }

  expect holds(shape, shape.farthest(ray.direction), 1e-9)
}

test "a ray straight down an axis hits the top" {
  card: Finish = :card(color(0xffffff))
  piece = each(
    card.drum(origin, up, 0.5, 0.5),
    card.peg(origin, up * 0.5, 0.5, 0.5),
    card.block(origin, about_y(0.0), vec(1.0, 1.0, 1.0)),
  )
  down = Ray { from: up * 5.0, direction: -up }
  expect piece.shifted(up).shape.entry(down) == Hit { distance: 3.0, normal: up }
}
