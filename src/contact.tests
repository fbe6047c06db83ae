import random
import ./geometry { about_x, about_y, up, vec }
import ./measure
import ./solid { Block, Taper }

// These are from as thin as a twig to as thick as a trunk, and up to an oar's length.
fn any_shape(edit rng: random.Rng) -> Shape {
  center = (vec(rng.float(), rng.float(), rng.float()) - 0.5) * 0.4
  axes = about_y(6.0 * rng.float()).times(about_x(6.0 * rng.float()))
  (half_length, radius) = (0.06 + 0.5 * rng.float(), 0.012 + 0.12 * rng.float())
  taper = Taper {
    from: center - axes.y * half_length,
    to: center + axes.y * half_length,
    from_radius: radius,
    to_radius: 0.7 * radius,
  }

  match rng.below(4) {
    0 => :ball(center, radius)
    1 => :peg(taper)
    2 => :drum(taper)
    else => :block(Block { center, axes, half_size: vec(radius, half_length, 0.013) })
  }
}

test "shapes that are called clear could be parted, and few that don't touch are refused" {
  var rng = random.new(1), apart = 0, refused = 0, inside = 0
  for _ in 0..1000 {
    (a, b) = (any_shape(edit rng), any_shape(edit rng))
    if are_clear(a, b) { expect measure.can_part(a, b, 0.011) } else { inside += 1 }
    if measure.can_part(a, b, 0.0) {
      apart += 1
      refused += Int(not are_clear(a, b))
    }
  }

  expect inside > 200 and apart > 200 and refused * 100 <= apart
}

test "two balls may press a centimeter into each other" {
  ball: Shape = :ball(origin, 0.1)
  expect are_clear(ball, :ball(up * 0.191, 0.1))
  expect not are_clear(ball, :ball(up * 0.189, 0.1))
  expect not are_clear(ball, :ball(origin, 0.02))
}

test "a twig can't go through a picket, however thin they both are" {
  picket: Shape =
    :block(Block { center: origin, axes: about_y(0.0), half_size: vec(0.07, 0.3, 0.013) })
  twig = Taper {
    from: vec(0.0, 0.2, -0.1),
    to: vec(0.0, 0.2, 0.4),
    from_radius: 0.011,
    to_radius: 0.011,
  }

  expect not are_clear(picket, :peg(twig))
  expect are_clear(picket, :peg(Taper { ..twig, from: vec(0.0, 0.2, 0.03) }))
}
