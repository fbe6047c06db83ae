import ./gang
import ./geometry { origin, up }

test "a standing child is small, and their soles touch the ground" (seed: Int) {
  looks = gang.gather(seed, 1)[0].child.looks
  child = Figure { looks, pose: body.standing(looks.build, origin, 1.0) }
  heights = child.solids().map(piece => piece.shape.extent(up))
  expect heights.all(((low, high)) => low > -1e-9 and high < 1.7)
  expect heights.count(((low, _)) => low < 1e-9) == 2
}

test "a prop passes through the hand that holds it" {
  hand = vec(0.2, 1.0, 0.3)
  grip = body.Grip { tilt: 1.0, dip: 0.5, roll: 2.0, hold: each(0.0, 0.5, 1.0) }
  ray = solid.Ray { from: hand, direction: up }
  expect each(Prop.all)
    .solids(hand, grip)
    .any(piece => piece.shape.entry(ray) is some(hit) and -0.1 < hit.distance < 0.0)
}
