// The white card village. Children pose at the origin, with a house's blank wall behind them.
import math { pi }
import ./camera { Plane }
import ./geometry { Vec, about_x, no_turn, up, vec }
import ./picture { color }
import ./solid { Finish, Shape, Solid }

pub const wall_distance = 2.2
pub const wall = Plane { normal: vec(0.0, 0.0, 1.0), distance: -wall_distance }

// Children travel this way.
pub const along_wall: Vec = vec(1.0, 0.0, 0.0)

const card: Finish = :card(color(0xffffff))
const gray_card: Finish = :card(color(0xcfd6e0))
const paper: Finish = :paint(color(0xdcebe0))
const dowel: Finish = :wood(color(0xd9b887), vec(1.0, 0.0, 0.0))

pub const wall_start = -2.6
const wall_end = 4.6
const wall_height = 2.75
const house_depth = 2.6

// Returns an upright plane that a shape's shadow gets no farther than. That's the wall, unless some
// of the shadow goes over the eaves and up the roof.
pub fn backstop(shape: Shape, toward_sun: Vec) -> Plane {
  (_, top) = camera.shadow_extent(shape, up, toward_sun, wall)
  Plane { ..wall, distance: wall.distance - max(top - wall_height, 0.0) }
}

fn box(finish: Finish, low: Vec, high: Vec) -> Solid {
  finish.block(low.mix(high, 0.5), no_turn, (high - low) / 2)
}

pub fn house() -> List<Solid> {
  (front, back) = (-wall_distance, -wall_distance - house_depth)
  var solids: List<Solid> = [
    box(card, vec(wall_start, 0.0, back), vec(wall_end, wall_height, front)),
    box(card, vec(2.2, wall_height, front - 1.4), vec(2.7, wall_height + 1.8, front - 0.9)),
    box(gray_card, vec(wall_end, 0.0, front - 1.7), vec(wall_end + 0.04, 2.0, front - 0.9)),
  ]
  for pane in 0..6 {
    corner = vec(wall_start + 0.3 + 0.34 * F64(pane % 2), 1.1 + 0.38 * F64(pane / 2), front)
    solids.push(box(gray_card, corner, corner + vec(0.29, 0.33, 0.03)))
  }

  solids + roof()
}

fn roof() -> List<Solid> {
  middle = vec((wall_start + wall_end) / 2.0, wall_height, -wall_distance - house_depth / 2.0)
  half_length = (wall_end - wall_start) / 2.0
  half_slope = house_depth / F64(8.0).sqrt()

  // The gables are the ends of a square beam that's sunk corner first into the walls.
  var solids: List<Solid> = [
    card.block(middle, about_x(pi / 4.0), vec(half_length - 0.01, half_slope, half_slope)),
  ]
  for side in [-1.0, 1.0] {
    slope = about_x(side * pi / 4.0)
    center = middle + slope.apply(vec(0.0, half_slope + 0.03, side * 0.03))
    solids.push(card.block(center, slope, vec(half_length + 0.15, 0.03, half_slope + 0.09)))
  }

  solids
}

pub fn spruce(foot: Vec, height: F64) -> List<Solid> {
  var solids: List<Solid> = [dowel.drum(foot, foot + up * (0.3 * height), 0.06, 0.06)]
  for (base, radius) in [(0.16, 0.24), (0.38, 0.19), (0.6, 0.13)] {
    solids.push(
      paper.drum(
        foot + up * (base * height),
        foot + up * ((base + 0.4) * height),
        radius * height,
        0.0,
      )
    )
  }

  solids
}
