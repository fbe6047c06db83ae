// The shadow that a parent sees.
//
// Its grid stands upright through the origin, parallel to the wall, so the sun carries the grid
// onto the wall without distorting it. In effect the parent's eye follows the shadow as it slides
// along.
import math { tau }
import vectors
import ./geometry { Vec, unit, vec }
import ./mask { Mask, side }
import ./picture { Point }
import ./scenery
import ./solid { Ray, Solid }
import ./sun

const cell = 0.04
const midnight_sun: Vec = sun.direction(sun.midnight)

// This is the center of cell (0, 0). At midnight, a shadow of anything lower falls on the ground.
const corner: Point = vectors.vec2(
  -cell * F64(side - 1) / 2.0,
  scenery.wall_distance * midnight_sun.y / midnight_sun.z + cell / 2.0,
)

// A point's dot products with these give the place where its sunbeam crosses the grid, in meters.
fn grid_axes(toward_sun: Vec) -> (Vec, Vec) {
  (vec(1.0, 0.0, -toward_sun.x / toward_sun.z), vec(0.0, 1.0, -toward_sun.y / toward_sun.z))
}

// Returns the first and last cells whose centers are within an extent.
fn cells_within(extent: (F64, F64), start: F64) -> (Int, Int) {
  first = ((extent.0 - start) / cell).ceil().to_int() else panic("a solid is finite")
  last = ((extent.1 - start) / cell).floor().to_int() else panic("a solid is finite")
  (first, last)
}

// Follows a sunbeam through each cell, just as the pictures do for each pixel.
pub fn cast(solids: [Solid], minute: Int) -> Mask {
  toward_sun = sun.direction(minute)
  (across, upward) = grid_axes(toward_sun)
  var shadow = Mask {}, strays = Set<(Int, Int)>()
  for piece in solids {
    (left, right) = cells_within(piece.shape.extent(across), corner.x)
    (bottom, top) = cells_within(piece.shape.extent(upward), corner.y)
    for y in max(bottom, 0)..=top {
      for x in left..=right {
        from = vec(corner.x + cell * F64(x), corner.y + cell * F64(y), 0.0)
        if piece.shape.entry(Ray { from, direction: toward_sun }) is none { continue }
        if 0 <= x < side and y < side { shadow.fill(y, x, x) } else { strays.add((x, y)) }
      }
    }
  }

  Mask { ..shadow, stray: u32(strays.size) }
}

const midnight_axes: (Vec, Vec) = grid_axes(midnight_sun)
const outline_corners = 12

const outline_directions: List<Vec> = List.filled_by(outline_corners, i => {
  angle = tau * (F64(i) + 0.5) / F64(outline_corners)
  unit(midnight_axes.0 * angle.cos() + midnight_axes.1 * angle.sin())
})

// A quick estimate of the midnight shadow, for the search, in which each solid's is a polygon.
// It's none if the shadow runs off the grid.
pub fn sketch(solids: [Solid]) -> Mask? {
  var shadow = Mask {}
  for piece in solids {
    var outline = [corner; outline_corners]
    for i in 0..outline_corners {
      at = piece.shape.farthest(outline_directions[i])
      outline[i] =
        (vectors.vec2(at.dot(midnight_axes.0), at.dot(midnight_axes.1)) - corner) * (1.0 / cell)
      if not (0.0 < outline[i].x < F64(side - 1) and outline[i].y < F64(side)) { return none }
    }

    fill_polygon(edit shadow, outline)
  }

  shadow
}

// Each edge flips the cells to its right, which leaves those that are inside.
fn fill_polygon(edit shadow: Mask, outline: [Point; outline_corners]) {
  var flips = [u64(0); side], from = outline[outline_corners - 1]
  var from_row = row_above(from), bottom = side, top = 0
  for to in outline {
    to_row = row_above(to)
    for y in min(from_row, to_row)..max(from_row, to_row) {
      x = from.x + (F64(y) - from.y) * ((to.x - from.x) / (to.y - from.y))
      flips[y] ^= u64.max_value() <<% (x + 1.0).to_int_clamped(0, side - 1)
    }

    (from, from_row, bottom, top) = (to, to_row, min(bottom, to_row), max(top, to_row))
  }

  for y in bottom..top { shadow.rows[y] |= flips[y] }
}

fn row_above(at: Point) -> Int { (at.y + 1.0).to_int_clamped(0, side) }
