// Slow, plain measurements of solids, for tests to hold the program's quick ones against.
import ./body { Skeleton }
import ./camera { View }
import ./figure { Figure, Part }
import ./geometry { Vec, unit, up, vec }
import ./lettering { Pen }
import ./picture { Picture, color, point }
import ./plate
import ./render
import ./solid { Block, Shape, Solid }
import ./sun

// These are spread evenly over a sphere.
const directions: List<Vec> = List.filled_by(60, i => {
  (y, angle) = (1.0 - (2.0 * F64(i) + 1.0) / 60.0, 2.399963 * F64(i))
  vec(angle.cos(), 0.0, angle.sin()) * (1.0 - y * y).sqrt() + up * y
})

pub fn outermost_points(shape: Shape) -> List<Vec> {
  directions.map(direction => shape.farthest(direction))
}

fn overlap_along(a: Shape, b: Shape, direction: Vec) -> F64 {
  (a.farthest(direction) - b.farthest(-direction)).dot(direction)
}

// Returns whether moving one shape by `distance` could get it out of the other.
pub fn can_part(a: Shape, b: Shape, distance: F64) -> Bool {
  overlap_along(a, b, (b.center() - a.center()).normalize() else up) <= distance
    or directions.chunks(6).any(starts => can_part_near(a, b, distance, starts[0]))
}

// Tries the directions on one side, and then ever closer around the best one.
fn can_part_near(a: Shape, b: Shape, distance: F64, start: Vec) -> Bool {
  var best = start, least = F64.infinity(), spread = 0.9
  for _ in 0..30 {
    around = best
    for nudge in directions {
      direction = unit(around + nudge * spread)
      overlap = overlap_along(a, b, direction)
      if overlap <= distance { return true }
      if overlap < least { (best, least) = (direction, overlap) }
    }

    spread *= 0.8
  }

  false
}

// These are the joints, at which wood goes into wood.
table is_jointed(inner: Part, outer: Part) -> Bool {
  :trunk        | :head or :upper_arm(_) or :thigh(_) => true
  :upper_arm(a) | :forearm(b)                         => a == b
  :forearm(a)   | :prop(b)                            => a == b
  :thigh(a)     | :shin(b)                            => a == b
  _             | _                                   => inner == outer
}

// Describes the first solid that's in the ground, or more than about a centimeter inside another.
pub fn intrusion(figures: [Figure]) -> Text? {
  var seen = List<(Int, Part, Shape)>()
  for child, figure in figures {
    parts = figure.carving().parts
    for i, Solid { shape, .. } in figure.solids() {
      part = parts[i]
      if shape.extent(up).0 < -1e-6 { return "child {child}'s {part} is in the ground" }
      for (other_child, other_part, other) in seen {
        if child == other_child and is_jointed(other_part, part) { continue }
        if not can_part(shape, other, 0.012) {
          return "child {child}'s {part} is in child {other_child}'s {other_part}"
        }
      }

      seen.push((child, part, shape))
    }
  }

  none
}

// Returns the spots under the two ends of each foot that's drawn, left heel first.
pub fn heels_and_toes(figure: Figure) -> List<Vec> {
  carving = figure.carving()
  [u8(0), u8(1)].flat_map(side => {
    last = carving.parts.find_last_where(part => part == :shin(side)) else panic("no shin")
    :peg(foot) = carving.solids[last].shape else panic("a foot is a peg")
    [foot.from - up * foot.from_radius, foot.to - up * foot.to_radius]
  })
}

// Returns the lengths and radii that say what a shape is, wherever it is.
pub fn dimensions(shape: Shape) -> List<F64> {
  match shape {
    :ball(_, radius) => [radius]
    :peg(taper) | :drum(taper) => [
      (taper.to - taper.from).length(),
      taper.from_radius,
      taper.to_radius,
    ]
    :block(Block { axes, half_size, .. }) => [
      (axes.x * half_size.x).length(),
      (axes.y * half_size.y).length(),
      (axes.z * half_size.z).length(),
      axes.determinant(),
    ]
  }
}

// Returns the size of each piece that's drawn, and how far it is from the joint that it turns on.
// The eyes and the mouth are left out, since they open and close.
pub fn proportions(figure: Figure) -> List<F64> {
  (bones, parts, solids) = (figure.skeleton(), figure.carving().parts, figure.solids())
  var lengths = List<F64>()
  for i, Solid { shape, finish } in solids {
    if finish == :paint(color(0x4a3020)) { continue }
    first_of_part = solids[parts.find(parts[i]) else panic("it's there")].shape
    joint = joint_of(parts[i], bones) else first_of_part.center()
    start = if shape is :peg(taper) | :drum(taper) { taper.from } else { shape.center() }
    lengths.append(dimensions(shape) + [(start - joint).length()])
  }

  for side in 0..2 {
    for root in [bones.arms[side].root, bones.legs[side].root] {
      lengths.extend([(root - bones.hips).length(), (root - bones.neck).length()])
    }
  }

  lengths
}

// A prop has none, since it can slide through the hand.
fn joint_of(part: Part, bones: Skeleton) -> Vec? {
  match part {
    :trunk => bones.hips
    :head => bones.neck
    :upper_arm(side) => bones.arms[side].root
    :forearm(side) => bones.arms[side].joint
    :thigh(side) => bones.legs[side].root
    :shin(side) => bones.legs[side].joint
    :prop(_) => none
  }
}

pub fn are_equal(a: [F64], b: [F64]) -> Bool {
  a.size == b.size and every i, length in a { (length - b[i]).abs() < 1e-9 }
}

// Returns whether the children are in a picture, with neither they nor their shadows on its edge.
pub fn is_whole(children: [Solid], scenery: [Solid], minute: Int, view: View) -> Bool {
  edges: List<View> = [
    View { ..view, width: 1 },
    View { ..view, height: 1 },
    View { ..view, width: 1, anchor: view.anchor - point(view.width - 1, 0) },
    View { ..view, height: 1, anchor: view.anchor - point(0, view.height - 1) },
  ]
  toward_sun = sun.direction(minute)
  children.all(piece => {
    at = view.anchor + view.camera.project(piece.shape.center())
    0.0 < at.x < F64(view.width) and 0.0 < at.y < F64(view.height)
  })
    and edges.all(edge => {
      render.photograph(scenery + children, toward_sun, edge)
        == render.photograph(scenery, toward_sun, edge)
    })
}

pub fn has_picture(page: Picture, part: Picture, left: Int, top: Int) -> Bool {
  every y in 0..part.height {
    every x in 0..part.width { page.at(left + x, top + y) == part.at(x, y) }
  }
}

// Returns whether a page has this text on clean paper, with nothing just after it.
pub fn has_words(page: Picture, pen: Pen, text: Str, left: Int, top: Int) -> Bool {
  width = (0.92 * pen.size * F64(text.size + 2)).to_int_clamped()
  height = pen.size.to_int_clamped() + 2

  // It's written in the same place, since a stroke's edge can round differently in another.
  var label = Picture(left + width, top + height, plate.paper)
  pen.write(edit label, text, point(left, top))
  every y in top - 2..label.height {
    every x in left - 2..label.width { page.at(x, y) == label.at(x, y) }
  }
}
