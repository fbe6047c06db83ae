// The convex pieces that the whole model is made of. The camera, the sun and the parents all find
// them through `Shape.entry`, so there's no other way for a shadow to get into a picture.
import ./geometry { Turn, Vec, no_turn, unit }
import ./picture { Color }

pub data Taper { from: Vec, to: Vec, from_radius: F64, to_radius: F64 }
pub data Block { center: Vec, axes: Turn, half_size: Vec }

pub type Shape =
  | ball(center: Vec, radius: F64)
  | peg(Taper)   // It has round ends.
  | drum(Taper)  // It has flat ends.
  | block(Block)

// Wood holds the direction across its grain.
pub type Finish = wood(Color, across: Vec) | card(Color) | paint(Color)

pub data Solid { shape: Shape, finish: Finish }

// The direction has a length of 1.
pub data Ray { from: Vec, direction: Vec }
pub data Hit { distance: F64, normal: Vec }

pub fn Ray.at(self, distance: F64) -> Vec { @from + @direction * distance }

pub fn Finish.ball(self, center: Vec, radius: F64) -> Solid {
  Solid { shape: :ball(center, radius), finish: self }
}

pub fn Finish.peg(self, from: Vec, to: Vec, from_radius: F64, to_radius: F64) -> Solid {
  Solid { shape: :peg(Taper { from, to, from_radius, to_radius }), finish: self }
}

pub fn Finish.drum(self, from: Vec, to: Vec, from_radius: F64, to_radius: F64) -> Solid {
  Solid { shape: :drum(Taper { from, to, from_radius, to_radius }), finish: self }
}

pub fn Finish.block(self, center: Vec, axes: Turn, half_size: Vec) -> Solid {
  Solid { shape: :block(Block { center, axes, half_size }), finish: self }
}

fn Taper.moved(self, turn: Turn, shift: Vec) -> Taper {
  Taper { ..self, from: turn.apply(@from) + shift, to: turn.apply(@to) + shift }
}

// Turns the solid about the origin, and then shifts it.
pub fn Solid.moved(self, turn: Turn, shift: Vec) -> Solid {
  shape: Shape = match @shape {
    :ball(center, radius) => :ball(turn.apply(center) + shift, radius)
    :peg(taper) => :peg(taper.moved(turn, shift))
    :drum(taper) => :drum(taper.moved(turn, shift))
    :block(block) => :block(Block {
      ..block,
      center: turn.apply(block.center) + shift,
      axes: turn.times(block.axes),
    })
  }

  finish: Finish = if @finish is :wood(tone, across) {
    :wood(tone, turn.apply(across))
  } else {
    @finish
  }

  Solid { shape, finish }
}

pub fn Solid.shifted(self, shift: Vec) -> Solid { @moved(no_turn, shift) }

pub fn Shape.center(self) -> Vec {
  match self {
    :ball(center, _) => center
    :peg(taper) | :drum(taper) => taper.from.mix(taper.to, 0.5)
    :block(block) => block.center
  }
}

// Returns the shape's farthest point in a direction, which has a length of 1.
pub fn Shape.farthest(self, direction: Vec) -> Vec {
  match self {
    :ball(center, radius) => center + direction * radius
    :peg(taper) => taper.farther_end(direction, direction)
    :drum(taper) => {
      axis = taper.to - taper.from
      taper.farther_end(direction, axis.cross(direction).cross(axis).normalize_or_zero())
    }
    :block(block) => {
      signs =
        block.axes.transpose().apply(direction).map(part => if part < 0.0 { -1.0 } else { 1.0 })
      block.center + block.axes.apply(block.half_size * signs)
    }
  }
}

fn Taper.farther_end(self, direction: Vec, outward: Vec) -> Vec {
  (first, second) = (@from + outward * @from_radius, @to + outward * @to_radius)
  if first.dot(direction) > second.dot(direction) { first } else { second }
}

// Returns how far the shape starts and ends along a direction.
pub fn Shape.extent(self, direction: Vec) -> (F64, F64) {
  along = unit(direction)
  (@farthest(-along).dot(direction), @farthest(along).dot(direction))
}

// Returns where the ray's whole line enters the shape, so the distance may be negative.
pub fn Shape.entry(self, ray: Ray) -> Hit? {
  match self {
    :ball(center, radius) => ball_entry(center, radius, ray)
    :peg(taper) => nearer(
      taper.touching_ends().side_entry(ray),
      nearer(
        ball_entry(taper.from, taper.from_radius, ray),
        ball_entry(taper.to, taper.to_radius, ray),
      ),
    )
    :drum(taper) => taper.side_entry(ray) else taper.end_entry(ray)
    :block(block) => block.entry(ray)
  }
}

fn nearer(first: Hit?, second: Hit?) -> Hit? {
  one = first else return second
  other = second else return first
  if one.distance < other.distance { one } else { other }
}

fn ball_entry(center: Vec, radius: F64, ray: Ray) -> Hit? {
  offset = center - ray.from
  closest = offset.dot(ray.direction)
  half_chord_squared = radius * radius - offset.length_squared() + closest * closest
  if half_chord_squared < 0.0 { return none }
  distance = closest - half_chord_squared.sqrt()
  Hit { distance, normal: (ray.at(distance) - center) / radius }
}

// Returns the cone that's tangent to the balls at a peg's two ends.
fn Taper.touching_ends(self) -> Taper {
  length = (@to - @from).length()
  sin = (@from_radius - @to_radius) / length
  cos = (1.0 - sin * sin).sqrt()
  shift = (@to - @from) * (sin / length)
  Taper {
    from: @from + shift * @from_radius,
    to: @to + shift * @to_radius,
    from_radius: @from_radius * cos,
    to_radius: @to_radius * cos,
  }
}

fn Taper.side_entry(self, ray: Ray) -> Hit? {
  length = (@to - @from).length()
  axis = (@to - @from) / length
  flare = (@to_radius - @from_radius) / length
  (height, climb) = ((ray.from - @from).dot(axis), ray.direction.dot(axis))
  (offset, drift) = (ray.from - @from - axis * height, ray.direction - axis * climb)
  (radius, growth) = (@from_radius + flare * height, flare * climb)

  // Solve |offset + drift * distance| = radius + growth * distance.
  a = drift.length_squared() - growth * growth
  b = offset.dot(drift) - radius * growth
  discriminant = b * b - a * (offset.length_squared() - radius * radius)
  if discriminant < 0.0 { return none }
  distance = (-b - discriminant.sqrt()) / a
  if not (0.0 <= height + climb * distance <= length) { return none }
  outward = (offset + drift * distance).normalize_or_zero()
  Hit { distance, normal: unit(outward - axis * flare) }
}

fn Taper.end_entry(self, ray: Ray) -> Hit? {
  axis = unit(@to - @from)
  (center, radius, normal) = if ray.direction.dot(axis) > 0.0 {
    (@from, @from_radius, -axis)
  } else {
    (@to, @to_radius, axis)
  }

  distance = (center - ray.from).dot(axis) / ray.direction.dot(axis)
  if (ray.at(distance) - center).length() <= radius { Hit { distance, normal } } else { none }
}

fn Block.entry(self, ray: Ray) -> Hit? {
  var entry = Hit { distance: -F64.infinity(), normal: @axes.x }, exit = F64.infinity()
  for i, axis in [@axes.x, @axes.y, @axes.z] {
    (at, speed) = ((ray.from - @center).dot(axis), ray.direction.dot(axis))
    half = @half_size.component(i)
    if speed == 0.0 {
      if at.abs() > half { return none }
      continue
    }

    distance = (-half * speed.sign() - at) / speed
    if distance > entry.distance { entry = Hit { distance, normal: axis * -speed.sign() } }
    exit = min(exit, (half * speed.sign() - at) / speed)
  }

  if entry.distance <= exit { entry } else { none }
}
