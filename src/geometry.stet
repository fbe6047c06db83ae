// Space is measured in meters and radians. y is up, and the ground is at y = 0.
import vectors
import extra/space

pub type Vec = vectors.Vec3<F64>
pub type Turn = space.Mat3<F64>

pub fn vec(x: F64, y: F64, z: F64) -> Vec { vectors.vec3(x, y, z) }

pub const origin: Vec = vec(0.0, 0.0, 0.0)
pub const up: Vec = vec(0.0, 1.0, 0.0)

pub fn unit(direction: Vec) -> Vec { direction.normalize() else panic("a direction has a length") }

// Returns the point of a segment that's nearest to `at`.
pub fn nearest(from: Vec, to: Vec, at: Vec) -> Vec {
  if from == to { return from }
  from.mix(to, ((at - from).dot(to - from) / (to - from).length_squared()).clamp(0.0, 1.0))
}

pub const no_turn: Turn = about_y(0.0)

// Tips y toward z.
pub fn about_x(angle: F64) -> Turn {
  (sin, cos) = (angle.sin(), angle.cos())
  Turn { x: vec(1.0, 0.0, 0.0), y: vec(0.0, cos, sin), z: vec(0.0, -sin, cos) }
}

// Swings z toward x.
pub fn about_y(angle: F64) -> Turn {
  (sin, cos) = (angle.sin(), angle.cos())
  Turn { x: vec(cos, 0.0, -sin), y: up, z: vec(sin, 0.0, cos) }
}

// Lifts x toward y.
pub fn about_z(angle: F64) -> Turn {
  (sin, cos) = (angle.sin(), angle.cos())
  Turn { x: vec(cos, sin, 0.0), y: vec(-sin, cos, 0.0), z: vec(0.0, 0.0, 1.0) }
}
