// The sun circles the village and never sets. At midnight it's at its lowest, toward +z.
import ./geometry { Vec, vec }

// Times are minutes after midnight.
pub const midnight = 0
pub const bedtime = -360

// Returns the direction toward the sun.
pub fn direction(minute: Int) -> Vec {
  circled = (F64(minute) / 4.0).to_radians()
  height = (22.0 - 18.0 * circled.cos()).to_radians()
  vec(-circled.sin() * height.cos(), height.sin(), circled.cos() * height.cos())
}

test "the sun never sets, and is lowest at midnight" {
  for minute in 0..24 * 60 { expect direction(minute).y >= direction(midnight).y > 0.0 }
}
