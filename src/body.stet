// A jointed body. A pose holds only angles and places to put the hips and feet, and every length
// comes from the build, so no pose can stretch anybody.
//
// A body faces its own +z, and its left is +x. In a pair of limbs, the left one comes first.
import ./geometry { Turn, Vec, about_x, about_y, about_z, unit, up, vec }

pub const outward: [F64; 2] = [1.0, -1.0]

pub data Build {
  leg_bone: F64,  // The thigh and the shin are both this long.
  arm_bone: F64,  // So are the upper arm and the forearm.
  spine: F64,
  girth: F64,  // This is the radius of the chest, and the other widths follow it.
  head: F64,   // This is a radius too.
}

pub fn Build.leg(self) -> F64 { 2.0 * @leg_bone }
pub fn Build.ankle_height(self) -> F64 { 0.38 * @girth }
fn Build.hip_offset(self) -> F64 { 0.62 * @girth }

// How a prop is held. It's aimed in the world, so it stays steady while the arm swings.
pub data Grip {
  tilt: F64 = 0.0,  // The prop turns from upright toward -x,
  dip: F64 = 0.0,   // toward +z,
  roll: F64 = 0.0,  // and about its own length.
  hold: F64 = 0.0,  // This goes from 0 to 1 along the handle.
}

pub data Arm {
  swing: F64 = 0.0,   // The arm rises forward,
  spread: F64 = 0.2,  // and sideways.
  twist: F64 = 0.0,   // This turns the bent forearm inward.
  bend: F64 = 0.2,
  grip: Grip = Grip {},
}

// `at` is the sole, under the ankle. `point` tips the toes down.
pub data Foot { at: Vec, heading: F64, point: F64 = 0.0 }

pub data Pose {
  hips: Vec,
  heading: F64,
  lean: F64 = 0.0,
  tilt: F64 = 0.0,
  nod: F64 = 0.0,
  look: F64 = 0.0,
  arms: [Arm; 2] = [Arm {}, Arm {}],
  feet: [Foot; 2],
  sleepy: F64 = 0.0,  // The eyes close when this passes a half.
  mouth: F64 = 0.0,
}

pub Grip is vector
pub Arm is vector
pub Foot is vector
pub Pose is vector

pub fn Pose.mix(self, other: Pose, share: F64) -> Pose { self + (other - self) * share }

pub fn standing(build: Build, spot: Vec, heading: F64) -> Pose {
  left = about_y(heading).x * (0.8 * build.girth)
  Pose {
    hips: spot + up * (0.98 * build.leg() + build.ankle_height()),
    heading,
    feet: [Foot { at: spot + left, heading }, Foot { at: spot - left, heading }],
  }
}

pub fn Pose.shifted(self, shift: Vec) -> Pose {
  var pose = Pose { ..self, hips: @hips + shift }
  for edit foot in pose.feet { foot.at += shift }
  pose
}

// Turns the whole body about its hips.
pub fn Pose.facing(self, heading: F64) -> Pose {
  var pose = Pose { ..self, heading }
  for edit foot in pose.feet {
    foot.at = @hips + about_y(heading - @heading).apply(foot.at - @hips)
    foot.heading += heading - @heading
  }

  pose
}

pub fn Pose.torso(self) -> Turn {
  about_y(@heading).times(about_x(@lean)).times(about_z(@tilt))
}

// An arm's shoulder, elbow and hand, or a leg's hip, knee and ankle.
pub data Limb { root: Vec, joint: Vec, end: Vec }

pub data Skeleton {
  hips: Vec,
  neck: Vec,
  head: Vec,
  torso: Turn,
  face: Turn,
  arms: [Limb; 2],
  legs: [Limb; 2],
  toes: [Vec; 2],
}

pub fn Pose.skeleton(self, build: Build) -> Skeleton {
  torso = @torso()
  hips = @settled_hips(build, torso)
  neck = hips + torso.y * build.spine
  face = torso.times(about_y(@look)).times(about_x(@nod))
  legs = [@leg(0, build, hips, torso), @leg(1, build, hips, torso)]
  Skeleton {
    hips,
    neck,
    head: neck + face.y * (1.1 * build.head),
    torso,
    face,
    arms: [@arm(0, build, neck, torso), @arm(1, build, neck, torso)],
    legs,
    toes: [@feet[0].toe(build, legs[0].end), @feet[1].toe(build, legs[1].end)],
  }
}

fn Foot.ankle(self, build: Build) -> Vec { @at + up * build.ankle_height() }

fn Foot.toe(self, build: Build, ankle: Vec) -> Vec {
  ankle + about_y(@heading).times(about_x(@point)).z * (0.9 * build.girth)
}

// Lowers the hips until both legs reach their feet, which is what keeps a planted foot in place.
fn Pose.settled_hips(self, build: Build, torso: Turn) -> Vec {
  var drop = 0.0
  for side, foot in @feet {
    span = @hips + torso.x * (outward[side] * build.hip_offset()) - foot.ankle(build)
    rise_squared = build.leg() * build.leg() - span.xz().length_squared()
    if rise_squared > 0.0 { drop = max(drop, span.y - rise_squared.sqrt()) }
  }

  @hips - up * drop
}

// If the foot is still out of reach, the leg points at it and falls short.
fn Pose.leg(self, side: Int, build: Build, hips: Vec, torso: Turn) -> Limb {
  root = hips + torso.x * (outward[side] * build.hip_offset())
  span = @feet[side].ankle(build) - root
  (along, half) = (unit(span), min(span.length() / 2.0, build.leg_bone))
  forward = unit(along.cross(about_y(@feet[side].heading).x))
  bend = (build.leg_bone * build.leg_bone - half * half).sqrt()
  Limb { root, joint: root + along * half + forward * bend, end: root + along * (2.0 * half) }
}

fn Pose.arm(self, side: Int, build: Build, neck: Vec, torso: Turn) -> Limb {
  (arm, out) = (@arms[side], outward[side])
  root = neck + torso.apply(vec(out * 1.3, -0.65, 0.0) * build.girth)
  upper = torso.times(about_x(-arm.swing)).times(about_z(out * arm.spread))
  lower = upper.times(about_y(-out * arm.twist)).times(about_x(-arm.bend))
  joint = root - upper.y * build.arm_bone
  Limb { root, joint, end: joint - lower.y * build.arm_bone }
}
