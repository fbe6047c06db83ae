// The pieces that animations are made from. Time, `t`, goes from 0 to 1, and travel is toward +x.
import math { pi, tau }
import ./body { Arm, Grip, Pose, outward }
import ./figure { Figure }
import ./geometry { Vec, up, vec }
import ./solid { Solid }

// One instant. Everything is placed relative to a sprite's anchor, and `travel` is how far that has
// moved since the animation began.
pub data Scene { figures: List<Figure>, dust: List<Solid> = [], travel: F64 = 0.0 }

pub fn Scene.solids(self) -> List<Solid> { @figures.flat_map(each => each.solids()) + @dust }

// Goes steadily from 0 at `start` to 1 at `end`, and stays there.
pub fn progress(t: F64, start: F64, end: F64) -> F64 {
  ((t - start) / (end - start)).clamp(0.0, 1.0)
}

pub fn ease(t: F64) -> F64 { t * t * (3.0 - 2.0 * t) }

// Rises from 0 to 1 and falls back, as a thrown ball does.
pub fn arc(t: F64) -> F64 { 4.0 * t * (1.0 - t) }

pub fn wave(cycles: F64) -> F64 { (tau * cycles).sin() }

// Stands a figure on a spot, facing the way of travel, with any props held clear.
pub fn ready(figure: Figure, spot: Vec) -> Figure {
  var pose = body.standing(figure.looks.build, spot, pi / 2.0)
  for side, out in outward {
    grip = if figure.props[side] == :bucket {
      Grip { tilt: 2.9 }
    } else {
      Grip { tilt: -0.25, dip: -0.25 * out, roll: 1.0, hold: 0.1 }
    }

    pose.arms[side] = Arm { spread: 0.35, bend: 0.6, grip }
  }

  figure.posed(pose)
}

pub data Gait {
  stride: F64,   // A loop of two steps covers this distance.
  contact: F64,  // Each foot is on the ground for this share of the loop.
  lift: F64,
  bob: F64,  // The hips dip by this share of a leg over a planted foot. A walker's rise instead.
  arm_swing: F64,
}

// Takes a figure who is `ready`. A foot on the ground goes backward at just the speed of travel.
pub fn Gait.pose(self, figure: Figure, t: F64) -> Pose {
  var pose = figure.pose
  pose.hips.y -= figure.looks.build.leg() * (0.06 + @bob * (2.0 * tau * (t - @contact / 2.0)).cos())
  for side in 0..2 {
    phase = (t + F64(side) / 2.0).floor_mod(1.0)
    swing = progress(phase, @contact, 1.0)
    height = @lift * arc(swing)
    ahead = @stride * (@contact / 2.0 - phase + swing * (1.0 - @contact) + ease(swing) * @contact)
    pose.feet[side].at += vec(ahead - 0.45 * @lift * wave(swing), height, 0.0)
    pose.feet[side].point = 5.0 * height * (1.0 - swing)
    pose.arms[side].swing = -@arm_swing * (tau * phase).cos()
    pose.arms[side].bend = 1.3 * @arm_swing
    pose.arms[side].grip.tilt += 0.15 * wave(phase)
  }

  pose
}

pub fn crouching(pose: Pose, depth: F64) -> Pose { Pose { ..pose, hips: pose.hips - up * depth } }

pub const landing_dip = 0.08

// Adds a crouch, a leap that lasts from `takeoff` to `landing`, and a bend of the knees after it.
pub fn hop(pose: Pose, height: F64, t: F64, takeoff: F64, landing: F64) -> Pose {
  crouch = 0.15 * arc(progress(t, 0.0, takeoff)) + landing_dip * arc(progress(t, landing, 1.0))
  crouching(pose, crouch).shifted(up * (height * arc(progress(t, takeoff, landing))))
}
