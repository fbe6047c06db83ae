// Each temper has its own victory dance, and the friend joins in half a beat behind.
import math { tau }
import ./body { Arm, Pose, outward }
import ./contest { Entry }
import ./geometry { about_z, up, vec }
import ./motion { Scene, arc, ease, hop, progress, ready, wave }

const takeoff = 0.2
const landing = 0.8

pub fn dance(entry: Entry, t: F64) -> Scene {
  var figures = entry.disguise.figures()
  spacing = F64(figures.size - 1) * 0.6
  for i, edit child in figures {
    pose = ready(child, vec(0.0, 0.0, spacing * outward[i])).pose
    beat = (t + 0.5 * F64(i)).floor_mod(1.0)
    child.props = [none, none]
    child.pose = match entry.rival.temper {
      :daredevil => backflip(pose, beat)
      :dreamer => twirl(pose, beat)
      :fidget => stomp(pose, beat)
      :show_off => star_jump(pose, beat)
      :stoic => bow(pose, beat)
    }
  }

  Scene { figures }
}

fn backflip(standing: Pose, t: F64) -> Pose {
  var pose = standing
  flight = progress(t, takeoff, landing)
  (spin, tuck) = (tau * ease(flight), arc(flight))
  pose.lean = 0.4 * tuck - spin
  for edit foot in pose.feet {
    foot.at = pose.hips + about_z(spin).apply(foot.at - pose.hips + vec(0.12, 0.25, 0.0) * tuck)
    foot.point = -spin
  }

  for edit arm in pose.arms { arm.swing = 1.4 * tuck - arc(progress(t, 0.0, takeoff)) }
  hop(pose, 0.6, t, takeoff, landing)
}

fn twirl(standing: Pose, t: F64) -> Pose {
  var pose = standing
  spin = tau * ease(progress(t, takeoff, landing))
  pose = pose.facing(pose.heading + spin)
  pose.sleepy = 1.0
  pose.tilt = 0.15 * wave(t)
  pose.arms = [
    Arm { swing: 2.9, spread: 0.6, twist: 1.4, bend: 0.9 },
    Arm { spread: 1.4, bend: 0.4 },
  ]
  hop(pose, 0.25, t, takeoff, landing)
}

fn stomp(standing: Pose, t: F64) -> Pose {
  var pose = standing
  pose.hips.y -= 0.05 + 0.03 * wave(2.0 * t)
  (pose.tilt, pose.look, pose.mouth) = (0.3 * wave(t), 0.5 * wave(t), 0.8)
  for side, out in outward {
    kick = arc(progress(t - 0.5 * F64(side), 0.0, 0.5))
    pose.feet[side].at += vec(0.1 * kick, 0.27, -0.2 * out * kick) * kick
    pose.arms[side] = Arm { spread: 1.0 + 0.5 * wave(2.0 * t), twist: 0.9, bend: 2.1 }
  }

  pose
}

fn star_jump(standing: Pose, t: F64) -> Pose {
  var pose = standing
  spread = arc(progress(t, takeoff, landing))
  (pose.nod, pose.mouth) = (-0.3 * spread, spread)
  for side, out in outward {
    pose.feet[side].at += vec(0.0, 0.14, -0.33 * out * spread) * spread
    pose.arms[side] = Arm { spread: 0.3 + 2.1 * spread }
  }

  hop(pose, 0.35, t, takeoff, landing)
}

fn bow(standing: Pose, t: F64) -> Pose {
  var pose = standing
  depth = ease(arc(t))
  pose.hips.x -= 0.1 * depth
  (pose.lean, pose.sleepy) = (0.95 * depth, depth)
  pose.arms = [
    Arm { swing: -0.5 * depth, spread: 0.2 + depth },
    Arm { swing: 0.6 * depth, twist: 1.3, bend: 1.6 * depth },
  ]
  pose
}
