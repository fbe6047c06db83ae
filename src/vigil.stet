// Wobbling in the pose, yawning, and being carried off to bed.
import math { pi, tau }
import ./body { Arm, Pose, outward }
import ./contest { Entry }
import ./figure { Figure }
import ./gang
import ./geometry { Vec, origin, vec }
import ./motion { Gait, Scene, ease, progress, ready, wave }

pub fn wobble(entry: Entry, t: F64) -> Scene {
  size = entry.rival.temper.wobble
  swaying = entry.disguise.map((i, child) => {
    // Each sway is 0 as the loop begins, so that it begins in the pose itself.
    sway = size * (wave(t - 0.1 * F64(i)) + wave(0.1 * F64(i)))
    tremble = size * wave(2.0 * t)
    var pose = child.pose
    pose.hips.x += 0.12 * sway
    pose.tilt += sway
    pose.lean += 0.4 * tremble
    for side, out in outward {
      pose.arms[side].spread += out * tremble
      pose.arms[side].grip.tilt += size * (wave(t - 0.12) + wave(0.12))
    }

    child.posed(pose)
  })

  Scene { figures: swaying.figures() }
}

// The star stretches, and the friend catches the yawn a moment later.
pub fn yawn(entry: Entry, t: F64) -> Scene {
  drowsy = entry.disguise.map((i, child) => {
    late = t - 0.2 * F64(i)
    depth = ease(progress(late, 0.0, 0.35)) - ease(progress(late, 0.5, 0.8))
    child.posed(child.pose.mix(yawning(child.pose, if i == 0 { 0.8 } else { 0.15 }), depth))
  })

  Scene { figures: drowsy.figures() }
}

fn yawning(held: Pose, stretch: F64) -> Pose {
  look = (0.5 - held.heading).clamp(-1.1, 1.1)  // They turn to face us, as far as a neck can.
  var pose = Pose {
    ..held,
    lean: held.lean - 0.25 * stretch,
    nod: -0.55,
    look,
    sleepy: 1.0,
    mouth: 1.0,
  }

  for edit arm in pose.arms {
    grip = body.Grip { ..arm.grip, tilt: 0.6 * arm.grip.tilt + 0.5 * arm.grip.tilt.sign() }
    arm += (Arm { swing: 2.9, spread: 1.0, bend: 0.3, grip } - arm) * stretch
  }

  pose
}

const plod = Gait { stride: 1.05, contact: 0.6, lift: 0.09, bob: -0.035, arm_swing: 0.3 }

// The parent tucks one child under each arm, and a spare hand takes away a prop.
pub fn carried(entry: Entry, t: F64) -> Scene {
  children = entry.disguise.figures()
  props = entry.disguise.star.props
  confiscated = if children.size == 1 { props[0] else props[1] } else { none }
  standing = body.standing(gang.parent.build, origin, 0.0)
  var parent =
    ready(Figure { looks: gang.parent, pose: standing, props: [confiscated, none] }, origin)
  parent.pose = plod.pose(parent, t)

  var figures = List<Figure>()
  for i, child in children {
    side = 1 - i
    parent.pose.arms[side] = Arm { spread: 1.0, twist: pi / 2.0, bend: 1.25 }
    figures.push(
      asleep(child, parent.pose.hips + vec(-0.12, 0.23, -0.3 * outward[side]), outward[side], t)
    )
  }

  Scene { figures: figures + [parent], travel: plod.stride * t }
}

fn asleep(child: Figure, hips: Vec, out: F64, t: F64) -> Figure {
  leg = child.looks.build.leg()
  nod = 0.1 * wave(2.0 * t) - 0.3
  var pose = Pose {
    ..ready(child, origin).pose,
    hips,
    lean: 1.65,
    nod,
    look: 1.1 * out,
    sleepy: 1.0,
  }

  for side in 0..2 {
    dangle = 0.16 * wave(t + 0.3 * F64(side))
    pose.feet[side].at = hips + vec(dangle - 0.55, -0.8, -0.12 * outward[side]) * leg
    pose.feet[side].point = 1.2
    pose.arms[side] = Arm { swing: 1.75 + dangle, spread: 0.05 }
  }

  Figure { looks: child.looks, pose }
}
