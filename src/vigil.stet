// Wobbling in the pose, yawning, and being carried off to bed.
import math { pi, tau }
import ./body { Arm, Pose, outward }
import ./contest { Entry }
import ./disguise { Disguise }
import ./figure { Figure }
import ./gang
import ./geometry { Vec, origin, vec }
import ./leeway { Leeway }
import ./motion { Gait, Scene, ease, progress, ready, wave }

// They sway one way and back, and then the other way and back.
pub fn wobble(entry: Entry, times: [F64]) -> List<Disguise> {
  claim result.size == times.size
  claim if entry.disguise.flaw() is none {
    every pose in result { pose.flaw() is none }
  }

  size = entry.rival.temper.wobble
  one_way = Leeway(entry.disguise, 8, (_, held, extent) => swaying(held, size, extent))
  other_way = Leeway(entry.disguise, 8, (_, held, extent) => swaying(held, -size, extent))
  times.map(t => {
    extent = 1.0 - (1.0 - 4.0 * t.floor_mod(0.5)).abs()
    if t < 0.5 { one_way.at(extent) } else { other_way.at(extent) }
  })
}

fn swaying(held: Pose, size: F64, extent: F64) -> Pose {
  (sway, tremble) = (size * wave(extent / 4.0), size * wave(extent / 2.0))
  var pose = held
  pose.hips.x += 0.12 * sway
  pose.tilt += sway
  pose.lean += 0.4 * tremble
  for side, out in outward {
    pose.arms[side].spread += out * tremble
    pose.arms[side].grip.tilt += 1.5 * sway
  }

  pose
}

// The star stretches, and the friend catches the yawn a moment later.
pub fn yawn(entry: Entry, times: [F64]) -> List<Disguise> {
  claim result.size == times.size
  claim if entry.disguise.flaw() is none {
    every pose in result { pose.flaw() is none }
  }

  stretch = Leeway(entry.disguise, 32, (i, held, extent) => {
    depth = ease(progress(extent - 0.25 * F64(i), 0.0, 0.75))
    held.mix(yawning(held, if i == 0 { 0.8 } else { 0.15 }), depth)
  })

  times.map(t => stretch.at(progress(min(t, 1.0 - t), 0.0, 0.47)))
}

fn yawning(held: Pose, stretch: F64) -> Pose {
  look = (0.5 - held.heading).clamp(-1.1, 1.1)  // They turn to face us, as far as a neck can.
  var pose = Pose {
    ..held,
    lean: held.lean - 0.25 * stretch,
    nod: -0.55,
    look,
    sleepy: 1.0,
    mouth: 1.0,
  }

  for edit arm in pose.arms {
    grip = body.Grip { ..arm.grip, tilt: 0.6 * arm.grip.tilt + 0.5 * arm.grip.tilt.sign() }
    arm += (Arm { swing: 2.9, spread: 1.0, bend: 0.3, grip } - arm) * stretch
  }

  pose
}

const plod = Gait { stride: 1.05, contact: 0.6, lift: 0.09, bob: -0.035, arm_swing: 0.3 }

// The parent tucks one child under each arm, and a spare hand takes away a prop.
pub fn carried(entry: Entry, t: F64) -> Scene {
  children = entry.disguise.figures()
  props = entry.disguise.star.props
  confiscated = if children.size == 1 { props[0] else props[1] } else { none }
  standing = body.standing(gang.parent.build, origin, 0.0)
  var parent =
    ready(Figure { looks: gang.parent, pose: standing, props: [confiscated, none] }, origin)
  parent.pose = plod.pose(parent, t)

  var figures = List<Figure>()
  for i, child in children {
    side = 1 - i
    parent.pose.arms[side] = Arm { spread: 1.0, twist: pi / 2.0, bend: 1.25 }
    figures.push(
      asleep(child, parent.pose.hips + vec(-0.12, 0.23, -0.3 * outward[side]), outward[side], t)
    )
  }

  Scene { figures: figures + [parent], travel: plod.stride * t }
}

fn asleep(child: Figure, hips: Vec, out: F64, t: F64) -> Figure {
  leg = child.looks.build.leg()
  nod = 0.1 * wave(2.0 * t) - 0.3
  var pose = Pose {
    ..ready(child, origin).pose,
    hips,
    lean: 1.65,
    nod,
    look: 1.1 * out,
    sleepy: 1.0,
  }

  for side in 0..2 {
    dangle = 0.16 * wave(t + 0.3 * F64(side))
    pose.feet[side].at = hips + vec(dangle - 0.55, -0.8, -0.12 * outward[side]) * leg
    pose.feet[side].point = 1.2
    pose.arms[side] = Arm { swing: 1.75 + dangle, spread: 0.05 }
  }

  Figure { looks: child.looks, pose }
}
