// Sprinting, skidding and snapping into the pose. Each begins just where the one before it ends.
import ./contest { Entry }
import ./disguise { Disguise, on_ground }
import ./figure { Figure }
import ./geometry { up, vec }
import ./leeway { Leeway }
import ./motion { Gait, Scene, arc, crouching, ease, hop, landing_dip, progress, ready, wave }
import ./picture { color }
import ./solid { Finish, Solid }
import ./body

// Returns the children as they stand after the skid. Two of them run in separate lanes.
fn on_their_marks(disguise: Disguise) -> List<Figure> {
  figures = disguise.figures()
  [star, friend] =
    figures else return figures.map(child => ready(child, on_ground(child.pose.hips)))
  lane = if star.pose.hips.z >= friend.pose.hips.z { 0.48 } else { -0.48 }

  // If they ran abreast, one would be lost in the other's shadow.
  lag = if (star.pose.hips.x - friend.pose.hips.x).abs() < 0.3 { 0.5 } else { 0.0 }
  [
    ready(star, vec(star.pose.hips.x, 0.0, lane)),
    ready(friend, vec(friend.pose.hips.x - lag, 0.0, -lane)),
  ]
}

pub fn sprint(entry: Entry, t: F64) -> Scene {
  gait = Gait {
    stride: 3.0 * entry.rival.child.looks.build.leg(),
    contact: 0.3,
    lift: 0.27,
    bob: 0.055,
    arm_swing: 1.0,
  }

  lean = entry.rival.temper.dash
  figures = on_their_marks(entry.disguise).map(child => {
    child.posed(body.Pose { ..gait.pose(child, t), lean, nod: -0.7 * lean, mouth: 0.4 })
  })

  Scene { figures, travel: gait.stride * t }
}

const skid_length = 0.8

// The skid is over at this point, and the children then straighten up.
const skid_stop = 0.85

fn skid_travel(t: F64) -> F64 {
  skid_length * (1.0 - (1.0 - progress(t, 0.0, skid_stop)).powi(2))
}

pub fn skid(entry: Entry, t: F64) -> Scene {
  running = sprint(entry, 0.0).figures
  var scene = Scene { figures: [], travel: skid_travel(t) }
  for i, child in on_their_marks(entry.disguise) {
    pose = running[i].pose
      .mix(braking(child, t), ease(progress(t, 0.0, 0.22)))
      .mix(child.pose, ease(progress(t, 0.6, 1.0)))
    scene.figures.push(child.posed(body.Pose {
      ..pose,
      lean: pose.lean + 0.5 * arc(progress(t, 0.68, 1.0)),
    }))

    scene.dust.append(sawdust(child, t))
  }

  scene
}

fn braking(child: Figure, t: F64) -> body.Pose {
  leg = child.looks.build.leg()
  var pose = body.Pose { ..child.pose, lean: -0.5, nod: 0.35, mouth: 1.0 }
  pose.hips.y -= 0.27 * leg
  pose.feet[0].at.x += 0.68 * leg
  pose.feet[0].point = -0.7
  pose.feet[1].at.x += 0.25 * leg
  for side, out in body.outward {
    pose.arms[side].swing = 1.1 + 0.9 * out * wave(1.5 * t)
    pose.arms[side].spread = 0.65
  }

  pose
}

const dust: Finish = :paint(color(0xfff6e2))

// Each puff stays where the heel kicked it up.
fn sawdust(child: Figure, t: F64) -> List<Solid> {
  var puffs = List<Solid>()
  for i in 0..7 {
    born = 0.04 + 0.06 * F64(i)
    age = progress(t, born, born + 0.58)
    if not (0.0 < age < 1.0) { continue }
    drift = vec(
      skid_travel(born) - skid_travel(t) - 0.15 * age,
      0.08 + 0.2 * age,
      0.2 * wave(0.38 * F64(i)),
    )
    puffs.push(dust.ball(on_ground(child.pose.hips) + drift, 0.075 * arc(age)))
  }

  puffs
}

const takeoff = 0.25
const landing = 0.75

// The feet only move to their new places while they're in the air.
pub fn snap(entry: Entry, t: F64) -> Scene {
  if t >= landing {
    knee_bend =
      Leeway(entry.disguise, 4, (_, held, extent) => crouching(held, landing_dip * extent))
    return Scene { figures: knee_bend.at(arc(progress(t, landing, 1.0))).figures() }
  }

  posed = entry.disguise.figures()
  var figures = on_their_marks(entry.disguise)
  for i, edit child in figures {
    height = if i == 0 and entry.disguise.help is :carrying(_) { 0.5 } else { 0.2 }
    pose = child.pose.mix(posed[i].pose, ease(progress(t, takeoff, landing)))
    child.pose = hop(pose, height, t, takeoff, landing)

    // They crouch less, or leap higher, to keep a prop out of the ground.
    lift = depth_in_ground(child)
    child.pose = if t > takeoff {
      child.pose.shifted(up * lift)
    } else {
      crouching(child.pose, -lift)
    }
  }

  Scene { figures }
}

fn depth_in_ground(child: Figure) -> F64 {
  var depth = 0.0
  for piece in child.solids() { depth = max(depth, -piece.shape.farthest(-up).y) }
  depth
}
