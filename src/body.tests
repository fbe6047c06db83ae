import random
import ./geometry { origin }

const child = Build { leg_bone: 0.27, arm_bone: 0.21, spine: 0.4, girth: 0.1, head: 0.12 }

fn any_angle(edit rng: random.Rng) -> F64 { 3.0 * rng.normal() }

fn any_pose(edit rng: random.Rng, stance: F64) -> Pose {
  var pose = standing(child, origin, any_angle(edit rng))
  (pose.lean, pose.tilt) = (any_angle(edit rng), any_angle(edit rng))
  (pose.nod, pose.look) = (any_angle(edit rng), any_angle(edit rng))
  pose.hips.y = 0.3 + rng.float()
  for edit arm in pose.arms {
    (arm.swing, arm.spread) = (any_angle(edit rng), any_angle(edit rng))
    (arm.twist, arm.bend) = (any_angle(edit rng), any_angle(edit rng))
  }

  for edit foot in pose.feet {
    foot.at = vec(rng.float() - 0.5, 0.0, rng.float() - 0.5) * stance
  }

  pose
}

fn is_apart(a: Vec, b: Vec, distance: F64) -> Bool { ((a - b).length() - distance).abs() < 1e-9 }

test "no pose changes a bone's length, even with the feet out of reach" (seed: u32) {
  var rng = random.new(seed)
  bones = any_pose(edit rng, 3.0).skeleton(child)
  expect is_apart(bones.hips, bones.neck, 0.4) and is_apart(bones.neck, bones.head, 0.132)
  expect is_apart(bones.arms[0].root, bones.arms[1].root, 0.26)
  expect is_apart(bones.legs[0].root, bones.legs[1].root, 0.124)
  for arm in bones.arms {
    expect is_apart(arm.root, arm.joint, 0.21) and is_apart(arm.joint, arm.end, 0.21)
  }

  for side, leg in bones.legs {
    expect is_apart(leg.root, leg.joint, 0.27) and is_apart(leg.joint, leg.end, 0.27)
    expect is_apart(leg.end, bones.toes[side], 0.09)
  }
}

test "feet within reach stay where they're put, whatever the rest of the body does" (seed: u32) {
  var rng = random.new(seed)
  pose = any_pose(edit rng, 0.6)
  for side, leg in pose.skeleton(child).legs {
    expect is_apart(leg.end, pose.feet[side].at + up * 0.038, 0.0)
  }
}

test "knees bend forward" {
  crouch = Pose { ..standing(child, origin, 0.0), hips: up * 0.3 }
  expect crouch.skeleton(child).legs.all(leg => leg.joint.z > 0.2)
}
