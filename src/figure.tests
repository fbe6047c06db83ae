import ./gang
import ./geometry { origin, up }
import ./measure

test "a standing child is small, and their soles touch the ground" (seed: Int) {
  looks = gang.gather(seed, 1)[0].child.looks
  child = Figure { looks, pose: body.standing(looks.build, origin, 1.0) }
  heights = child.solids().map(piece => piece.shape.extent(up))
  expect heights.all(((low, high)) => low > -1e-9 and high < 1.7)
  expect heights.count(((low, _)) => low < 1e-9) == 2
}

test "a prop passes through the hand that holds it" {
  hand = vec(0.2, 1.0, 0.3)
  grip = body.Grip { tilt: 1.0, dip: 0.5, roll: 2.0, hold: each(0.0, 0.5, 1.0) }
  ray = solid.Ray { from: hand, direction: up }
  expect each(Prop.all)
    .solids(hand, grip)
    .any(piece => piece.shape.entry(ray) is some(hit) and -0.1 < hit.distance < 0.0)
}

test "moving a joint moves just the parts beyond it" {
  looks = gang.gather(1, 1)[0].child.looks
  child = Figure { looks, pose: body.standing(looks.build, origin, 0.0), props: [:oar, :bucket] }
  side = each(u8(0), u8(1))
  var nodding = copy child.pose, bending = copy child.pose
  var waving = copy child.pose, stepping = copy child.pose
  nodding.nod = 0.5
  bending.arms[side].bend = 1.0
  waving.arms[side].spread = 1.0
  stepping.feet[side].at.y = 0.1
  expect moved_parts(child, nodding) == [:head]
  expect moved_parts(child, bending) == [:forearm(side), :prop(side)]
  expect moved_parts(child, waving) == [:upper_arm(side), :forearm(side), :prop(side)]
  expect moved_parts(child, stepping) == [:thigh(side), :shin(side)]
}

// Every solid of a part has to move, or none.
fn moved_parts(child: Figure, pose: Pose) -> List<Part> {
  (before, after) = (child.carving(), child.posed(pose).carving())
  var moved = List<Part>()
  for i, part in before.parts {
    if before.solids[i] != after.solids[i] { moved.push_unique(part) }
  }

  for i, part in before.parts {
    expect moved.has(part) == (before.solids[i] != after.solids[i])
  }

  moved
}

test "any child's limbs and head are drawn to their own build" (seed: Int) {
  looks = gang.gather(seed, 1)[0].child.looks
  carving = Figure { looks, pose: body.standing(looks.build, origin, 0.0) }.carving()
  (side, build) = (each(u8(0), u8(1)), looks.build)
  parts: List<Part> = [:upper_arm(side), :forearm(side), :thigh(side), :shin(side), :head]
  lengths = parts.map(part => {
    measure.dimensions(carving.solids[carving.parts.find(part) else panic("no {part}")].shape)[0]
  })

  expect measure.are_equal(lengths, [
    build.arm_bone,
    build.arm_bone,
    build.leg_bone,
    build.leg_bone,
    build.head,
  ])
}
