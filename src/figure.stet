// Dresses a skeleton in wood.
import ./body { Build, Pose, Skeleton, outward }
import ./geometry { Vec, unit, vec }
import ./picture { Color, color }
import ./prop { Prop }
import ./solid { Finish, Solid }

const joint_stain = color(0xe5cfb3)
const hair_wood = color(0xb5804e)
const burnt: Finish = :paint(color(0x4a3020))

pub type Hat = pointed_cap | bobble_hat | pigtails | bun | sun_hat

pub data Looks { build: Build, hat: Hat, wood: Color, paint: Color, has_smock: Bool }

// `props` has what each hand holds.
pub data Figure { looks: Looks, pose: Pose, props: [Prop?; 2] = [none, none] }

pub fn Figure.skeleton(self) -> Skeleton { @pose.skeleton(@looks.build) }

pub fn Figure.posed(self, pose: Pose) -> Figure { Figure { ..self, pose } }

// The pieces of one part move together. A limb's or a prop's number is its side.
pub type Part = trunk | head | upper_arm(u8) | forearm(u8) | thigh(u8) | shin(u8) | prop(u8)

pub fn Part.hangs_from(self) -> Part {
  match self {
    :trunk | :head | :upper_arm(_) | :thigh(_) => :trunk
    :forearm(side) => :upper_arm(side)
    :shin(side) => :thigh(side)
    :prop(side) => :forearm(side)
  }
}

// `parts` has the part that each solid belongs to.
pub data Carving { solids: List<Solid> = [], parts: List<Part> = [] }

// Gives a part all the solids that were added since the last one.
fn Carving.finish(edit self, part: Part) { @parts.grow_to(@solids.size, part) }

pub fn Figure.carving(self) -> Carving {
  bones = @skeleton()
  var carving = Carving {}
  add_trunk(edit carving.solids, bones, @looks)
  carving.finish(:trunk)
  add_face(edit carving.solids, bones, @looks, @pose)
  add_hat(edit carving.solids, bones, @looks)
  carving.finish(:head)
  for side in u8(0)..2 {
    add_limbs(edit carving, bones, side, @looks)
    if @props[side] is some(held) {
      carving.solids.append(held.solids(bones.arms[side].end, @pose.arms[side].grip))
      carving.finish(:prop(side))
    }
  }

  carving
}

pub fn Figure.solids(self) -> List<Solid> { @carving().solids }

fn add_trunk(edit solids: List<Solid>, bones: Skeleton, looks: Looks) {
  (girth, spine) = (looks.build.girth, bones.torso.y)
  wood: Finish = :wood(looks.wood, unit(bones.torso.x + bones.torso.z))
  paint: Finish = :paint(looks.paint)
  chest = bones.neck - spine * girth
  solids.extend([
    wood.peg(bones.hips + spine * (0.3 * girth), chest, 1.05 * girth, girth),
    wood.peg(bones.arms[0].root, bones.arms[1].root, 0.48 * girth, 0.48 * girth),
    paint.drum(
      bones.neck - spine * (0.3 * girth),
      bones.neck + spine * (0.2 * girth),
      0.8 * girth,
      0.65 * girth,
    ),
  ])
  if looks.has_smock {
    solids.push(wood.drum(chest, bones.hips, 0.95 * girth, 1.45 * girth))
  }
}

fn add_limbs(edit carving: Carving, bones: Skeleton, side: u8, looks: Looks) {
  girth = looks.build.girth
  wood: Finish = :wood(looks.wood, bones.torso.x)
  joint: Finish = :paint(looks.wood * joint_stain)
  (arm, leg) = (bones.arms[side], bones.legs[side])

  carving.solids.push(wood.peg(arm.root, arm.joint, 0.4 * girth, 0.33 * girth))
  carving.solids.push(joint.ball(arm.joint, 0.42 * girth))
  carving.finish(:upper_arm(side))

  carving.solids.push(wood.peg(arm.joint, arm.end, 0.34 * girth, 0.28 * girth))
  carving.solids.push(joint.ball(arm.end, 0.42 * girth))
  carving.finish(:forearm(side))

  carving.solids.push(wood.peg(leg.root, leg.joint, 0.58 * girth, 0.43 * girth))
  carving.solids.push(joint.ball(leg.joint, 0.51 * girth))
  carving.finish(:thigh(side))

  carving.solids.push(wood.peg(leg.joint, leg.end, 0.44 * girth, 0.33 * girth))
  carving.solids.push(joint.peg(leg.end, bones.toes[side], 0.38 * girth, 0.38 * girth))
  carving.finish(:shin(side))
}

// `offset` is in radii, toward the head's left, top and front.
fn on_head(bones: Skeleton, radius: F64, offset: Vec) -> Vec {
  bones.head + bones.face.apply(offset * radius)
}

fn add_face(edit solids: List<Solid>, bones: Skeleton, looks: Looks, pose: Pose) {
  radius = looks.build.head
  wood: Finish = :wood(looks.wood, unit(bones.face.x + bones.face.z))
  solids.push(wood.ball(bones.head, radius))
  solids.push(wood.ball(on_head(bones, radius, vec(0.0, -0.15, 0.98)), 0.17 * radius))
  for out in outward {
    solids.push(
      if pose.sleepy > 0.5 {
        inner = on_head(bones, radius, vec(0.22 * out, 0.0, 0.96))
        burnt.peg(
          inner,
          on_head(bones, radius, vec(0.58 * out, -0.04, 0.8)),
          0.06 * radius,
          0.06 * radius,
        )
      } else {
        burnt.ball(on_head(bones, radius, vec(0.38 * out, 0.05, 0.83)), 0.15 * radius)
      }
    )
  }

  // A closed mouth is sunk inside the head.
  solids.push(
    burnt.ball(
      on_head(bones, radius, vec(0.0, -0.56, 0.83) * (0.6 + 0.14 * pose.mouth)),
      0.38 * radius,
    )
  )
}

fn add_hat(edit solids: List<Solid>, bones: Skeleton, looks: Looks) {
  radius = looks.build.head
  paint: Finish = :paint(looks.paint)
  hair: Finish = :wood(hair_wood, bones.face.x)
  crown = bones.face.apply(vec(0.0, 0.92, -0.39) * radius)
  solids.push(hair.ball(on_head(bones, radius, vec(0.0, 0.11, -0.11)), 0.99 * radius))
  match looks.hat {
    :pointed_cap => solids.push(
      paint.drum(bones.head + crown * 0.5, bones.head + crown * 2.3, 1.05 * radius, 0.06 * radius)
    )
    :bobble_hat => solids.extend([
      paint.ball(bones.head + crown * 0.35, 0.95 * radius),
      paint.ball(bones.head + crown * 1.5, 0.33 * radius),
    ])
    :bun => solids.extend([
      paint.drum(bones.head + crown, bones.head + crown * 1.25, 0.5 * radius, 0.5 * radius),
      hair.ball(bones.head + crown * 1.45, 0.45 * radius),
    ])
    :sun_hat => solids.extend([
      paint.drum(bones.head + crown * 0.4, bones.head + crown * 0.7, 1.5 * radius, 0.85 * radius),
      paint.ball(bones.head + crown * 0.45, 0.85 * radius),
    ])
    :pigtails => for out in outward {
      knot = on_head(bones, radius, vec(out, 0.35, -0.3))
      solids.push(paint.ball(knot, 0.3 * radius))
      solids.push(
        hair.peg(
          knot,
          on_head(bones, radius, vec(1.55 * out, -0.2, -0.4)),
          0.2 * radius,
          0.28 * radius,
        )
      )
    }
  }
}
