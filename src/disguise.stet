// A pose for one child or two, and whether they could really hold it.
import ./body { Foot, outward }
import ./figure { Figure }
import ./geometry { Vec, nearest, origin, up, vec }
import ./solid { Solid, Taper }

pub type Help = alone | beside(Figure) | carrying(Figure)

pub data Disguise { star: Figure, help: Help }

pub fn Disguise.friend(self) -> Figure? {
  match @help {
    :alone => none
    :beside(friend) | :carrying(friend) => friend
  }
}

// The star comes first. If they're being carried, they go wherever the friend's shoulders do.
pub fn Disguise.figures(self) -> List<Figure> {
  match @help {
    :alone => [@star]
    :beside(friend) => [@star, friend]
    :carrying(friend) => [seated(@star, friend), friend]
  }
}

// `change` is given each child's place in `figures`.
pub fn Disguise.map(self, change: fn(Int, Figure) -> Figure) -> Disguise {
  star = change(0, @star)
  help: Help = match @help {
    :alone => :alone
    :beside(friend) => :beside(change(1, friend))
    :carrying(friend) => :carrying(change(1, friend))
  }

  Disguise { star, help }
}

pub spec fn Disguise.has_bodies_of(self, other: Disguise) -> Bool {
  identical(@star.looks, other.star.looks) and match (@friend(), other.friend()) {
    (some(ours), some(theirs)) => identical(ours.looks, theirs.looks)
    (none, none) => true
    else => false
  }
}

pub fn Disguise.solids(self) -> List<Solid> { @figures().flat_map(child => child.solids()) }

// A standing child has to bring their hips forward to take a rider's weight.
pub fn braced(carrier: Figure) -> Figure {
  var pose = carrier.pose
  pose.hips += pose.torso().z * 0.06
  carrier.posed(pose)
}

fn seated(rider: Figure, carrier: Figure) -> Figure {
  bones = carrier.skeleton()
  var pose = rider.pose
  behind_head = 0.88 * (carrier.looks.build.head + rider.looks.build.girth)
  pose.hips = bones.neck + bones.torso.apply(vec(0.0, 0.02, -behind_head))
  pose.heading = carrier.pose.heading
  for side, out in outward {
    at = pose.hips + bones.torso.apply(vec(0.95 * out, -0.85, 1.55) * rider.looks.build.leg_bone)
    pose.feet[side] = Foot { at, heading: pose.heading }
  }

  rider.posed(pose)
}

pub type Flaw =
  | out_of_reach
  | sprawled
  | crossed_legs
  | off_balance
  | colliding
  | underground
  | out_of_the_lane

const lane_half_width = 0.9

pub fn Disguise.flaw(self) -> Flaw? {
  figures = @figures()
  if @help is :carrying(friend) {
    if stance_flaw(friend, figures) is some(flaw) { return flaw }
  } else {
    for child in figures {
      if stance_flaw(child, [child]) is some(flaw) { return flaw }
    }
  }

  if has_collision(figures) { return :colliding }
  for piece in @solids() {
    if piece.shape.farthest(-up).y < -1e-6 { return :underground }
    (back, front) = piece.shape.extent(vec(0.0, 0.0, 1.0))
    if max(-back, front) > lane_half_width { return :out_of_the_lane }
  }

  none
}

// `load` is everybody whose weight is on this child's feet.
fn stance_flaw(child: Figure, load: [Figure]) -> Flaw? {
  (bones, feet) = (child.skeleton(), child.pose.feet)
  for side, leg in bones.legs {
    sole = leg.end - up * child.looks.build.ankle_height()
    if (sole - on_ground(feet[side].at)).length() > 1e-6 { return :out_of_reach }
  }

  if bones.hips.y < 0.62 * child.looks.build.leg() { return :sprawled }
  if (feet[0].at - feet[1].at).dot(geometry.about_y(child.pose.heading).x) < 0.08 {
    return :crossed_legs
  }

  // The weight has to be over the strip between the two soles.
  weight = on_ground(center_of_mass(load))
  (left, right) = (bones.toes[0].mix(feet[0].at, 0.6), bones.toes[1].mix(feet[1].at, 0.6))
  if (weight - nearest(on_ground(left), on_ground(right), weight)).length() > 0.09 {
    :off_balance
  } else {
    none
  }
}

pub fn on_ground(at: Vec) -> Vec { vec(at.x, 0.0, at.z) }

// Children weigh about the same, and props next to nothing.
fn center_of_mass(figures: [Figure]) -> Vec {
  var total = origin
  for child in figures {
    bones = child.skeleton()
    total += bones.hips * 0.37 + bones.neck * 0.18 + bones.head * 0.09
    for side in 0..2 {
      total += bones.arms[side].joint * 0.05 + bones.legs[side].joint * 0.13
    }
  }

  total / F64(figures.size)
}

fn gap_between(a: Taper, b: Taper) -> F64 {
  (along_a, along_b) = (a.to - a.from, b.to - b.from)
  normal = along_a.cross(along_b)
  is_parallel = normal.length_squared() < 1e-12
  share = if is_parallel {
    0.0
  } else {
    (b.from - a.from).cross(along_b).dot(normal) / normal.length_squared()
  }

  on_b = nearest(b.from, b.to, a.from + along_a * share.clamp(0.0, 1.0))
  (nearest(a.from, a.to, on_b) - on_b).length()
}

// A part may only overlap the one that it's joined to.
type Part { core: Taper, joined_to: Int }

fn add_parts(edit parts: List<Part>, child: Figure) {
  (bones, girth, trunk) = (child.skeleton(), child.looks.build.girth, parts.size)
  _ = attach(edit parts, trunk, bones.hips, bones.neck - bones.torso.y * girth, girth)
  _ = attach(edit parts, trunk, bones.head, bones.head, child.looks.build.head)
  for side in 0..2 {
    (arm, leg) = (bones.arms[side], bones.legs[side])
    thigh = attach(edit parts, trunk, leg.root, leg.joint, 0.5 * girth)
    _ = attach(edit parts, thigh, leg.joint, leg.end, 0.4 * girth)
    upper_arm = attach(edit parts, trunk, arm.root, arm.joint, 0.4 * girth)
    forearm = attach(edit parts, upper_arm, arm.joint, arm.end, 0.35 * girth)
    if child.props[side] is some(held) {
      parts.push(Part { core: held.core(arm.end, child.pose.arms[side].grip), joined_to: forearm })
    }
  }
}

fn attach(edit parts: List<Part>, joined_to: Int, from: Vec, to: Vec, radius: F64) -> Int {
  parts.push(Part { core: Taper { from, to, from_radius: radius, to_radius: radius }, joined_to })
  parts.size - 1
}

// Parts that touch may squash each other down to this share of their thickness.
const squash = 0.8

fn has_collision(figures: [Figure]) -> Bool {
  var parts = List<Part>()
  for child in figures { add_parts(edit parts, child) }
  for later, a in parts {
    for earlier, b in parts[..later] {
      room = squash * (a.core.from_radius + b.core.from_radius)
      if a.joined_to != earlier and gap_between(a.core, b.core) < room { return true }
    }
  }

  false
}
