// A pose for one child or two, and whether they could really hold it.
import ./body { Foot, Pose, outward }
import ./contact
import ./figure { Figure, Part }
import ./geometry { Vec, nearest, origin, up, vec }
import ./solid { Shape, Solid }

pub type Help = alone | beside(Figure) | carrying(Figure)

pub data Disguise { star: Figure, help: Help }

pub fn Disguise.friend(self) -> Figure? {
  match @help {
    :alone => none
    :beside(friend) | :carrying(friend) => friend
  }
}

// The star comes first. If they're being carried, they go wherever the friend's shoulders do.
pub fn Disguise.figures(self) -> List<Figure> {
  match @help {
    :alone => [@star]
    :beside(friend) => [@star, friend]
    :carrying(friend) => [seated(@star, friend), friend]
  }
}

// Unlike `figures`, this doesn't seat a rider.
pub fn Disguise.poses(self) -> List<Pose> {
  if @friend() is some(friend) { [@star.pose, friend.pose] } else { [@star.pose] }
}

// `change` is given each child's place in `figures`.
pub fn Disguise.map(self, change: fn(Int, Figure) -> Figure) -> Disguise {
  star = change(0, @star)
  help: Help = match @help {
    :alone => :alone
    :beside(friend) => :beside(change(1, friend))
    :carrying(friend) => :carrying(change(1, friend))
  }

  Disguise { star, help }
}

pub spec fn Disguise.has_bodies_of(self, other: Disguise) -> Bool {
  identical(@star.looks, other.star.looks) and match (@friend(), other.friend()) {
    (some(ours), some(theirs)) => identical(ours.looks, theirs.looks)
    (none, none) => true
    else => false
  }
}

pub fn Disguise.solids(self) -> List<Solid> { @figures().flat_map(child => child.solids()) }

// A standing child has to bring their hips forward to take a rider's weight, and bow their head to
// make room for them.
pub fn braced(carrier: Figure) -> Figure {
  var pose = Pose { ..carrier.pose, nod: 0.6 }
  pose.hips += pose.torso().z * 0.07
  carrier.posed(pose)
}

// These numbers are a close fit, since the legs have to clear any friend's shoulders and any hat.
fn seated(rider: Figure, carrier: Figure) -> Figure {
  bones = carrier.skeleton()
  var pose = rider.pose
  behind_head = 1.06 * (carrier.looks.build.head + rider.looks.build.girth)
  pose.hips = bones.neck + bones.torso.apply(vec(0.0, 0.055, -behind_head))
  pose.heading = carrier.pose.heading
  for side, out in outward {
    at = pose.hips + bones.torso.apply(vec(1.25 * out, -0.97, 1.33) * rider.looks.build.leg_bone)
    pose.feet[side] = Foot { at, heading: pose.heading }
  }

  rider.posed(pose)
}

pub type Flaw =
  | out_of_reach
  | sprawled
  | crossed_legs
  | off_balance
  | colliding
  | underground
  | out_of_the_lane

const lane_half_width = 0.9

pub fn Disguise.flaw(self) -> Flaw? {
  figures = @figures()
  if @help is :carrying(friend) {
    if stance_flaw(friend, figures) is some(flaw) { return flaw }
  } else {
    for child in figures {
      if stance_flaw(child, [child]) is some(flaw) { return flaw }
    }
  }

  pieces = pieces_of(figures)
  if has_collision(pieces) { return :colliding }
  for piece in pieces {
    if piece.low.y < -1e-6 { return :underground }
    if max(-piece.low.z, piece.high.z) > lane_half_width { return :out_of_the_lane }
  }

  none
}

// `load` is everybody whose weight is on this child's feet.
fn stance_flaw(child: Figure, load: [Figure]) -> Flaw? {
  (bones, feet) = (child.skeleton(), child.pose.feet)
  for side, leg in bones.legs {
    sole = leg.end - up * child.looks.build.ankle_height()
    if (sole - on_ground(feet[side].at)).length() > 1e-6 { return :out_of_reach }
  }

  if bones.hips.y < 0.62 * child.looks.build.leg() { return :sprawled }
  if (feet[0].at - feet[1].at).dot(geometry.about_y(child.pose.heading).x) < 0.08 {
    return :crossed_legs
  }

  // The weight has to be over the strip between the two soles.
  weight = on_ground(center_of_mass(load))
  (left, right) = (bones.toes[0].mix(feet[0].at, 0.6), bones.toes[1].mix(feet[1].at, 0.6))
  if (weight - nearest(on_ground(left), on_ground(right), weight)).length() > 0.09 {
    :off_balance
  } else {
    none
  }
}

pub fn on_ground(at: Vec) -> Vec { vec(at.x, 0.0, at.z) }

// Children weigh about the same, and props next to nothing.
fn center_of_mass(figures: [Figure]) -> Vec {
  var total = origin
  for child in figures {
    bones = child.skeleton()
    total += bones.hips * 0.37 + bones.neck * 0.18 + bones.head * 0.09
    for side in 0..2 {
      total += bones.arms[side].joint * 0.05 + bones.legs[side].joint * 0.13
    }
  }

  total / F64(figures.size)
}

// One of the solids that are drawn, with the box around it. `child` is a place in `figures`.
type Piece { shape: Shape, child: Int, part: Part, low: Vec, high: Vec }

fn pieces_of(figures: [Figure]) -> List<Piece> {
  var pieces = List<Piece>()
  for child, figure in figures {
    carving = figure.carving()
    for i, Solid { shape, .. } in carving.solids {
      (low, high) = (box_corner(shape, -1.0), box_corner(shape, 1.0))
      pieces.push(Piece { shape, child, part: carving.parts[i], low, high })
    }
  }

  pieces
}

fn box_corner(shape: Shape, sign: F64) -> Vec {
  vec(
    shape.farthest(vec(sign, 0.0, 0.0)).x,
    shape.farthest(vec(0.0, sign, 0.0)).y,
    shape.farthest(vec(0.0, 0.0, sign)).z,
  )
}

// Pieces may only overlap within a part, or where one part hangs from another.
fn are_joined(a: Piece, b: Piece) -> Bool {
  a.child == b.child
    and (a.part == b.part or a.part.hangs_from() == b.part or b.part.hangs_from() == a.part)
}

fn boxes_overlap(a: Piece, b: Piece) -> Bool {
  size = a.high.min(b.high) - a.low.max(b.low)
  min(size.x, min(size.y, size.z)) > contact.give
}

fn has_collision(pieces: [Piece]) -> Bool {
  for later, a in pieces {
    for b in pieces[..later] {
      if boxes_overlap(a, b) and not are_joined(a, b) and not contact.are_clear(a.shape, b.shape) {
        return true
      }
    }
  }

  false
}
