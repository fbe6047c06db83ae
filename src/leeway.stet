// How children move without leaving their disguise. The search packs them tightly, so each joint
// goes only as far as there's room, and they return to the pose by the way that they came.
import ./body { Arm, Pose }
import ./disguise { Disguise }

// The poses along one movement, starting from the one that's held.
pub type Leeway { stops: List<Disguise> } where stops.size > 0

pub spec fn Leeway.can_be_held(self) -> Bool {
  every stop in @stops { stop.flaw() is none }
}

// `freely` gives the pose that a child would have with nothing in their way, from their place in
// the disguise, their held pose and how far the movement has gone, from 0 to 1. There have to be
// enough `steps` that nothing can pass through anything else in one of them.
pub fn Leeway.new(held: Disguise, steps: Size, freely: fn(Int, Pose, F64) -> Pose) -> Leeway {
  claim if held.flaw() is none { result.can_be_held() }

  poses = held.figures().map(child => child.pose)  // A rider is seated in these.
  var stops: List<Disguise> = [held]
  for step in 0..steps {
    (from, to) = (F64(step) / F64(steps), F64(step + 1) / F64(steps))
    changes = List.filled_by(poses.size, i => freely(i, poses[i], to) - freely(i, poses[i], from))
    stops.push(advanced(stops[step], changes))
  }

  Leeway { stops }
}

pub fn Leeway.at(self, extent: F64) -> Disguise {
  claim if @can_be_held() { result.flaw() is none }

  place = extent * F64(@stops.size - 1)
  step = place.to_int_clamped(0, @stops.size - 1)
  next = @stops.get(step + 1) else return @stops[step]
  (from, to) = (@stops[step], next.poses())
  between = from.map((i, child) => child.posed(child.pose.mix(to[i], place - F64(step))))
  if between.flaw() is none { between } else { from }
}

type Joint = face | neck | hips | waist | arm(u8) | wrist(u8)

const joints: List<Joint> = [:face, :hips, :waist, :neck, :arm(0), :arm(1), :wrist(0), :wrist(1)]

// Returns `pose` with one joint as it is in `other`.
fn Joint.taken_from(self, other: Pose, pose: Pose) -> Pose {
  var mixed = pose
  match self {
    :face => (mixed.sleepy, mixed.mouth) = (other.sleepy, other.mouth)
    :neck => (mixed.nod, mixed.look) = (other.nod, other.look)
    :hips => mixed.hips = other.hips
    :waist => (mixed.lean, mixed.tilt) = (other.lean, other.tilt)
    :arm(side) => mixed.arms[side] = Arm { ..other.arms[side], grip: pose.arms[side].grip }
    :wrist(side) => mixed.arms[side].grip = other.arms[side].grip
  }

  mixed
}

// Makes all of the changes if that can be held, and otherwise those that can, a joint at a time.
fn advanced(start: Disguise, changes: [Pose]) -> Disguise {
  claim if start.flaw() is none { result.flaw() is none }

  whole = start.map((i, child) => child.posed(child.pose + changes[i]))
  if whole.flaw() is none { return whole }

  var reached = start
  for joint in joints {
    for mover, goal in whole.poses() {
      next = reached.map((i, child) => {
        if i == mover { child.posed(joint.taken_from(goal, child.pose)) } else { child }
      })

      if next != reached and next.flaw() is none { reached = next }
    }
  }

  reached
}
