// The small random changes that the search tries. They keep each joint within its range.
import math { pi }
import random { Rng }
import ./body { Arm, Grip, Pose }
import ./figure { Figure }
import ./geometry { Vec, about_y, vec }
import ./prop { Prop }

// A `size` of 1 can cross much of a joint's range.
pub type Fidget { rng: Rng, size: F64 }

pub fn Fidget.new(edit rng: Rng, size: F64) -> Fidget {
  Fidget { rng: random.new(rng.next()), size }
}

// A joint that's pushed too far stops at the end of its range.
fn Fidget.nudge(edit self, edit joint: F64, low: F64, high: F64) {
  joint = (joint + @rng.normal() * @size * 0.4 * (high - low)).clamp(low, high)
}

pub fn Fidget.step(edit self) -> Vec { vec(@rng.normal(), 0.0, @rng.normal()) * (0.2 * @size) }

pub fn Fidget.change(edit self, child: Figure, kit: [Prop]) -> Figure {
  var pose = child.pose, props = child.props
  side = @rng.below(2)
  match @rng.below(17) {
    0 => pose = pose.shifted(@step())
    1 => @turn(edit pose)
    2 | 3 => @bend(edit pose, child.looks.build)
    4 | 5 => pose.feet[side].at += @step()
    6 => {
      @nudge(edit pose.nod, -0.8, 0.6)
      @nudge(edit pose.look, -1.1, 1.1)
    }
    7 | 8 => {
      props[side] = kit.get(@rng.below(kit.size + 1))  // One choice is an empty hand.
      if child.props[side] is none { @size = 1.0 }
      @aim(edit pose.arms[side].grip)
    }
    9..=11 if props[side] is not none => @aim(edit pose.arms[side].grip)
    else => @wave(edit pose.arms[side])
  }

  Figure { ..child, pose, props }
}

fn Fidget.turn(edit self, edit pose: Pose) {
  var heading = pose.heading
  @nudge(edit heading, -pi, pi)
  pose = pose.facing(heading)
}

fn Fidget.bend(edit self, edit pose: Pose, build: body.Build) {
  before = pose.torso().y
  match @rng.below(4) {
    0 => @nudge(edit pose.lean, -0.35, 1.6)
    1 => @nudge(edit pose.tilt, -0.5, 0.5)
    2 => @nudge(edit pose.hips.y, 0.65 * build.leg(), build.leg() + build.ankle_height())
    else => pose.hips += @step()
  }

  // The hips go back as the shoulders go forward, for balance.
  sway = pose.torso().y - before
  pose.hips -= vec(sway.x, 0.0, sway.z) * (0.35 * build.spine)
}

fn Fidget.wave(edit self, edit arm: Arm) {
  @nudge(edit arm.swing, -1.0, pi)
  @nudge(edit arm.spread, -0.4, 1.7)
  @nudge(edit arm.twist, -1.6, 1.6)
  @nudge(edit arm.bend, 0.0, 2.4)
}

fn Fidget.aim(edit self, edit grip: Grip) {
  @nudge(edit grip.tilt, -3.5, 3.5)
  @nudge(edit grip.dip, -0.5, 0.5)
  @nudge(edit grip.roll, -0.8, 0.8)
  @nudge(edit grip.hold, 0.0, 1.0)
}
