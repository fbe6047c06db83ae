// Finds a disguise by simulated annealing. Many short rehearsals start from different huddles, and
// the best of them go on to longer ones.
import math { pi, tau }
import parallel
import random { Rng }
import ./body
import ./disguise { Disguise, Help, braced }
import ./fidget { Fidget }
import ./figure { Figure, Looks }
import ./gang { Rival }
import ./geometry { Vec, about_y, origin, up }
import ./mask
import ./shadow
import ./thing { Thing }

// The search takes a time in proportion to this.
pub type Effort = Int where 1 <= it <= 1000

// `size` is an index into the thing's sizes.
pub type Attempt { pub readonly disguise: Disguise, pub readonly size: Int, merit: Int }
  claim @disguise.flaw() is none

// `heat` is the loss of merit that's readily accepted at the start of the round.
table Round | rehearsals: Int | steps: Int | heat: F64 {
  auditions | 36              | 120        | 12.0
  callbacks | 12              | 300        | 7.0
  finals    | 4               | 800        | 3.5
}

// A prop has to add this much likeness to be worth bringing.
const prop_cost = 5

// Small things are easier to match, but harder to recognize.
const size_bonus = 6

// A friend has to be worth bringing too. So does standing out of line with the grid, since that
// child's shadow drifts as soon as the sun moves.
fn child_cost(child: Figure) -> Int {
  bones = child.skeleton()
  drift = 70.0 * (bones.hips.z.abs() + bones.head.z.abs())
  28 + (drift.to_int() else panic("a pose is finite"))
}

// The bodies are the rival's and their friend's, just as they were carved.
pub spec fn is_posed_by(disguise: Disguise, rival: Rival) -> Bool {
  identical(disguise.star.looks, rival.child.looks) and match disguise.help {
    :alone => true
    :beside(friend) | :carrying(friend) => identical(friend.looks, rival.friend.looks)
  }
}

pub fn find(rival: Rival, thing: Thing, effort: Effort, seed: u64) -> Attempt {
  claim is_posed_by(result.disguise, rival)

  var rng = random.new(seed)
  var attempts =
    List.filled_by(Round.auditions.rehearsals, i => first_attempt(rival, thing, i, edit rng))
  for round in Round.all {
    invariant every each in attempts { is_posed_by(each.disguise, rival) }

    seeds = List.filled_by(round.rehearsals, _ => rng.next())
    attempts = parallel.filled_by(round.rehearsals, i => {
      rehearse(attempts[i], thing, round.steps * effort, round.heat, seeds[i])
    })

    attempts.sort_by(attempt => -attempt.merit)
  }

  attempts[0]
}

// Returns the best of several huddles of one kind. Children who have started to rehearse can seldom
// get past each other, so it matters who stands where.
fn first_attempt(rival: Rival, thing: Thing, number: Int, edit rng: Rng) -> Attempt {
  claim is_posed_by(result.disguise, rival)

  size = rng.below(thing.sizes.size)
  var best = attempt(huddle(rival, number, edit rng), thing, size, -F64.infinity())
    else panic("children can always just stand there")
  for _ in 0..24 {
    invariant is_posed_by(best.disguise, rival)

    var disguise = huddle(rival, number, edit rng)
    if disguise.help is :beside(friend) and rng.chance(0.5) {
      disguise.help = :beside(stooping(friend))
    }

    best = attempt(disguise, thing, size, F64(best.merit)) else continue
  }

  best
}

fn huddle(rival: Rival, number: Int, edit rng: Rng) -> Disguise {
  spot = about_y(tau * rng.float()).x * 0.32
  help: Help = match number % 5 {
    0 => :alone
    1 | 2 => :carrying(braced(waiting(rival.friend.looks, origin, edit rng)))
    else => :beside(waiting(rival.friend.looks, -spot, edit rng))
  }

  star = waiting(rival.child.looks, if help is :beside(_) { spot } else { origin }, edit rng)
  Disguise { star, help }
}

fn stooping(child: Figure) -> Figure {
  hips = child.pose.hips - child.pose.torso().z * 0.18 - up * 0.06
  child.posed(body.Pose { ..child.pose, hips, lean: 1.45 })
}

fn waiting(looks: Looks, spot: Vec, edit rng: Rng) -> Figure {
  Figure { looks, pose: body.standing(looks.build, spot, F64(rng.below(3) - 1) * pi / 2.0) }
}

// It's none if the disguise has less merit than `bar`, or couldn't be held.
fn attempt(disguise: Disguise, thing: Thing, size: Int, bar: F64) -> Attempt? {
  claim if result is some(made) { identical(made.disguise, disguise) }

  figures = disguise.figures()
  props = figures.flat_map(child => child.props.filter_map(held => held))
  if props.any(held => props.count(other => other == held) > held.supply) { return none }
  likeness = mask.likeness(try shadow.sketch(disguise.solids()), try thing.sizes.get(size))
  merit = likeness + size_bonus * size - prop_cost * props.size - figures.sum(child_cost)
  if F64(merit) < bar or disguise.flaw() is not none { return none }
  Attempt { disguise, size, merit }
}

fn rehearse(start: Attempt, thing: Thing, steps: Int, heat: F64, seed: u64) -> Attempt {
  claim result.disguise.has_bodies_of(start.disguise)

  var rng = random.new(seed), best = start, current = start
  for step in 0..steps {
    invariant best.disguise.has_bodies_of(start.disguise)
    invariant current.disguise.has_bodies_of(start.disguise)

    var fidget = Fidget(edit rng, 0.02 * F64(50.0).pow(rng.float()))
    var disguise = current.disguise, size = current.size
    match rng.below(30) {
      0 => size += 2 * rng.below(2) - 1
      1 => {
        shift = fidget.step()
        disguise = disguise.map((_, child) => child.posed(child.pose.shifted(shift)))
      }
      else => {
        mover = if disguise.help is :alone { 0 } else { rng.below(2) }
        disguise = disguise.map((i, child) => if i == mover {
          fidget.change(child, thing.kit)
        } else {
          child
        })
      }
    }

    bar = F64(current.merit) + heat * F64(steps - step) / F64(steps) * rng.float().ln()
    current = attempt(disguise, thing, size, bar) else continue
    if current.merit > best.merit { best = current }
  }

  best
}
