import random
import ./body { Arm, Grip, Pose }
import ./fidget { Fidget }
import ./gang
import ./measure
import ./prop { Prop }
import ./samples

fn child_at(seed: Int, spot: Vec) -> Figure {
  looks = gang.gather(seed, 1)[0].child.looks
  Figure { looks, pose: body.standing(looks.build, spot, 0.0) }
}

fn flaw_of(star: Figure) -> Flaw? { Disguise { star, help: :alone }.flaw() }

test "any two children can stand alone, side by side, or one on the other" (a: Int, b: Int) {
  help: Help =
    each(:alone, :beside(child_at(b, vec(0.7, 0.0, 0.0))), :carrying(braced(child_at(b, origin))))
  expect Disguise { star: child_at(a, origin), help }.flaw() is none
}

test "a child can't float, topple, knot their legs or wander off" {
  child = child_at(1, origin)
  pose = child.pose
  expect flaw_of(child.posed(pose.shifted(up * 0.1))) == :out_of_reach
  expect flaw_of(child.posed(Pose { ..pose, hips: vec(0.0, 0.5, -0.2) })) == :off_balance
  expect flaw_of(child.posed(Pose { ..pose, feet: [pose.feet[1], pose.feet[0]] })) == :crossed_legs
  expect flaw_of(child.posed(Pose { ..pose, hips: up * 0.2 })) == :sprawled
  expect flaw_of(child_at(1, vec(0.0, 0.0, -1.0))) == :out_of_the_lane
}

test "nothing goes through a body or the ground" {
  var child = child_at(1, origin)
  expect Disguise { star: child, help: :beside(child_at(2, vec(0.0, 0.0, 0.1))) }.flaw()
    == :colliding
  child.props[0] = :oar
  child.pose.arms[0] = Arm { spread: 1.2, grip: Grip { tilt: 1.57 } }
  expect flaw_of(child) == :colliding
  child.pose.arms[0].grip.tilt = 3.14
  expect flaw_of(child) == :underground
  child.pose.arms[0].grip.tilt = 0.0
  expect flaw_of(child) is none
}

test "a rider who leans far back topples the friend" {
  var star = child_at(1, origin)
  star.pose.lean = -1.2
  expect Disguise { star, help: :carrying(braced(child_at(2, origin))) }.flaw() == :off_balance
}

test "the shortest legs clear the broadest shoulders" {
  var star = child_at(1, origin), looks = star.looks
  star.looks.build = body.Build {
    leg_bone: 0.243,
    arm_bone: 0.18,
    spine: 0.342,
    girth: each(0.095, 0.1, 0.108, 0.115),
    head: 0.115,
  }

  looks.build = body.Build {
    leg_bone: 0.336,
    arm_bone: 0.24,
    spine: 0.45,
    girth: 0.115,
    head: each(0.115, 0.127),
  }

  looks.hat = each(figure.Hat.all)
  friend = Figure { looks, pose: body.standing(looks.build, origin, 0.0) }
  expect Disguise { star, help: :carrying(braced(friend)) }.flaw() == none
}

test "a rider rests on the friend, and doesn't float" (a: Int, b: Int) {
  help: Help = :carrying(braced(child_at(b, origin)))
  figures = Disguise { star: child_at(a, origin), help }.figures()
  (rider, carrier) = (figures[0].solids(), figures[1].solids())
  expect rider.any(top => carrier.any(under => not measure.can_part(top.shape, under.shape, -0.03)))
}

test "a hat's brim and a smock's hem take up room too" {
  var star = child_at(1, origin), friend = child_at(1, vec(0.0, 0.0, 0.29))
  (star.looks.build.girth, friend.looks.build.girth) = (0.115, 0.115)
  (star.looks.hat, friend.looks.hat) = (:bun, :bun)
  (star.looks.has_smock, friend.looks.has_smock) = (false, false)
  expect Disguise { star, help: :beside(friend) }.flaw() is none

  if each(true, false) {
    (star.looks.hat, friend.looks.hat) = (:sun_hat, :sun_hat)
  } else {
    (star.looks.has_smock, friend.looks.has_smock) = (true, true)
  }

  expect Disguise { star, help: :beside(friend) }.flaw() == :colliding
}

test "however children fidget, a pose that passes has no drawn solid inside another" (seed: u16) {
  var rng = random.new(seed), held = samples.entry(seed).disguise
  for _ in 0..30 {
    var changes = Fidget(edit rng, 1.0)
    next = held.map((_, child) => changes.change(child, Prop.all))
    if next.flaw() is none {
      expect measure.intrusion(next.figures()) == none
      held = next
    }
  }
}
