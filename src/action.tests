import ./body
import ./figure { Figure }
import ./gang
import ./geometry { Vec, unit, vec }
import ./measure
import ./samples

// Returns how far apart the same piece is in two scenes, at the most.
fn jump_between(a: Scene, b: Scene) -> F64 {
  (before, after) = (Scene { ..a, dust: [] }.solids(), Scene { ..b, dust: [] }.solids())
  expect before.size == after.size
  var jump = 0.0
  for i, piece in before {
    jump = max(jump, (piece.shape.center() - after[i].shape.center()).length())
  }

  jump
}

// These are measured on the ground, and not from the sprite's anchor.
fn heels_and_toes(scene: Scene) -> List<Vec> {
  scene.figures.flat_map(measure.heels_and_toes).map(at => at + vec(scene.travel, 0.0, 0.0))
}

test "every loop ends where it began" (seed: u16, action: Action) {
  check_loop(samples.entry(seed), action)
}

fn check_loop(entry: Entry, action: Action) {
  if not action.loops { return }
  expect jump_between(action.scene(entry, 1.0 - 1e-9), action.scene(entry, 0.0)) < 1e-4
  expect action.frames(entry, 4)[3] == action.scene(entry, 0.75)
}

test "each action leads into the next" (seed: u16) { check_chain(samples.entry(seed)) }

fn check_chain(entry: Entry) {
  chain: List<Action> = [:sprint, :skid, :snap, :wobble, :yawn]
  for i in 1..chain.size {
    expect jump_between(chain[i - 1].scene(entry, 1.0), chain[i].scene(entry, 0.0)) < 1e-6
  }

  expect jump_between(Action.snap.frames(entry, 5)[4], Scene { figures: entry.disguise.figures() })
    < 1e-6
}

test "real disguises' loops join, and their actions lead into each other" {
  entry = samples.found(each(0..samples.found_count))
  for action in Action.all { check_loop(entry, action) }
  check_chain(entry)
}

test "real disguises' feet never sink, and only slide in the skid" {
  check_feet(samples.found(each(0..samples.found_count)), each(Action.all))
}

test "real disguises never jerk" {
  (entry, action) = (samples.found(each(0..samples.found_count)), each(Action.all))
  scenes = film(entry, action, 256)
  for i in 1..scenes.size { expect jump_between(scenes[i - 1], scenes[i]) < 0.12 }
}

// Returns an action from its start to its end, in equal steps.
fn film(entry: Entry, action: Action, steps: Size) -> List<Scene> {
  action.scenes(entry, List.filled_by(steps + 1, step => F64(step) / F64(steps)))
}

test "nobody goes into a friend, a prop or the ground while they're in the pose" (seed: u16) {
  check_room(samples.entry(seed), 5)
}

test "nor do they in real disguises" { check_room(samples.found(each(0..samples.found_count)), 23) }

fn check_room(entry: Entry, steps: Size) {
  landed = film(entry, :snap, 16)[12..]
  for scene in landed + film(entry, :wobble, steps) + film(entry, :yawn, steps) {
    expect measure.intrusion(scene.figures) == none
  }
}

test "no action puts a body or a prop in the ground" {
  for scene in film(samples.found(each(0..samples.found_count)), each(Action.all), 96) {
    for piece in scene.solids() { expect piece.shape.extent(geometry.up).0 > -1e-6 }
  }
}

test "nor does any child's bucket reach the ground, however short they are" (seed: u16) {
  var entry = samples.entry(seed)
  entry.disguise.star.props = [:bucket, :bucket]
  for scene in film(entry, :sprint, 16) + film(entry, :skid, 16) + film(entry, :snap, 16)[..12] {
    for piece in scene.solids() { expect piece.shape.extent(geometry.up).0 > -1e-6 }
  }
}

test "however tight a real disguise is, the children can be seen to wobble and yawn" {
  entry = samples.found(each(0..samples.found_count))
  (wobbling, yawning) = (film(entry, :wobble, 8), film(entry, :yawn, 2))
  expect wobbling.any(scene => jump_between(scene, wobbling[0]) > 0.04)
  expect jump_between(yawning[1], yawning[0]) > 0.1
  expect yawning[1].figures.all(child => child.pose.sleepy > 0.9 and child.pose.mouth > 0.9)
}

test "no action is a still, at any number of frames that's allowed" (seed: u16, action: Action) {
  check_moves(samples.entry(seed), action)
}

test "nor is any action of a real disguise" {
  set_time_limit(120s)
  check_moves(samples.found(each(0..samples.found_count)), each(Action.all))
}

fn check_moves(entry: Entry, action: Action) {
  for count in List.filled_by(100, n => n).filter_map(n => FrameCount.of(n)) {
    frames = action.frames(entry, count)
    expect frames.any(frame => jump_between(frame, frames[0]) > 0.02)
  }
}

test "feet never sink, and only slide in the skid" (seed: u16, action: Action) {
  check_feet(samples.entry(seed), action)
}

test "nor do they slide in the widest stance that can be held" (seed: u16, action: Action) {
  var entry = samples.entry(seed)
  entry.rival.temper = :fidget
  for step in 0..60 {
    wider = entry.disguise.map((i, child) => {
      var pose = child.pose
      apart = unit(pose.feet[0].at - pose.feet[1].at) * 0.02
      pose.feet[0].at += apart
      pose.feet[1].at -= apart
      if i == step % 2 { child.posed(pose) } else { child }
    })

    if wider.flaw() is none { entry.disguise = wider }
  }

  check_feet(entry, action)
}

fn check_feet(entry: Entry, action: Action) {
  scenes = film(entry, action, 48)
  var before = heels_and_toes(scenes[0]), planted = List.filled(before.size, 0)
  for scene in scenes[1..] {
    after = heels_and_toes(scene)
    for i, at in after {
      expect at.y > -1e-6
      if action != :skid and at.y < 1e-3 and before[i].y < 1e-3 {
        expect (at - before[i]).xz().length() < 1e-6
        planted[i] += 1
      }
    }

    before = after
  }

  // A foot that hovered could slide unseen, so each has to touch down.
  is_rider = entry.disguise.help is :carrying(_)
  for i, steps in planted {
    expect match action {
      :skid => true
      :wobble | :yawn => steps == if is_rider and i < 4 { 0 } else { 48 }
      :carried => i < planted.size - 4 or steps >= 24
      :sprint | :snap | :dance => steps >= 12
    }
  }

  expect action == :skid or planted.sum() >= 40
}

test "no action changes anybody's proportions, or jerks" (seed: u16, action: Action, moment: u8) {
  entry = samples.entry(seed)
  t = F64(moment) / 256.0
  scene = action.scene(entry, t)
  expect scene.figures[0].looks == entry.rival.child.looks
  if entry.disguise.friend() is not none {
    expect scene.figures[1].looks == entry.rival.friend.looks
  }

  check_proportions(entry, action, scene)
  expect jump_between(scene, action.scene(entry, t + 1.0 / 256.0)) < 0.12
}

test "nor does any action change the proportions in a real disguise" {
  (entry, action) = (samples.found(each(0..samples.found_count)), each(Action.all))
  for scene in film(entry, action, 48) { check_proportions(entry, action, scene) }
}

// Everybody has to be there, and measure the same as when they just stand.
fn check_proportions(entry: Entry, action: Action, scene: Scene) {
  var cast: List<figure.Looks> = [entry.rival.child.looks]
  if entry.disguise.friend() is not none { cast.push(entry.rival.friend.looks) }
  if action is :carried { cast.push(gang.parent) }

  expect scene.figures.size == cast.size
  for i, looks in cast {
    pose = body.standing(looks.build, geometry.origin, 0.0)
    at_rest = Figure { looks, pose, props: scene.figures[i].props }
    expect measure.are_equal(measure.proportions(scene.figures[i]), measure.proportions(at_rest))
  }
}

test "a rider yawns toward us, whichever way they faced before they climbed up" {
  var entry = samples.outlier(0.0)
  entry.disguise.star.pose.heading = each(-3.0, 3.0)
  rider = Action.yawn.scene(entry, 0.5).figures[0]
  expect (rider.pose.heading + rider.pose.look - 0.5).abs() < 0.01
}

test "no action depends on where a rider stood before" (
  seed: u8,
  action: Action,
  turn: i8,
  step: i8,
) {
  entry = samples.entry(3 * u16(seed) + 2)
  var moved = copy entry
  edit pose = moved.disguise.star.pose
  pose = pose.facing(F64(turn) / 41.0).shifted(vec(F64(step) / 128.0, 0.0, 0.0))
  scenes = film(moved, action, 4)
  for i, scene in film(entry, action, 4) { expect jump_between(scene, scenes[i]) < 1e-6 }
}
