// Disguises for tests, which don't have to wait for a search.
import json
import random
import /poses/record { Found }
import ./body
import ./contest { Entry }
import ./disguise { Disguise, Help }
import ./fidget { Fidget }
import ./figure { Figure, Looks }
import ./gang { Rival }
import ./geometry { vec }
import ./measure
import ./prop { Prop }
import ./shadow

fn standing(looks: Looks, x: F64, z: F64) -> Figure {
  Figure { looks, pose: body.standing(looks.build, vec(x, 0.0, z), 0.0) }
}

// A random pose that could be held, entered as a perfect likeness of its own shadow. Seeds 0, 1
// and 2 are alone, beside a friend and carried.
pub fn entry(seed: u16) -> Entry {
  rival = gang.gather(seed, 1)[0]
  help: Help = match seed % 3 {
    0 => :alone
    1 => :beside(standing(rival.friend.looks, 0.1, -0.55))
    else => :carrying(disguise.braced(standing(rival.friend.looks, 0.0, 0.0)))
  }

  var rng = random.new(seed), posed = Disguise { star: standing(rival.child.looks, 0.0, 0.0), help }
  for _ in 0..50 {
    var changes = Fidget(edit rng, 0.4)
    next = posed.map((_, child) => changes.change(child, Prop.all))
    if next.flaw() is none { posed = next }
  }

  perfect(rival, "tangle", posed)
}

fn perfect(rival: Rival, thing_name: Str, posed: Disguise) -> Entry {
  shape = shadow.cast(posed.solids(), 0)
  Entry { rival, thing_name, shape, disguise: posed, likenesses: List.filled(180, 1000) }
}

const recording: [u8] = embed "../poses/found.jsonl"

// These two once showed a bug: a prop went into the ground in the snap's crouch, and in its leap.
const troublesome: [u8] = embed "../poses/troublesome.jsonl"

pub const found_count = 16

// A disguise that a full-length search really found, with all its stooping and straddling.
pub fn found(number: Int) -> Entry {
  text = concat([recording, troublesome]).utf8_lossy()
  line = json.decode<Found>(text.lines()[number]) catch _ {
    panic("the files in poses/ don't fit the types any more")
  }

  perfect(line.rival, line.thing_name, line.disguise)
}

// A pair at one end of the parents' grid or the other, with a rider who holds an oar by its butt.
// They're farther out and taller than any that's recorded.
pub fn outlier(x: F64) -> Entry {
  rival = gang.gather(1, 1)[0]
  var star = standing(rival.child.looks, 0.0, 0.0)
  star.props[0] = :oar
  star.pose.arms[0] = body.Arm { spread: 0.5, grip: body.Grip { dip: 0.1 } }
  friend = disguise.braced(standing(rival.friend.looks, x, 0.5))
  perfect(rival, "mast", Disguise { star, help: :carrying(friend) })
}

expect outlier(each(-1.0, 0.8)).disguise.flaw() == none

// These are the disguises that a picture has to find room for.
pub fn awkward() -> List<Entry> {
  List.filled_by(found_count, found) + [outlier(-1.0), outlier(0.8)]
}

test "the recorded disguises can still be held" {
  held = found(each(0..found_count)).disguise
  expect held.flaw() is none and measure.intrusion(held.figures()) == none
}

test "the recorded disguises have splits, crouches, stoops, riders and every temper and prop" {
  entries = List.filled_by(found_count, found)
  children = entries.flat_map(each => each.disguise.figures())
  expect children.any(child => (child.pose.feet[0].at - child.pose.feet[1].at).length() > 0.9)
  expect children.any(child => child.skeleton().hips.y < 0.7 * child.looks.build.leg())
  expect children.any(child => child.pose.lean > 1.5)
  expect entries.count(each => each.disguise.help is :carrying(_)) >= 2
  expect entries.any(each => each.disguise.help is :alone)
  expect gang.Temper.all.all(temper => entries.any(each => each.rival.temper == temper))
  expect Prop.all.all(held => children.any(child => child.props.has(held)))
}
