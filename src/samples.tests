// Disguises for tests, which are made without a search.
import random
import ./body
import ./contest { Entry }
import ./disguise { Disguise, Help }
import ./fidget { Fidget }
import ./figure { Figure, Looks }
import ./gang
import ./geometry { vec }
import ./prop { Prop }
import ./shadow

fn standing(looks: Looks, x: F64, z: F64) -> Figure {
  Figure { looks, pose: body.standing(looks.build, vec(x, 0.0, z), 0.0) }
}

// A random pose that could be held, entered as a perfect likeness of its own shadow. Seeds 0, 1
// and 2 are alone, beside a friend and carried.
pub fn entry(seed: u16) -> Entry {
  rival = gang.gather(seed, 1)[0]
  help: Help = match seed % 3 {
    0 => :alone
    1 => :beside(standing(rival.friend.looks, 0.1, -0.55))
    else => :carrying(disguise.braced(standing(rival.friend.looks, 0.0, 0.0)))
  }

  var rng = random.new(seed), posed = Disguise { star: standing(rival.child.looks, 0.0, 0.0), help }
  for _ in 0..50 {
    var changes = Fidget(edit rng, 0.4)
    next = posed.map((_, child) => changes.change(child, Prop.all))
    if next.flaw() is none { posed = next }
  }

  shape = shadow.cast(posed.solids(), 0)
  Entry { rival, thing_name: "tangle", shape, disguise: posed, likenesses: List.filled(180, 1000) }
}
