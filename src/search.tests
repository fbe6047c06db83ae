import ./measure
import ./sun
import ./prop

test "even a brief search finds a spruce that children can hold" {
  spruce = thing.village_things().first_where(each => each.name == "spruce") else panic("no spruce")
  rival = gang.gather(3, 1)[0]
  found = find(rival, spruce, 1, 3)
  expect found.disguise.flaw() is none
  expect measure.intrusion(found.disguise.figures()) == none
  expect found.disguise.star.looks == rival.child.looks
  expect mask.likeness(shadow.cast(found.disguise.solids(), sun.midnight), spruce.sizes[found.size])
    > 700
}

test "any gang has a place to start, and a rehearsal never ends worse" (seed: Int, number: u8) {
  block = Thing {
    name: "block",
    sizes: [mask.Mask { rows: [0xff << 28; mask.side] }],
    kit: prop.Prop.all,
  }

  var rng = random.new(seed)
  start = first_attempt(gang.gather(seed, 1)[0], block, number, edit rng)
  end = rehearse(start, block, 20, 10.0, rng.next())
  expect end.merit >= start.merit and end.disguise.flaw() is none
}
