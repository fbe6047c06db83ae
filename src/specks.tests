import random
import ./joins
import ./prop { Prop }
import ./scaling
import ./sketches { as_pgm, as_text, count_pieces, rubbed_clean, slow_patches }
import ./thing { Thing }

const cat_file: [u8] = embed "../silhouettes/cat.txt"

// The cat, enlarged eight times, on a white page.
fn scanned_cat() -> Drawing {
  cat = drawing.parse(cat_file)
  List.filled_by(344, y => List.filled_by(368, x => cat.get(y / 8 - 15)?.get(x / 8 - 15) == true))
}

test "a speck in the corner of a scan doesn't shrink the cat or lift it" {
  var dirty = scanned_cat()
  dirty[341][2] = true
  expect Thing("cat", as_pgm(dirty)) == Thing("cat", as_pgm(scanned_cat()))
}

// The page is small enough that each mark shows in a thing's largest size.
test "a dirty drawing makes the thing that's left when just its specks are rubbed out" (seed: u16) {
  set_time_limit(120s)
  var rng = random.new(seed)
  (width, height) = (5 + rng.below(25), 5 + rng.below(25))
  (left, top, dirt) = (rng.below(41 - width), rng.below(41 - height), 0.3 * rng.float())

  // Dirt on the block makes holes in it.
  rows = List.filled_by(40, y => List.filled_by(40, x => {
    (0 <= x - left < width and 0 <= y - top < height) != rng.chance(dirt)
  }))

  crop = scaling.cropped(rubbed_clean(rows))
  expected = Thing {
    name: "blot",
    sizes: joins.mended(crop.in_sizes(28, 58), crop.rows),
    kit: Prop.all,
  }

  expect Thing("blot", as_text(rows)) == expected
  expect Thing("blot", as_pgm(rows)) == expected
  patches = Set.of(slow_patches(rubbed_clean(rows)).values()).size
  expect expected.sizes.all(shape => count_pieces(shape) <= patches)
}

test "a hundredth of the largest patch is kept, and anything less is a speck" {
  (marks, extra) = (each(1, 2, 7), each(0, 1))
  block = ("#".repeat(20) + "\n").repeat(5 * marks) + "#".repeat(extra)
  dash = "\n\n" + "#".repeat(marks) + "\n\n"
  is_dropped = Thing("block", each(dash + block, block + dash)) == Thing("block", block)
  expect is_dropped == (extra == 1)
}

test "specks don't add up, even if they outweigh the drawing" {
  block = ("#".repeat(10) + "\n").repeat(11)
  expect Thing("block", block + "\n#.#.#.#.#\n".repeat(50)) == Thing("block", block)
}
