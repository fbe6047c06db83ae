import random
import tasks
import ./drawing { Drawing }
import ./mask { side }

expect name_from("../my.things/coffee_pot.txt") == "coffee pot"
expect name_from("cat") == "cat"
expect name_from("pets/.cat") == ".cat"

expect Thing("air", "") fails :blank
expect Thing("air", "..\n  \n") fails :blank
expect Thing("specks", "#" + ".".repeat(999) + "#") fails :too_faint

test "margins and ragged rows make no difference" {
  expect Thing("boot", "\n....\n..#\n..##...\n") == Thing("boot", "#.\n##")
}

test "a thing stands upright in the middle, and keeps its shape" {
  boot = Thing("boot", "#.\n#.\n#.\n##").sizes[0]
  for y in 0..side {
    for x in 0..side {
      expect boot.has(x, y) == ((25 <= x < 32 and y < 28) or (25 <= x < 39 and y < 7))
    }
  }
}

test "the village has the things that the spec names" {
  expect village_things().map(thing => thing.name).has(each("signpost", "spruce", "reindeer"))
}

// Reads a silhouette, with memory in proportion to its file's size.
fn check_frugal(file: Str) {
  _ = tasks.isolated(limits: tasks.Limits { memory: (1 << 20) + 200 * file.size }, () => {
    Thing("ragged", file).sizes.size catch drawing.Problem(_) { 0 }
  })
}

test "a long row above many empty ones takes little memory" {
  foot = "#".repeat(each(1, 200))  // The longer one isn't a speck, so the empty rows stay.
  check_frugal("#".repeat(20_000) + "\n".repeat(20_000) + foot)
}

type Extent = Int where 1 <= it <= 4000

test "so does a file of any shape, whatever size it claims to be" (
  width: Extent,
  above: Extent,
  below: Extent,
  indent: Extent,
) {
  short = each("\n", ".\n", "#\n")
  long = ".".repeat(indent) + "#".repeat(width) + "\n"
  for end in ["#", "#".repeat(200) + "\n"] {
    check_frugal(end + short.repeat(above) + long + short.repeat(below) + end)
  }

  for kind in 1..=6 {
    check_frugal("P{kind} {width} {above} " + "1 ".repeat(below))
  }
}

// If the time grew as the square of the size, this would run far past a test's limit.
test "one huge patch, a long winding line and a page of specks are each read frugally" {
  (full, dots) = ("#".repeat(1000) + "\n", "#.".repeat(500) + "\n")
  winding = full + ".".repeat(999) + "#\n" + full + "#\n"
  check_frugal(full + each(full.repeat(1000), winding.repeat(250), ("\n" + dots).repeat(1000)))
}

test "a sign keeps its thin pole, in every size" {
  pole = ".".repeat(each(0..20)) + "#\n"
  sign = Thing("sign", ("#".repeat(20) + "\n").repeat(8) + pole.repeat(92))
  expect sign.sizes.size == 16
  for i, shape in sign.sizes { expect shape.rows[..28 + 2 * i].all(row => row != 0) }
}

data Stroke { x: u8, y: u8, length: u8, is_upright: Bool }

// A square drawing, with a block in each of two opposite corners so that nothing is cropped.
fn doodle(marks: Int, strokes: [Stroke]) -> Drawing {
  block = marks.ceil_div(8)  // This is too large to be a speck.
  var rows = List.filled_by(marks, y => {
    List.filled_by(marks, x => max(x, y) < block or min(x, y) >= marks - block)
  })

  for Stroke { x, y, length, is_upright } in strokes {
    for along in 0..=Int(length) {
      (right, down) = if is_upright { (0, along) } else { (along, 0) }
      rows[(y + down) % marks][(x + right) % marks] = true
    }
  }

  rows
}

test "every size shows all but the specks and nothing else, to within a cell" (
  extra: u8,
  strokes: List<Stroke>,
) {
  marks = 16 + Int(extra)
  rows = doodle(marks, strokes)
  sizes = Thing("doodle", as_text(rows)).sizes
  expect sizes.size == 16
  kept = rubbed_clean(rows)
  for i, shape in sizes {
    cells = 28 + 2 * i
    var drawn = Mask {}
    for y, row in kept {
      for x, is_dark in row {
        column = 32 - cells / 2 + (2 * x + 1) * cells / (2 * marks)
        if is_dark {
          drawn.fill(cells - 1 - (2 * y + 1) * cells / (2 * marks), column, column)
        }
      }
    }

    // A mark that's wider than a cell reaches farther from its center.
    expect is_within(drawn, 1, shape) and is_within(shape, if marks < cells { 2 } else { 1 }, drawn)
  }
}

fn is_within(inner: Mask, reach: Int, outer: Mask) -> Bool {
  every y in 0..side {
    every x in 0..side {
      not inner.has(x, y) or any near_y in max(y - reach, 0)..min(y + reach + 1, side) {
        any near_x in max(x - reach, 0)..min(x + reach + 1, side) { outer.has(near_x, near_y) }
      }
    }
  }
}

test "a thing is named by the start of its file's name, however many dots that has" {
  file = each("a", ".", "") + each("b", ".", "") + each("c", ".") + each(".txt", "d")
  name = name_from(each("", "/", "my.things/") + file)
  expect name != "" and file.starts_with(name)
}

const cat_file: [u8] = embed "../silhouettes/cat.txt"

// The cat, enlarged eight times, on a white page.
fn scanned_cat() -> Drawing {
  cat = drawing.parse(cat_file)
  List.filled_by(344, y => List.filled_by(368, x => cat.get(y / 8 - 15)?.get(x / 8 - 15) == true))
}

// Each row ends at its last dark mark.
fn as_text(rows: Drawing) -> Text {
  lines = rows.map(row => row.map(is_dark => if is_dark { "#" } else { " " }).join(""))
  lines.map(line => line.trim_end()).join("\n")
}

fn as_pgm(rows: Drawing) -> List<u8> {
  pixels = rows.flat_map(row => row.map(is_dark => if is_dark { u8(0) } else { u8(255) }))
  concat(["P5 {rows[0].size} {rows.size} 255\n", pixels])
}

test "a speck in the corner of a scan doesn't shrink the cat or lift it" {
  var dirty = scanned_cat()
  dirty[341][2] = true
  expect Thing("cat", as_pgm(dirty)) == Thing("cat", as_pgm(scanned_cat()))
}

// A slow model of README.md's patches. Each dark mark gets a number, and takes any lower one that
// it touches, until each patch has just one.
fn slow_patches(rows: Drawing) -> Map<(Int, Int), Int> {
  var patch_of = Map<(Int, Int), Int>()
  for y, row in rows {
    for x, is_dark in row {
      if is_dark { patch_of[(x, y)] = patch_of.size }
    }
  }

  var marks = patch_of.keys(), is_settled = false
  while not is_settled {
    is_settled = true
    marks.reverse()
    for (x, y) in marks {
      for i in 0..9 {
        if patch_of.get((x + i % 3 - 1, y + i / 3 - 1)) is some(near) and near < patch_of[(x, y)] {
          patch_of[(x, y)] = near
          is_settled = false
        }
      }
    }
  }

  patch_of
}

fn rubbed_clean(rows: Drawing) -> Drawing {
  patch_of = slow_patches(rows)
  var sizes = Map<Int, Int>(), clean = rows
  for _, patch in patch_of { sizes.increment(patch) }
  most = sizes.values().max() else 0
  for (x, y), patch in patch_of { clean[y][x] = F64(sizes[patch]) >= F64(most) / 100.0 }
  clean
}

// The page is small enough that each mark shows in a thing's largest size.
test "a dirty drawing makes the thing that's left when just its specks are rubbed out" (seed: u16) {
  set_time_limit(120s)
  var rng = random.new(seed)
  (width, height) = (5 + rng.below(25), 5 + rng.below(25))
  (left, top, dirt) = (rng.below(41 - width), rng.below(41 - height), 0.3 * rng.float())

  // Dirt on the block makes holes in it.
  rows = List.filled_by(40, y => List.filled_by(40, x => {
    (0 <= x - left < width and 0 <= y - top < height) != rng.chance(dirt)
  }))

  expected = supplied("blot", cropped(rubbed_clean(rows)))
  expect Thing("blot", as_text(rows)) == expected
  expect Thing("blot", as_pgm(rows)) == expected
  patches = Set.of(slow_patches(rubbed_clean(rows)).values()).size
  expect expected.sizes.all(shape => count_pieces(shape) <= patches)
}

test "a hundredth of the largest patch is kept, and anything less is a speck" {
  (marks, extra) = (each(1, 2, 7), each(0, 1))
  block = ("#".repeat(20) + "\n").repeat(5 * marks) + "#".repeat(extra)
  dash = "\n\n" + "#".repeat(marks) + "\n\n"
  is_dropped = Thing("block", each(dash + block, block + dash)) == Thing("block", block)
  expect is_dropped == (extra == 1)
}

test "specks don't add up, even if they outweigh the drawing" {
  block = ("#".repeat(10) + "\n").repeat(11)
  expect Thing("block", block + "\n#.#.#.#.#\n".repeat(50)) == Thing("block", block)
}

fn count_pieces(shape: Mask) -> Int {
  cells = List.filled_by(side, y => List.filled_by(side, x => shape.has(x, y)))
  Set.of(slow_patches(cells).values()).size
}

fn blocks_with(neck: Str) -> Text {
  row = "#".repeat(100) + "\n"
  row.repeat(100) + neck + row.repeat(276)
}

test "a reindeer, a thin neck and a shaded box are each in one piece, at every size" {
  neck = blocks_with((".".repeat(30) + "#\n").repeat(24))
  box = ("#".repeat(200) + "\n" + ("#" + ".".repeat(198) + "#\n").repeat(3)).repeat(112)
  sizes = Thing("whole", each(reindeer_file.utf8_lossy(), neck, box)).sizes
  expect sizes.map(count_pieces) == List.filled(sizes.size, 1)
}

// Returns each size of a drawing as scaling alone leaves it, which may be in pieces.
fn scaled_only(crop: Crop, least: Int = smallest, most: Int = largest) -> List<Mask> {
  List
    .filled_by((most - least) / 2 + 1, i => least + 2 * i)
    .filter_map(cells => crop.scaled(cells)?.shape)
}

// A pen wanders by sides and corners, and leaves a blot now and then. It starts and ends in the
// page's corners, so that nothing is cropped.
fn scribble(marks: Int, lifts: Int, edit rng: random.Rng) -> Drawing {
  var rows = List.filled(marks, List.filled(marks, false)), x = 0, y = 0
  for stop in 0..12 {
    (goal_x, goal_y) = match stop {
      0 => (0, 0)
      11 => (marks - 1, marks - 1)
      else => (rng.below(marks), rng.below(marks))
    }

    while (x, y) != (goal_x, goal_y) {
      (x, y) = (x + (goal_x - x).sign(), y + (goal_y - y).sign())
      if not (1 <= stop <= lifts) { rows[y][x] = true }
    }

    (across, down) = (marks / 16 + rng.below(marks / 8), marks / 16 + rng.below(marks / 8))
    for near_y in max(y - down, 0)..min(y + down + 1, marks) {
      for near_x in max(x - across, 0)..min(x + across + 1, marks) { rows[near_y][near_x] = true }
    }
  }

  rows
}

// Says whether any dark mark of a square drawing overlaps a cell.
fn is_drawn_on(rows: Drawing, cells: Int, column: Int, row: Int) -> Bool {
  (marks, left, top) = (rows.size, column - (side - cells) / 2, cells - 1 - row)
  any y in 0..marks {
    y * cells < (top + 1) * marks and top * marks < (y + 1) * cells and any x in 0..marks {
      x * cells < (left + 1) * marks and left * marks < (x + 1) * cells and rows[y][x]
    }
  }
}

test "no patch falls apart, a join is only where there's ink, and a whole shape needs none" (
  seed: u16,
) {
  set_time_limit(120s)
  var rng = random.new(seed)
  (marks, lifts) = (16 + rng.below(150), if rng.chance(0.5) { 0 } else { rng.below(11) })
  rows = scribble(marks, lifts, edit rng)
  patches = Set.of(slow_patches(rubbed_clean(rows)).values()).size
  crop = cropped(rubbed_clean(rows))
  (sizes, scaled) = (Thing("scribble", as_text(rows)).sizes, scaled_only(crop))
  expect sizes.size == 16
  for i, shape in sizes {
    expect count_pieces(shape) <= patches
    if count_pieces(scaled[i]) == 1 { expect shape == scaled[i] }
    for y in 0..side {
      for x in 0..side {
        if shape.has(x, y) == scaled[i].has(x, y) { continue }
        expect shape.has(x, y) and is_drawn_on(rows, 28 + 2 * i, x, y)
      }
    }
  }
}

// Two blocks, and 24 rows between them that each have a mark or two.
fn blocks_with_marks(columns: fn(Int) -> List<Int>) -> Text {
  between = List.filled_by(24, y => List.filled_by(100, x => columns(y).has(x)))
  blocks_with(as_text(between) + "\n")
}

test "a join follows the neck, and not the blocks' edges or two whiskers that almost touch" {
  (neck, whiskers, slant) = (each(3, 30, 71), each(0, 99), each(0, 1))
  drawn =
    blocks_with_marks(y => if y == 12 { [neck + slant * y] } else { [neck + slant * y, whiskers] })
  scaled = scaled_only(cropped(drawing.parse(drawn)))
  for i, shape in Thing("neck", drawn).sizes {
    width = (28 + 2 * i).ceil_div(4)
    (first, last) = (neck * width / 100, (neck + slant * 23 + 1) * width / 100)
    expect count_pieces(shape) == 1
    for y in 0..side {
      for x in 0..side {
        expect shape.has(x, y) == scaled[i].has(x, y) or first <= x - (side - width) / 2 <= last
      }
    }
  }
}

test "a neck that's cut through isn't joined, wherever the cut is" {
  cut = each(0, 1, 12, 22, 23)
  drawn = blocks_with_marks(y => if y == cut { [] } else { [30] })
  expect Thing("cut", drawn).sizes == scaled_only(cropped(drawing.parse(drawn)))
}

test "the village's own things are only scaled" {
  files = [reindeer_file, spruce_file, signpost_file, pump_file, windmill_file, coffee_pot_file]
  for i, thing in village_things() {
    crop = cropped(drawing.parse(files[i]))
    expect thing.sizes == scaled_only(crop, crop.longer_side() - 2, crop.longer_side() + 4)
  }
}

test "mending a large picture that's mostly thin lines is frugal too" {
  (full, sides) = ("#".repeat(600) + "\n", "#" + ".".repeat(598) + "#\n")
  box = (full.repeat(20) + (full + sides.repeat(2)).repeat(10)).repeat(12)
  expect scaled_only(cropped(drawing.parse(box))).any(shape => count_pieces(shape) > 1)
  check_frugal(box)
}
