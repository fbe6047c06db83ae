import random
import ./scaling { cropped }
import ./sketches { as_text, check_frugal, count_pieces, rubbed_clean, scaled_only, slow_patches }
import ./thing { Thing }

const reindeer_file: [u8] = embed "../silhouettes/reindeer.txt"

fn blocks_with(neck: Str) -> Text {
  row = "#".repeat(100) + "\n"
  row.repeat(100) + neck + row.repeat(276)
}

test "a reindeer, a thin neck and a shaded box are each in one piece, at every size" {
  neck = blocks_with((".".repeat(30) + "#\n").repeat(24))
  box = ("#".repeat(200) + "\n" + ("#" + ".".repeat(198) + "#\n").repeat(3)).repeat(112)
  sizes = Thing("whole", each(reindeer_file.utf8_lossy(), neck, box)).sizes
  expect sizes.map(count_pieces) == List.filled(sizes.size, 1)
}

// A pen wanders by sides and corners, and leaves a blot now and then. It starts and ends in the
// page's corners, so that nothing is cropped.
fn scribble(marks: Int, lifts: Int, edit rng: random.Rng) -> Drawing {
  var rows = List.filled(marks, List.filled(marks, false)), x = 0, y = 0
  for stop in 0..12 {
    (goal_x, goal_y) = match stop {
      0 => (0, 0)
      11 => (marks - 1, marks - 1)
      else => (rng.below(marks), rng.below(marks))
    }

    while (x, y) != (goal_x, goal_y) {
      (x, y) = (x + (goal_x - x).sign(), y + (goal_y - y).sign())
      if not (1 <= stop <= lifts) { rows[y][x] = true }
    }

    (across, down) = (marks / 16 + rng.below(marks / 8), marks / 16 + rng.below(marks / 8))
    for near_y in max(y - down, 0)..min(y + down + 1, marks) {
      for near_x in max(x - across, 0)..min(x + across + 1, marks) { rows[near_y][near_x] = true }
    }
  }

  rows
}

// Says whether any dark mark of a square drawing overlaps a cell.
fn is_drawn_on(rows: Drawing, cells: Int, column: Int, row: Int) -> Bool {
  (marks, left, top) = (rows.size, column - (side - cells) / 2, cells - 1 - row)
  any y in 0..marks {
    y * cells < (top + 1) * marks and top * marks < (y + 1) * cells and any x in 0..marks {
      x * cells < (left + 1) * marks and left * marks < (x + 1) * cells and rows[y][x]
    }
  }
}

test "no patch falls apart, a join is only where there's ink, and a whole shape needs none" (
  seed: u16,
) {
  set_time_limit(120s)
  var rng = random.new(seed)
  (marks, lifts) = (16 + rng.below(150), if rng.chance(0.5) { 0 } else { rng.below(11) })
  rows = scribble(marks, lifts, edit rng)
  patches = Set.of(slow_patches(rubbed_clean(rows)).values()).size
  crop = cropped(rubbed_clean(rows))
  (sizes, scaled) = (Thing("scribble", as_text(rows)).sizes, scaled_only(crop))
  expect sizes.size == 16
  for i, shape in sizes {
    expect count_pieces(shape) <= patches
    if count_pieces(scaled[i]) == 1 { expect shape == scaled[i] }
    for y in 0..side {
      for x in 0..side {
        if shape.has(x, y) == scaled[i].has(x, y) { continue }
        expect shape.has(x, y) and is_drawn_on(rows, 28 + 2 * i, x, y)
      }
    }
  }
}

// Two blocks, and 24 rows between them that each have a mark or two.
fn blocks_with_marks(columns: fn(Int) -> List<Int>) -> Text {
  between = List.filled_by(24, y => List.filled_by(100, x => columns(y).has(x)))
  blocks_with(as_text(between) + "\n")
}

test "a join follows the neck, and not the blocks' edges or two whiskers that almost touch" {
  (neck, whiskers, slant) = (each(3, 30, 71), each(0, 99), each(0, 1))
  drawn =
    blocks_with_marks(y => if y == 12 { [neck + slant * y] } else { [neck + slant * y, whiskers] })
  scaled = scaled_only(cropped(drawing.parse(drawn)))
  for i, shape in Thing("neck", drawn).sizes {
    width = (28 + 2 * i).ceil_div(4)
    (first, last) = (neck * width / 100, (neck + slant * 23 + 1) * width / 100)
    expect count_pieces(shape) == 1
    for y in 0..side {
      for x in 0..side {
        expect shape.has(x, y) == scaled[i].has(x, y) or first <= x - (side - width) / 2 <= last
      }
    }
  }
}

test "a neck that's cut through isn't joined, wherever the cut is" {
  cut = each(0, 1, 12, 22, 23)
  drawn = blocks_with_marks(y => if y == cut { [] } else { [30] })
  expect Thing("cut", drawn).sizes == scaled_only(cropped(drawing.parse(drawn)))
}

test "mending a large picture that's mostly thin lines is frugal too" {
  (full, hollow) = ("#".repeat(600) + "\n", "#" + ".".repeat(598) + "#\n")
  box = (full.repeat(20) + (full + hollow.repeat(2)).repeat(10)).repeat(12)
  expect scaled_only(cropped(drawing.parse(box))).any(shape => count_pieces(shape) > 1)
  check_frugal(box)
}
