import ./mask { side }
import ./sketches { as_text, rubbed_clean }
import ./thing { Thing }

test "margins and ragged rows make no difference" {
  expect Thing("boot", "\n....\n..#\n..##...\n") == Thing("boot", "#.\n##")
}

test "a thing stands upright in the middle, and keeps its shape" {
  boot = Thing("boot", "#.\n#.\n#.\n##").sizes[0]
  for y in 0..side {
    for x in 0..side {
      expect boot.has(x, y) == ((25 <= x < 32 and y < 28) or (25 <= x < 39 and y < 7))
    }
  }
}

test "a sign keeps its thin pole, in every size" {
  pole = ".".repeat(each(0..20)) + "#\n"
  sign = Thing("sign", ("#".repeat(20) + "\n").repeat(8) + pole.repeat(92))
  expect sign.sizes.size == 16
  for i, shape in sign.sizes { expect shape.rows[..28 + 2 * i].all(row => row != 0) }
}

data Stroke { x: u8, y: u8, length: u8, is_upright: Bool }

// A square drawing, with a block in each of two opposite corners so that nothing is cropped.
fn doodle(marks: Int, strokes: [Stroke]) -> Drawing {
  block = marks.ceil_div(8)  // This is too large to be a speck.
  var rows = List.filled_by(marks, y => {
    List.filled_by(marks, x => max(x, y) < block or min(x, y) >= marks - block)
  })

  for Stroke { x, y, length, is_upright } in strokes {
    for along in 0..=Int(length) {
      (right, down) = if is_upright { (0, along) } else { (along, 0) }
      rows[(y + down) % marks][(x + right) % marks] = true
    }
  }

  rows
}

test "every size shows all but the specks and nothing else, to within a cell" (
  extra: u8,
  strokes: List<Stroke>,
) {
  marks = 16 + Int(extra)
  rows = doodle(marks, strokes)
  sizes = Thing("doodle", as_text(rows)).sizes
  expect sizes.size == 16
  kept = rubbed_clean(rows)
  for i, shape in sizes {
    cells = 28 + 2 * i
    var drawn = Mask {}
    for y, row in kept {
      for x, is_dark in row {
        column = 32 - cells / 2 + (2 * x + 1) * cells / (2 * marks)
        if is_dark {
          drawn.fill(cells - 1 - (2 * y + 1) * cells / (2 * marks), column, column)
        }
      }
    }

    // A mark that's wider than a cell reaches farther from its center.
    expect is_within(drawn, 1, shape) and is_within(shape, if marks < cells { 2 } else { 1 }, drawn)
  }
}

fn is_within(inner: Mask, reach: Int, outer: Mask) -> Bool {
  every y in 0..side {
    every x in 0..side {
      not inner.has(x, y) or any near_y in max(y - reach, 0)..min(y + reach + 1, side) {
        any near_x in max(x - reach, 0)..min(x + reach + 1, side) { outer.has(near_x, near_y) }
      }
    }
  }
}
