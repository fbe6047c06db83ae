// The things that a shadow can pass for.
import ./drawing { Drawing, Problem }
import ./mask { Mask, side }

// The children choose the size that suits them, so a thing comes in several, from the smallest.
pub data Thing { name: Text, sizes: List<Mask> } where sizes.size > 0

// These are for a thing's longer side, in cells. It can't be much smaller than a child.
const smallest = 28
const largest = 58

pub fn Thing.new(name: Str, file: [u8]) -> Thing {
  rows = cropped(drawing.parse(file))
  var sizes = List<Mask>()
  for cells in smallest..=largest by 2 {
    shape = fitted(rows, cells)
    if not shape.is_blank() { sizes.push(shape) }
  }

  if sizes.is_empty() { fail Problem.too_faint }
  Thing { name, sizes }
}

// Returns the rectangle around all that's dark.
fn cropped(rows: Drawing) -> Drawing {
  top = rows.find_where(row => row.has(true)) else fail Problem.blank
  var bottom = top, left = rows[top].size, right = 0
  for y, row in rows {
    for x, is_dark in row {
      if is_dark { (bottom, left, right) = (y, min(left, x), max(right, x)) }
    }
  }

  rows[top..bottom + 1].map(row => List.filled_by(right + 1 - left, x => row.get(left + x) == true))
}

// Scales a rectangle so that its longer side has this many cells, and stands it in the middle.
fn fitted(rows: Drawing, cells: Int) -> Mask {
  longer = max(rows.size, rows[0].size)
  (width, height) = ((rows[0].size * cells).ceil_div(longer), (rows.size * cells).ceil_div(longer))
  var shape = Mask {}
  for y in 0..height {
    for x in 0..width {
      // Each cell is tried at 4 by 4 points.
      var dark = 0
      for i in 0..16 {
        row = rows[(8 * y + 2 * (i / 4) + 1) * rows.size / (8 * height)]
        dark += Int(row[(8 * x + 2 * (i % 4) + 1) * row.size / (8 * width)])
      }

      column = (side - width) / 2 + x
      if dark >= 8 { shape.fill(height - 1 - y, column, column) }
    }
  }

  shape
}

const village_files = embed "../silhouettes/"

pub fn village_things() -> List<Thing> {
  village_files.map(((file_name, file)) => {
    Thing(name_from(file_name), file) catch _ { panic("the built-in silhouettes are readable") }
  })
}

// Names a thing after its file.
pub fn name_from(path: Str) -> Text {
  (whole, after_slash) = path.cut_last('/')
  (after_slash else whole).cut_last('.').0.replace("_", " ")
}
