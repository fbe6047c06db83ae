// Crops a drawing, and scales it to the grid that shadows are judged on.
import ./drawing { Drawing, Problem }
import ./mask { Mask }
import ./placement { Placement }

// The rectangle around all that's dark. A row that ends early is light from there on.
pub type Crop { pub readonly rows: Drawing, width: Int }

pub fn cropped(rows: Drawing) -> Crop {
  top = rows.find_where(row => row.has(true)) else fail Problem.blank
  var bottom = top, left = rows[top].size, right = 0
  for y, row in rows {
    for x, is_dark in row {
      if is_dark { (bottom, left, right) = (y, min(left, x), max(right, x)) }
    }
  }

  Crop {
    rows: rows[top..bottom + 1].map(row => copy row[min(left, row.size)..]),
    width: right + 1 - left,
  }
}

pub fn Crop.longer_side(self) -> Int { max(@rows.size, @width) }

// A drawing at one size. A patch may have come out in pieces.
pub data Scaled { shape: Mask, placement: Placement }

// The sizes are those of the longer side, in cells. It leaves out any that's too faint.
pub fn Crop.in_sizes(self, least: Int, most: Int) -> List<Scaled> {
  var sizes = List<Scaled>()
  for cells in least..=most by 2 {
    if @scaled(cells) is some(size) { sizes.push(size) }
  }

  if sizes.is_empty() { fail Problem.too_faint }
  sizes
}

// Returns none if no cell is even half dark.
pub fn Crop.scaled(self, cells: Int) -> Scaled? {
  placed = Placement(@width, @rows.size, cells)
  bulk = half_dark_cells(@rows, placed)
  if bulk.is_blank() { return none }
  Scaled { shape: with_thin_parts(bulk, traced(@rows, placed)), placement: placed }
}

fn half_dark_cells(drawn: Drawing, placed: Placement) -> Mask {
  Placement { columns, rows } = placed
  var shape = Mask {}
  for y in 0..rows.parts {
    for x in 0..columns.parts {
      // Each cell is tried at 4 by 4 points.
      var dark = 0
      for i in 0..16 {
        dark += Int(drawn[rows.mark_in(y, i / 4)].get(columns.mark_in(x, i % 4)) == true)
      }

      if dark >= 8 { shape.fill(rows.cell(y), columns.cell(x), columns.cell(x)) }
    }
  }

  shape
}

// Returns the cells that hold the center of a dark mark.
fn traced(drawn: Drawing, placed: Placement) -> Mask {
  var trace = Mask {}
  for y, marks in drawn {
    row = placed.rows.cell_under(y)
    for x, is_dark in marks {
      if not is_dark { continue }
      column = placed.columns.cell_under(x)
      trace.fill(row, column, column)
    }
  }

  trace
}

// A pole or an antler may be too thin to darken half of any cell. This puts back whatever is clear
// of the bulk, along with the cells that join it on.
fn with_thin_parts(bulk: Mask, trace: Mask) -> Mask {
  var thin = trace, shape = bulk
  for y, row in bulk.grown_by_sides_and_corners().rows { thin.rows[y] &= ~row }
  for y, row in thin.grown_by_sides_and_corners().rows { shape.rows[y] |= row & trace.rows[y] }
  shape
}
