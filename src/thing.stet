// The things that a shadow can pass for.
import ./drawing { Drawing, Problem }
import ./joins { Scaled, Span }
import ./mask { Mask, Place, side }
import ./prop { Prop }
import ./specks

// The children choose the size that suits them, so a thing comes in several, from the smallest.
// `kit` has the props that they may choose from.
pub data Thing { name: Text, sizes: List<Mask>, kit: List<Prop> } where sizes.size > 0

// These are for a thing's longer side, in cells. It can't be much smaller than a child.
const smallest = 28
const largest = 58

pub fn Thing.new(name: Str, file: [u8]) -> Thing {
  supplied(name, cropped(specks.rubbed_out(drawing.parse(file))))
}

fn supplied(name: Str, crop: Crop) -> Thing {
  Thing { name, sizes: joins.mended(in_sizes(crop, smallest, largest), crop.rows), kit: Prop.all }
}

// The village's own things are drawn at life size, a mark to a cell, and stay close to it.
fn life_sized(name: Str, file: [u8], kit: [Prop]) -> Thing {
  crop = cropped(drawing.parse(file))
  sizes = in_sizes(crop, crop.longer_side() - 2, crop.longer_side() + 4)
  Thing { name, sizes: sizes.map(size => size.shape), kit }
}

fn in_sizes(crop: Crop, least: Int, most: Int) -> List<Scaled> {
  var sizes = List<Scaled>()
  for cells in least..=most by 2 {
    bulk = fitted(crop, cells)
    if bulk.is_blank() { continue }
    (columns, rows) = spans(crop, cells)
    sizes.push(Scaled { shape: with_thin_parts(bulk, traced(crop, cells)), columns, rows })
  }

  if sizes.is_empty() { fail Problem.too_faint }
  sizes
}

// The rectangle around all that's dark. A row that ends early is light from there on.
type Crop { rows: Drawing, width: Int }

fn Crop.longer_side(self) -> Int { max(@rows.size, @width) }

// Returns the width and the height in cells, when the longer side has this many.
fn Crop.scaled(self, cells: Int) -> (Int, Int) {
  ((@width * cells).ceil_div(@longer_side()), (@rows.size * cells).ceil_div(@longer_side()))
}

fn cropped(rows: Drawing) -> Crop {
  top = rows.find_where(row => row.has(true)) else fail Problem.blank
  var bottom = top, left = rows[top].size, right = 0
  for y, row in rows {
    for x, is_dark in row {
      if is_dark { (bottom, left, right) = (y, min(left, x), max(right, x)) }
    }
  }

  Crop {
    rows: rows[top..bottom + 1].map(row => copy row[min(left, row.size)..]),
    width: right + 1 - left,
  }
}

// Scales a rectangle and stands it in the middle. Returns the cells that are at least half dark.
fn fitted(crop: Crop, cells: Int) -> Mask {
  (width, height) = crop.scaled(cells)
  var shape = Mask {}
  for y in 0..height {
    for x in 0..width {
      // Each cell is tried at 4 by 4 points.
      var dark = 0
      for i in 0..16 {
        row = crop.rows[(8 * y + 2 * (i / 4) + 1) * crop.rows.size / (8 * height)]
        dark += Int(row.get((8 * x + 2 * (i % 4) + 1) * crop.width / (8 * width)) == true)
      }

      column = (side - width) / 2 + x
      if dark >= 8 { shape.fill(height - 1 - y, column, column) }
    }
  }

  shape
}

// Places a rectangle as `fitted` does. Returns the cells that hold the center of a dark mark.
fn traced(crop: Crop, cells: Int) -> Mask {
  (width, height) = crop.scaled(cells)
  var trace = Mask {}
  for y, row in crop.rows {
    for x, is_dark in row {
      if not is_dark { continue }
      column = (side - width) / 2 + (2 * x + 1) * width / (2 * crop.width)
      trace.fill(height - 1 - (2 * y + 1) * height / (2 * crop.rows.size), column, column)
    }
  }

  trace
}

// Places a rectangle as `fitted` does. Returns the marks that overlap each column, and each row.
fn spans(crop: Crop, cells: Int) -> (List<Span>, List<Span>) {
  (width, height) = crop.scaled(cells)
  columns = List.filled_by(width, x => span((side - width) / 2 + x, x, width, crop.width))
  (columns, List.filled_by(height, y => span(height - 1 - y, y, height, crop.rows.size)))
}

fn span(cell: Place, part: Int, parts: Int, marks: Int) -> Span {
  Span { cell, start: part * marks / parts, end: ((part + 1) * marks).ceil_div(parts) }
}

// A pole or an antler may be too thin to darken half of any cell. This puts back whatever is clear
// of the bulk, along with the cells that join it on.
fn with_thin_parts(bulk: Mask, trace: Mask) -> Mask {
  var thin = trace, shape = bulk
  for y, row in bulk.surroundings().rows { thin.rows[y] &= ~row }
  for y, row in thin.surroundings().rows { shape.rows[y] |= row & trace.rows[y] }
  shape
}

// Every child knows what to fetch for each of these, but has to work out what to do with it.
pub fn village_things() -> List<Thing> {
  ([
    life_sized("reindeer", reindeer_file, [:branch]),
    life_sized("spruce", spruce_file, [:picket]),
    life_sized("signpost", signpost_file, [:oar, :picket]),
    life_sized("pump", pump_file, [:oar, :bucket]),
    life_sized("windmill", windmill_file, [:oar, :picket, :broom]),
    life_sized("coffee pot", coffee_pot_file, [:oar, :bucket, :broom]),
  ]) catch _ {
    panic("the built-in silhouettes are readable")
  }
}

const reindeer_file: [u8] = embed "../silhouettes/reindeer.txt"
const spruce_file: [u8] = embed "../silhouettes/spruce.txt"
const signpost_file: [u8] = embed "../silhouettes/signpost.txt"
const pump_file: [u8] = embed "../silhouettes/pump.txt"
const windmill_file: [u8] = embed "../silhouettes/windmill.txt"
const coffee_pot_file: [u8] = embed "../silhouettes/coffee_pot.txt"

// Names a thing after its file.
pub fn name_from(path: Str) -> Text {
  (whole, after_slash) = path.cut_last('/')
  file = after_slash else whole
  stem = file.cut_last('.').0
  (if stem.is_empty() { file } else { stem }).replace("_", " ")
}
