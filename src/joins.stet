// Scaling can lose a short thin line, and leave a patch in pieces. This puts such lines back.
import ./drawing { Drawing }
import ./mask { Mask, Place, side }
import ./patches { Numbering, numbered }
import ./placement { Span }
import ./scaling { Scaled }

// Adds to each shape the cells of every drawn line that leads from one of its pieces to another.
pub fn mended(sizes: [Scaled], drawn: Drawing) -> List<Mask> {
  // Numbering a large picture takes time and memory, so it isn't done without need.
  is_whole = sizes.all(size => pieces_of(size.shape).all(row => row.all(piece => piece <= 1)))
  if is_whole { return sizes.map(size => size.shape) }
  patches = numbered(drawn)
  sizes.map(size => mend(size, patches))
}

fn pieces_of(shape: Mask) -> Numbering {
  numbered(List.filled_by(side, y => List.filled_by(side, x => shape.has(x, y))))
}

fn mend(size: Scaled, patches: Numbering) -> Mask {
  (pieces, owners) = (pieces_of(size.shape), owners_of(size, patches))
  if not is_any_patch_broken(owners, pieces) { return size.shape }

  // A mark that overlaps several cells is cut into a bit for each, so a line can't skip a cell.
  (columns, rows) = (cut(size.placement.columns.spans()), cut(size.placement.rows.spans()))
  bits = rows.map(row => {
    marks = patches[row.mark]
    columns[..columns.partition_point(column => column.mark < marks.size)].map(column => {
      match marks[column.mark] {
        0 => Bit.light
        patch if patch == owners[row.cell][column.cell] =>
          :shown(u16(pieces[row.cell][column.cell]))
        else => :lost
      }
    })
  })

  var joined = size.shape
  follow_lost_lines(bits, (x, y) => joined.fill(rows[y].cell, columns[x].cell, columns[x].cell))
  joined
}

// A dark cell belongs to the patch that has the most marks in it. So a whisker isn't joined to
// another patch just because its tip comes near.
fn owners_of(size: Scaled, patches: Numbering) -> Numbering {
  var owners = List.filled(side, List.filled(side, u32(0)))
  columns = size.placement.columns.spans()
  for row in size.placement.rows.spans() {
    for column in columns {
      if not size.shape.has(column.cell, row.cell) { continue }
      var tally = Map<u32, Int>()
      for marks in patches[row.start..row.end] {
        within = marks[min(column.start, marks.size)..min(column.end, marks.size)]
        for run in within.chunks_by(patch => patch) {
          if run[0] != 0 { tally.get_or_insert(run[0], 0) += run.size }
        }
      }

      owners[row.cell][column.cell] =
        tally.keys().max_by(patch => tally[patch]) else panic("a dark cell has a mark in it")
    }
  }

  owners
}

fn is_any_patch_broken(owners: Numbering, pieces: Numbering) -> Bool {
  var piece_of = Map<u32, u32>()
  for y, row in pieces {
    for x, piece in row {
      if piece != 0 and piece_of.get_or_insert(owners[y][x], piece) != piece { return true }
    }
  }

  false
}

data Slice { mark: Int, cell: Place }

fn cut(spans: [Span]) -> List<Slice> {
  spans.flat_map(span => {
    List.filled_by(span.end - span.start, i => Slice { mark: span.start + i, cell: span.cell })
  })
}

// A dark bit is lost if no piece shows it. One that's been reached has a step back toward the
// nearest piece.
type Bit = light | lost | shown(piece: u16) | reached(piece: u16, back_x: i8, back_y: i8)

fn Bit.piece(self) -> u16? {
  match self {
    :light | :lost => none
    :shown(piece) | :reached(piece, _, _) => piece
  }
}

const sides: [(i8, i8); 4] = [(0, -1), (-1, 0), (1, 0), (0, 1)]
const corners: [(i8, i8); 4] = [(-1, -1), (1, -1), (-1, 1), (1, 1)]

fn bit_at(bits: [List<Bit>], x: Int, y: Int) -> Bit { bits.get(y)?.get(x) else :light }

// Spreads from all the pieces at once, through the bits that were lost. Where two meet, it restores
// the way back to each.
fn follow_lost_lines(take bits: List<List<Bit>>, restore: fn(Int, Int)) {
  var edge = shown_beside_lost(bits)
  while not edge.is_empty() {
    var next = List<(Int, Int)>()

    // Sides come first, so that a way back doesn't slant along the rim of its piece.
    for steps in [sides, corners] {
      for (x, y) in edge {
        piece = bits[y][x].piece() else panic("the edge has been reached")
        for (step_x, step_y) in steps {
          (near_x, near_y) = (x + step_x, y + step_y)
          near = bit_at(bits, near_x, near_y)
          if near is :lost {
            bits[near_y][near_x] = :reached(piece, -step_x, -step_y)
            next.push((near_x, near_y))
          } else if near.piece() is some(other) and other != piece {
            retrace(edit bits, x, y, restore)
            retrace(edit bits, near_x, near_y, restore)
          }
        }
      }
    }

    edge = next
  }
}

fn shown_beside_lost(bits: [List<Bit>]) -> List<(Int, Int)> {
  var found = Set<(Int, Int)>()
  for y, row in bits {
    for x, bit in row {
      if bit is not :lost { continue }
      for near_y in y - 1..=y + 1 {
        for near_x in x - 1..=x + 1 {
          if bit_at(bits, near_x, near_y) is :shown(_) { found.add((near_x, near_y)) }
        }
      }
    }
  }

  found.keys()
}

fn retrace(edit bits: List<List<Bit>>, start_x: Int, start_y: Int, restore: fn(Int, Int)) {
  var x = start_x, y = start_y
  while bits[y][x] is :reached(piece, back_x, back_y) {
    restore(x, y)
    bits[y][x] = :shown(piece)
    (x, y) = (x + back_x, y + back_y)
  }
}
