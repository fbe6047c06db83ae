// Helpers and slow models for the tests of silhouettes.
import tasks
import ./drawing { Drawing }
import ./mask { Mask, side }
import ./scaling { Crop }
import ./thing { Thing }

// Each row ends at its last dark mark.
pub fn as_text(rows: Drawing) -> Text {
  lines = rows.map(row => row.map(is_dark => if is_dark { "#" } else { " " }).join(""))
  lines.map(line => line.trim_end()).join("\n")
}

pub fn as_pgm(rows: Drawing) -> List<u8> {
  pixels = rows.flat_map(row => row.map(is_dark => if is_dark { u8(0) } else { u8(255) }))
  concat(["P5 {rows[0].size} {rows.size} 255\n", pixels])
}

// A slow model of README.md's patches. Each dark mark gets a number, and takes any lower one that
// it touches, until each patch has just one.
pub fn slow_patches(rows: Drawing) -> Map<(Int, Int), Int> {
  var patch_of = Map<(Int, Int), Int>()
  for y, row in rows {
    for x, is_dark in row {
      if is_dark { patch_of[(x, y)] = patch_of.size }
    }
  }

  var marks = patch_of.keys(), is_settled = false
  while not is_settled {
    is_settled = true
    marks.reverse()
    for (x, y) in marks {
      for i in 0..9 {
        if patch_of.get((x + i % 3 - 1, y + i / 3 - 1)) is some(near) and near < patch_of[(x, y)] {
          patch_of[(x, y)] = near
          is_settled = false
        }
      }
    }
  }

  patch_of
}

pub fn rubbed_clean(rows: Drawing) -> Drawing {
  patch_of = slow_patches(rows)
  var sizes = Map<Int, Int>(), clean = rows
  for _, patch in patch_of { sizes.increment(patch) }
  most = sizes.values().max() else 0
  for (x, y), patch in patch_of { clean[y][x] = F64(sizes[patch]) >= F64(most) / 100.0 }
  clean
}

pub fn count_pieces(shape: Mask) -> Int {
  cells = List.filled_by(side, y => List.filled_by(side, x => shape.has(x, y)))
  Set.of(slow_patches(cells).values()).size
}

// Returns each size of a drawing as scaling alone leaves it, which may be in pieces.
pub fn scaled_only(crop: Crop, least: Int = 28, most: Int = 58) -> List<Mask> {
  List
    .filled_by((most - least) / 2 + 1, i => least + 2 * i)
    .filter_map(cells => crop.scaled(cells)?.shape)
}

// Reads a silhouette, with memory in proportion to its file's size.
pub fn check_frugal(file: Str) {
  _ = tasks.isolated(limits: tasks.Limits { memory: (1 << 20) + 200 * file.size }, () => {
    Thing("ragged", file).sizes.size catch drawing.Problem(_) { 0 }
  })
}
