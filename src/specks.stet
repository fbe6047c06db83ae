// Tells dirt from drawing. A patch is a group of dark marks that are joined by sides or corners,
// and a speck is one with fewer than a hundredth as many marks as the largest.
import ./drawing { Drawing }

// The patches are measured twice, since a list of them could be much larger than the drawing.
pub fn rubbed_out(rows: Drawing) -> Drawing {
  var largest = 0, clean = rows
  each_patch(rows, patch => { largest = max(largest, patch.marks) })
  each_patch(rows, patch => {
    if 100 * patch.marks < largest {
      erase_patch(edit clean, patch.x, patch.y, (_, _) => {})
    }
  })

  clean
}

// Has the number of each mark's patch, from 1, or 0 for a light mark.
pub type Numbering = List<List<u32>>

pub fn numbered(take unseen: Drawing) -> Numbering {
  var numbers = unseen.map(row => List.filled(row.size, u32(0))), count: u32 = 0
  for y in 0..unseen.size {
    for x in 0..unseen[y].size {
      if not unseen[y][x] { continue }
      count += 1
      erase_patch(edit unseen, x, y, (mark_x, mark_y) => { numbers[mark_y][mark_x] = count })
    }
  }

  numbers
}

// One of its marks is at x and y.
data Patch { x: Int, y: Int, marks: Int }

fn each_patch(take unseen: Drawing, visit: fn(Patch)) {
  for y in 0..unseen.size {
    for x in 0..unseen[y].size {
      if not unseen[y][x] { continue }
      var marks = 0
      erase_patch(edit unseen, x, y, (_, _) => { marks += 1 })
      visit(Patch { x, y, marks })
    }
  }
}

// Spreads outward from a dark mark, and remembers only the edge. It visits each mark that it
// erases.
fn erase_patch(edit rows: Drawing, start_x: Int, start_y: Int, visit: fn(Int, Int)) {
  var edge = Deque<(Int, Int)>()
  rows[start_y][start_x] = false
  edge.push_back((start_x, start_y))
  while edge.pop_front() is some((x, y)) {
    visit(x, y)
    for near_y in max(y - 1, 0)..min(y + 2, rows.size) {
      edit row = rows[near_y]
      for near_x in max(x - 1, 0)..min(x + 2, row.size) {
        if not row[near_x] { continue }
        row[near_x] = false
        edge.push_back((near_x, near_y))
      }
    }
  }
}
