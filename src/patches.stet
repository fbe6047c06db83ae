// Finds a drawing's patches. A patch is a group of dark marks that are joined by sides or corners.
import ./drawing { Drawing }

// One of its marks is at x and y.
pub data Patch { x: Int, y: Int, marks: Int }

pub fn each_patch(drawn: Drawing, visit: fn(Patch)) {
  explore(drawn, (_, _, _) => {}, visit)
}

// Has the number of each mark's patch, from 1, or 0 for a light mark.
pub type Numbering = List<List<u32>>

pub fn numbered(drawn: Drawing) -> Numbering {
  var numbers = drawn.map(row => List.filled(row.size, u32(0)))
  explore(drawn, (x, y, number) => { numbers[y][x] = u32(number) }, _ => {})
  numbers
}

pub fn erase(edit drawn: Drawing, patch: Patch) {
  flood(edit drawn, patch.x, patch.y, (_, _) => {})
}

// Goes through the patches in turn. It visits each of a patch's marks, with the patch's number, and
// then the patch itself.
fn explore(take unseen: Drawing, visit_mark: fn(Int, Int, Int), visit_patch: fn(Patch)) {
  var number = 0
  for y in 0..unseen.size {
    for x in 0..unseen[y].size {
      if not unseen[y][x] { continue }
      number += 1
      var marks = 0
      flood(edit unseen, x, y, (mark_x, mark_y) => {
        marks += 1
        visit_mark(mark_x, mark_y, number)
      })

      visit_patch(Patch { x, y, marks })
    }
  }
}

// Visits each mark that's joined to a dark one, and turns it light so that it's only visited once.
// It spreads outward, and remembers only the edge.
fn flood(edit rows: Drawing, start_x: Int, start_y: Int, visit: fn(Int, Int)) {
  var edge = Deque<(Int, Int)>()
  rows[start_y][start_x] = false
  edge.push_back((start_x, start_y))
  while edge.pop_front() is some((x, y)) {
    visit(x, y)
    for near_y in max(y - 1, 0)..min(y + 2, rows.size) {
      edit row = rows[near_y]
      for near_x in max(x - 1, 0)..min(x + 2, row.size) {
        if not row[near_x] { continue }
        row[near_x] = false
        edge.push_back((near_x, near_y))
      }
    }
  }
}
