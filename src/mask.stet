// Black-and-white shapes on a square grid, and how alike two of them look.

pub const side = 64

// Row 0 is at the bottom, and bit 0 is on the left. `stray` counts cells that are off the grid.
pub data Mask { rows: [u64; side] = [0; side], stray: u32 = 0 }

pub type Place = Int where 0 <= it < side

// This is in thousandths.
pub type Likeness = Int where 0 <= it <= 1000

pub fn Mask.has(self, column: Place, row: Place) -> Bool { ((@rows[row] >> column) & 1) == 1 }

// Fills part of a row, from `first` to `last` inclusive.
pub fn Mask.fill(edit self, row: Place, first: Place, last: Place) {
  @rows[row] |= (u64.max_value() <<% first) & (u64.max_value() >> (side - 1 - last))
}

pub fn Mask.is_blank(self) -> Bool { @rows.all(row => row == 0) }

pub fn Mask.grown_by_sides_and_corners(self) -> Mask {
  var around = Mask {}
  for y, row in @rows {
    taller = row | @rows[max(y - 1, 0)] | @rows[min(y + 1, side - 1)]
    around.rows[y] = taller | (taller <<% 1) | (taller >> 1)
  }

  around
}

spec fn Mask.covers(self, inner: Mask) -> Bool {
  every y in 0..side { (inner.rows[y] & ~@rows[y]) == 0 }
}

fn Mask.grown_by_sides(self) -> Mask {
  claim result.covers(self)

  var grown = Mask {}
  for y, row in @rows {
    grown.rows[y] =
      row | (row <<% 1) | (row >> 1) | @rows[max(y - 1, 0)] | @rows[min(y + 1, side - 1)]
  }

  grown
}

fn cells_in_both(a: Mask, b: Mask) -> Int {
  claim 0 <= result <= side * side
  claim (result == 0) == every y in 0..side { (a.rows[y] & b.rows[y]) == 0 }

  var count = 0
  for row in 0..side {
    invariant 0 <= count <= side * row
    invariant (count == 0) == every y in 0..row { (a.rows[y] & b.rows[y]) == 0 }

    count += (a.rows[row] & b.rows[row]).count_ones()
  }

  count
}

fn cells_outside(inner: Mask, outer: Mask) -> Int {
  claim 0 <= result <= side * side
  claim (result == 0) == every y in 0..side { (inner.rows[y] & ~outer.rows[y]) == 0 }

  var count = 0
  for row in 0..side {
    invariant 0 <= count <= side * row
    invariant (count == 0) == every y in 0..row { (inner.rows[y] & ~outer.rows[y]) == 0 }

    count += (inner.rows[row] & ~outer.rows[row]).count_ones()
  }

  count
}

// What a wrong cell costs, by how many cells it is from the other shape. A right one earns 4.
const blemish_costs = [0, 1, 3, 6, 9, 12]
const worst_blemish = 12

// Weighs the overlap against the blemishes, so that an elbow or a missing antler matters more than
// a plump leg.
pub fn likeness(shadow: Mask, thing: Mask) -> Likeness {
  // A shadow that's nowhere on the thing scores nothing, and only an exact one scores full marks.
  claim if every y in 0..side { (shadow.rows[y] & thing.rows[y]) == 0 } { result == 0 }
  claim if result == 1000 {
    shadow.stray == 0 and every y in 0..side { shadow.rows[y] == thing.rows[y] }
  }

  // An exact one does score them.
  claim if shadow.stray == 0 and shadow.rows == thing.rows and not thing.is_blank() {
    result == 1000
  }

  overlap = 4 * cells_in_both(shadow, thing)
  if overlap == 0 { return 0 }
  wrong = cells_outside(shadow, thing) + cells_outside(thing, shadow)
  blemishes = wrong + distant_blemishes(shadow, thing) + worst_blemish * Int(shadow.stray)
  1000 * overlap / (overlap + blemishes)
}

fn distant_blemishes(shadow: Mask, thing: Mask) -> Size {
  claim if shadow.rows == thing.rows { result == 0 }

  var count = 0, near_shadow = shadow, near_thing = thing
  for distance in 2..blemish_costs.size {
    invariant near_shadow.covers(shadow) and near_thing.covers(thing)
    invariant if shadow.rows == thing.rows { count == 0 }

    (near_shadow, near_thing) = (near_shadow.grown_by_sides(), near_thing.grown_by_sides())
    cells = cells_outside(shadow, near_thing) + cells_outside(thing, near_shadow)
    count += cells * (blemish_costs[distance] - blemish_costs[distance - 1])
  }

  count
}
