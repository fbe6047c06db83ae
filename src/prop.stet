// Things that children borrow from around the village.
import math { pi }
import ./body { Grip }
import ./geometry { Turn, Vec, about_x, about_y, about_z, no_turn, origin, up, vec }
import ./picture { color }
import ./solid { Finish, Solid }

// A prop is modeled along y. It can be held anywhere from the origin up to `handle`. `supply` is
// how many one disguise may use.
pub table Prop | length: F64 | handle: F64 | supply: Int {
  oar          | 1.5         | 0.9         | 1
  bucket       | 0.36        | 0.0         | 1
  branch       | 0.58        | 0.1         | 2
  broom        | 1.15        | 0.65        | 1
  picket       | 0.75        | 0.45        | 4
}

const walnut: Finish = :wood(color(0xa9744a), vec(1.0, 0.1, 0.0))
const pine: Finish = :wood(color(0xc99a62), vec(1.0, 0.05, 0.0))
const straw: Finish = :wood(color(0xe0bb62), vec(2.0, 0.0, 0.0))
const tin: Finish = :paint(color(0xb4bec6))
const hollow: Finish = :paint(color(0x5d6878))

fn Prop.model(self) -> List<Solid> {
  tip = up * @length
  match self {
    :oar => [
      walnut.peg(origin, up * 1.1, 0.027, 0.027),
      walnut.block(tip - up * 0.23, no_turn, vec(0.085, 0.23, 0.014)),
    ]
    :bucket => [
      tin.drum(up * 0.11, tip, 0.135, 0.1),
      hollow.drum(up * 0.108, up * 0.12, 0.12, 0.12),
      hollow.peg(origin, vec(0.13, 0.11, 0.0), 0.011, 0.011),
      hollow.peg(origin, vec(-0.13, 0.11, 0.0), 0.011, 0.011),
    ]
    :branch => [
      walnut.peg(origin, tip, 0.025, 0.016),
      walnut.peg(up * 0.14, vec(0.17, 0.31, 0.0), 0.021, 0.015),
      walnut.peg(up * 0.25, vec(-0.15, 0.43, 0.0), 0.021, 0.015),
      walnut.peg(up * 0.36, vec(0.13, 0.51, 0.0), 0.019, 0.015),
    ]
    :picket => [
      pine.block(up * 0.335, no_turn, vec(0.07, 0.345, 0.013)),
      pine.block(up * 0.68, about_z(pi / 4.0), vec(0.0495, 0.0495, 0.012)),
    ]
    :broom => [walnut.peg(origin, up * 0.8, 0.024, 0.024), straw.drum(up * 0.78, tip, 0.04, 0.11)]
  }
}

pub fn Prop.solids(self, hand: Vec, grip: Grip) -> List<Solid> {
  turn = about_z(grip.tilt).times(about_x(grip.dip)).times(about_y(grip.roll))
  butt = hand - turn.y * (grip.hold * @handle)
  @model().map(piece => piece.moved(turn, butt))
}
