// What the captioned sheets have in common.
import ./camera { Camera, Frame, View }
import ./lettering { Pen }
import ./picture { Picture, color, point }
import ./render
import ./scenery
import ./solid { Solid }
import ./sun

pub const paper = color(0xfdfcf9)
pub const ink = color(0x27345c)
pub const faint_ink = color(0xc9cedb)
pub const heading = Pen { size: 22.0, ink }
pub const caption = Pen { size: 11.0, ink }

pub const margin = 32
pub const title_height = 112

pub fn titled(width: Size, height: Size, title: Str, subtitle: Str) -> Picture {
  var page = Picture(width + 2 * margin, title_height + height + margin, paper)
  Pen { size: 30.0, ink }.write(edit page, title, point(margin, margin))
  caption.write(edit page, subtitle, point(margin, margin + 46))
  page
}

// The camera stands to one side, so that the children don't hide their own shadow.
pub fn lane_camera(scale: F64) -> Camera { Camera(36.0, 14.0, scale) }

// Widens a frame, if it has to, for `at_the_wall` to show all of these solids and their shadows.
pub fn make_room(edit frame: Frame, solids: [Solid], minute: Int) {
  toward_sun = sun.direction(minute)
  for Solid { shape, .. } in solids {
    frame.include(shape)
    frame.include_shadow(shape, toward_sun, scenery.backstop(shape, toward_sun))
  }
}

pub fn at_the_wall(solids: [Solid], minute: Int, view: View) -> Picture {
  render.photograph(scenery.house() + solids, sun.direction(minute), view)
}
