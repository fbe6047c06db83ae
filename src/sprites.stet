// Sprite sheets: a bare grid of equal cells on open ground, under the long light of bedtime.
import json { Json }
import math { tau }
import ./action { Action, FrameCount }
import ./camera { Camera }
import ./contest { Entry }
import ./gang { Rival }
import ./geometry { Turn, about_y, origin }
import ./motion { Scene }
import ./picture { Picture, Point }
import ./render
import ./solid { Solid }
import ./sun

pub type DirectionCount = Int where 1 <= it <= 16

// This is in pixels to a meter.
pub type Scale = Int where 8 <= it <= 128

pub data Layout { frames: FrameCount, directions: DirectionCount, scale: Scale }

// What a game needs to know to play a sheet. Distances are in pixels, to the right and down.
pub data Guide {
  file: Text,
  loops: Bool,
  milliseconds: Int,
  frames: Int,
  directions: Int,
  cell_width: Int,
  cell_height: Int,
  anchor: Point,
  step_after_frame: List<List<Point>>,  // For each row, the moves that keep the feet from sliding.
}

pub Guide is Json

pub data Sheet { picture: Picture, guide: Guide }

// From here the sun is over our left shoulder, and shadows fall up and to the right.
const camera_yaw = 128.0

// The first row faces right, and the rest follow clockwise. The sun and the camera stay put.
fn facing(row: Int, directions: DirectionCount) -> Turn {
  about_y(F64(camera_yaw).to_radians() - tau * F64(row) / F64(directions))
}

fn turned(scene: Scene, row: Int, directions: DirectionCount) -> List<Solid> {
  scene.solids().map(piece => piece.moved(facing(row, directions), origin))
}

pub fn file_name(rival: Rival, action: Action) -> Text {
  "{rival.child.name.lower_ascii()}-{action.name}.ppm"
}

pub fn sheet(entry: Entry, action: Action, layout: Layout) -> Sheet {
  Layout { frames, directions, scale } = layout
  scenes = action.frames(entry, frames)
  cells =
    List.filled_by(directions * frames, i => turned(scenes[i % frames], i / frames, directions))
  toward_sun = sun.direction(sun.bedtime)
  view = Camera(camera_yaw, 24.0, F64(scale)).view_around(cells.flat_map(cell => cell), toward_sun)
  var page = Picture(frames * view.width, directions * view.height, picture.color(0))
  for i, cell in cells {
    page.paste(
      render.photograph(cell, toward_sun, view),
      i % frames * view.width,
      i / frames * view.height,
    )
  }

  travels = scenes.map(scene => scene.travel) + [action.scene(entry, 1.0).travel]
  guide = Guide {
    file: file_name(entry.rival, action),
    loops: action.loops,
    milliseconds: action.milliseconds,
    frames,
    directions,
    cell_width: view.width,
    cell_height: view.height,
    anchor: view.anchor,
    step_after_frame: List.filled_by(
      directions,
      row => steps(travels, view.camera.project(facing(row, directions).x)),
    ),
  }

  Sheet { picture: page, guide }
}

fn steps(travels: [F64], one_meter: Point) -> List<Point> {
  List.filled_by(
    travels.size - 1,
    i => (one_meter * (travels[i + 1] - travels[i])).map(pixels => pixels.round_to(3)),
  )
}
