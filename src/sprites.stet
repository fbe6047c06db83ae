// Sprite sheets, which are bare rows of equal cells. A grid is on open ground, under the long light
// of bedtime, and a wall sheet is at the wall, during the contest.
import json { Json }
import math { tau }
import ./action { Action, FrameCount }
import ./camera { Camera, View }
import ./contest { Entry }
import ./gang { Rival }
import ./geometry { Turn, Vec, about_y, origin }
import ./motion { Scene }
import ./picture { Picture, Point }
import ./plate
import ./render { Backdrop, Layers }
import ./solid { Solid }
import ./story
import ./sun
import ./wall

pub type DirectionCount = Int where 1 <= it <= 16

// This is in pixels to a meter.
pub type Scale = Int where 8 <= it <= 128

pub data Layout {
  frames: FrameCount,
  directions: DirectionCount,
  scale: Scale,
  wall_times: List<wall.Time> = [],
  has_layers: Bool = false,
}

// What a game needs to know to play a sheet. Distances are in pixels, to the right and down.
pub data Guide {
  file: Text,
  loops: Bool,
  milliseconds: Int,
  frames: Int,
  directions: Int,
  cell_width: Int,
  cell_height: Int,
  anchor: Point,
  step_after_frame: List<List<Point>>,  // For each row, the moves that keep the feet from sliding.
  wall_foot: List<Point>? = none,
  rows: List<wall.Row>? = none,
  matte: Text? = none,
  body: Text? = none,
  shadow: Text? = none,
}

pub Guide is Json

// `layers` has each one's file name and picture, in the order that they're saved in.
pub data Sheet { picture: Picture, guide: Guide, layers: List<(Text, Picture)> = [] }

// From here the sun is over our left shoulder, and shadows fall up and to the right.
const camera_yaw = 128.0

// The first row faces right, and the rest follow clockwise. The sun and the camera stay put.
fn facing(row: Int, directions: DirectionCount) -> Turn {
  about_y(F64(camera_yaw).to_radians() - tau * F64(row) / F64(directions))
}

fn turned(scene: Scene, row: Int, directions: DirectionCount) -> List<Solid> {
  scene.solids().map(piece => piece.moved(facing(row, directions), origin))
}

// Returns the names of a sheet, its matte, its body and its shadow.
fn names_of(rival: Rival, action: Action, backdrop: Backdrop) -> [Text; 4] {
  place = if backdrop is :ground { "" } else { "-wall" }
  stem = "{rival.child.name.lower_ascii()}-{action.name}{place}"
  ["{stem}.ppm", "{stem}-matte.ppm", "{stem}-body.ppm", "{stem}-shadow.ppm"]
}

// Returns the pictures of one action, in the order that they're saved in.
pub fn file_names(rival: Rival, action: Action, layout: Layout) -> List<Text> {
  count = if layout.has_layers { 4 } else { 1 }
  var names = List<Text>()
  names.extend(names_of(rival, action, :ground)[..count])
  if not layout.wall_times.is_empty() {
    names.extend(names_of(rival, action, :ground_and_wall)[..count])
  }

  names
}

// One row of a sheet. It has the solids in each frame, and the directions of the sun and of travel.
data Strip { cells: List<List<Solid>>, toward_sun: Vec, forward: Vec }

pub fn sheet(entry: Entry, action: Action, layout: Layout) -> Sheet {
  Layout { frames, directions, scale, .. } = layout
  (scenes, toward_sun) = (action.frames(entry, frames), sun.direction(sun.bedtime))
  strips = List.filled_by(directions, row => Strip {
    cells: scenes.map(scene => turned(scene, row, directions)),
    toward_sun,
    forward: facing(row, directions).x,
  })

  solids = strips.flat_map(strip => strip.cells.flat_map(cell => cell))
  view = Camera(camera_yaw, 24.0, F64(scale)).view_around(solids, toward_sun)
  assembled(entry, action, scenes, strips, view, :ground, layout.has_layers)
}

pub fn wall_sheet(entry: Entry, action: Action, layout: Layout) -> Sheet {
  require not layout.wall_times.is_empty()

  minutes = layout.wall_times.map(time => time.minute(entry))
  suns = minutes.map(minute => sun.direction(minute))
  scenes = action.frames(entry, layout.frames)
  cells =
    scenes.map(scene => scene.solids().map(piece => piece.moved(story.facing(action), origin)))
  strips = suns.map(toward_sun => Strip { cells, toward_sun, forward: wall.along })
  view = wall.view_around(plate.lane_camera(F64(layout.scale)), cells.flat_map(cell => cell), suns)

  var made = assembled(entry, action, scenes, strips, view, :ground_and_wall, layout.has_layers)
  made.guide.directions = 1
  made.guide.wall_foot = wall.foot(view)
  made.guide.rows = minutes.map(minute => wall.Row(entry, minute))
  made
}

fn assembled(
  entry: Entry,
  action: Action,
  scenes: [Scene],
  strips: [Strip],
  view: View,
  backdrop: Backdrop,
  has_layers: Bool,
) -> Sheet {
  var page = Picture(scenes.size * view.width, strips.size * view.height, picture.color(0))
  var layers: Layers? = if has_layers { Layers(page.width, page.height) } else { none }
  for row, strip in strips {
    for column, cell in strip.cells {
      (left, top) = (column * view.width, row * view.height)
      page.paste(render.photograph(cell, strip.toward_sun, view, backdrop), left, top)
      if edit layers is some(pages) {
        pages.paste(render.layers(cell, strip.toward_sun, view, backdrop), left, top)
      }
    }
  }

  travels = scenes.map(scene => scene.travel) + [action.scene(entry, 1.0).travel]
  [file, matte, body, shadow] = names_of(entry.rival, action, backdrop)
  guide = Guide {
    file,
    loops: action.loops,
    milliseconds: action.milliseconds,
    frames: scenes.size,
    directions: strips.size,
    cell_width: view.width,
    cell_height: view.height,
    anchor: view.anchor,
    step_after_frame: strips.map(strip => steps(travels, view.camera.project(strip.forward))),
  }

  pages = take layers else return Sheet { picture: page, guide }
  Sheet {
    picture: page,
    guide: Guide { ..guide, matte, body, shadow },
    layers: [(matte, pages.matte), (body, pages.body), (shadow, pages.shadow)],
  }
}

fn steps(travels: [F64], one_meter: Point) -> List<Point> {
  List.filled_by(
    travels.size - 1,
    i => (one_meter * (travels[i + 1] - travels[i])).map(pixels => pixels.round_to(3)),
  )
}
