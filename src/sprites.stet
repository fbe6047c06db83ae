// Sprite sheets, which are bare rows of equal cells. A grid is on open ground, under the long light
// of bedtime, and a wall sheet is at the wall, during the contest.
import json { Json }
import math { tau }
import ./action { Action, FrameCount }
import ./camera { Camera, View }
import ./contest { Entry }
import ./gang { Rival }
import ./geometry { Turn, Vec, about_y, origin }
import ./motion { Scene }
import ./picture { Picture, Point }
import ./plate
import ./render { Backdrop, Layer, Layers }
import ./scenery
import ./solid { Solid }
import ./sun
import ./wall

pub type DirectionCount = Int where 1 <= it <= 16

// This is in pixels to a meter.
pub type Scale = Int where 8 <= it <= 128

pub data Layout {
  frames: FrameCount,
  directions: DirectionCount,
  scale: Scale,
  wall_times: List<wall.Time> = [],
  has_layers: Bool = false,
}

pub fn Layout.backdrops(self) -> List<Backdrop> {
  if @wall_times.is_empty() { [:ground] } else { [:ground, :ground_and_wall] }
}

pub fn Layout.layers(self) -> List<Layer> {
  if @has_layers { Layer.all } else { [] }
}

// What a game needs to know to play a sheet. Distances are in pixels, to the right and down.
pub data Guide {
  file: Text,
  loops: Bool,
  milliseconds: Int,
  frames: Int,
  directions: Int,
  cell_width: Int,
  cell_height: Int,
  anchor: Point,
  step_after_frame: List<List<Point>>,  // For each row, the moves that keep the feet from sliding.
  wall_foot: List<Point>? = none,
  rows: List<wall.Row>? = none,
  matte: Text? = none,
  body: Text? = none,
  shadow: Text? = none,
}

pub Guide is Json

pub data Sheet { picture: Picture, guide: Guide, layers: Layers? = none }

pub fn Sheet.layer(self, layer: Layer) -> read Picture {
  pages = @layers else panic("the layout has layers")
  match layer {
    :matte => pages.matte
    :body => pages.body
    :shadow => pages.shadow
  }
}

// From here the sun is over our left shoulder, and shadows fall up and to the right.
const camera_yaw = 128.0

// The first row faces right, and the rest follow clockwise. The sun and the camera stay put.
fn facing(row: Int, directions: DirectionCount) -> Turn {
  about_y(F64(camera_yaw).to_radians() - tau * F64(row) / F64(directions))
}

fn turned(scene: Scene, row: Int, directions: DirectionCount) -> List<Solid> {
  scene.solids().map(piece => piece.moved(facing(row, directions), origin))
}

// Returns the name of a sheet, or of one of its layers.
pub fn file_name(rival: Rival, action: Action, backdrop: Backdrop, layer: Layer? = none) -> Text {
  place = if backdrop is :ground { "" } else { "-wall" }
  ending = if layer is some(part) { "-{part.name}" } else { "" }
  "{rival.child.name.lower_ascii()}-{action.name}{place}{ending}.ppm"
}

// One row of a sheet. It has the solids in each frame, and the directions of the sun and of travel.
data Strip { cells: List<List<Solid>>, toward_sun: Vec, forward: Vec }

// All that differs between a grid and a wall sheet. The last three fields are for the guide.
data Staging {
  strips: List<Strip>,
  view: View,
  backdrop: Backdrop,
  directions: Int,
  wall_foot: List<Point>? = none,
  rows: List<wall.Row>? = none,
}

// Makes a grid, or a wall sheet if the backdrop has a wall.
pub fn sheet(entry: Entry, action: Action, layout: Layout, backdrop: Backdrop = :ground) -> Sheet {
  scenes = action.frames(entry, layout.frames)
  staging = match backdrop {
    :ground => stage_grid(scenes, layout)
    :ground_and_wall => stage_at_wall(entry, action, scenes, layout)
  }

  travels = scenes.map(scene => scene.travel) + [action.scene(entry, 1.0).travel]
  guide = staging.guide(file_name(entry.rival, action, backdrop), action, travels)
  if not layout.has_layers { return Sheet { picture: staging.photograph(), guide } }
  Sheet {
    picture: staging.photograph(),
    guide: Guide {
      ..guide,
      matte: file_name(entry.rival, action, backdrop, :matte),
      body: file_name(entry.rival, action, backdrop, :body),
      shadow: file_name(entry.rival, action, backdrop, :shadow),
    },
    layers: staging.layers(),
  }
}

fn stage_grid(scenes: [Scene], layout: Layout) -> Staging {
  (directions, toward_sun) = (layout.directions, sun.direction(sun.bedtime))
  strips = List.filled_by(directions, row => Strip {
    cells: scenes.map(scene => turned(scene, row, directions)),
    toward_sun,
    forward: facing(row, directions).x,
  })

  solids = strips.flat_map(strip => strip.cells.flat_map(cell => cell))
  view = Camera(camera_yaw, 24.0, F64(layout.scale)).view_around(solids, toward_sun)
  Staging { strips, view, backdrop: :ground, directions }
}

fn stage_at_wall(entry: Entry, action: Action, scenes: [Scene], layout: Layout) -> Staging {
  require not layout.wall_times.is_empty()

  minutes = layout.wall_times.map(time => time.minute(entry))
  suns = minutes.map(minute => sun.direction(minute))
  cells =
    scenes.map(scene => scene.solids().map(piece => piece.moved(action.turn_at_wall(), origin)))
  view = wall.view_around(plate.lane_camera(F64(layout.scale)), cells.flat_map(cell => cell), suns)
  Staging {
    strips: suns.map(toward_sun => Strip { cells, toward_sun, forward: scenery.along_wall }),
    view,
    backdrop: :ground_and_wall,
    directions: 1,
    wall_foot: wall.foot(view),
    rows: minutes.map(minute => wall.Row(entry, minute)),
  }
}

fn Staging.frames(self) -> Size { @strips[0].cells.size }

fn Staging.blank_page(self) -> Picture {
  Picture(@frames() * @view.width, @strips.size * @view.height, picture.color(0))
}

// Visits each cell's solids, the direction of its sun, and its left and top on the page.
fn Staging.each_cell(self, visit: fn([Solid], Vec, Size, Size)) {
  for row, strip in @strips {
    for column, cell in strip.cells {
      visit(cell, strip.toward_sun, column * @view.width, row * @view.height)
    }
  }
}

fn Staging.photograph(self) -> Picture {
  var page = @blank_page()
  @each_cell((solids, toward_sun, left, top) => {
    page.paste(render.photograph(solids, toward_sun, @view, @backdrop), left, top)
  })

  page
}

fn Staging.layers(self) -> Layers {
  var pages = Layers { matte: @blank_page(), body: @blank_page(), shadow: @blank_page() }
  @each_cell((solids, toward_sun, left, top) => {
    pages.paste(render.layers(solids, toward_sun, @view, @backdrop), left, top)
  })

  pages
}

// `travels` has how far the action has gone at each frame, and then at its end.
fn Staging.guide(self, file: Str, action: Action, travels: [F64]) -> Guide {
  Guide {
    file,
    loops: action.loops,
    milliseconds: action.milliseconds,
    frames: @frames(),
    directions: @directions,
    cell_width: @view.width,
    cell_height: @view.height,
    anchor: @view.anchor,
    step_after_frame: @strips.map(strip => steps(travels, @view.camera.project(strip.forward))),
    wall_foot: @wall_foot,
    rows: @rows,
  }
}

fn steps(travels: [F64], one_meter: Point) -> List<Point> {
  List.filled_by(
    travels.size - 1,
    i => (one_meter * (travels[i + 1] - travels[i])).map(pixels => pixels.round_to(3)),
  )
}
