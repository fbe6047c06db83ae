import vectors
import ./geometry { Vec, up, vec }
import ./measure
import ./picture { Pixel, point }
import ./samples

test "nothing is cut off at a cell's edge, and no cell is empty" {
  Sheet { picture: page, guide } = sheet(samples.entry(each(0, 1, 2)), each(Action.all), Layout {
    frames: 3,
    directions: 3,
    scale: 12,
  })

  (width, height) = (guide.cell_width, guide.cell_height)
  expect page.width == 3 * width and page.height == 3 * height
  var used = Set<(Int, Int)>()
  for y in 0..page.height {
    for x in 0..page.width {
      if page.at(x, y) == page.at(0, 0) { continue }
      expect 0 < x % width < width - 1 and 0 < y % height < height - 1
      used.add((x / width, y / height))
    }
  }

  expect used.size == 9
}

test "a game that follows the guide keeps a planted foot on the same pixel" {
  entry = samples.entry(0)
  Sheet { picture: page, guide } =
    sheet(entry, :sprint, Layout { frames: 8, directions: 4, scale: 40 })
  for row in 0..4 {
    var moved = picture.point(0, 0), places = List<Point>()
    for frame, scene in Action.sprint.frames(entry, 8)[..3] {
      toe = facing(row, 4).apply(scene.figures[0].skeleton().toes[0])
      at = guide.anchor + Camera(camera_yaw, 24.0, 40.0).project(toe)
      pixel = page.at(
        frame * guide.cell_width + at.x.to_int_clamped(),
        row * guide.cell_height + at.y.to_int_clamped(),
      )
      expect Int(pixel.red) - pixel.blue > 30  // It's wood, and not ground or shadow.
      places.push(at + moved)
      moved += guide.step_after_frame[row][frame]
    }

    expect moved.length() > 5.0 and places.all(place => (place - places[0]).length() < 0.01)
  }

  expect guide.step_after_frame[0][0].x > 0.0 and guide.step_after_frame[1][0].y > 0.0
}

test "turning to any direction stretches nothing, and swaps nobody's left and right" {
  scene = each(Action.all).scene(samples.found(each(0, 2, 3)), 0.4)
  solids = scene.solids()
  for directions in 1..=16 {
    for row in 0..directions {
      expect measure.are_equal(survey(turned(scene, row, directions)), survey(solids))
    }
  }
}

// Returns each piece's size, its height, its distances from the anchor and from the piece before
// it, and which way around the anchor it is from that one.
fn survey(solids: [Solid]) -> List<F64> {
  var lengths = List<F64>(), before = origin
  for Solid { shape, .. } in solids {
    at = shape.center()
    lengths.append(measure.dimensions(shape))
    lengths.extend([
      at.y,
      shape.extent(up).1,
      at.length(),
      (at - before).length(),
      at.cross(before).y,
    ])
    before = at
  }

  lengths
}

// Returns the directions in a scene that point right and up in a row of its sheet. This is worked
// out from README.md's words, and not from the sheet's camera: row 0 faces right, the rest follow
// clockwise, and we look down at 24°.
fn screen_axes(row: Int, directions: Int) -> (Vec, Vec) {
  (angle, pitch) = (tau * F64(row) / F64(directions), F64(24.0).to_radians())
  (right, toward_us) = (vec(angle.cos(), 0.0, -angle.sin()), vec(angle.sin(), 0.0, angle.cos()))
  (right, up * pitch.cos() - toward_us * pitch.sin())
}

// The ground is sunlit, shaded or a blend of the two.
fn is_ground(pixel: Pixel) -> Bool {
  shade = (238.0 - F64(pixel.red)) / (238.0 - 117.0)
  (F64(pixel.green) - (232.0 - 88.0 * shade)).abs() < 2.0
    and (F64(pixel.blue) - (219.0 - 22.0 * shade)).abs() < 2.0
}

test "each cell shows its own frame, as wide and as tall as it is from that direction" {
  (entry, action) = (samples.found(each(1, 2)), each(Action.all))
  Sheet { picture: page, guide } =
    sheet(entry, action, Layout { frames: 3, directions: 5, scale: 24 })
  for row in 0..5 {
    for frame, scene in action.frames(entry, 3) {
      (right, upward) = screen_axes(row, 5)
      var low = point(99, 99), high = point(-99, -99)
      for Solid { shape, .. } in scene.solids() {
        (across, down) = (shape.extent(right), shape.extent(-upward))
        (low, high) =
          (low.min(vectors.vec2(across.0, down.0)), high.max(vectors.vec2(across.1, down.1)))
      }

      (first, last) = drawn_bounds(page, guide, frame, row)
      for miss in [first - low * 24.0, last - high * 24.0] {
        expect max(miss.x.abs(), miss.y.abs()) < 1.5
      }
    }
  }
}

// Returns the corners of the box around what isn't ground in a cell, in pixels from its anchor.
fn drawn_bounds(page: Picture, guide: Guide, frame: Int, row: Int) -> (Point, Point) {
  var low = point(guide.cell_width, guide.cell_height), high = point(0, 0)
  for y in 0..guide.cell_height {
    for x in 0..guide.cell_width {
      if is_ground(page.at(frame * guide.cell_width + x, row * guide.cell_height + y)) { continue }
      (low, high) = (low.min(point(x, y)), high.max(point(x + 1, y + 1)))
    }
  }

  (low - guide.anchor, high - guide.anchor)
}

test "played by the guide, nobody's planted foot slides, even across the loop's join" {
  (entry, action) = (samples.found(each(1, 2)), each(Action.all.filter(kind => kind != :skid)))
  (frames, directions) = each((3, 1), (7, 3), (24, 2))
  guide = sheet(entry, action, Layout { frames, directions, scale: 8 }).guide
  feet = action.frames(entry, frames).map(scene => scene.figures.flat_map(measure.heels_and_toes))
  var checked = List.filled(feet[0].size, 0), checked_at_join = copy checked
  for frame in 0..if guide.loops { frames } else { frames - 1 } {
    next = (frame + 1) % frames
    for foot in planted_after(entry, action, frame, frames) {
      for row in 0..directions {
        (right, upward) = screen_axes(row, directions)
        shift = feet[next][foot] - feet[frame][foot]
        in_cell = vectors.vec2(shift.dot(right), -shift.dot(upward)) * 8.0
        expect (in_cell + guide.step_after_frame[row][frame]).length() < 0.001
      }

      checked[foot] += 1
      checked_at_join[foot] += Int(next == 0)
    }
  }

  // Each figure has four of these places, and the last figure is the friend or the parent.
  if frames > 3 and action is not :dance { expect checked.last_items(4).all(count => count > 0) }
  if action is :carried { expect checked_at_join.last_items(4).sum() > 0 }
}

// Returns which heels and toes are on the ground all the way from one frame to the next.
fn planted_after(entry: Entry, action: Action, frame: Int, frames: Int) -> List<Int> {
  intervals = if action.loops { frames } else { frames - 1 }
  times = List.filled_by(9, i => (F64(frame) + F64(i) / 8.0) / F64(intervals))
  feet = action.scenes(entry, times).map(scene => scene.figures.flat_map(measure.heels_and_toes))
  List.filled_by(feet[0].size, foot => foot).filter(foot => feet.all(now => now[foot].y < 1e-6))
}

// A sprinter is in the air at the join, so no planted foot can show a wrong step there.
test "a sprint moves on steadily through the join, and a skid ends at a stop" {
  (entry, layout) = (samples.found(1), Layout { frames: each(3, 5), directions: 3, scale: 8 })
  for moves in sheet(entry, :sprint, layout).guide.step_after_frame {
    expect moves.size == layout.frames and moves[0].length() > 1.0
    expect moves.all(move => (move - moves[0]).length() < 0.002)
  }

  skid = sheet(entry, :skid, layout).guide.step_after_frame[0]
  expect (skid.sum(move => move.x) - 0.8 * 8.0).abs() < 0.005 and skid.last() == point(0, 0)
}

fn at_the_wall(minutes: [Int], frames: FrameCount, scale: Scale) -> Layout {
  Layout { frames, directions: 5, scale, wall_times: minutes.map(minute => wall.Time.at(minute)) }
}

// This is the story sheet's camera, as a game would work it out from the guide.
fn wall_view(guide: Guide, scale: Int) -> View {
  camera = Camera(36.0, 14.0, F64(scale))
  View { camera, width: guide.cell_width, height: guide.cell_height, anchor: guide.anchor }
}

fn on_the_wall(solids: [Solid], minute: Int, view: View) -> Picture {
  render.photograph(solids, sun.direction(minute), view, :ground_and_wall)
}

test "a wall sheet has a row for each time, in order and with repeats, and a column for each frame" {
  (entry, action, minutes) = (samples.found(1), each(Action.all), [120, 0, 120, 179])
  Sheet { picture: page, guide } = wall_sheet(entry, action, at_the_wall(minutes, 3, 8))
  expect page.width == 3 * guide.cell_width and page.height == 4 * guide.cell_height
  expect guide.frames == 3 and guide.directions == 1 and guide.step_after_frame.size == 4
  expect guide.rows?.map(row => row.time) == ["02:00", "00:00", "02:00", "02:59"]
  turn = about_y(if action is :dance { -1.25 } else { 0.0 })
  for row, minute in minutes {
    for frame, scene in action.frames(entry, 3) {
      solids = scene.solids().map(piece => piece.moved(turn, origin))
      photo = on_the_wall(solids, minute, wall_view(guide, 8))
      expect measure.has_picture(page, photo, frame * photo.width, row * photo.height)
    }
  }
}

// render.tests shows that a photograph of the disguise has the judged shadow, cell for cell.
test "in each row, the wobble begins with the very disguise that's judged, under that minute's sun" {
  var entry = samples.found(each(0..samples.found_count))
  entry.likenesses[77] = 699
  layout = Layout { frames: 3, directions: 1, scale: 24, wall_times: [:at(0), :caught, :at(179)] }
  Sheet { picture: page, guide } = wall_sheet(entry, :wobble, layout)
  for row, minute in [0, 77, 179] {
    photo = on_the_wall(entry.disguise.solids(), minute, wall_view(guide, 24))
    expect measure.has_picture(page, photo, 0, row * photo.height)
  }

  expect guide.rows?.map(row => (row.likeness, row.caught))
    == [(1000, false), (699, true), (1000, true)]
}

test "a wall sheet cuts off no child, prop or shadow, and nobody goes through its wall" {
  set_time_limit(120s)
  (entry, action) = (each(samples.awkward()), each(Action.all))
  cells = action.frames(entry, 9).map(scene => {
    scene.solids().map(piece => piece.moved(story.facing(action), origin))
  })

  for minutes in [[0, 0], [179, 90]] {
    suns = minutes.map(minute => sun.direction(minute))
    view = wall.view_around(plate.lane_camera(128.0), cells.flat_map(cell => cell), suns)
    for Solid { shape, .. } in cells.flat_map(cell => cell) {
      for at in measure.outermost_points(shape) {
        expect at.z > -2.2 and is_inside(at, view)
        for toward_sun in suns {
          reach = min(at.y / toward_sun.y, (at.z + 2.2) / toward_sun.z)
          expect is_inside(at - toward_sun * reach, view)
        }
      }
    }
  }
}

fn is_inside(at: Vec, view: View) -> Bool {
  spot = view.anchor + view.camera.project(at)
  1.0 < spot.x < F64(view.width - 1) and 1.0 < spot.y < F64(view.height - 1)
}

test "every cell of a wall sheet has a bare border, with the wall's foot where the guide says" {
  minutes = each([0, 0], [0, 179], [179, 179])
  Sheet { picture: page, guide } =
    wall_sheet(samples.found(2), each(Action.all), at_the_wall(minutes, 3, each(8, 50)))
  (width, height) = (guide.cell_width, guide.cell_height)
  some([left, right]) = guide.wall_foot else panic("a foot has two ends")
  expect left.x == 0.0 and right.x == F64(width) and 1.0 < left.y < right.y < F64(height - 1)
  for y in 0..page.height {
    lit_wall = page.at(0, y / height * height)
    expect lit_wall.blue > 230
    for x in 0..page.width {
      if 0 < x % width < width - 1 and 0 < y % height < height - 1 { continue }
      below = F64(y % height) + 0.5 - left.mix(right, (F64(x % width) + 0.5) / F64(width)).y
      if below < -0.6 { expect page.at(x, y) == lit_wall }
      if below > 0.6 {
        expect page.at(x, y) == Pixel { red: 238, green: 232, blue: 219 }
      }
    }
  }
}

test "played by the guide, a wall sheet runs along the wall, and no planted foot slides" {
  (entry, action) = (samples.found(1), each(Action.all.filter(kind => kind != :skid)))
  guide = wall_sheet(entry, action, at_the_wall([0, 179], 12, 8)).guide
  (camera, turn) = (wall_view(guide, 8).camera, story.facing(action))
  some([left, right]) = guide.wall_foot else panic("a foot has two ends")
  feet = action.frames(entry, 12).map(scene => scene.figures.flat_map(measure.heels_and_toes))
  var checked = 0
  for moves in guide.step_after_frame {
    expect moves.size == 12
    for frame, move in moves[..if guide.loops { 12 } else { 11 }] {
      expect (move.y - move.x * (right.y - left.y) / right.x).abs() < 0.002
      for foot in planted_after(entry, action, frame, 12) {
        in_cell = camera.project(turn.apply(feet[(frame + 1) % 12][foot] - feet[frame][foot]))
        expect (in_cell + move).length() < 0.001
        checked += 1
      }
    }
  }

  expect checked > 0
}
