import vectors
import ./gang
import ./geometry { Vec, up, vec }
import ./measure
import ./picture { Pixel, point }
import ./samples

test "nothing is cut off at a cell's edge, and no cell is empty" {
  Sheet { picture: page, guide, .. } = sheet(
    samples.entry(each(0, 1, 2)),
    each(Action.all),
    Layout { frames: 3, directions: 3, scale: 12 },
  )

  (width, height) = (guide.cell_width, guide.cell_height)
  expect page.width == 3 * width and page.height == 3 * height
  var used = Set<(Int, Int)>()
  for y in 0..page.height {
    for x in 0..page.width {
      if page.at(x, y) == page.at(0, 0) { continue }
      expect 0 < x % width < width - 1 and 0 < y % height < height - 1
      used.add((x / width, y / height))
    }
  }

  expect used.size == 9
}

test "a game that follows the guide keeps a planted foot on the same pixel" {
  entry = samples.entry(0)
  Sheet { picture: page, guide, .. } =
    sheet(entry, :sprint, Layout { frames: 8, directions: 4, scale: 40 })
  for row in 0..4 {
    var moved = picture.point(0, 0), places = List<Point>()
    for frame, scene in Action.sprint.frames(entry, 8)[..3] {
      toe = facing(row, 4).apply(scene.figures[0].skeleton().toes[0])
      at = guide.anchor + Camera(camera_yaw, 24.0, 40.0).project(toe)
      pixel = page.at(
        frame * guide.cell_width + at.x.to_int_clamped(),
        row * guide.cell_height + at.y.to_int_clamped(),
      )
      expect Int(pixel.red) - pixel.blue > 30  // It's wood, and not ground or shadow.
      places.push(at + moved)
      moved += guide.step_after_frame[row][frame]
    }

    expect moved.length() > 5.0 and places.all(place => (place - places[0]).length() < 0.01)
  }

  expect guide.step_after_frame[0][0].x > 0.0 and guide.step_after_frame[1][0].y > 0.0
}

test "turning to any direction stretches nothing, and swaps nobody's left and right" {
  scene = each(Action.all).scene(samples.found(each(0, 2, 3)), 0.4)
  solids = scene.solids()
  for directions in 1..=16 {
    for row in 0..directions {
      expect measure.are_equal(survey(turned(scene, row, directions)), survey(solids))
    }
  }
}

// Returns each piece's size, its height, its distances from the anchor and from the piece before
// it, and which way around the anchor it is from that one.
fn survey(solids: [Solid]) -> List<F64> {
  var lengths = List<F64>(), before = origin
  for Solid { shape, .. } in solids {
    at = shape.center()
    lengths.append(measure.dimensions(shape))
    lengths.extend([
      at.y,
      shape.extent(up).1,
      at.length(),
      (at - before).length(),
      at.cross(before).y,
    ])
    before = at
  }

  lengths
}

// Returns the directions in a scene that point right and up in a row of its sheet. This is worked
// out from README.md's words, and not from the sheet's camera: row 0 faces right, the rest follow
// clockwise, and we look down at 24°.
fn screen_axes(row: Int, directions: Int) -> (Vec, Vec) {
  (angle, pitch) = (tau * F64(row) / F64(directions), F64(24.0).to_radians())
  (right, toward_us) = (vec(angle.cos(), 0.0, -angle.sin()), vec(angle.sin(), 0.0, angle.cos()))
  (right, up * pitch.cos() - toward_us * pitch.sin())
}

// The ground is sunlit, shaded or a blend of the two.
fn is_ground(pixel: Pixel) -> Bool {
  shade = (238.0 - F64(pixel.red)) / (238.0 - 117.0)
  (F64(pixel.green) - (232.0 - 88.0 * shade)).abs() < 2.0
    and (F64(pixel.blue) - (219.0 - 22.0 * shade)).abs() < 2.0
}

test "each cell shows its own frame, as wide and as tall as it is from that direction" {
  (entry, action) = (samples.found(each(1, 2)), each(Action.all))
  Sheet { picture: page, guide, .. } =
    sheet(entry, action, Layout { frames: 3, directions: 5, scale: 24 })
  for row in 0..5 {
    for frame, scene in action.frames(entry, 3) {
      (right, upward) = screen_axes(row, 5)
      var low = point(99, 99), high = point(-99, -99)
      for Solid { shape, .. } in scene.solids() {
        (across, down) = (shape.extent(right), shape.extent(-upward))
        (low, high) =
          (low.min(vectors.vec2(across.0, down.0)), high.max(vectors.vec2(across.1, down.1)))
      }

      (first, last) = drawn_bounds(page, guide, frame, row)
      for miss in [first - low * 24.0, last - high * 24.0] {
        expect max(miss.x.abs(), miss.y.abs()) < 1.5
      }
    }
  }
}

// Returns the corners of the box around what isn't ground in a cell, in pixels from its anchor.
fn drawn_bounds(page: Picture, guide: Guide, frame: Int, row: Int) -> (Point, Point) {
  var low = point(guide.cell_width, guide.cell_height), high = point(0, 0)
  for y in 0..guide.cell_height {
    for x in 0..guide.cell_width {
      if is_ground(page.at(frame * guide.cell_width + x, row * guide.cell_height + y)) { continue }
      (low, high) = (low.min(point(x, y)), high.max(point(x + 1, y + 1)))
    }
  }

  (low - guide.anchor, high - guide.anchor)
}

test "played by the guide, nobody's planted foot slides, even across the loop's join" {
  (entry, action) = (samples.found(each(1, 2)), each(Action.all.filter(kind => kind != :skid)))
  (frames, directions) = each((3, 1), (7, 3), (24, 2))
  guide = sheet(entry, action, Layout { frames, directions, scale: 8 }).guide
  feet = action.frames(entry, frames).map(scene => scene.figures.flat_map(measure.heels_and_toes))
  var checked = List.filled(feet[0].size, 0), checked_at_join = copy checked
  for frame in 0..if guide.loops { frames } else { frames - 1 } {
    next = (frame + 1) % frames
    for foot in planted_after(entry, action, frame, frames) {
      for row in 0..directions {
        (right, upward) = screen_axes(row, directions)
        shift = feet[next][foot] - feet[frame][foot]
        in_cell = vectors.vec2(shift.dot(right), -shift.dot(upward)) * 8.0
        expect (in_cell + guide.step_after_frame[row][frame]).length() < 0.001
      }

      checked[foot] += 1
      checked_at_join[foot] += Int(next == 0)
    }
  }

  // Each figure has four of these places, and the last figure is the friend or the parent.
  if frames > 3 and action is not :dance { expect checked.last_items(4).all(count => count > 0) }
  if action is :carried { expect checked_at_join.last_items(4).sum() > 0 }
}

// Returns which heels and toes are on the ground all the way from one frame to the next.
fn planted_after(entry: Entry, action: Action, frame: Int, frames: Int) -> List<Int> {
  intervals = if action.loops { frames } else { frames - 1 }
  times = List.filled_by(9, i => (F64(frame) + F64(i) / 8.0) / F64(intervals))
  feet = action.scenes(entry, times).map(scene => scene.figures.flat_map(measure.heels_and_toes))
  List.filled_by(feet[0].size, foot => foot).filter(foot => feet.all(now => now[foot].y < 1e-6))
}

// A sprinter is in the air at the join, so no planted foot can show a wrong step there.
test "a sprint moves on steadily through the join, and a skid ends at a stop" {
  (entry, layout) = (samples.found(1), Layout { frames: each(3, 5), directions: 3, scale: 8 })
  for moves in sheet(entry, :sprint, layout).guide.step_after_frame {
    expect moves.size == layout.frames and moves[0].length() > 1.0
    expect moves.all(move => (move - moves[0]).length() < 0.002)
  }

  skid = sheet(entry, :skid, layout).guide.step_after_frame[0]
  expect (skid.sum(move => move.x) - 0.8 * 8.0).abs() < 0.005 and skid.last() == point(0, 0)
}

fn wall_sheet(entry: Entry, action: Action, layout: Layout) -> Sheet {
  sheet(entry, action, layout, :ground_and_wall)
}

fn at_the_wall(minutes: [Int], frames: FrameCount, scale: Scale) -> Layout {
  Layout { frames, directions: 5, scale, wall_times: minutes.map(minute => wall.Time.at(minute)) }
}

// This is the story sheet's camera, as a game would work it out from the guide.
fn wall_view(guide: Guide, scale: Int) -> View {
  camera = Camera(36.0, 14.0, F64(scale))
  View { camera, width: guide.cell_width, height: guide.cell_height, anchor: guide.anchor }
}

fn on_the_wall(solids: [Solid], minute: Int, view: View) -> Picture {
  render.photograph(solids, sun.direction(minute), view, :ground_and_wall)
}

test "a wall sheet has a row for each time, in order and with repeats, and a column for each frame" {
  (entry, action, minutes) = (samples.found(1), each(Action.all), [120, 0, 120, 179])
  Sheet { picture: page, guide, .. } = wall_sheet(entry, action, at_the_wall(minutes, 3, 8))
  expect page.width == 3 * guide.cell_width and page.height == 4 * guide.cell_height
  expect guide.frames == 3 and guide.directions == 1 and guide.step_after_frame.size == 4
  expect guide.rows?.map(row => row.time) == ["02:00", "00:00", "02:00", "02:59"]
  turn = about_y(if action is :dance { -1.25 } else { 0.0 })
  for row, minute in minutes {
    for frame, scene in action.frames(entry, 3) {
      solids = scene.solids().map(piece => piece.moved(turn, origin))
      photo = on_the_wall(solids, minute, wall_view(guide, 8))
      expect measure.has_picture(page, photo, frame * photo.width, row * photo.height)
    }
  }
}

// render.tests shows that a photograph of the disguise has the judged shadow, cell for cell.
test "in each row, the wobble begins with the very disguise that's judged, under that minute's sun" {
  var entry = samples.found(each(0..samples.found_count))
  entry.likenesses[77] = 699
  layout = Layout { frames: 3, directions: 1, scale: 24, wall_times: [:at(0), :caught, :at(179)] }
  Sheet { picture: page, guide, .. } = wall_sheet(entry, :wobble, layout)
  for row, minute in [0, 77, 179] {
    photo = on_the_wall(entry.disguise.solids(), minute, wall_view(guide, 24))
    expect measure.has_picture(page, photo, 0, row * photo.height)
  }

  expect guide.rows?.map(row => (row.likeness, row.caught))
    == [(1000, false), (699, true), (1000, true)]
}

test "a wall sheet cuts off no child, prop or shadow, and nobody goes through its wall" {
  set_time_limit(120s)
  (entry, action) = (each(samples.awkward()), each(Action.all))
  cells = action.frames(entry, 9).map(scene => {
    scene.solids().map(piece => piece.moved(action.turn_at_wall(), origin))
  })

  for minutes in [[0, 0], [179, 90]] {
    suns = minutes.map(minute => sun.direction(minute))
    view = wall.view_around(plate.lane_camera(128.0), cells.flat_map(cell => cell), suns)
    for Solid { shape, .. } in cells.flat_map(cell => cell) {
      for at in measure.outermost_points(shape) {
        expect at.z > -2.2 and is_inside(at, view)
        for toward_sun in suns {
          reach = min(at.y / toward_sun.y, (at.z + 2.2) / toward_sun.z)
          expect is_inside(at - toward_sun * reach, view)
        }
      }
    }
  }
}

fn is_inside(at: Vec, view: View) -> Bool {
  spot = view.anchor + view.camera.project(at)
  1.0 < spot.x < F64(view.width - 1) and 1.0 < spot.y < F64(view.height - 1)
}

test "every cell of a wall sheet has a bare border, with the wall's foot where the guide says" {
  minutes = each([0, 0], [0, 179], [179, 179])
  Sheet { picture: page, guide, .. } =
    wall_sheet(samples.found(2), each(Action.all), at_the_wall(minutes, 3, each(8, 50)))
  (width, height) = (guide.cell_width, guide.cell_height)
  some([left, right]) = guide.wall_foot else panic("a foot has two ends")
  expect left.x == 0.0 and right.x == F64(width) and 1.0 < left.y < right.y < F64(height - 1)
  for y in 0..page.height {
    lit_wall = page.at(0, y / height * height)
    expect lit_wall.blue > 230
    for x in 0..page.width {
      if 0 < x % width < width - 1 and 0 < y % height < height - 1 { continue }
      below = F64(y % height) + 0.5 - left.mix(right, (F64(x % width) + 0.5) / F64(width)).y
      if below < -0.6 { expect page.at(x, y) == lit_wall }
      if below > 0.6 {
        expect page.at(x, y) == Pixel { red: 238, green: 232, blue: 219 }
      }
    }
  }
}

test "played by the guide, a wall sheet runs along the wall, and no planted foot slides" {
  (entry, action) = (samples.found(1), each(Action.all.filter(kind => kind != :skid)))
  guide = wall_sheet(entry, action, at_the_wall([0, 179], 12, 8)).guide
  (camera, turn) = (wall_view(guide, 8).camera, action.turn_at_wall())
  some([left, right]) = guide.wall_foot else panic("a foot has two ends")
  feet = action.frames(entry, 12).map(scene => scene.figures.flat_map(measure.heels_and_toes))
  var checked = 0
  for moves in guide.step_after_frame {
    expect moves.size == 12
    for frame, move in moves[..if guide.loops { 12 } else { 11 }] {
      expect (move.y - move.x * (right.y - left.y) / right.x).abs() < 0.002
      for foot in planted_after(entry, action, frame, 12) {
        in_cell = camera.project(turn.apply(feet[(frame + 1) % 12][foot] - feet[frame][foot]))
        expect (in_cell + move).length() < 0.001
        checked += 1
      }
    }
  }

  expect checked > 0
}

test "layers change nothing of their sheet, and only add their names to its guide" {
  (entry, backdrop) = (samples.found(1), each(Backdrop.all))
  layout = Layout { frames: 3, directions: 2, scale: each(8, 50), wall_times: [:at(30)] }
  plain = sheet(entry, :skid, layout, backdrop)
  layered = sheet(entry, :skid, Layout { ..layout, has_layers: true }, backdrop)
  expect plain.layers is none and layered.picture == plain.picture

  stem = plain.guide.file.trim_suffix(".ppm")
  [matte, body, shadow] = ["{stem}-matte.ppm", "{stem}-body.ppm", "{stem}-shadow.ppm"]
  expect layered.guide == Guide { ..plain.guide, matte, body, shadow }
  for layer in Layer.all.map(part => copy layered.layer(part)) {
    expect layer.width == plain.picture.width and layer.height == plain.picture.height
  }
}

fn levels(pixel: Pixel) -> Vec { vec(F64(pixel.red), F64(pixel.green), F64(pixel.blue)) }

// Lays the layers over the bare ground and wall, just as README.md says to. Returns how many pixels
// were on the edge of a body, and how many on a shadow's.
fn check_layers(made: Sheet) -> (Int, Int) {
  Sheet { picture: page, guide, layers } = made
  Layers { matte, body, shadow } = layers else panic("there are layers")
  var body_edges = 0, shadow_edges = 0
  for y in 0..page.height {
    lit_wall = levels(page.at(0, y - y % guide.cell_height))
    for x in 0..page.width {
      (cover, shade) = (matte.at(x, y), shadow.at(x, y))
      expect cover.red == cover.green == cover.blue and shade.red == shade.green == shade.blue
      if cover.red == 0 { expect body.at(x, y) == cover }

      wall_share = share_of_wall(guide, x % guide.cell_width, y % guide.cell_height)
      edges = [0 < cover.red < 255, 0 < shade.red < 255, 0.0 < wall_share < 1.0]
      if edges.count(is_edge => is_edge) > 1 { continue }
      lit = vec(238.0, 232.0, 219.0).mix(lit_wall, wall_share)
      shaded = vec(117.0, 144.0, 197.0).mix(vec(106.0, 141.0, 212.0), wall_share)
      laid =
        lit.mix(shaded, F64(shade.red) / 255.0).mix(levels(body.at(x, y)), F64(cover.red) / 255.0)
      miss = (laid - levels(page.at(x, y))).abs()
      expect max(miss.x, max(miss.y, miss.z)) <= 3.0
      body_edges += Int(edges[0])
      shadow_edges += Int(edges[1])
    }
  }

  (body_edges, shadow_edges)
}

fn share_of_wall(guide: Guide, x: Int, y: Int) -> F64 {
  some([left, right]) = guide.wall_foot else return 0.0
  var share = 0.0
  for i in 0..=8 {
    foot = left.mix(right, (F64(x) + F64(i) / 8.0) / right.x)
    share += (foot.y - F64(y)).clamp(0.0, 1.0)
  }

  share / 9.0
}

test "the shadow and then the body, laid over the bare ground and wall, give the sheet again" {
  set_time_limit(120s)
  number = each(0..samples.found_count)
  (action, scale) = (Action.all[number % 7], [8, 46, 20, 64][number % 4])
  layout = Layout {
    frames: 3,
    directions: 2,
    scale,
    wall_times: [:at(0), :at(179)],
    has_layers: true,
  }

  (body_edges, shadow_edges) =
    check_layers(sheet(samples.found(number), action, layout, each(Backdrop.all)))
  expect body_edges > 20 and shadow_edges > 20
}

// A grid is only sampled closely where its colors differ, so a body that was as pale as the ground,
// or as blue as its shadow, would have a jagged matte.
test "every color of paint, prop and sawdust stands out enough to have a smooth matte" {
  set_time_limit(120s)
  number = each(0..12)
  var entry = samples.found(number)
  entry.disguise.star.looks.paint = gang.gather(1, 12)[number].child.looks.paint
  (solids, toward_sun) =
    (turned(Action.skid.scene(entry, 0.4), number, 12), sun.direction(sun.bedtime))
  view = Camera(camera_yaw, 24.0, 64.0).view_around(solids, toward_sun)
  matte = render.layers(solids, toward_sun, view, :ground).matte
  for y in 1..view.height {
    for x in 1..view.width {
      for (other_x, other_y) in [(x - 1, y), (x, y - 1)] {
        if (Int(matte.at(x, y).red) - matte.at(other_x, other_y).red).abs() < 255 { continue }

        // An edge may really fall between two pixels.
        for (at_x, at_y) in [(x, y), (other_x, other_y)] {
          covered = cover_of(solids, view, at_x, at_y)
          expect (F64(matte.at(at_x, at_y).red) / 255.0 - covered).abs() < 0.01
        }
      }
    }
  }
}

fn cover_of(solids: [Solid], view: View, x: Int, y: Int) -> F64 {
  rays = List.filled_by(16, i => view.ray(point(x, y) + (point(i % 4, i / 4) + 0.5) / 4.0))
  F64(rays.count(ray => solids.any(piece => piece.shape.entry(ray) is not none))) / 16.0
}
