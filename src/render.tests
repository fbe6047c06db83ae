import ./body { Grip }
import ./camera { Camera }
import ./geometry { vec }
import ./mask { side }
import ./prop { Prop }
import ./samples
import ./scenery
import ./shadow
import ./sun

const red: solid.Finish = :paint(color(0xff0000))

test "the ground is blue exactly where a ball hides the sun" {
  toward_sun = sun.direction(each(sun.bedtime, 200, 700))
  (center, radius) = (vec(0.3, 0.8, -0.2), 0.5)
  solids = [red.ball(center, radius)]
  view = Camera(each(0.0, 130.0), 35.0, 20.0).view_around(solids, toward_sun)
  photo = photograph(solids, toward_sun, view)
  var shaded = 0
  for y in 0..photo.height {
    for x in 0..photo.width {
      ray = view.ray(point(x, y) + 0.5)
      if (center - ray.from).cross(ray.direction).length() < radius + 0.04 { continue }
      ground = ray.at(-ray.from.y / ray.direction.y)
      clearance = (center - ground).cross(toward_sun).length() - radius
      if clearance > 0.06 { expect photo.at(x, y) == (board * sunlight).pixel() }
      if clearance < -0.06 {
        expect photo.at(x, y) == (board * skylight).pixel()
        expect 0 < x < photo.width - 1 and 0 < y < photo.height - 1
        shaded += 1
      }
    }
  }

  expect shaded > 100
}

test "a ball covers the same area from every direction, near or far" {
  solids = [red.ball(vec(0.0, 1.0, each(-3.0, 2.0)), 0.5)]
  view = Camera(each(0.0, 45.0, 200.0), 25.0, 20.0).view_around(solids, sun.direction(720))
  area = photograph(solids, sun.direction(720), view).pixels.count(pixel => pixel.blue < 108)
  expect (area - 314).abs() <= 8
}

test "the endless wall looks like the house's, and stands where it does" {
  (solids, toward_sun) = (samples.found(1).disguise.solids(), sun.direction(each(0, 100)))

  // At this scale, both are sampled closely in every pixel.
  view = Camera(36.0, 14.0, 45.0).view(vectors.vec2(0.4, -0.5), point(4, 2))
  endless = photograph(solids, toward_sun, view, :ground_and_wall)
  house = photograph(scenery.house() + solids, toward_sun, view)
  for y in 0..view.height {
    for x in 0..view.width {
      // The house has a pencil line along its foot.
      ray = view.ray(point(x, y) + 0.5)
      if ray.at((-2.2 - ray.from.z) / ray.direction.z).y.abs() < 0.06 { continue }
      expect endless.at(x, y) == house.at(x, y)
    }
  }
}

test "it catches a shadow far beyond the house's ends and eaves" {
  (center, toward_sun) = (vec(each(-40.0, 40.0), each(1.0, 30.0), 0.0), sun.direction(100))
  lens = Camera(36.0, 14.0, 20.0)
  spot = lens.project(center - toward_sun * (2.2 / toward_sun.z))
  view = View { camera: lens, width: 1, height: 1, anchor: -spot }
  expect photograph([], toward_sun, view, :ground_and_wall).at(0, 0) == color(0xfcf8ee).pixel()
  expect photograph([red.ball(center, 0.3)], toward_sun, view, :ground_and_wall).at(0, 0)
    == color(0x6a8dd4).pixel()
}

test "late at night, a thin shadow crosses the ground to the wall without a break" (scale: u8) {
  (pole, toward_sun) = (red.peg(up * 0.03, up * 1.5, 0.027, 0.027), sun.direction(179))
  view =
    Camera(36.0, 14.0, F64(46 + scale % 83)).view(vectors.vec2(0.2, -0.1), vectors.vec2(2.0, 0.2))
  photo = photograph([pole], toward_sun, view, :ground_and_wall)
  for x in 0..photo.width {
    expect any y in 0..photo.height { photo.at(x, y).red < 230 }
  }
}

// Each piece of a prop has to show. It's held so high that its shadow is out of the picture.
fn check_visible(held: Prop, grip: Grip, x: F64, scale: Int) {
  solids = held.solids(vec(x, 9.0, 0.0), grip)
  view = Camera(0.0, 24.0, F64(scale)).view(point(-2, 6), point(3, 11))
  for piece in solids {
    at = (view.anchor + view.camera.project(piece.shape.center())).map(F64.floor)
    close_up = View { ..view, width: 5, height: 5, anchor: view.anchor - at + 2.0 }
    photo = photograph(solids, sun.direction(sun.bedtime), close_up)
    expect photo.pixels.any(pixel => pixel != (board * sunlight).pixel())
    matte = layers(solids, sun.direction(sun.bedtime), close_up, :ground).matte
    expect matte.pixels.any(pixel => pixel.red > 0)
  }
}

test "an upright oar can't hide between the pixels of a small sprite" {
  check_visible(:oar, Grip {}, 0.0, 16)
}

test "nor can any prop, at any scale or angle" (
  held: Prop,
  eighths: [u8; 3],
  millimeters: u8,
  scale: u8,
) {
  angles = eighths.map(count => (45.0 * F64(count)).to_radians())
  grip = Grip { tilt: angles[0], dip: angles[1], roll: angles[2] }
  check_visible(held, grip, F64(millimeters) / 1000.0, 8 + scale % 121)
}

test "all night, the parents judge the shadow that's drawn, on the wall or on the ground" {
  solids = samples.found(each(0..samples.found_count)).disguise.solids()
  minute = each(0, 50, 100, 150, 179)
  on_ground = check_judged_shadow(solids, minute, each(Backdrop.all))
  expect if minute == 0 { on_ground == 0 } else { minute < 150 or on_ground > 10 }
}

test "they count each cell of it that's drawn off the edge of their grid" {
  solids = samples.found(1).disguise.solids().map(piece => piece.shifted(vec(1.0, 0.0, 0.0)))
  minute = each(0, 179)
  _ = check_judged_shadow(solids, minute, each(Backdrop.all))
  expect shadow.cast(solids, minute).stray > 20
}

// Looks at the very spot where each cell's sunbeam lands, which is a point and not a whole pixel,
// so the two have to agree exactly. Returns how many of the dark cells are on the ground.
fn check_judged_shadow(children: [Solid], minute: Int, backdrop: Backdrop) -> Int {
  (judged, toward_sun) = (shadow.cast(children, minute), sun.direction(minute))
  solids = if backdrop is :ground { scenery.house() + children } else { copy children }
  studios = [36.0, -40.0, 70.0, -75.0, 0.0].map(yaw => {
    view = Camera(yaw, 14.0, 80.0).view(point(0, 0), point(1, 1))
    Studio(solids, toward_sun, view, backdrop)
  })

  // Look farther beyond the grid as the night goes on, since a shadow spreads.
  var on_ground = 0, strays = 0, hidden = 0
  for y in 0..side + minute / 20 {
    for x in -5 - minute / 7..side + 24 {
      spot = landing(x, y, toward_sun)
      is_dark = studios.filter_map(studio => studio.is_shaded(spot)).first() else {
        hidden += Int(y < side)
        continue
      }

      if 0 <= x < side and y < side {
        expect judged.has(x, y) == is_dark
      } else {
        strays += Int(is_dark)
      }

      on_ground += Int(is_dark and spot.y < 1e-9)
    }
  }

  expect strays == judged.stray and hidden <= 5
  on_ground
}

// The cells are 4 cm apart, and the grid's bottom edge is on the foot of the wall at midnight.
fn landing(column: Int, row: Int, toward_sun: Vec) -> Vec {
  foot = scenery.wall_distance * F64(4.0).to_radians().tan()
  cell = vec(0.04 * (F64(column) - 31.5), foot + 0.04 * (F64(row) + 0.5), 0.0)

  // A picture looks for the sun from a micrometer off the surface.
  lift = 1e-6
  (to_wall, to_ground) =
    ((scenery.wall_distance - lift) / toward_sun.z, (cell.y - lift) / toward_sun.y)
  if to_wall < to_ground {
    cell - toward_sun * to_wall - vec(0.0, 0.0, lift)
  } else {
    cell - toward_sun * to_ground - up * lift
  }
}

// It's none if a child is in the camera's way.
fn Studio.is_shaded(self, spot: Vec) -> Bool? {
  toward_camera = @view.camera.axes.z
  if @sight.is_blocked(Ray { from: spot + toward_camera * 1e-6, direction: toward_camera }) {
    return none
  }

  seen = @sample(@view.anchor + @view.camera.project(spot))
  seen.blue > seen.red + 0.2
}

// A slow model of the two gray layers, which tries every solid at 64 points in a pixel.
fn cover_and_shade(
  solids: [Solid],
  toward_sun: Vec,
  view: View,
  backdrop: Backdrop,
  corner: Point,
) -> (F64, F64) {
  var covered = 0, shaded = 0
  for i in 0..64 {
    ray = view.ray(corner + (point(i % 8, i / 8) + 0.5) / 8.0)
    var spot = ray.at(-ray.from.y / ray.direction.y)
    if backdrop is :ground_and_wall and spot.z < -2.2 {
      spot = ray.at((-2.2 - ray.from.z) / ray.direction.z)
    }

    sunbeam = Ray { from: spot, direction: toward_sun }
    covered += Int(solids.any(piece => piece.shape.entry(ray) is not none))
    shaded += Int(solids.any(piece => piece.shape.entry(sunbeam) is not none))
  }

  (F64(covered) / 64.0, F64(shaded) / 64.0)
}

test "the matte and the shadow are smooth, and the shadow goes on behind a body" {
  (backdrop, minute) = each((Backdrop.ground, 200), (Backdrop.ground_and_wall, 0))
  (solids, toward_sun) = ([red.ball(vec(0.0, 0.6, -1.5), 0.6)], sun.direction(minute))
  view = Camera(10.0, 24.0, each(8.0, 50.0)).view(point(-1, 0), point(2, 2))
  Layers { matte, shadow: shade, .. } = layers(solids, toward_sun, view, backdrop)
  var hidden_edges = 0
  for y in 0..view.height {
    for x in 0..view.width {
      (covered, shaded) = cover_and_shade(solids, toward_sun, view, backdrop, point(x, y))

      // An edge can be misplaced by half of the gap between samples, here and in the model.
      expect (F64(matte.at(x, y).red) / 255.0 - covered).abs() < 1.0 / 8.0 + 1.0 / 16.0
      expect (F64(shade.at(x, y).red) / 255.0 - shaded).abs() < 1.0 / 8.0 + 1.0 / 16.0
      hidden_edges += Int(covered == 1.0 and 0.25 < shaded < 0.75)
    }
  }

  expect hidden_edges > 0  // Otherwise this scene would show nothing about them.
}

test "a body has its own color right up to its edge, and is black beyond it" {
  (solids, backdrop) = ([red.ball(vec(0.0, 0.6, -1.5), 0.6)], each(Backdrop.all))
  view = Camera(10.0, 24.0, each(8.0, 50.0)).view(point(-1, 0), point(2, 2))
  Layers { matte, body: colors, .. } = layers(solids, sun.direction(100), view, backdrop)
  expect matte.pixels.any(pixel => 0 < pixel.red < 100)
  for i, pixel in colors.pixels {
    // Even the underside of the ball has this much light.
    expect if matte.pixels[i].red == 0 { pixel.red == 0 } else { pixel.red >= 137 }
    expect pixel.green == 0 and pixel.blue == 0
  }
}
