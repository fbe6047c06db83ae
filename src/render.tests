import ./camera { Camera }
import ./geometry { vec }
import ./sun

const red: solid.Finish = :paint(color(0xff0000))

test "the ground is blue exactly where a ball hides the sun" {
  toward_sun = sun.direction(each(sun.bedtime, 200, 700))
  (center, radius) = (vec(0.3, 0.8, -0.2), 0.5)
  solids = [red.ball(center, radius)]
  view = Camera(each(0.0, 130.0), 35.0, 20.0).view_around(solids, toward_sun)
  photo = photograph(solids, toward_sun, view)
  var shaded = 0
  for y in 0..photo.height {
    for x in 0..photo.width {
      ray = view.ray(point(x, y) + 0.5)
      if (center - ray.from).cross(ray.direction).length() < radius + 0.04 { continue }
      ground = ray.at(-ray.from.y / ray.direction.y)
      clearance = (center - ground).cross(toward_sun).length() - radius
      if clearance > 0.06 { expect photo.at(x, y) == (board * sunlight).pixel() }
      if clearance < -0.06 {
        expect photo.at(x, y) == (board * skylight).pixel()
        expect 0 < x < photo.width - 1 and 0 < y < photo.height - 1
        shaded += 1
      }
    }
  }

  expect shaded > 100
}

test "a ball covers the same area from every direction, near or far" {
  solids = [red.ball(vec(0.0, 1.0, each(-3.0, 2.0)), 0.5)]
  view = Camera(each(0.0, 45.0, 200.0), 25.0, 20.0).view_around(solids, sun.direction(720))
  area = photograph(solids, sun.direction(720), view).pixels.count(pixel => pixel.blue < 108)
  expect (area - 314).abs() <= 8
}
