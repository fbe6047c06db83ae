import ./body { Arm, Grip }
import ./camera { Camera }
import ./figure { Figure }
import ./gang
import ./picture { point }
import ./render

fn waving_child(seed: Int, spot: Vec) -> List<Solid> {
  looks = gang.gather(seed, 1)[0].child.looks
  var pose = body.standing(looks.build, spot, F64(seed))
  pose.arms = [
    Arm { spread: 2.0, grip: Grip { tilt: 3.0 } },
    Arm { swing: 1.2, grip: Grip { tilt: 0.3, dip: 0.2 } },
  ]
  Figure { looks, pose, props: [:bucket, :oar] }.solids()
}

test "the parents judge the shadow that the picture shows on the wall" {
  minute = each(0, 100)
  child = waving_child(1, geometry.origin)
  judged = cast(child, minute)
  toward_sun = sun.direction(minute)
  view = Camera(50.0, 10.0, 50.0).view(point(0, 0), point(4, 3))
  photo = render.photograph(child + scenery.house(), toward_sun, view)
  var dark = 0
  for y in 4..side - 4 {
    for x in 0..side {
      on_grid = vec(corner.x + cell * F64(x), corner.y + cell * F64(y), 0.0)
      on_wall = on_grid - toward_sun * (scenery.wall_distance / toward_sun.z)
      at = view.anchor + view.camera.project(on_wall)
      pixel = photo.at(at.x.to_int_clamped(), at.y.to_int_clamped())

      // The wall's red is 255 in the sun and 106 in shadow, and in between on a shadow's edge.
      if judged.has(x, y) { expect pixel.red < 255 } else { expect pixel.red > 106 }
      dark += Int(pixel.red <= 106)
    }
  }

  expect dark > 150
}

test "the sketch is close to the real shadow" (seed: u8) {
  child = waving_child(seed, geometry.origin)
  expect sketch(child) is some(quick) and mask.likeness(quick, cast(child, sun.midnight)) >= 950
}

test "a shadow can't be hidden by pushing it off the grid" {
  child = waving_child(1, each(vec(1.3, 0.0, 0.0), vec(-1.3, 0.0, 0.0), vec(0.0, 1.0, 0.0)))
  expect sketch(child) is none
  expect cast(child, sun.midnight).stray > 0
}
