import ./samples

test "nothing is cut off at a cell's edge, and no cell is empty" {
  Sheet { picture: page, guide } = sheet(samples.entry(each(0, 1, 2)), each(Action.all), Layout {
    frames: 3,
    directions: 3,
    scale: 12,
  })

  (width, height) = (guide.cell_width, guide.cell_height)
  expect page.width == 3 * width and page.height == 3 * height
  var used = Set<(Int, Int)>()
  for y in 0..page.height {
    for x in 0..page.width {
      if page.at(x, y) == page.at(0, 0) { continue }
      expect 0 < x % width < width - 1 and 0 < y % height < height - 1
      used.add((x / width, y / height))
    }
  }

  expect used.size == 9
}

test "a game that follows the guide keeps a planted foot on the same pixel" {
  entry = samples.entry(0)
  Sheet { picture: page, guide } =
    sheet(entry, :sprint, Layout { frames: 8, directions: 4, scale: 40 })
  for row in 0..4 {
    var moved = picture.point(0, 0), places = List<Point>()
    for frame, scene in Action.sprint.frames(entry, 8)[..3] {
      toe = facing(row, 4).apply(scene.figures[0].skeleton().toes[0])
      at = guide.anchor + Camera(camera_yaw, 24.0, 40.0).project(toe)
      pixel = page.at(
        frame * guide.cell_width + at.x.to_int_clamped(),
        row * guide.cell_height + at.y.to_int_clamped(),
      )
      expect Int(pixel.red) - pixel.blue > 30  // It's wood, and not ground or shadow.
      places.push(at + moved)
      moved += guide.step_after_frame[row][frame]
    }

    expect moved.length() > 5.0 and places.all(place => (place - places[0]).length() < 0.01)
  }

  expect guide.step_after_frame[0][0].x > 0.0 and guide.step_after_frame[1][0].y > 0.0
}
