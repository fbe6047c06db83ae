import ./geometry { vec }
import ./measure
import ./render
import ./samples

test "the skid stops on the spot where the snap begins" (seed: u16) {
  rows = storyboard(samples.entry(seed))
  (stopped, starting) = (rows[Int(Action.skid)][frames - 1], rows[Int(Action.snap)][0])
  expect stopped.size == starting.size
  for i, piece in stopped {
    expect (piece.shape.center() - starting[i].shape.center()).length() < 1e-6
  }
}

test "no frame of a story cuts off a child, a prop or a shadow" {
  rows = storyboard(each(samples.awkward()))
  view = view_for(rows)
  for row in rows {
    for solids in row {
      expect measure.is_whole(solids, scenery.house(), sun.midnight, view)
    }
  }
}

test "each row of a story shows the action that it's captioned with" {
  set_time_limit(120s)
  entry = samples.found(3)
  (page, view) = (sheet(entry), view_for(storyboard(entry)))
  expect measure.has_words(
    page,
    plate.caption,
    "pump, all alone, never caught",
    margin,
    margin + 46,
  )
  for row, action in Action.all {
    top = plate.title_height + row * (view.height + 36)
    expect measure.has_words(page, plate.caption, action.title, margin, top)

    column = row + 1
    photo =
      render.photograph(scenery.house() + staged(entry, action)[column], sun.direction(0), view)
    expect measure.has_picture(page, photo, margin + column * (view.width + gap), top + 20)
  }
}

test "a run-up never starts beyond the end of the wall" {
  for row in storyboard(samples.outlier(-1.0)) {
    for piece in row.flat_map(solids => solids) {
      expect piece.shape.extent(vec(1.0, 0.0, 0.0)).0 > scenery.wall_start
    }
  }
}
