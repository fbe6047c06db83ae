import ./measure
import ./samples

test "the skid stops on the spot where the snap begins" (seed: u16) {
  rows = storyboard(samples.entry(seed))
  (stopped, starting) = (rows[Int(Action.skid)][frames - 1], rows[Int(Action.snap)][0])
  expect stopped.size == starting.size
  for i, piece in stopped {
    expect (piece.shape.center() - starting[i].shape.center()).length() < 1e-6
  }
}

test "no frame of a story cuts off a child, a prop or a shadow" {
  rows = storyboard(each(samples.awkward()))
  view = view_for(rows)
  for row in rows {
    for solids in row {
      expect measure.is_whole(solids, scenery.house(), sun.midnight, view)
    }
  }
}
