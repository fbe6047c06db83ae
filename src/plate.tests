import ./geometry { vec }
import ./measure
import ./solid { Finish }

test "there's room for a shadow on the ground, on the wall or up on the roof" {
  red: Finish = :paint(color(0xff0000))
  (solids, minute) = ([red.ball(vec(0.0, each(0.1, 1.5, 3.7), 0.5), 0.1)], each(0, 150))
  var frame = Frame { camera: lane_camera(76.0), low: point(0, 0), high: point(0, 0) }
  make_room(edit frame, solids, minute)

  // A shadow that lay wholly outside the frame would touch no edge, so look all around it too.
  view = frame.view()
  expect measure.is_whole(solids, scenery.house(), minute, view)
  around = lane_camera(76.0).view(frame.low - 1.0, frame.high + 1.0)
  expect changed_pixels(solids, minute, around) == changed_pixels(solids, minute, view)
}

fn changed_pixels(solids: [Solid], minute: Int, view: View) -> Int {
  (shown, bare) = (at_the_wall(solids, minute, view), at_the_wall([], minute, view))
  List.filled_by(shown.pixels.size, i => Int(shown.pixels[i] != bare.pixels[i])).sum()
}
