// One rival's whole night on a sheet, with a row for each action, at the wall under the midnight
// sun.
import vectors { vec2 }
import ./action { Action }
import ./contest { Entry }
import ./geometry { about_y, vec }
import ./picture { Picture, point }
import ./plate { margin }
import ./solid { Solid }
import ./sun

const frames = 8
const gap = 6

pub fn sheet(entry: Entry) -> Picture {
  view = plate.lane_camera(76.0).view(vec2(-1.9, -0.5), vec2(2.5, 2.7))
  row_height = view.height + 36
  var page = plate.titled(
    frames * (view.width + gap) - gap,
    Action.all.size * row_height,
    entry.rival.title(),
    "{entry.thing_name}, {entry.company()}, {entry.fate()}",
  )
  for row, action in Action.all {
    top = plate.title_height + row * row_height
    plate.caption.write(edit page, action.title, point(margin, top))
    for column, solids in staged(entry, action) {
      page.paste(
        plate.at_the_wall(solids, sun.midnight, view),
        margin + column * (view.width + gap),
        top + 20,
      )
    }
  }

  page
}

// The house stands still, so here the children really cover the ground.
fn staged(entry: Entry, action: Action) -> List<List<Solid>> {
  distance = action.scene(entry, 1.0).travel
  start = if action.loops { -distance / 2.0 } else { -distance }
  turn = about_y(if action is :dance { -1.25 } else { 0.0 })  // Dancers face their audience.
  action.frames(entry, frames).map(scene => {
    scene.solids().map(piece => piece.moved(turn, vec(start + scene.travel, 0.0, 0.0)))
  })
}
