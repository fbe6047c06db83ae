// One rival's whole night on a sheet, with a row for each action, at the wall under the midnight
// sun.
import vectors { vec2 }
import ./action { Action }
import ./camera { Frame, View }
import ./contest { Entry }
import ./picture { Picture, point }
import ./plate { margin }
import ./scenery { along_wall }
import ./solid { Solid }
import ./sun

const frames = 8
const gap = 6

pub fn sheet(entry: Entry) -> Picture {
  rows = storyboard(entry)
  view = view_for(rows)
  row_height = view.height + 36
  var page = plate.titled(
    frames * (view.width + gap) - gap,
    Action.all.size * row_height,
    entry.rival.title(),
    "{entry.thing_name}, {entry.company()}, {entry.fate()}",
  )
  for row, action in Action.all {
    top = plate.title_height + row * row_height
    plate.caption.write(edit page, action.title, point(margin, top))
    for column, solids in rows[row] {
      page.paste(
        plate.at_the_wall(solids, sun.midnight, view),
        margin + column * (view.width + gap),
        top + 20,
      )
    }
  }

  page
}

// It has the solids in each frame of one action.
type Row = List<List<Solid>>

// If a run-up would start beyond the wall's end, where a shadow stretches far out of the picture,
// the whole story is moved along the wall.
fn storyboard(entry: Entry) -> List<Row> {
  rows = Action.all.map(action => staged(entry, action))
  var shift = 0.0
  for piece in rows.flat_map(row => row.flat_map(solids => solids)) {
    shift = max(shift, scenery.wall_start + 0.05 - piece.shape.extent(along_wall).0)
  }

  rows.map(row => row.map(solids => solids.map(piece => piece.shifted(along_wall * shift))))
}

fn view_for(rows: [Row]) -> View {
  var frame = Frame { camera: plate.lane_camera(76.0), low: vec2(-1.9, -0.5), high: vec2(2.5, 2.7) }
  for row in rows {
    for solids in row { plate.make_room(edit frame, solids, sun.midnight) }
  }

  frame.view()
}

// The house stands still, so here the children really cover the ground.
fn staged(entry: Entry, action: Action) -> Row {
  distance = action.scene(entry, 1.0).travel
  start = if action.loops { -distance / 2.0 } else { -distance }
  action.frames(entry, frames).map(scene => {
    scene.solids()
      .map(piece => piece.moved(action.turn_at_wall(), along_wall * (start + scene.travel)))
  })
}
