// What's special to a wall sheet: its minutes, what the parents made of each, and its framing.
import json { Json }
import vectors { vec2 }
import ./camera { Camera, View }
import ./contest { Entry, clock, night_minutes }
import ./geometry { Vec, vec }
import ./mask { Likeness }
import ./picture { Point }
import ./scenery
import ./solid { Solid }

pub type Minute = Int where 0 <= it < night_minutes

pub type Time = at(Minute) | caught

pub Time is Shown {
  fn text(self) -> Text {
    match self {
      :at(minute) => clock(minute)
      :caught => "caught"
    }
  }
}

pub Time is FromText {
  misfit = "must be HH:MM, from 00:00 to 02:59, or caught"

  fn read(text: Str) -> Time? {
    if text == "caught" { return :caught }
    for minute in 0..night_minutes {
      if clock(minute) == text { return :at(minute) }
    }

    none
  }
}

pub fn Time.minute(self, entry: Entry) -> Minute {
  require entry.likenesses.size == night_minutes
  claim if self is :at(minute) { result == minute }

  // `caught` is the first minute under 70%, or 02:59 if there's none.
  claim if self is :caught {
    (every minute in 0..result { entry.likenesses[minute] >= 700 })
      and (entry.likenesses[result] < 700 or result == 179)
  }

  match self {
    :at(minute) => minute
    :caught => min(entry.minutes_survived(), night_minutes - 1)
  }
}

// What the guide says of one row of a wall sheet.
pub data Row { time: Text, likeness: Likeness, caught: Bool }

pub Row is Json

pub fn Row.new(entry: Entry, minute: Minute) -> Row {
  require entry.likenesses.size == night_minutes
  claim result.time == clock(minute) and result.likeness == entry.likenesses[minute]

  // Nobody is called caught before their shadow has failed, or free again after it has.
  claim result.caught == any earlier in 0..=minute { entry.likenesses[earlier] < 700 }

  Row {
    time: clock(minute),
    likeness: entry.likenesses[minute],
    caught: minute >= entry.minutes_survived(),
  }
}

// Returns how many pixels below the origin the wall's foot is, `x` pixels to the right of it.
fn foot_drop(camera: Camera, x: F64) -> F64 {
  start = camera.project(vec(0.0, 0.0, -scenery.wall_distance))
  slope = camera.project(scenery.along_wall)
  start.y + (x - start.x) * slope.y / slope.x
}

// Returns where the wall's foot meets a picture's left and right sides.
pub fn foot(view: View) -> List<Point> {
  [0.0, F64(view.width)].map(
    x => vec2(x, (view.anchor.y + foot_drop(view.camera, x - view.anchor.x)).round_to(3))
  )
}

// Frames the solids, the whole of their shadows under each of the suns, and the wall's foot.
pub fn view_around(camera: Camera, solids: [Solid], suns: [Vec]) -> View {
  // A shadow that falls short, on the ground, is between its solid and where it would meet the
  // wall.
  var frame = camera.frame_around(solids, suns, scenery.wall)

  // Only the height grows, so the sides stay where they are.
  for end in [frame.low.x, frame.high.x] {
    frame.include_point(vec2(0.0, -foot_drop(camera, end * camera.scale) / camera.scale))
  }

  frame.view()
}
