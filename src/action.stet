// Everything that a rival can be shown doing.
import ./contest { Entry }
import ./dance
import ./geometry { Turn, about_y }
import ./getaway
import ./motion { Scene }
import ./vigil

pub table Action | title: Str               | loops: Bool | milliseconds: Int {
  sprint         | "sprinting"              | true        | 560
  skid           | "skidding"               | false       | 640
  snap           | "snapping into the pose" | false       | 720
  wobble         | "wobbling"               | true        | 1200
  yawn           | "yawning"                | true        | 2400
  carried        | "carried off to bed"     | true        | 1200
  dance          | "victory dance"          | true        | 960
}

// At the wall, dancers face their audience.
pub fn Action.turn_at_wall(self) -> Turn {
  about_y(if self is :dance { -1.25 } else { 0.0 })
}

pub fn Action.scenes(self, entry: Entry, times: [F64]) -> List<Scene> {
  match self {
    :sprint => times.map(t => getaway.sprint(entry, t))
    :skid => times.map(t => getaway.skid(entry, t))
    :snap => times.map(t => getaway.snap(entry, t))
    :wobble => vigil.wobble(entry, times).map(held => Scene { figures: held.figures() })
    :yawn => vigil.yawn(entry, times).map(held => Scene { figures: held.figures() })
    :carried => times.map(t => vigil.carried(entry, t))
    :dance => times.map(t => dance.dance(entry, t))
  }
}

pub fn Action.scene(self, entry: Entry, t: F64) -> Scene { @scenes(entry, [t])[0] }

// With two, a loop that goes one way and then the other would show the same pose in both.
pub type FrameCount = Int where 3 <= it <= 24

// A loop leaves out its end, which is its first frame over again.
pub fn Action.frames(self, entry: Entry, count: FrameCount) -> List<Scene> {
  intervals = if @loops { count } else { count - 1 }
  @scenes(entry, List.filled_by(count, frame => F64(frame) / F64(intervals)))
}
