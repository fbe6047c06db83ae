// Everything that a rival can be shown doing.
import ./contest { Entry }
import ./dance
import ./getaway
import ./motion { Scene }
import ./vigil

pub table Action | title: Str               | loops: Bool | milliseconds: Int {
  sprint         | "sprinting"              | true        | 560
  skid           | "skidding"               | false       | 640
  snap           | "snapping into the pose" | false       | 720
  wobble         | "wobbling"               | true        | 1200
  yawn           | "yawning"                | true        | 2400
  carried        | "carried off to bed"     | true        | 1200
  dance          | "victory dance"          | true        | 960
}

pub fn Action.scene(self, entry: Entry, t: F64) -> Scene {
  match self {
    :sprint => getaway.sprint(entry, t)
    :skid => getaway.skid(entry, t)
    :snap => getaway.snap(entry, t)
    :wobble => vigil.wobble(entry, t)
    :yawn => vigil.yawn(entry, t)
    :carried => vigil.carried(entry, t)
    :dance => dance.dance(entry, t)
  }
}

pub type FrameCount = Int where 2 <= it <= 24

// A loop leaves out its end, which is its first frame over again.
pub fn Action.frames(self, entry: Entry, count: FrameCount) -> List<Scene> {
  intervals = if @loops { count } else { count - 1 }
  List.filled_by(count, frame => @scene(entry, F64(frame) / F64(intervals)))
}
