// Where a run saves, and the silhouettes that it has to spare there.
import io
import ./source { Source }

pub data Destination { folder: Path, silhouettes: List<Source> = [] }

pub const sprites_name = "sprites"
pub const guide_name = "sheets.json"

// If this is a link, it may go out of the folder and back in. The limits keep it from ending
// outside.
pub fn Destination.sprites(self) -> Path {
  path: Path = "{@folder}/{sprites_name}"
  path.any_links()
}

pub fn Destination.guide(self) -> Slot { Slot { folder: @sprites(), name: guide_name } }

// Says whether a path leads to one of the silhouettes, by any links.
pub fn Destination.is_silhouette(self, path: Path) -> Bool {
  stat = io.stat(path.any_links()) else return false
  @silhouettes.any(silhouette => silhouette.files().has(source.id_of(stat)))
}

// A name in a folder, which may or may not be taken.
pub data Slot { folder: Path, name: Text }

pub fn Slot.path(self) -> Path { "{@folder}/{@name}" }
