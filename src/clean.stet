// Carries out --clean, which deletes the old pictures before a run and empties their guide.
import file_details
import io
import ./destination { Destination, Slot, sprites_name }
import ./route
import ./saving
import ./source { FileId }

pub fn run(out: Destination) {
  // The guide mustn't outlast its sheets, but on a full disk they have to make room for it first.
  var is_guide_left = false
  empty_old_guide(out) catch _ { is_guide_left = true }

  count = delete_pictures(out)
  Console.print("Old pictures deleted: {count}")
  _ = Stdout.flush()  // The search may take minutes, and be interrupted.
  if is_guide_left { empty_old_guide(out) }
}

fn empty_old_guide(out: Destination) {
  if cleaned_places(out).has(:sprites) and io.exists(out.guide().path()) {
    saving.save(out, out.guide(), saving.guide_text([]))
  }
}

// A silhouette needs its file, and every link on the way to it.
fn spared_ids(out: Destination) -> List<FileId> {
  out.silhouettes.flat_map(silhouette => {
    silhouette.files() + route.links(silhouette.path).map(link => link.id)
  })
}

type Place = sprites | top

fn Place.path(self, out: Destination) -> Path {
  match self {
    :sprites => out.sprites()
    :top => out.folder
  }
}

// Returns the folders that are cleaned, in order. sprites/ has to be really there, and not a link.
fn cleaned_places(out: Destination) -> List<Place> {
  is_real = file_details.metadata(out.sprites(), false)?.kind == :folder
  if is_real { [:sprites, :top] } else { [:top] }
}

// Says whether a name in one of those folders is deleted. Only a picture's name is looked up, since
// another file mustn't stop the run just because it can't be looked at.
fn is_doomed(
  name: Str,
  look_up: fn() -> io.Stat? fails io.Error,
  is_spared: fn(FileId) -> Bool fails io.Error,
) -> Bool {
  name.ends_with(".ppm")
    and look_up() is some(stat)
    and stat.kind is not :folder
    and not is_spared(source.id_of(stat))
}

// Says whether --clean would delete this name, which may be in any folder.
pub fn would_delete(out: Destination, slot: Slot) -> Bool {
  cleaned_places(out).any(place => io.is_same_file(slot.folder, place.path(out)))
    and is_doomed(
      slot.name,
      () => io.Folder.open_to_read(slot.folder).stat(slot.name),
      id => spared_ids(out).has(id),
    )
}

// Returns how many pictures it deleted. It follows no link that's inside FOLDER.
fn delete_pictures(out: Destination) -> Int {
  // Every deletion is counted, and none of them failed.
  claim if succeeds {
    result == io.Folder.remove.calls.size and io.Folder.remove never failed
  }

  spared = spared_ids(out)
  top = io.Folder.open_to_edit(out.folder)
  var count = 0
  for place in cleaned_places(out) {
    count += match place {
      :sprites => delete_in(top.subfolder(sprites_name), spared)
      :top => delete_in(top, spared)
    }
  }

  count
}

fn delete_in(folder: io.Folder, spared: [FileId]) -> Int {
  // A name is only deleted if it was last seen to be neither a folder nor a silhouette.
  claim before io.Folder.remove(_, name, _) {
    last io.Folder.stat(_, name) returned some(stat)
      and stat.kind is not :folder
      and not spared.has(source.id_of(stat))
  }

  var count = 0

  // `list` would look up the other files too, and not say which one it had failed on.
  for name in folder.list_names() {
    if not is_doomed(name, () => folder.stat(name), id => spared.has(id)) { continue }
    folder.remove(name, durable: false)
    count += 1
  }

  count
}
