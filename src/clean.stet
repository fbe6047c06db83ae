// Carries out --clean, which deletes the old pictures before a run and empties their guide.
import file_details
import io
import ./destination { Destination, Slot, sprites_name }
import ./route
import ./saving
import ./source { FileId }

pub fn run(out: Destination) {
  // The guide mustn't outlast its sheets, but on a full disk they have to make room for it first.
  var is_guide_left = false
  empty_old_guide(out) catch _ { is_guide_left = true }

  count = delete_pictures(out)
  Console.print("Old pictures deleted: {count}")
  _ = Stdout.flush()  // The search may take minutes, and be interrupted.
  if is_guide_left { empty_old_guide(out) }
}

fn empty_old_guide(out: Destination) {
  if enters(out.sprites()) and io.exists(out.guide().path()) {
    saving.save(out, out.guide(), saving.guide_text([]))
  }
}

// A silhouette needs its file, and every link on the way to it.
fn spared_ids(out: Destination) -> List<FileId> {
  out.silhouettes.flat_map(silhouette => {
    silhouette.files() + route.links(silhouette.path).map(link => link.id)
  })
}

fn is_picture(name: Str) -> Bool { name.ends_with(".ppm") }

fn stays(stat: io.Stat, spared: [FileId]) -> Bool {
  stat.kind is :folder or spared.has(source.id_of(stat))
}

fn delete_in(folder: io.Folder, spared: [FileId]) -> Int {
  // A name is only deleted if it was last seen to be neither a folder nor a silhouette.
  claim before io.Folder.remove(_, name, _) {
    last io.Folder.stat(_, name) returned some(stat)
      and stat.kind is not :folder
      and not spared.has(source.id_of(stat))
  }

  var count = 0

  // `list` would look up the other files too, and not say which one it had failed on.
  for name in folder.list_names() {
    if not is_picture(name) { continue }
    stat = folder.stat(name) else continue
    if stays(stat, spared) { continue }

    folder.remove(name, durable: false)
    count += 1
  }

  count
}

// A subfolder is only cleaned if it's really there, and not behind a link.
fn enters(subfolder: Path) -> Bool { file_details.metadata(subfolder, false)?.kind == :folder }

// Deletes the pictures that are directly in FOLDER or its sprites/, apart from the silhouettes, and
// returns how many it deleted. It follows no link that's inside FOLDER.
fn delete_pictures(out: Destination) -> Int {
  // Every deletion is counted, and none of them failed.
  claim if succeeds {
    result == io.Folder.remove.calls.size and io.Folder.remove never failed
  }

  spared = spared_ids(out)
  folder = io.Folder.open_to_edit(out.folder)
  below = if enters(out.sprites()) { delete_in(folder.subfolder(sprites_name), spared) } else { 0 }
  below + delete_in(folder, spared)
}

// Says whether `delete_pictures` would delete this name, which may be in any folder.
pub fn would_delete(out: Destination, slot: Slot) -> Bool {
  is_cleaned = io.is_same_file(slot.folder, out.folder)
    or (enters(out.sprites()) and io.is_same_file(slot.folder, out.sprites()))
  is_cleaned
    and is_picture(slot.name)
    and io.Folder.open_to_read(slot.folder).stat(slot.name) is some(stat)
    and not stays(stat, spared_ids(out))
}
