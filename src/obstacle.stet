// Refuses a run for what's on the disk where it has to save.
import error
import file_details
import io
import ./clean
import ./destination { Destination, Slot }
import ./route

fn refusal(problem: LogLine) -> error.Error {
  error.other("{problem}, so move it or use another folder")
}

pub fn silhouette_refusal(file: Slot) -> error.Error {
  refusal("saving {file.name} would replace a silhouette")
}

// Fails at the first of a run's files that's a silhouette, or else at anything that's in the way.
pub fn check(out: Destination, files: [Slot], will_clean: Bool) {
  claim if succeeds { Destination.is_silhouette never returned true }

  if io.stat(out.folder)?.kind != :folder { return }
  site = Site { out, will_clean }
  for file in files { site.check_for_silhouette(file) }
  site.check_sprites_folder()
  for file in files { site.check_kind(file) }
}

// The destination as the run will find it when it comes to save, which is after any cleaning.
type Site { out: read Destination, will_clean: Bool }

fn Site.is_deleted(self, slot: Slot) -> Bool { @will_clean and clean.would_delete(@out, slot) }

// Such a link is gone before the run saves, so it doesn't matter what it leads to.
fn Site.is_deleted_link_to_elsewhere(self, file: Slot) -> Bool {
  @is_deleted(file) and not io.is_within(file.path().any_links(), file.folder)
}

fn Site.leads_to_silhouette(self, file: Slot) -> Bool {
  not @is_deleted_link_to_elsewhere(file) and @out.is_silhouette(file.path())
}

fn Site.check_for_silhouette(self, file: Slot) {
  // If a name can't be followed, as in a loop of links, the later checks say what's wrong with it.
  is_silhouette = @leads_to_silhouette(file) catch io.Error(_) { false }
  if is_silhouette { fail silhouette_refusal(file) }
}

// It may be missing. If it's a link, that has to work after the deleting too.
fn Site.check_sprites_folder(self) {
  (folder, sprites) = (@out.folder, @out.sprites())
  match file_details.metadata(sprites, false)?.kind {
    none | some(:folder) => {}
    some(:link) => if not leads_inside(sprites, folder) {
      fail refusal("{sprites} is a link that doesn't lead to a folder inside {folder}")
    }
    else => fail refusal("{sprites} isn't a folder, and this run has to save its sheets there")
  }

  for link in route.links(sprites) {
    if @is_deleted(link.slot) {
      fail refusal("{link.slot.path()} is a link on the way to {sprites} that --clean would delete")
    }
  }
}

fn leads_inside(link: Path, folder: Path) -> Bool {
  target = io.stat(link) catch io.Error { reason: :invalid, .. } { none }  // The links form a loop.
  target?.kind == :folder and io.is_within(link, folder) and not io.is_same_file(link, folder)
}

// Only a file can be saved over.
fn Site.check_kind(self, file: Slot) {
  found = file_details.metadata(file.path(), false) else return
  if found.kind is :file or @is_deleted(file) { return }
  kind: LogLine = match found.kind {
    :folder => "a folder"
    :link => "a link"
    else => "a pipe, a socket or a device"
  }

  fail refusal("{file.path()} is {kind} where this run has to save a file")
}
