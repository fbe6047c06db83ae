// Refuses a run for what's on the disk where it has to save. Each check is given a function that
// says whether the run will first delete a name from a folder.
import error
import file_details
import io
import ./route

fn refusal(obstacle: Path, problem: LogLine) -> error.Error {
  error.other("{obstacle} {problem}, so move it or use another folder")
}

// Only a file can be saved over.
pub fn check_name(folder: Path, name: Str, is_deleted: fn(Path, Str) -> Bool fails io.Error) {
  path: Path = "{folder}/{name}"
  found = file_details.metadata(path, false) else return
  if found.kind is :file or is_deleted(folder, name) { return }
  fail refusal(path, match found.kind {
    :folder => "is a folder where this run has to save a file"
    :link => "is a link where this run has to save a file"
    else => "is a pipe, a socket or a device where this run has to save a file"
  })
}

// The subfolder may be missing. If it's a link, that has to work after the deleting too.
pub fn check_subfolder(
  folder: Path,
  subfolder: Path,
  is_deleted: fn(Path, Str) -> Bool fails io.Error,
) {
  match file_details.metadata(subfolder, false)?.kind {
    none | some(:folder) => {}
    some(:link) => if not leads_inside(subfolder, folder) {
      fail refusal(subfolder, "is a link that doesn't lead to a folder inside {folder}")
    }
    else => fail refusal(subfolder, "isn't a folder, and this run has to save its sheets there")
  }

  for link in route.links(subfolder) {
    if is_deleted(link.folder, link.name) {
      fail refusal(link.path(), "is a link on the way to {subfolder} that --clean would delete")
    }
  }
}

fn leads_inside(link: Path, folder: Path) -> Bool {
  target = io.stat(link) catch io.Error { reason: :invalid, .. } { none }  // The links form a loop.
  target?.kind == :folder and io.is_within(link, folder) and not io.is_same_file(link, folder)
}
