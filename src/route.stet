// Finds the links that a path goes through.
import file_details
import io
import system
import ./source { FileId }

// No system follows more links than this in one path.
const max_links = 64

// Follows a path a name at a time, as the system does, for as far as it leads.
pub fn links(path: Path) -> List<FileId> {
  // A link chooses where this looks next, so it may only look at names, and never into a file.
  claim never uses files except [file_details.metadata, file_details.link_target]

  var found = List<FileId>(), behind = "", ahead = path.display()
  while not ahead.is_empty() and found.size < max_links {
    (name, rest) = ahead.cut('/')
    here = system.any_path(behind + name + if name.is_empty() { "/" } else { "" })
    file = file_details.metadata(here, false) else break
    if file.kind is not :link {
      (behind, ahead) = ("{behind}{name}/", rest else "")
      continue
    }

    found.push(FileId { device: file.device, inode: file.inode })

    // Links in /proc, where /dev/stdin leads, can't be read. They stand for a file that's open.
    target = file_details.link_target(here) catch io.Error { reason: :denied, .. } { break }
    if target.starts_with("/") { behind = "" }
    ahead = "{system.decode_file_name(target)}/{rest else ""}"
  }

  found
}
