// Finds the links that a path goes through.
import file_details
import io
import system
import ./destination { Slot }
import ./source { FileId }

// No system follows more links than this in one path.
const max_links = 64

pub data Link { slot: Slot, id: FileId }

fn names_from_last(path: Str) -> List<Text> {
  path.split('/').filter(name => name is not "" | ".").reversed().map(name => "{name}")
}

// Follows a path a name at a time, as the system does, for as far as it leads.
pub fn links(path: Path) -> List<Link> {
  // A link chooses where this looks next, so it may only look at names, and never into a file.
  claim never uses files except [file_details.metadata, file_details.link_target]

  var found = List<Link>(), ahead = names_from_last(path.display())
  var behind: Text = if path.display().starts_with("/") { "" } else { "." }
  while found.size < max_links and ahead.pop() is some(name) {
    here = system.any_path("{behind}/{name}")
    file = file_details.metadata(here, false) else break
    if file.kind is not :link {
      behind += "/{name}"
      continue
    }

    folder = system.any_path(if behind.is_empty() { "/" } else { behind })
    id = FileId { device: file.device, inode: file.inode }
    found.push(Link { slot: Slot { folder, name }, id })

    // Links in /proc, where /dev/stdin leads, can't be read. They stand for a file that's open.
    target = file_details.link_target(here) catch io.Error { reason: :denied, .. } { break }
    if target.starts_with("/") { behind = "" }
    ahead.append(names_from_last(system.decode_file_name(target)))
  }

  found
}
