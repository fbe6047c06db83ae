// The files that a run's silhouettes came from.
import io

// What a file is known by, under any of its names.
pub data FileId { device: Int, inode: Int }

pub fn id_of(stat: io.Stat) -> FileId { FileId { device: stat.device, inode: stat.inode } }

// The file is kept open, so that if it's deleted, no new file can be given its id.
pub type Source { pub readonly path: Path, file: io.File }

pub fn Source.new(path: Path) -> Source { Source { path, file: io.open(path) } }

pub fn Source.contents(self) -> List<u8> { @file.read_all() }

// Returns the file that was read, wherever it is now, and any that has taken its place since.
pub fn Source.files(self) -> List<FileId> {
  [@file.stat(), io.stat(@path)].filter_map(stat => stat.map(id_of))
}
