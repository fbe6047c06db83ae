import file_details { make_symlink }
import system { FakeDisk }

with Fs, Disk, FileInfo, FileControl = FakeDisk.new()

fn put(files: [Text]) {
  for file in files { Fs.files[file] = copy file.bytes }
}

fn is_intact(file: Str) -> Bool { Fs.files.get(file)?.utf8_lossy() == file }

test "a file goes just when its name ends in .ppm and it's directly in one of the two folders" {
  pictures: List<Text> = ["a.ppm", ".ppm", ".hidden.ppm", "a.txt.ppm", "två ord.ppm", "-a.ppm"]
  others: List<Text> = ["a.PPM", "a.Ppm", "a.ppm.bak", "a.ppm ", "appm", "ppm", "sheets.json"]
  elsewhere: List<Text> = [
    "", "sprites/", "out2/", "out/album.ppm/", "out/album.ppm/sprites/", "out/sprites2/",
    "out/sprites/more.ppm/", "out/sprites/sprites/",
  ]
  doomed = pictures.flat_map(name => ["out/{name}", "out/sprites/{name}"])
  kept = others.flat_map(name => ["out/{name}", "out/sprites/{name}"])
    + elsewhere.flat_map(folder => (pictures + others).map(name => folder + name))
  put(doomed + kept)
  io.make_folders("out/empty.ppm")
  io.make_folders("out/sprites/empty.ppm")

  expect delete_pictures("out", "sprites", []) == doomed.size
  expect Fs.files.size == kept.size and kept.all(file => is_intact(file))
  expect Fs.is_folder("out/empty.ppm") and Fs.is_folder("out/sprites/empty.ppm")
  expect delete_pictures("out", "sprites", []) == 0
}

test "a link is deleted itself, wherever it leads" {
  kept: List<Text> = ["far.ppm", "album/a.ppm", "out/notes.txt"]
  put(kept)
  make_symlink("/here/far.ppm", "out/outside.ppm")
  make_symlink("/here/album", "out/folder.ppm")
  make_symlink("notes.txt", "out/inside.ppm")
  make_symlink("lost", "out/dangling.ppm")
  make_symlink("loop.ppm", "out/loop.ppm")
  make_symlink("/here/far.ppm", "out/shortcut")

  expect delete_pictures("out", "sprites", []) == 5
  expect io.list_names("out") == ["notes.txt", "shortcut"]
  expect kept.all(file => is_intact(file))
}

test "nothing is deleted behind a link that's in the subfolder's place" {
  kept: List<Text> = ["album/a.ppm", "out/album/a.ppm"]
  put(kept + ["out/a.ppm"])
  match each(0..4) {
    0 => make_symlink("/here/album", "out/sprites")
    1 => make_symlink("album", "out/sprites")
    2 => make_symlink("/here/out", "out/sprites")
    else => put(["out/sprites"])
  }

  expect delete_pictures("out", "sprites", []) == 1
  expect io.list_names("out") == ["album", "sprites"] and kept.all(file => is_intact(file))
}

test "a picture that can't be deleted is named" {
  put(["out/a.ppm", "out/sprites/b.ppm"])
  file_details.chmod("out/sprites", 0o555)
  expect delete_pictures("out", "sprites", []) fails io.Error {
    path: "out/sprites/b.ppm",
    reason: :denied,
    ..,
  }

  expect is_intact("out/a.ppm") and is_intact("out/sprites/b.ppm")
}

test "a file of another kind isn't in the way, even if it can't be looked at" {
  put(["out/a.ppm", "out/private.txt"])
  Fs.denied = ["out/private.txt"]
  expect delete_pictures("out", "sprites", []) == 1
}

test "a link in the middle of the way to a silhouette stays" {
  put(["out/real.ppm"])
  make_symlink("real.ppm", "out/mid.ppm")
  make_symlink("mid.ppm", "out/top.ppm")
  expect delete_pictures("out", "sprites", [Source("out/top.ppm")]) == 0
  expect io.read_text("out/top.ppm") == "out/real.ppm"
}
