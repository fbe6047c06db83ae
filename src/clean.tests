import file_details { make_symlink }
import random
import system { FakeDisk, FakeStdout }
import ./saved { check_guides, save_small_sprites }
import ./source { Source }

with Fs, Disk, FileInfo, FileControl = FakeDisk.new(), Stdout = FakeStdout.new()

fn put(files: [Text]) {
  for file in files { Fs.files[file] = copy file.bytes }
}

fn sparing(silhouettes: [Path]) -> Destination {
  Destination { folder: "out", silhouettes: silhouettes.map(path => Source(path)) }
}

fn is_intact(file: Str) -> Bool { Fs.files.get(file)?.utf8_lossy() == file }

test "a file goes just when its name ends in .ppm and it's directly in one of the two folders" {
  pictures: List<Text> = ["a.ppm", ".ppm", ".hidden.ppm", "a.txt.ppm", "två ord.ppm", "-a.ppm"]
  others: List<Text> = ["a.PPM", "a.Ppm", "a.ppm.bak", "a.ppm ", "appm", "ppm", "sheets.json"]
  elsewhere: List<Text> = [
    "", "sprites/", "out2/", "out/album.ppm/", "out/album.ppm/sprites/", "out/sprites2/",
    "out/sprites/more.ppm/", "out/sprites/sprites/",
  ]
  doomed = pictures.flat_map(name => ["out/{name}", "out/sprites/{name}"])
  kept = others.flat_map(name => ["out/{name}", "out/sprites/{name}"])
    + elsewhere.flat_map(folder => (pictures + others).map(name => folder + name))
  put(doomed + kept)
  io.make_folders("out/empty.ppm")
  io.make_folders("out/sprites/empty.ppm")

  expect delete_pictures(sparing([])) == doomed.size
  expect Fs.files.size == kept.size and kept.all(file => is_intact(file))
  expect Fs.is_folder("out/empty.ppm") and Fs.is_folder("out/sprites/empty.ppm")
  expect delete_pictures(sparing([])) == 0
}

test "a link is deleted itself, wherever it leads" {
  kept: List<Text> = ["far.ppm", "album/a.ppm", "out/notes.txt"]
  put(kept)
  make_symlink("/here/far.ppm", "out/outside.ppm")
  make_symlink("/here/album", "out/folder.ppm")
  make_symlink("notes.txt", "out/inside.ppm")
  make_symlink("lost", "out/dangling.ppm")
  make_symlink("loop.ppm", "out/loop.ppm")
  make_symlink("/here/far.ppm", "out/shortcut")

  expect delete_pictures(sparing([])) == 5
  expect io.list_names("out") == ["notes.txt", "shortcut"]
  expect kept.all(file => is_intact(file))
}

test "nothing is deleted behind a link that's in the subfolder's place" {
  kept: List<Text> = ["album/a.ppm", "out/album/a.ppm"]
  put(kept + ["out/a.ppm"])
  match each(0..4) {
    0 => make_symlink("/here/album", "out/sprites")
    1 => make_symlink("album", "out/sprites")
    2 => make_symlink("/here/out", "out/sprites")
    else => put(["out/sprites"])
  }

  expect delete_pictures(sparing([])) == 1
  expect io.list_names("out") == ["album", "sprites"] and kept.all(file => is_intact(file))
}

test "a picture that can't be deleted is named" {
  put(["out/a.ppm", "out/sprites/b.ppm"])
  file_details.chmod("out/sprites", 0o555)
  expect delete_pictures(sparing([])) fails io.Error {
    path: "out/sprites/b.ppm",
    reason: :denied,
    ..,
  }

  expect is_intact("out/a.ppm") and is_intact("out/sprites/b.ppm")
}

test "a file of another kind isn't in the way, even if it can't be looked at" {
  put(["out/a.ppm", "out/private.txt"])
  Fs.denied = ["out/private.txt"]
  expect delete_pictures(sparing([])) == 1
}

test "a link in the middle of the way to a silhouette stays" {
  put(["out/real.ppm"])
  make_symlink("real.ppm", "out/mid.ppm")
  make_symlink("mid.ppm", "out/top.ppm")
  expect delete_pictures(sparing(["out/top.ppm"])) == 0
  expect io.read_text("out/top.ppm") == "out/real.ppm"
}

const places: List<Text> = ["out", "out/sprites", "out/album", "far"]

// Builds a maze of links to files, to folders and to each other, in the places that are cleaned and
// in some that aren't. Returns the links, and many paths that lead through them to a file.
fn make_maze(edit rng: random.Rng) -> (List<Text>, List<Text>) {
  put(places.map(place => "{place}/real.ppm"))
  var links = List<Text>(), ways: List<List<Text>> = places.map(place => [place])
  var files = places.map(place => "{place}/real.ppm")
  for i in 0..8 {
    (home, goal) = (places[rng.below(places.size)], rng.below(places.size))
    name = "{i}" + if rng.chance(0.8) { ".ppm" } else { "" }
    way_to_link = ways[places.find(home) else panic("it's a place")].last() else panic("no way")
    links.push("{home}/{name}")

    is_to_file = rng.chance(0.5)
    choices = if is_to_file { files } else { ways[goal] }
    target = choices[max(rng.below(choices.size), rng.below(choices.size))]
    top = if rng.chance(0.3) { "/here/" } else { "../".repeat(home.count("/") + 1) }
    make_symlink(system.any_path(top + target), system.any_path("{home}/{name}"))
    if is_to_file {
      files.push("{way_to_link}/{name}")
    } else {
      ways[goal].push("{way_to_link}/{name}")
      files.push("{way_to_link}/{name}/" + if goal == 1 { "../real.ppm" } else { "real.ppm" })
    }
  }

  (links, files)
}

fn is_needed(name: Str, paths: [Path]) -> Bool {
  io.rename(system.any_path(name), "aside")
  is_missed = paths.any(path => io.stat(path) is none)
  io.rename("aside", system.any_path(name))
  is_missed
}

test "a picture stays just if a silhouette can't be reached without it" (seed: u16) {
  var rng = random.new(seed)
  (links, files) = make_maze(edit rng)

  // A maze can be deeper than the system will go.
  paths = [files[files.size - 1], files[rng.below(files.size)]]
    .map(file => system.any_path(file))
    .filter(path => (io.stat(path) is not none) catch io.Error { reason: :invalid, .. } { false })
  drawings = paths.map(path => io.read_text(path))
  names = links + places.map(place => "{place}/real.ppm")
  doomed = names.filter(name => {
    name.ends_with(".ppm")
      and name.cut_last('/').0 is "out" | "out/sprites"
      and not is_needed(name, paths)
  })

  out = sparing(paths)
  for file in names {
    (place, some(name)) = file.cut_last('/') else panic("it's in a folder")
    expect would_delete(out, Slot { folder: system.any_path(place), name }) == doomed.has(file)
  }

  expect delete_pictures(out) == doomed.size
  expect paths.map(path => io.read_text(path)) == drawings
  expect names.filter(name => file_details.metadata(system.any_path(name), false) is none) == doomed
}

test "whichever change to the disk fails during --clean, the guide fits the sheets" {
  set_time_limit(120s)
  save_small_sprites(3)
  change = each(0..16)
  Fs.failing_changes = [change]
  run(Destination { folder: "." }) catch _ {}
  check_guides(name => Fs.files.get("sprites/{name}"))

  // By the last choice, there's no change left to fail.
  if change == 15 { expect not Fs.failing_changes.is_empty() }
}

test "--clean makes room on a full disk, and then empties the guide" {
  save_small_sprites(3)
  Fs.free_bytes = 0
  run(Destination { folder: "." })
  expect Fs.files.keys() == ["sprites/sheets.json"]
  expect Fs.files["sprites/sheets.json"].utf8_lossy() == "[]\n"
}

test "in a locked folder, the picture is named and not the guide" {
  for name in ["old.ppm", "sheets.json"] { Fs.write_file("out/sprites/{name}", "#") }
  file_details.chmod("out/sprites", 0o555)
  expect run(sparing([])) fails io.Error { path: "out/sprites/old.ppm", .. }
}

test "--clean makes no guide where there was none" {
  Fs.write_file("out/sprites/old.ppm", "#")
  run(sparing([]))
  expect Fs.files.is_empty()
}

test "--clean leaves the guide that's behind a link" {
  Fs.write_file("out/keep/sheets.json", "the guide")
  make_symlink("keep", "out/sprites")
  run(sparing([]))
  expect io.read_text("out/keep/sheets.json") == "the guide"
}

test "wherever links lead, --clean changes only what's really in FOLDER and its sprites/" {
  for folder in ["out", "out/keep", "out/keep/sprites", "far"] {
    for name in ["old.ppm", "sheets.json"] { Fs.write_file("{folder}/{name}", name) }
  }

  make_symlink("keep", "out/hop")
  target = each("keep", "keep/sprites", "hop", "/here/out/keep", "../out/keep", "../far", ".")
  if each(false, true) {
    make_symlink(system.any_path(target), "out/sprites")
  } else {
    io.make_folders("out/sprites")
    for name in ["old.ppm", "sheets.json"] {
      beyond = if target.starts_with("/") { target } else { "../{target}" }
      make_symlink(system.any_path("{beyond}/{name}"), "out/sprites/{name}")
    }
  }

  var expected = copy Fs.files
  expected.retain((file, _) => file != "out/old.ppm")

  // The guide is tried a second time if there's no room for it at first.
  Fs.free_bytes = each(0, 1000)

  // It's a link.
  run(sparing([])) catch io.Error { path: "out/sprites/sheets.json", .. } {}

  expect Fs.files == expected
}
