// The command: reads its options and silhouettes, holds the contest, and saves the pictures.
import cli
import error
import io
import json
import printf
import system
import ./action { Action, FrameCount }
import ./clean
import ./contest { Entry }
import ./drawing
import ./gang { GangSize, Rival }
import ./obstacle
import ./results
import ./search { Effort }
import ./source { Source }
import ./sprites { DirectionCount, Layout, Scale, Sheet }
import ./story
import ./thing { Thing }
import ./village
import ./wall

// A seed can only repeat if nothing else that varies gets in.
claim never uses Clock
claim never uses Random

// Every file is written by `save`. The only other changes are making folders and removing names.
claim never uses files except [
  files.read,
  io.make_folders,
  save,
  io.Folder.open_to_edit,
  io.Folder.remove,
]

// Nothing is searched for, made, saved or deleted until the run's files have passed their check.
claim before contest.hold { check_files returned _ }
claim before io.make_folders { check_files returned _ }
claim before save { check_files returned _ }
claim before io.Folder.remove { check_files returned _ }

// Only pictures are deleted, and none once the search has begun.
claim before io.Folder.remove(_, name, _) { name.ends_with(".ppm") }
claim before io.Folder.remove { contest.hold never called }

// Makes sprite sheets of children whose shadows pass for village things, and saves them in FOLDER.
data Options {
  folder: cli.File,
  seed: Int = 1,                   // chooses the children and their luck
  gang: GangSize = 5,              // how many rivals there are
  silhouette: List<cli.File>,      // a shape to attempt, as text or a PBM, PGM or PPM
  effort: Effort = 50,             // how long to search for poses
  frames: FrameCount = 8,          // columns in a sprite sheet
  directions: DirectionCount = 4,  // rows in a sprite sheet
  scale: Scale = 64,               // a sprite's pixels to a meter
  wall: WallTimes,                 // a row for the wall sheets: 00:00 to 02:59, or caught
  layers: Bool,                    // also save each sprite sheet's matte, body and shadow
  clean: Bool,                     // first delete every .ppm in FOLDER and its sprites/, even yours
} where silhouette.size <= gang, "each --silhouette needs a rival, so raise --gang"

type WallTimes = List<wall.Time> where it.size <= 8, "can be given at most 8 times"

Options is cli.Cli { folder as "FOLDER", wall as "--wall TIME" }

type BadSilhouette { message: Text }

fn read_thing(file: cli.File, edit inputs: List<Source>) -> Thing {
  {
    input = Source(file.path())
    contents = input.contents()
    inputs.push(input)
    Thing(thing.name_from(file.text()), contents)
  } catch e {
    message = match e {
      drawing.Problem(problem) => "{file.text()}: {problem.message}"
      io.Error(reason) => "{reason.unquoted()}"
    }

    fail BadSilhouette { message }
  }
}

const results_file = "results.ppm"
const village_file = "village.ppm"
const guide_file = "sheets.json"
const sprites_name = "sprites"

fn story_file(rival: Rival) -> Text { "{rival.child.name.lower_ascii()}.ppm" }

// If this is a link, it may go out of the folder and back in. The limits keep it from ending
// outside.
fn sprites_folder(folder: Path) -> Path {
  path: Path = "{folder}/{sprites_name}"
  path.any_links()
}

fn is_one_of(path: Path, inputs: [Source]) -> Bool {
  stat = io.stat(path.any_links()) else return false
  inputs.any(input => input.files().has(source.id_of(stat)))
}

fn refusal(name: Str) -> error.Error {
  error.other("saving {name} would replace a silhouette, so move it or use another folder")
}

// Returns the folder and the name of each file that a run saves. They're in the order that they're
// saved in, except that the rivals aren't ranked yet.
fn files_to_save(folder: Path, rivals: [Rival], layout: Layout) -> List<(Path, Text)> {
  var files = List<(Path, Text)>()
  for name in [results_file, village_file] { files.push((folder, name)) }
  for rival in rivals { files.push((folder, story_file(rival))) }
  files.push((sprites_folder(folder), guide_file))
  for rival in rivals {
    for action in Action.all {
      for name in sprites.file_names(rival, action, layout) {
        files.push((sprites_folder(folder), name))
      }
    }
  }

  files
}

// Fails at the first of a run's files that's a silhouette, or else at anything that's in the way.
fn check_files(
  folder: Path,
  files: [(Path, Text)],
  inputs: [Source],
  is_deleted: fn(Path, Str) -> Bool fails io.Error,
) {
  claim if succeeds { is_one_of never returned true }

  if io.stat(folder)?.kind != :folder { return }
  for (place, name) in files { check_file(place, name, inputs, is_deleted) }
  obstacle.check_subfolder(folder, sprites_folder(folder), is_deleted)
  for (place, name) in files { obstacle.check_name(place, name, is_deleted) }
}

fn check_file(
  folder: Path,
  name: Str,
  inputs: [Source],
  is_deleted: fn(Path, Str) -> Bool fails io.Error,
) {
  file: Path = "{folder}/{name}"

  // A link to a silhouette that's elsewhere does no harm if it's deleted first. What can't be
  // looked at is left to the checks that follow.
  is_silhouette = {
    is_harmless = is_deleted(folder, name) and not io.is_within(file.any_links(), folder)
    not is_harmless and is_one_of(file, inputs)
  } catch _ {
    return
  }

  if is_silhouette { fail refusal(name) }
}

fn save(folder: Path, name: Str, contents: [u8], inputs: [Source]) {
  // Nobody's silhouette is saved over, even if the folder changed during the search.
  claim before io.save(path, _, _) { is_one_of(path, inputs) returned false }

  file: Path = "{folder}/{name}"
  if is_one_of(file, inputs) { fail refusal(name) }
  io.save(file, contents, durable: false)
}

fn save_guides(folder: Path, guides: List<sprites.Guide>, inputs: [Source]) {
  save(folder, guide_file, json.pretty(json.encode(guides)) + "\n", inputs)
}

fn save_sheet(folder: Path, sheet: Sheet, inputs: [Source]) -> sprites.Guide {
  save(folder, sheet.guide.file, sheet.picture.to_ppm(), inputs)
  for (name, layer) in sheet.layers { save(folder, name, layer.to_ppm(), inputs) }
  sheet.guide
}

fn save_sprites(folder: Path, entries: [Entry], layout: Layout, inputs: [Source]) {
  io.make_folders(folder)

  // If this run stops partway, an earlier run's guide mustn't be left to describe its sheets.
  save_guides(folder, [], inputs)
  var guides = List<sprites.Guide>()
  for entry in entries {
    for action in Action.all {
      guides.push(save_sheet(folder, sprites.sheet(entry, action, layout), inputs))
      if not layout.wall_times.is_empty() {
        guides.push(save_sheet(folder, sprites.wall_sheet(entry, action, layout), inputs))
      }
    }
  }

  save_guides(folder, guides, inputs)
}

fn empty_old_guide(folder: Path, inputs: [Source]) {
  if clean.enters(folder) and io.exists("{folder}/{guide_file}") { save_guides(folder, [], inputs) }
}

fn clean_folder(folder: Path, inputs: [Source]) {
  // The guide mustn't outlast its sheets, but on a full disk they have to make room for it first.
  var is_guide_left = false
  empty_old_guide(sprites_folder(folder), inputs) catch _ { is_guide_left = true }

  count = clean.delete_pictures(folder, sprites_name, inputs)
  Console.print("Old pictures deleted: {count}")
  _ = Stdout.flush()  // The search may take minutes, and be interrupted.
  if is_guide_left { empty_old_guide(sprites_folder(folder), inputs) }
}

fn make_everything(options: Options, things: [Thing], inputs: [Source]) {
  claim if not options.clean { io.Folder.remove never called }
  claim before contest.hold { not options.clean or clean.delete_pictures returned _ }

  folder = options.folder.path()
  rivals = gang.gather(options.seed, options.gang)
  layout = Layout {
    frames: options.frames,
    directions: options.directions,
    scale: options.scale,
    wall_times: options.wall,
    has_layers: options.layers,
  }

  check_files(folder, files_to_save(folder, rivals, layout), inputs, (place, name) => {
    options.clean and clean.would_delete(folder, sprites_name, inputs, place, name)
  })

  io.make_folders(folder)
  if options.clean { clean_folder(folder, inputs) }
  entries = contest.hold(rivals, things, options.effort, options.seed)
  save(folder, results_file, results.sheet(entries, options.seed).to_ppm(), inputs)
  save(folder, village_file, village.sheet(entries).to_ppm(), inputs)
  for entry in entries {
    save(folder, story_file(entry.rival), story.sheet(entry).to_ppm(), inputs)
  }

  save_sprites(sprites_folder(folder), entries, layout, inputs)
  for line in results.summary(entries) { Console.print(printf.replace_control_chars(line)) }
}

fn main() -> u8 {
  claim if result is 1 | 2 { io.Folder.remove never called }

  options = cli.read<Options>("shadows") catch e { return cli.report(e) }
  var inputs = List<Source>()
  supplied = options.silhouette.map(file => read_thing(file, edit inputs)) catch e {
    return io.report(1, "shadows: {system.unquoted_line(e.message)}")
  }

  things = if supplied.is_empty() { thing.village_things() } else { supplied }
  make_everything(options, things, inputs) catch e { return io.report(3, "shadows: {e}") }
  0
}
