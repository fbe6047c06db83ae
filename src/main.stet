// The command: reads its options and silhouettes, holds the contest, and saves the pictures.
import cli
import io
import json
import printf
import system
import ./action { Action, FrameCount }
import ./clean
import ./contest { Entry }
import ./destination { Destination, Slot }
import ./drawing
import ./gang { GangSize, Rival }
import ./obstacle
import ./results
import ./search { Effort }
import ./source { Source }
import ./sprites { DirectionCount, Layout, Scale, Sheet }
import ./story
import ./thing { Thing }
import ./village
import ./wall

// A seed can only repeat if nothing else that varies gets in.
claim never uses Clock
claim never uses Random

// Every file is written by `save`. The only other changes are making folders and removing names.
claim never uses files except [
  files.read,
  io.make_folders,
  save,
  io.Folder.open_to_edit,
  io.Folder.remove,
]

// Nothing is searched for, made, saved or deleted until the run's files have passed their check.
claim before contest.hold { obstacle.check returned _ }
claim before io.make_folders { obstacle.check returned _ }
claim before save { obstacle.check returned _ }
claim before io.Folder.remove { obstacle.check returned _ }

// Only pictures are deleted, and none once the search has begun.
claim before io.Folder.remove(_, name, _) { name.ends_with(".ppm") }
claim before io.Folder.remove { contest.hold never called }

// Makes sprite sheets of children whose shadows pass for village things, and saves them in FOLDER.
data Options {
  folder: cli.File,
  seed: Int = 1,                   // chooses the children and their luck
  gang: GangSize = 5,              // how many rivals there are
  silhouette: List<cli.File>,      // a shape to attempt, as text or a PBM, PGM or PPM
  effort: Effort = 50,             // how long to search for poses
  frames: FrameCount = 8,          // columns in a sprite sheet
  directions: DirectionCount = 4,  // rows in a sprite sheet
  scale: Scale = 64,               // a sprite's pixels to a meter
  wall: WallTimes,                 // a row for the wall sheets: 00:00 to 02:59, or caught
  layers: Bool,                    // also save each sprite sheet's matte, body and shadow
  clean: Bool,                     // first delete every .ppm in FOLDER and its sprites/, even yours
} where silhouette.size <= gang, "each --silhouette needs a rival, so raise --gang"

type WallTimes = List<wall.Time> where it.size <= 8, "can be given at most 8 times"

Options is cli.Cli { folder as "FOLDER", wall as "--wall TIME" }

type BadSilhouette { message: Text }

fn read_thing(file: cli.File, edit silhouettes: List<Source>) -> Thing {
  {
    silhouette = Source(file.path())
    contents = silhouette.contents()
    silhouettes.push(silhouette)
    Thing(thing.name_from(file.text()), contents)
  } catch e {
    message = match e {
      drawing.Problem(problem) => "{file.text()}: {problem.message}"
      io.Error(reason) => "{reason.unquoted()}"
    }

    fail BadSilhouette { message }
  }
}

fn results_file(out: Destination) -> Slot { Slot { folder: out.folder, name: "results.ppm" } }

fn village_file(out: Destination) -> Slot { Slot { folder: out.folder, name: "village.ppm" } }

fn story_file(out: Destination, rival: Rival) -> Slot {
  Slot { folder: out.folder, name: "{rival.child.name.lower_ascii()}.ppm" }
}

// Returns each file that a run saves. They're in the order that they're saved in, except that the
// rivals aren't ranked yet.
fn files_to_save(out: Destination, rivals: [Rival], layout: Layout) -> List<Slot> {
  var files: List<Slot> = [results_file(out), village_file(out)]
  for rival in rivals { files.push(story_file(out, rival)) }
  files.push(out.guide())
  for rival in rivals {
    for action in Action.all {
      for name in sprites.file_names(rival, action, layout) {
        files.push(Slot { folder: out.sprites(), name })
      }
    }
  }

  files
}

fn save(out: Destination, file: Slot, contents: [u8]) {
  // Nobody's silhouette is saved over, even if the folder changed during the search.
  claim before io.save(path, _, _) { Destination.is_silhouette(out, path) returned false }

  path = file.path()
  if out.is_silhouette(path) { fail obstacle.silhouette_refusal(file) }
  io.save(path, contents, durable: false)
}

fn save_guides(out: Destination, guides: List<sprites.Guide>) {
  save(out, out.guide(), json.pretty(json.encode(guides)) + "\n")
}

fn save_sheet(out: Destination, sheet: Sheet) -> sprites.Guide {
  folder = out.sprites()
  save(out, Slot { folder, name: sheet.guide.file }, sheet.picture.to_ppm())
  for (name, layer) in sheet.layers { save(out, Slot { folder, name }, layer.to_ppm()) }
  sheet.guide
}

fn save_sprites(out: Destination, entries: [Entry], layout: Layout) {
  io.make_folders(out.sprites())

  // If this run stops partway, an earlier run's guide mustn't be left to describe its sheets.
  save_guides(out, [])
  var guides = List<sprites.Guide>()
  for entry in entries {
    for action in Action.all {
      guides.push(save_sheet(out, sprites.sheet(entry, action, layout)))
      if not layout.wall_times.is_empty() {
        guides.push(save_sheet(out, sprites.wall_sheet(entry, action, layout)))
      }
    }
  }

  save_guides(out, guides)
}

fn empty_old_guide(out: Destination) {
  if clean.enters(out.sprites()) and io.exists(out.guide().path()) { save_guides(out, []) }
}

fn clean_folder(out: Destination) {
  // The guide mustn't outlast its sheets, but on a full disk they have to make room for it first.
  var is_guide_left = false
  empty_old_guide(out) catch _ { is_guide_left = true }

  count = clean.delete_pictures(out)
  Console.print("Old pictures deleted: {count}")
  _ = Stdout.flush()  // The search may take minutes, and be interrupted.
  if is_guide_left { empty_old_guide(out) }
}

fn make_everything(options: Options, things: [Thing], out: Destination) {
  claim if not options.clean { io.Folder.remove never called }
  claim before contest.hold { not options.clean or clean.delete_pictures returned _ }

  rivals = gang.gather(options.seed, options.gang)
  layout = Layout {
    frames: options.frames,
    directions: options.directions,
    scale: options.scale,
    wall_times: options.wall,
    has_layers: options.layers,
  }

  obstacle.check(out, files_to_save(out, rivals, layout), options.clean)
  io.make_folders(out.folder)
  if options.clean { clean_folder(out) }
  entries = contest.hold(rivals, things, options.effort, options.seed)
  save(out, results_file(out), results.sheet(entries, options.seed).to_ppm())
  save(out, village_file(out), village.sheet(entries).to_ppm())
  for entry in entries {
    save(out, story_file(out, entry.rival), story.sheet(entry).to_ppm())
  }

  save_sprites(out, entries, layout)
  for line in results.summary(entries) { Console.print(printf.replace_control_chars(line)) }
}

fn main() -> u8 {
  claim if result is 1 | 2 { io.Folder.remove never called }

  options = cli.read<Options>("shadows") catch e { return cli.report(e) }
  var out = Destination { folder: options.folder.path() }
  supplied = options.silhouette.map(file => read_thing(file, edit out.silhouettes)) catch e {
    return io.report(1, "shadows: {system.unquoted_line(e.message)}")
  }

  things = if supplied.is_empty() { thing.village_things() } else { supplied }
  make_everything(options, things, out) catch e { return io.report(3, "shadows: {e}") }
  0
}
