// The command: reads its options and silhouettes, holds the contest, and saves the pictures.
import cli
import file_details
import io
import printf
import system
import ./action { FrameCount }
import ./clean
import ./contest
import ./destination { Destination }
import ./drawing
import ./gang { GangSize }
import ./obstacle
import ./plan
import ./results
import ./saving
import ./search { Effort }
import ./source { Source }
import ./sprites { DirectionCount, Layout, Scale }
import ./thing { Thing }
import ./wall

// A seed can only repeat if nothing else that varies gets in.
claim never uses Clock
claim never uses Random

// Every file is written by `saving.save`. The only other changes are making folders and removing
// names.
claim never uses files except [
  files.read,
  io.make_folders,
  saving.save,
  io.Folder.open_to_edit,
  io.Folder.remove,
]

// No file's contents are read except a given silhouette's. Only `io.open` opens a file to read, and
// the rest of these deal with names, links and folders, or write.
claim before io.open(path) {
  any cli.read<Options> returned options {
    any file in options.silhouette { identical(path, file.path()) }
  }
}

claim never uses files except [
  io.open,
  io.File.read_all,
  io.File.stat,
  io.stat,
  io.exists,
  io.is_same_file,
  io.is_within,
  file_details.metadata,
  file_details.link_target,
  io.Folder.open_to_read,
  io.Folder.open_to_edit,
  io.Folder.subfolder,
  io.Folder.list_names,
  io.Folder.stat,
  io.Folder.remove,
  io.make_folders,
  io.save,
]

// Nothing is searched for, made, saved or deleted until the run's files have passed their check.
claim before contest.hold { obstacle.check returned _ }
claim before io.make_folders { obstacle.check returned _ }
claim before saving.save { obstacle.check returned _ }
claim before io.Folder.remove { obstacle.check returned _ }

// Only pictures are deleted, and none once the search has begun.
claim before io.Folder.remove(_, name, _) { name.ends_with(".ppm") }
claim before io.Folder.remove { contest.hold never called }

// Makes sprite sheets of children whose shadows pass for village things, and saves them in FOLDER.
data Options {
  folder: cli.File,
  seed: Int = 1,                   // chooses the children and their luck
  gang: GangSize = 5,              // how many rivals there are
  silhouette: List<cli.File>,      // a shape to attempt, as text or a PBM, PGM or PPM
  effort: Effort = 50,             // how long to search for poses
  frames: FrameCount = 8,          // columns in a sprite sheet
  directions: DirectionCount = 4,  // rows in a sprite sheet
  scale: Scale = 64,               // a sprite's pixels to a meter
  wall: WallTimes,                 // a row for the wall sheets: 00:00 to 02:59, or caught
  layers: Bool,                    // also save each sprite sheet's matte, body and shadow
  clean: Bool,                     // first delete every .ppm in FOLDER and its sprites/, even yours
} where silhouette.size <= gang, "each --silhouette needs a rival, so raise --gang"

type WallTimes = List<wall.Time> where it.size <= 8, "can be given at most 8 times"

Options is cli.Cli { folder as "FOLDER", wall as "--wall TIME" }

type BadSilhouette { message: Text }

fn read_thing(file: cli.File, edit silhouettes: List<Source>) -> Thing {
  {
    silhouette = Source(file.path())
    contents = silhouette.contents()
    silhouettes.push(silhouette)
    Thing(thing.name_from(file.text()), contents)
  } catch e {
    message = match e {
      drawing.Problem(problem) => "{file.text()}: {problem.message}"
      io.Error(reason) => "{reason.unquoted()}"
    }

    fail BadSilhouette { message }
  }
}

fn make_everything(options: Options, things: [Thing], out: Destination) {
  claim if not options.clean { io.Folder.remove never called }
  claim before contest.hold { not options.clean or clean.delete_pictures returned _ }

  rivals = gang.gather(options.seed, options.gang)
  layout = Layout {
    frames: options.frames,
    directions: options.directions,
    scale: options.scale,
    wall_times: options.wall,
    has_layers: options.layers,
  }

  // The rivals aren't ranked yet, so their files are checked in the order that they entered.
  files = plan.steps(out, rivals, layout).flat_map(step => step.files())
  obstacle.check(out, files, options.clean)
  io.make_folders(out.folder)
  if options.clean { clean.run(out) }
  entries = contest.hold(rivals, things, options.effort, options.seed)
  steps = plan.steps(out, entries.map(entry => entry.rival), layout)
  saving.carry_out(out, steps, entries, layout, options.seed)
  for line in results.summary(entries) { Console.print(printf.replace_control_chars(line)) }
}

fn main() -> u8 {
  claim if result is 1 | 2 { io.Folder.remove never called }

  options = cli.read<Options>("shadows") catch e { return cli.report(e) }
  var out = Destination { folder: options.folder.path() }
  supplied = options.silhouette.map(file => read_thing(file, edit out.silhouettes)) catch e {
    return io.report(1, "shadows: {system.unquoted_line(e.message)}")
  }

  things = if supplied.is_empty() { thing.village_things() } else { supplied }
  make_everything(options, things, out) catch e { return io.report(3, "shadows: {e}") }
  0
}
