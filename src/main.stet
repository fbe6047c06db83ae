// The command: reads its options and silhouettes, holds the contest, and saves the pictures.
import cli
import error
import io
import json
import printf
import system
import ./action { Action, FrameCount }
import ./contest { Entry }
import ./drawing
import ./gang { GangSize }
import ./results
import ./search { Effort }
import ./sprites { DirectionCount, Layout, Scale }
import ./story
import ./thing { Thing }
import ./village

// A seed can only repeat if nothing else that varies gets in.
claim never uses Clock
claim never uses Random

// Every file is written by `save`.
claim never uses files except [files.read, io.make_folders, save]

// Makes sprite sheets of children whose shadows pass for village things, and saves them in FOLDER.
data Options {
  folder: cli.File,
  seed: Int = 1,                   // chooses the children and their luck
  gang: GangSize = 5,              // how many rivals there are
  silhouette: List<cli.File>,      // a shape to attempt, as text or a PBM, PGM or PPM
  effort: Effort = 50,             // how long to search for poses
  frames: FrameCount = 8,          // columns in a sprite sheet
  directions: DirectionCount = 4,  // rows in a sprite sheet
  scale: Scale = 64,               // a sprite's pixels to a meter
} where silhouette.size <= gang, "each --silhouette needs a rival, so raise --gang"

Options is cli.Cli { folder as "FOLDER" }

type BadSilhouette { message: Text }

fn read_thing(file: cli.File) -> Thing {
  Thing(thing.name_from(file.text()), io.read(file.path())) catch e {
    message = match e {
      drawing.Problem(problem) => "{file.text()}: {problem.message}"
      io.Error(reason) => "{reason.unquoted()}"
    }

    fail BadSilhouette { message }
  }
}

fn is_one_of(path: Path, inputs: [cli.File]) -> Bool {
  inputs.any(input => io.is_same_file(path, input.path()))
}

fn save(folder: Path, name: Str, contents: [u8], inputs: [cli.File]) {
  // Nobody's silhouette is saved over.
  claim before io.save(path, _, _) { is_one_of(path, inputs) returned false }

  file: Path = "{folder}/{name}"
  if is_one_of(file, inputs) {
    fail error.other("saving {name} would replace a silhouette, so move it or use another folder")
  }

  io.save(file, contents, durable: false)
}

fn save_guides(folder: Path, guides: List<sprites.Guide>, inputs: [cli.File]) {
  save(folder, "sheets.json", json.pretty(json.encode(guides)) + "\n", inputs)
}

fn save_sprites(folder: Path, entries: [Entry], layout: Layout, inputs: [cli.File]) {
  io.make_folders(folder)

  // If this run stops partway, an earlier run's guide mustn't be left to describe its sheets.
  save_guides(folder, [], inputs)
  var guides = List<sprites.Guide>()
  for entry in entries {
    for action in Action.all {
      sheet = sprites.sheet(entry, action, layout)
      save(folder, sheet.guide.file, sheet.picture.to_ppm(), inputs)
      guides.push(sheet.guide)
    }
  }

  save_guides(folder, guides, inputs)
}

fn make_everything(options: Options, things: [Thing]) {
  (folder, inputs) = (options.folder.path(), options.silhouette)
  io.make_folders(folder)
  entries =
    contest.hold(gang.gather(options.seed, options.gang), things, options.effort, options.seed)
  save(folder, "results.ppm", results.sheet(entries, options.seed).to_ppm(), inputs)
  save(folder, "village.ppm", village.sheet(entries).to_ppm(), inputs)
  for entry in entries {
    save(folder, "{entry.rival.child.name.lower_ascii()}.ppm", story.sheet(entry).to_ppm(), inputs)
  }

  layout = Layout { frames: options.frames, directions: options.directions, scale: options.scale }
  save_sprites("{folder}/sprites", entries, layout, inputs)
  for line in results.summary(entries) { Console.print(printf.replace_control_chars(line)) }
}

fn main() -> u8 {
  options = cli.read<Options>("shadows") catch e { return cli.report(e) }
  supplied = options.silhouette.map(file => read_thing(file)) catch e {
    return io.report(1, "shadows: {system.unquoted_line(e.message)}")
  }

  things = if supplied.is_empty() { thing.village_things() } else { supplied }
  make_everything(options, things) catch e { return io.report(3, "shadows: {e}") }
  0
}
