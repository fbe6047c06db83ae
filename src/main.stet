// The command: reads its options, and saves the pictures.
import cli
import io
import ./camera { Camera }
import ./geometry { origin }
import ./picture { point }
import ./render
import ./scenery
import ./sun

// Makes sprite sheets of children whose shadows pass for village things.
data Options { folder: cli.File }

Options is cli.Cli { folder as "FOLDER" }

fn save_all(options: Options) {
  folder = options.folder.path()
  io.make_folders(folder)
  solids = scenery.house() + scenery.spruce(origin, 2.0)
  view = Camera(36.0, 18.0, 100.0).view(point(-2, -1), point(8, 5))
  io.save(
    "{folder}/village.ppm",
    render.photograph(solids, sun.direction(sun.midnight), view).to_ppm(),
    durable: false,
  )
}

fn main() -> u8 {
  options = cli.read<Options>("shadows") catch e { return cli.report(e) }
  save_all(options) catch e { return io.report(3, "shadows: {e}") }
  0
}
