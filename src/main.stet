// The command: reads its options, and saves the pictures.
import cli
import io
import ./picture { Picture, color }

// Makes sprite sheets of children whose shadows pass for village things.
data Options { folder: cli.File }

Options is cli.Cli { folder as "FOLDER" }

fn save_all(options: Options) {
  folder = options.folder.path()
  io.make_folders(folder)
  io.save("{folder}/village.ppm", Picture(64, 64, color(0xf7f2e8)).to_ppm(), durable: false)
}

fn main() -> u8 {
  options = cli.read<Options>("shadows") catch e { return cli.report(e) }
  save_all(options) catch e { return io.report(3, "shadows: {e}") }
  0
}
