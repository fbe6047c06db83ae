// Helpers for the tests that look at a run's saved sprites.
import json
import ./action { FrameCount }
import ./contest { Entry }
import ./destination { Destination }
import ./plan
import ./samples
import ./saving
import ./sprites { Layout }

pub fn files_of(guide: sprites.Guide) -> List<Text> {
  [guide.file] + [guide.matte, guide.body, guide.shadow].filter_map(name => name)
}

// The saved guide has to describe the saved sheets.
pub fn check_guides(read_saved: fn(Str) -> List<u8>?) {
  text = read_saved("sheets.json") else panic("there's no guide")
  guides = json.decode<List<sprites.Guide>>(text.utf8_lossy()) catch e { panic("{e}") }
  expect Set.of(guides.map(guide => guide.file)).size == guides.size
  for guide in guides {
    rows = guide.rows?.size else guide.directions
    header = "P6\n{guide.frames * guide.cell_width} {rows * guide.cell_height}\n"
    for file in files_of(guide) {
      expect read_saved(file) is some(sheet) and sheet.starts_with(header)
    }

    expect guide.step_after_frame.map(row => row.size) == List.filled(rows, guide.frames)
  }
}

// Saves one rival's sprites in sprites/, without the slow pictures that come before them.
pub fn save_sprites(entry: Entry, layout: Layout) {
  out = Destination { folder: "." }
  saving.carry_out(out, plan.sprite_steps(out, [entry.rival], layout), [entry], layout, 1)
}

pub fn save_small_sprites(frames: FrameCount) {
  save_sprites(samples.entry(0), Layout { frames, directions: 1, scale: 8 })
}
