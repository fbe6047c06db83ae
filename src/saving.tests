import system { FakeDisk }
import ./action { Action }
import ./samples
import ./saved { check_guides, files_of, save_small_sprites, save_sprites }

with Fs, Disk, FileInfo, FileControl = FakeDisk.new()

test "each wall sheet follows its grid in the guide, and only it has a foot and rows" {
  entry = samples.found(0)
  layout = Layout { frames: 3, directions: 2, scale: 8, wall_times: [:caught, :at(0), :at(0)] }
  save_sprites(entry, layout)
  check_guides(name => Fs.files.get("sprites/{name}"))
  guide_text = Fs.files["sprites/sheets.json"].utf8_lossy()
  name = entry.rival.child.name.lower_ascii()
  expect json.decode<List<sprites.Guide>>(guide_text).map(guide => guide.file)
    == Action.all.flat_map(action => ["{name}-{action.name}.ppm", "{name}-{action.name}-wall.ppm"])
  expect guide_text.count(`"wall_foot"`) == 7 and guide_text.count(`"rows"`) == 7
  expect guide_text.count(`"time": "02:59"`) == 7 and guide_text.count(`"caught": false`) == 3 * 7
}

test "each sheet is saved and then its layers, and the check goes through just those files in order" {
  (entry, has_layers, has_wall) = (samples.found(0), each(false, true), each(false, true))
  layout = Layout {
    frames: 3,
    directions: 1,
    scale: 8,
    wall_times: if has_wall { [:caught] } else { [] },
    has_layers,
  }

  endings = [
    "", "-matte", "-body", "-shadow", "-wall", "-wall-matte", "-wall-body", "-wall-shadow",
  ].filter(
    ending => (has_wall or not ending.contains("wall")) and (has_layers or ending is "" | "-wall")
  )
  name = entry.rival.child.name.lower_ascii()
  expected =
    Action.all.flat_map(action => endings.map(ending => "{name}-{action.name}{ending}.ppm"))
  steps = plan.sprite_steps(Destination { folder: "." }, [entry.rival], layout)
  expect steps.flat_map(step => step.files().map(file => file.name))
    == ["sheets.json"] + expected + ["sheets.json"]

  save_sprites(entry, layout)
  expect Fs.files.keys().filter(file => file.ends_with(".ppm"))
    == expected.map(file => "sprites/{file}")
  check_guides(file => Fs.files.get("sprites/{file}"))
  guide_text = Fs.files["sprites/sheets.json"].utf8_lossy()
  expect json.decode<List<sprites.Guide>>(guide_text).flat_map(files_of) == expected
  expect not guide_text.contains("null") and guide_text.contains(`"matte"`) == has_layers
}

test "each layer is saved under the name that the guide gives it" {
  entry = samples.found(0)
  layout = Layout { frames: 3, directions: 1, scale: 8, wall_times: [:caught], has_layers: true }
  save_sprites(entry, layout)
  for backdrop in layout.backdrops() {
    sheet = sprites.sheet(entry, :skid, layout, backdrop)
    pages = sheet.layers else panic("there are layers")
    expect files_of(sheet.guide).map(name => Fs.files["sprites/{name}"])
      == [sheet.picture, pages.matte, pages.body, pages.shadow].map(page => page.to_ppm())
  }
}

test "a run that stops partway leaves no guide to sheets that it has replaced" {
  save_small_sprites(3)
  Fs.denied = ["sprites/{samples.entry(0).rival.child.name.lower_ascii()}-yawn.ppm"]
  expect save_small_sprites(4) fails _
  check_guides(name => Fs.files.get("sprites/{name}"))
}

test "whichever change to the disk fails, the guide fits the sheets" {
  set_time_limit(120s)
  save_small_sprites(3)
  Fs.failing_changes = [each(0..Fs.changes_tried)]
  save_small_sprites(4) catch _ {}
  check_guides(name => Fs.files.get("sprites/{name}"))
}
