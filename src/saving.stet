// Makes a run's pictures and its guide, and saves them.
import io
import json
import ./action { Action }
import ./contest { Entry }
import ./destination { Destination, Slot }
import ./gang { Rival }
import ./obstacle
import ./results
import ./sprites { Layout, Sheet }
import ./story
import ./village

fn results_file(out: Destination) -> Slot { Slot { folder: out.folder, name: "results.ppm" } }

fn village_file(out: Destination) -> Slot { Slot { folder: out.folder, name: "village.ppm" } }

fn story_file(out: Destination, rival: Rival) -> Slot {
  Slot { folder: out.folder, name: "{rival.child.name.lower_ascii()}.ppm" }
}

// Returns each file that a run saves. They're in the order that they're saved in, except that the
// rivals aren't ranked yet.
pub fn files_to_save(out: Destination, rivals: [Rival], layout: Layout) -> List<Slot> {
  var files: List<Slot> = [results_file(out), village_file(out)]
  for rival in rivals { files.push(story_file(out, rival)) }
  files.push(out.guide())
  for rival in rivals {
    for action in Action.all {
      for name in sprites.file_names(rival, action, layout) {
        files.push(Slot { folder: out.sprites(), name })
      }
    }
  }

  files
}

pub fn save(out: Destination, file: Slot, contents: [u8]) {
  // Nobody's silhouette is saved over, even if the folder changed during the search.
  claim before io.save(path, _, _) { Destination.is_silhouette(out, path) returned false }

  path = file.path()
  if out.is_silhouette(path) { fail obstacle.silhouette_refusal(file) }
  io.save(path, contents, durable: false)
}

pub fn save_guides(out: Destination, guides: List<sprites.Guide>) {
  save(out, out.guide(), json.pretty(json.encode(guides)) + "\n")
}

fn save_sheet(out: Destination, sheet: Sheet) -> sprites.Guide {
  folder = out.sprites()
  save(out, Slot { folder, name: sheet.guide.file }, sheet.picture.to_ppm())
  for (name, layer) in sheet.layers { save(out, Slot { folder, name }, layer.to_ppm()) }
  sheet.guide
}

pub fn save_sprites(out: Destination, entries: [Entry], layout: Layout) {
  io.make_folders(out.sprites())

  // If this run stops partway, an earlier run's guide mustn't be left to describe its sheets.
  save_guides(out, [])
  var guides = List<sprites.Guide>()
  for entry in entries {
    for action in Action.all {
      guides.push(save_sheet(out, sprites.sheet(entry, action, layout)))
      if not layout.wall_times.is_empty() {
        guides.push(save_sheet(out, sprites.sheet(entry, action, layout, :ground_and_wall)))
      }
    }
  }

  save_guides(out, guides)
}

pub fn save_all(out: Destination, entries: [Entry], layout: Layout, seed: Int) {
  proved require contest.is_winner_first(entries)

  save(out, results_file(out), results.sheet(entries, seed).to_ppm())
  save(out, village_file(out), village.sheet(entries).to_ppm())
  for entry in entries {
    save(out, story_file(out, entry.rival), story.sheet(entry).to_ppm())
  }

  save_sprites(out, entries, layout)
}
