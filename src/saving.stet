// Works through a run's plan, making each picture and saving it.
import io
import json
import ./contest { Entry }
import ./destination { Destination, Slot }
import ./obstacle
import ./plan { Step }
import ./results
import ./sprites { Guide, Layout }
import ./story
import ./village

// The steps have to have been planned for these entries' rivals, in the same order.
pub fn carry_out(out: Destination, steps: [Step], entries: [Entry], layout: Layout, seed: Int) {
  proved require contest.is_winner_first(entries)

  var guides = List<Guide>()
  for Step { subject, file, layers } in steps {
    match subject {
      :results => save(out, file, results.sheet(entries, seed).to_ppm())
      :village => save(out, file, village.sheet(entries).to_ppm())
      :story(rival) => save(out, file, story.sheet(entries[rival]).to_ppm())
      :empty_guide => {
        io.make_folders(file.folder)
        save(out, file, guide_text([]))
      }
      :sheet(rival, action, backdrop) => {
        sheet = sprites.sheet(entries[rival], action, layout, backdrop)
        save(out, file, sheet.picture.to_ppm())
        for (layer, layer_file) in layers { save(out, layer_file, sheet.layer(layer).to_ppm()) }
        guides.push(sheet.guide)
      }
      :guide => save(out, file, guide_text(guides))
    }
  }
}

pub fn guide_text(guides: List<Guide>) -> Text { json.pretty(json.encode(guides)) + "\n" }

pub fn save(out: Destination, file: Slot, contents: [u8]) {
  // Nobody's silhouette is saved over, even if the folder changed during the search.
  claim before io.save(path, _, _) { Destination.is_silhouette(out, path) returned false }

  path = file.path()
  if out.is_silhouette(path) { fail obstacle.silhouette_refusal(file) }
  io.save(path, contents, durable: false)
}
