// The one list of the files that a run saves. A run checks it for obstacles, and later saves just
// what it lists, in its order. To add a picture, add a step here, and the compiler will ask
// saving.stet how to make it.
import ./action { Action }
import ./destination { Destination, Slot }
import ./gang { Rival }
import ./render { Backdrop, Layer }
import ./sprites { Layout }

// `rival` is a position in the list that the plan was made from.
pub type Subject =
  | results
  | village
  | story(rival: Int)
  | empty_guide
  | sheet(rival: Int, action: Action, backdrop: Backdrop)
  | guide

// Only a sprite sheet has layers.
pub data Step { subject: Subject, file: Slot, layers: List<(Layer, Slot)> = [] }

pub fn Step.files(self) -> List<Slot> { [@file] + @layers.map(((_, file)) => file) }

// The order of the rivals changes the order of the files, but not which files there are.
pub fn steps(out: Destination, rivals: [Rival], layout: Layout) -> List<Step> {
  var pages: List<Step> = [page(out, :results, "results"), page(out, :village, "village")]
  for i, rival in rivals {
    pages.push(page(out, :story(i), rival.child.name.lower_ascii()))
  }

  pages + sprite_steps(out, rivals, layout)
}

fn page(out: Destination, subject: Subject, stem: Str) -> Step {
  Step { subject, file: Slot { folder: out.folder, name: "{stem}.ppm" } }
}

pub fn sprite_steps(out: Destination, rivals: [Rival], layout: Layout) -> List<Step> {
  // If this run stops partway, an earlier run's guide mustn't be left to describe its sheets.
  var found: List<Step> = [Step { subject: :empty_guide, file: out.guide() }]
  folder = out.sprites()
  for i, rival in rivals {
    for action in Action.all {
      for backdrop in layout.backdrops() {
        found.push(Step {
          subject: :sheet(i, action, backdrop),
          file: Slot { folder, name: sprites.file_name(rival, action, backdrop) },
          layers: layout.layers().map(layer => {
            (layer, Slot { folder, name: sprites.file_name(rival, action, backdrop, layer) })
          }),
        })
      }
    }
  }

  found + [Step { subject: :guide, file: out.guide() }]
}
