// The things that a shadow can pass for.
import ./drawing
import ./joins
import ./mask { Mask }
import ./prop { Prop }
import ./scaling { cropped }
import ./specks

// The children choose the size that suits them, so a thing comes in several, from the smallest.
// `kit` has the props that they may choose from.
pub data Thing { name: Text, sizes: List<Mask>, kit: List<Prop> } where sizes.size > 0

// These are for a thing's longer side, in cells. It can't be much smaller than a child.
const smallest = 28
const largest = 58

pub fn Thing.new(name: Str, file: [u8]) -> Thing {
  crop = cropped(specks.rubbed_out(drawing.parse(file)))
  Thing { name, sizes: joins.mended(crop.in_sizes(smallest, largest), crop.rows), kit: Prop.all }
}

// The village's own things are drawn at life size, a mark to a cell, and stay close to it.
fn life_sized(name: Str, file: [u8], kit: [Prop]) -> Thing {
  crop = cropped(drawing.parse(file))
  sizes = crop.in_sizes(crop.longer_side() - 2, crop.longer_side() + 4)
  Thing { name, sizes: sizes.map(size => size.shape), kit }
}

// Every child knows what to fetch for each of these, but has to work out what to do with it.
pub fn village_things() -> List<Thing> {
  ([
    life_sized("reindeer", reindeer_file, [:branch]),
    life_sized("spruce", spruce_file, [:picket]),
    life_sized("signpost", signpost_file, [:oar, :picket]),
    life_sized("pump", pump_file, [:oar, :bucket]),
    life_sized("windmill", windmill_file, [:oar, :picket, :broom]),
    life_sized("coffee pot", coffee_pot_file, [:oar, :bucket, :broom]),
  ]) catch _ {
    panic("the built-in silhouettes are readable")
  }
}

const reindeer_file: [u8] = embed "../silhouettes/reindeer.txt"
const spruce_file: [u8] = embed "../silhouettes/spruce.txt"
const signpost_file: [u8] = embed "../silhouettes/signpost.txt"
const pump_file: [u8] = embed "../silhouettes/pump.txt"
const windmill_file: [u8] = embed "../silhouettes/windmill.txt"
const coffee_pot_file: [u8] = embed "../silhouettes/coffee_pot.txt"

// Names a thing after its file.
pub fn name_from(path: Str) -> Text {
  (whole, after_slash) = path.cut_last('/')
  file = after_slash else whole
  stem = file.cut_last('.').0
  (if stem.is_empty() { file } else { stem }).replace("_", " ")
}
