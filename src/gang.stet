// Who is out tonight.
import random { Rng }
import ./body { Build }
import ./figure { Hat, Looks }
import ./picture { color }

const names: List<Text> = [
  "Aili", "Nils", "Inga", "Oskar", "Sunna", "Mikkel", "Tove", "Eino", "Ragna", "Lasse", "Elle",
  "Isak", "Saga", "Toivo", "Liv", "Aslak", "Marja", "Pekka", "Runa", "Ivar", "Helmi", "Jon", "Ylva",
  "Ante",
]

// Each rival has a color of their own, which their friend wears too.
const paints = [
  0xd2452f, 0xe8a317, 0x2f8f6b, 0x9350a0, 0xe5719a, 0x1c9bb0,
  0xef7327, 0x86a52c, 0x8c2f3f, 0x3d4a8c, 0x4b4f55, 0x62c7a5,
]

const basswood = color(0xf2d3a0)
const walnut = color(0xa87a58)

pub type GangSize = Int where 1 <= it <= 12

// `dash` is how far they lean into a sprint, and `wobble` is how much they sway in a pose.
pub table Temper | title: Str      | dash: F64 | wobble: F64 {
  daredevil      | "the daredevil" | 0.5       | 0.14
  dreamer        | "the dreamer"   | 0.1       | 0.11
  fidget         | "the fidget"    | 0.3       | 0.18
  show_off       | "the show-off"  | -0.12     | 0.12
  stoic          | "the stoic"     | 0.2       | 0.07
}

pub data Child { name: Text, looks: Looks }

// The friend doesn't compete, and only comes out if the disguise needs them.
pub data Rival { child: Child, temper: Temper, friend: Child }

pub fn Rival.title(self) -> Text { "{@child.name} {@temper.title}" }

pub const parent = Looks {
  build: Build { leg_bone: 0.45, arm_bone: 0.32, spine: 0.64, girth: 0.15, head: 0.14 },
  hat: :pointed_cap,
  wood: walnut,
  paint: color(0x5d6f9a),
  has_smock: true,
}

// A larger gang starts with the same children as a smaller one.
pub fn gather(seed: Int, size: GangSize) -> List<Rival> {
  var rng = random.new(seed), roll = copy names, colors = paints, tempers = Temper.all
  rng.shuffle(edit roll)
  rng.shuffle(edit colors[..6])  // The brightest ones go first.
  rng.shuffle(edit tempers)
  List.filled_by(size, i => Rival {
    child: Child { name: roll[2 * i], looks: any_looks(edit rng, colors[i]) },
    temper: tempers[i % tempers.size],
    friend: Child { name: roll[2 * i + 1], looks: any_looks(edit rng, colors[i]) },
  })
}

fn any_looks(edit rng: Rng, paint: Int) -> Looks {
  growth = 0.9 + 0.22 * rng.float()
  build = Build {
    leg_bone: growth * (0.27 + 0.03 * rng.float()),
    arm_bone: growth * (0.2 + 0.02 * rng.float()),
    spine: growth * (0.38 + 0.03 * rng.float()),
    girth: 0.095 + 0.02 * rng.float(),
    head: 0.115 + 0.012 * rng.float(),
  }

  Looks {
    build,
    hat: Hat.all[rng.below(Hat.all.size)],
    wood: basswood,
    paint: color(paint),
    has_smock: rng.chance(0.5),
  }
}
