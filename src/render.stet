// Photographs the model. A point is in shadow only if a ray from it to the sun meets a solid.
import parallel
import vectors
import ./camera { View }
import ./geometry { Vec, unit, up }
import ./picture { Color, Picture, Pixel, Point, color, point }
import ./scenery
import ./solid { Hit, Ray, Shape, Solid }

const board = color(0xeeede9)
const sunlight = color(0xfffaf0)
const skylight = color(0x7d9bd8)

// Light that bounces off the board keeps the shaded side of the wood from turning gray.
const bounced_light = color(0x9c93ad)

const bins_across = 48

// Nothing that stands out from a body is thinner than this, which is a bucket's handle.
const thinnest = 0.022

// All of the camera's rays are parallel, and so are the sun's. So the solids are sorted into a grid
// of bins across each of those beams, and a ray only tries the ones in its own bin.
type Beam {
  solids: [Solid],
  across: Vec,
  along: Vec,
  low: Point,
  high: Point,
  bins: List<List<Int>>,
}

fn Beam.new(solids: [Solid], direction: Vec) -> Beam {
  across = unit(direction.cross(up))
  along = across.cross(direction)
  outlines = solids.map(piece => {
    (x, y) = (piece.shape.extent(across), piece.shape.extent(along))
    (vectors.vec2(x.0, y.0), vectors.vec2(x.1, y.1))
  })

  var beam = Beam { solids, across, along, low: point(-1, -1), high: point(1, 1), bins: [] }
  for (low, high) in outlines {
    beam.low = beam.low.min(low)
    beam.high = beam.high.max(high)
  }

  beam.bins.grow_to(bins_across * bins_across, [])
  for index, (low, high) in outlines {
    (first, last) = (beam.bin_of(low), beam.bin_of(high))
    for row in first.1..=last.1 {
      for column in first.0..=last.0 { beam.bins[row * bins_across + column].push(index) }
    }
  }

  beam
}

fn Beam.bin_of(self, at: Point) -> (Int, Int) {
  place = (at - @low) / (@high - @low) * F64(bins_across)
  (place.x.to_int_clamped(0, bins_across - 1), place.y.to_int_clamped(0, bins_across - 1))
}

fn Beam.candidates(self, through: Vec) -> [Int] {
  (column, row) = @bin_of(vectors.vec2(through.dot(@across), through.dot(@along)))
  @bins[row * bins_across + column]
}

fn Beam.is_blocked(self, ray: Ray) -> Bool {
  @candidates(ray.from)
    .any(index => @solids[index].shape.entry(ray) is some(hit) and hit.distance > 0.0)
}

// What's behind the solids. The wall is white card without an end or a top, where a house's would
// be. It casts no shadow, so the sun has to be in front of it, as it is all through the contest.
pub type Backdrop = ground | ground_and_wall

type Studio { view: View, sun: Vec, sight: Beam, light: Beam, backdrop: Backdrop }

fn Studio.new(solids: [Solid], sun: Vec, view: View, backdrop: Backdrop) -> Studio {
  Studio { view, sun, sight: Beam(solids, view.camera.axes.z), light: Beam(solids, sun), backdrop }
}

fn Studio.backdrop_hit(self, ray: Ray) -> Hit {
  ground = Hit { distance: -ray.from.y / ray.direction.y, normal: up }
  if @backdrop is :ground { return ground }
  distance = -(ray.from.z + scenery.wall_distance) / ray.direction.z
  if distance < ground.distance { Hit { distance, normal: scenery.wall.normal } } else { ground }
}

// Returns how squarely the sun strikes a surface, which is 0 in shadow.
fn Studio.sunshine(self, at: Vec, normal: Vec) -> F64 {
  facing = normal.dot(@sun)
  if facing <= 0.0 or @light.is_blocked(Ray { from: at + normal * 1e-6, direction: @sun }) {
    0.0
  } else {
    facing
  }
}

// Returns what a ray meets first, and which solid that is, unless it's the backdrop.
inline fn Studio.first_hit(self, ray: Ray) -> (Hit, Int?) {
  var nearest = @backdrop_hit(ray), seen: Int? = none
  for index in @sight.candidates(ray.from) {
    if @sight.solids[index].shape.entry(ray) is some(hit) and hit.distance < nearest.distance {
      nearest = hit
      seen = index
    }
  }

  (nearest, seen)
}

fn Studio.sample(self, pixel: Point) -> Color {
  ray = @view.ray(pixel)
  (nearest, seen) = @first_hit(ray)
  (at, normal) = (ray.at(nearest.distance), nearest.normal)
  sunshine = @sunshine(at, normal)
  index = seen else return backdrop_color(sunshine, normal)
  piece = @sight.solids[index]
  rounded_light =
    (bounced_light * (1.0 + 0.12 * normal.y)).mix(sunlight, sunshine * (1.6 - 0.6 * sunshine))
  match piece.finish {
    :wood(tone, across) => tone * rounded_light * grain((at - piece.shape.center()).dot(across))
    :paint(tone) => tone * rounded_light
    :card(tone) =>
      tone * card_light(sunshine, normal) * pencil(piece.shape, at, 1.1 / @view.camera.scale)
  }
}

fn backdrop_color(sunshine: F64, normal: Vec) -> Color {
  if normal != up { return card_light(sunshine, normal) }
  board * if sunshine > 0.0 { sunlight } else { skylight }
}

fn card_light(sunshine: F64, normal: Vec) -> Color {
  if sunshine > 0.0 {
    sunlight * (0.9 + 0.1 * sunshine)
  } else {
    skylight.mix(sunlight, 0.3 - 0.45 * normal.z)
  }
}

fn grain(across: F64) -> F64 {
  0.98 + 0.025 * (across * 130.0 + 2.0 * (across * 41.0).sin()).sin()
}

// Darkens the cut edges of a piece of card.
fn pencil(shape: Shape, at: Vec, line_width: F64) -> F64 {
  :block(block) = shape else return 1.0
  inset = block.half_size - block.axes.transpose().apply(at - block.center).abs()
  if [inset.x, inset.y, inset.z].count(depth => depth < line_width) >= 2 { 0.87 } else { 1.0 }
}

// Returns how many samples it takes, across a pixel, for nothing to slip between them.
fn Studio.samples_needed(self) -> Int {
  (1.0 / (thinnest * @view.camera.scale)).ceil().to_int() else panic("a camera has a scale")
}

// What's at one point, or the average over a pixel. A photograph only needs `color`. For the layers
// that's just the solids' color, so it's multiplied by `cover`.
data Makeup { color: Color = color(0), cover: F64 = 0.0, shade: F64 = 0.0 }
Makeup is vector

fn middle_of(x: Int, y: Int) -> Point { point(x, y) + 0.5 }

// Averages what's at points that are spread evenly over a pixel.
fn Studio.close_look(self, x: Int, y: Int, look: fn(Point) -> Makeup) -> Makeup {
  across = max(@samples_needed(), 4)
  var total = Makeup {}
  for i in 0..across * across {
    total = total + look(point(x, y) + middle_of(i % across, i / across) / F64(across))
  }

  total / F64(across * across)
}

fn contrast(a: Pixel, b: Pixel) -> Int {
  (Int(a.red) - b.red).abs() + (Int(a.green) - b.green).abs() + (Int(a.blue) - b.blue).abs()
}

fn is_on_edge(draft: Picture, x: Int, y: Int) -> Bool {
  for near_y in max(y - 1, 0)..min(y + 2, draft.height) {
    for near_x in max(x - 1, 0)..min(x + 2, draft.width) {
      if contrast(draft.at(x, y), draft.at(near_x, near_y)) > 12 { return true }
    }
  }

  false
}

// Takes one sample in each pixel, if that finds every solid, so that only the edges need more.
fn Studio.draft(self) -> Picture? {
  if @samples_needed() > 1 { return none }
  develop(@view, (x, y) => @sample(middle_of(x, y)).pixel())
}

// Returns 1 if the backdrop is in shadow at this point, even behind a solid, and otherwise 0.
fn Studio.shade(self, pixel: Point) -> F64 {
  ray = @view.ray(pixel)
  behind = @backdrop_hit(ray)
  if @sunshine(ray.at(behind.distance), behind.normal) > 0.0 { 0.0 } else { 1.0 }
}

// Late at night, a leg's shadow runs level across the ground to the wall, and is so thin that it
// can lie between two rows of a draft.
fn Studio.has_streak(self, x: Int, y: Int) -> Bool {
  middle = middle_of(x, y)
  if @backdrop is :ground or @backdrop_hit(@view.ray(middle)).normal != up { return false }
  0.0 < [-0.375, -0.125, 0.125, 0.375].sum(down => @shade(middle + vectors.vec2(0.0, down))) < 4.0
}

// Returns the draft's pixel if its one sample is enough, or none if it needs a close look. The
// layers only add up to the photograph because both go by this.
fn Studio.settled_pixel(self, draft: Picture?, x: Int, y: Int) -> Pixel? {
  rough = try draft
  if is_on_edge(rough, x, y) or @has_streak(x, y) { none } else { rough.at(x, y) }
}

// `sun` is the direction toward the sun.
pub fn photograph(solids: [Solid], sun: Vec, view: View, backdrop: Backdrop = :ground) -> Picture {
  studio = Studio(solids, sun, view, backdrop)
  draft = studio.draft()
  develop(view, (x, y) => {
    studio.settled_pixel(draft, x, y)
      else studio.close_look(x, y, spot => Makeup { color: studio.sample(spot) }).color.pixel()
  })
}

fn develop(view: View, pixel_at: pure fn(Int, Int) -> Pixel) -> Picture {
  (width, height) = (view.width, view.height)
  Picture {
    width,
    height,
    pixels: parallel.filled_by(width * height, i => pixel_at(i % width, i / width)),
  }
}

// A photograph taken apart. `matte` is how much of each pixel the solids cover, `body` is their
// color, and `shadow` is how much of the backdrop they shade, even where they also hide it.
pub data Layers { matte: Picture, body: Picture, shadow: Picture }

pub type Layer = matte | body | shadow

pub fn Layers.paste(edit self, other: Layers, left: Size, top: Size) {
  @matte.paste(other.matte, left, top)
  @body.paste(other.body, left, top)
  @shadow.paste(other.shadow, left, top)
}

fn Studio.makeup(self, pixel: Point) -> Makeup {
  shade = @shade(pixel)
  if @first_hit(@view.ray(pixel)).1 is none { return Makeup { shade } }
  Makeup { color: @sample(pixel), cover: 1.0, shade }
}

fn Studio.pixel_makeup(self, draft: Picture?, x: Int, y: Int) -> Makeup {
  if @settled_pixel(draft, x, y) is none { return @close_look(x, y, spot => @makeup(spot)) }
  middle = @makeup(middle_of(x, y))
  if middle.cover == 0.0 { return middle }

  // The draft can't show the edge of a shadow that's behind a body.
  Makeup { ..middle, shade: @close_look(x, y, spot => Makeup { shade: @shade(spot) }).shade }
}

fn gray(level: F64) -> Pixel { (color(0xffffff) * level).pixel() }

fn Makeup.body_pixel(self) -> Pixel {
  if @cover > 0.0 { (@color / @cover).pixel() } else { gray(0.0) }
}

pub fn layers(solids: [Solid], sun: Vec, view: View, backdrop: Backdrop) -> Layers {
  (studio, width, height) = (Studio(solids, sun, view, backdrop), view.width, view.height)
  draft = studio.draft()
  pixels = parallel.filled_by(width * height, i => studio.pixel_makeup(draft, i % width, i / width))
  Layers {
    matte: develop(view, (x, y) => gray(pixels[y * width + x].cover)),
    body: develop(view, (x, y) => pixels[y * width + x].body_pixel()),
    shadow: develop(view, (x, y) => gray(pixels[y * width + x].shade)),
  }
}
