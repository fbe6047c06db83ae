// Pictures in memory, flat drawing on them, and the PPM format.
import vectors

pub type Point = vectors.Vec2<F64>

// Each channel is an sRGB value from 0 to 1.
pub data Color { red: F64, green: F64, blue: F64 }
pub Color is vector

pub fn color(hex: Int) -> Color {
  Color { red: F64((hex >> 16) & 255), green: F64((hex >> 8) & 255), blue: F64(hex & 255) } / 255
}

pub fn Color.times(self, light: Color) -> Color {
  Color { red: @red * light.red, green: @green * light.green, blue: @blue * light.blue }
}

pub fn Color.mix(self, other: Color, share: F64) -> Color { self + (other - self) * share }

pub data Pixel { red: u8, green: u8, blue: u8 }

fn to_byte(channel: F64) -> u8 { u8((channel * 255.0).round().to_int_clamped(0, 255)) }

pub fn Color.pixel(self) -> Pixel {
  Pixel { red: to_byte(@red), green: to_byte(@green), blue: to_byte(@blue) }
}

fn Pixel.color(self) -> Color {
  Color { red: F64(@red), green: F64(@green), blue: F64(@blue) } / 255
}

pub data Picture { width: Size, height: Size, pixels: List<Pixel> }
  where pixels.size == width * height

pub fn Picture.new(width: Size, height: Size, background: Color) -> Picture {
  Picture { width, height, pixels: List.filled(width * height, background.pixel()) }
}

pub fn Picture.at(self, x: Int, y: Int) -> Pixel {
  require 0 <= x < @width, 0 <= y < @height

  @pixels[y * @width + x]
}

pub fn Picture.paste(edit self, other: Picture, left: Size, top: Size) {
  require left + other.width <= @width, top + other.height <= @height

  for y in 0..other.height {
    for x in 0..other.width { @pixels[(top + y) * @width + left + x] = other.at(x, y) }
  }
}

// Draws a smooth line with round ends. Whatever falls outside the picture is cropped.
pub fn Picture.line(edit self, from: Point, to: Point, thickness: F64, ink: Color) {
  reach = thickness / 2.0 + 0.5
  low = from.min(to).map(edge => (edge - reach).floor())
  high = from.max(to).map(edge => (edge + reach).ceil())
  for y in low.y.to_int_clamped(0, @height)..high.y.to_int_clamped(0, @height) {
    for x in low.x.to_int_clamped(0, @width)..high.x.to_int_clamped(0, @width) {
      cover = reach - distance_to_line(point(x, y) + 0.5, from, to)
      @pixels[y * @width + x] = @at(x, y).color().mix(ink, cover.clamp(0.0, 1.0)).pixel()
    }
  }
}

pub fn point(x: Int, y: Int) -> Point { vectors.vec2(F64(x), F64(y)) }

fn distance_to_line(at: Point, from: Point, to: Point) -> F64 {
  along = to - from
  share = if from == to { 0.0 } else { (at - from).dot(along) / along.length_squared() }
  (at - from.mix(to, share.clamp(0.0, 1.0))).length()
}

pub fn Picture.to_ppm(self) -> List<u8> {
  concat(["P6\n{@width} {@height}\n255\n", samples(@pixels)])
}

fn samples(pixels: [Pixel]) -> List<u8> {
  // Every pixel is written, in order, as red, green and blue.
  claim result.size == 3 * pixels.size
  claim every i, pixel in pixels { holds_pixel(result, i, pixel) }

  var bytes = List<u8>()
  for pixel in pixels {
    bytes.push(pixel.red)
    bytes.push(pixel.green)
    bytes.push(pixel.blue)
  }

  bytes
}

spec fn holds_pixel(bytes: [u8], i: Int, pixel: Pixel) -> Bool {
  0 <= i
    and 3 * i + 2 < bytes.size
    and bytes[3 * i] == pixel.red
    and bytes[3 * i + 1] == pixel.green
    and bytes[3 * i + 2] == pixel.blue
}
