// Reads a silhouette, as rows of text or as a Netpbm picture (PBM, PGM or PPM).

pub table Problem | message: Str {
  strange_mark    | "draw with # for shadow and . or a space for light, or use a PBM, PGM or PPM picture"
  damaged         | "the picture is damaged or cut short"
  blank           | "the silhouette has nothing dark in it"
  too_faint       | "the silhouette's lines are too thin to cast as a shadow"
}

// A drawing's rows run from the top, and are true where it's dark. They may differ in length.
pub type Drawing = List<List<Bool>>

pub fn parse(bytes: [u8]) -> Drawing {
  if bytes is ['P', digit, ..] and digit is '1'..='6' {
    parse_netpbm(digit, bytes[2..])
  } else {
    parse_text(bytes)
  }
}

fn parse_text(bytes: [u8]) -> Drawing {
  text = bytes.utf8() else fail Problem.strange_mark
  text.trim_prefix("\u{feff}").lines().map(line => line.bytes.map(mark => is_dark(mark)))
}

fn is_dark(mark: u8) -> Bool {
  match mark {
    '#' | 'X' | 'x' | '*' | '@' => true
    '.' | ' ' => false
    else => fail Problem.strange_mark
  }
}

type Reader { rest: [u8] }

fn Reader.byte(edit self) -> u8 {
  first = @rest.first() else fail Problem.damaged
  @rest = @rest[1..]
  first
}

const line_ends = ascii_set("\r\n")

fn Reader.skip_blanks(edit self) {
  @rest = @rest.trim_start()
  while @rest.starts_with("#") {
    @rest = @rest[(@rest.find_in(line_ends) else @rest.size)..].trim_start()
  }
}

const digits = ascii_set("0123456789")

fn Reader.number(edit self, low: Size, high: Size) -> Size {
  @skip_blanks()
  end = @rest.skip(0, digits)
  number = @rest[..end].parse_digits(10) else fail Problem.damaged
  if not (low <= number <= high) { fail Problem.damaged }
  @rest = @rest[end..]
  number
}

// `kind` is the digit after the P. Rows grow as they're read, so a header can't ask for memory.
fn parse_netpbm(kind: u8, bytes: [u8]) -> Drawing {
  var reader = Reader { rest: bytes }
  width = reader.number(1, 8 * bytes.size)
  height = reader.number(1, bytes.size)
  white = if kind is '1' | '4' { 1 } else { reader.number(1, 65535) }
  if kind >= '4' and not reader.byte().is_space() { fail Problem.damaged }

  var rows: Drawing = []
  for _ in 0..height {
    var row = List<Bool>()
    while row.size < width {
      match kind {
        '1' => row.push(reader.plain_bit())
        '4' => row.append(reader.packed_bits())
        else => row.push(reader.is_dark_pixel(kind, white))
      }
    }

    row.truncate(width)
    rows.push(row)
  }

  rows
}

fn Reader.plain_bit(edit self) -> Bool {
  @skip_blanks()
  match @byte() {
    '0' => false
    '1' => true
    else => fail Problem.damaged
  }
}

fn Reader.packed_bits(edit self) -> List<Bool> {
  bits = @byte()
  List.filled_by(8, i => ((bits >> (7 - i)) & 1) == 1)
}

fn Reader.is_dark_pixel(edit self, kind: u8, white: Size) -> Bool {
  channels = if kind is '3' | '6' { 3 } else { 1 }
  var total = 0
  for _ in 0..channels {
    total += if kind <= '3' { @number(0, white) } else { @raw_sample(white) }
  }

  2 * total < channels * white
}

fn Reader.raw_sample(edit self, white: Size) -> Size {
  var sample = Int(@byte())
  if white > 255 { sample = 256 * sample + @byte() }
  if sample > white { fail Problem.damaged }
  sample
}
