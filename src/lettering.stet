// A draftsman's single-stroke capitals.
import vectors
import ./picture { Color, Picture, Point }

// Spaces part the strokes. Each point is two digits, on a grid that's 4 across and 6 down.
table strokes(letter: Char) -> Str {
  ' '  => ""
  'a'  => "062046 1434"
  'b'  => "03334445360600304142 4233"
  'c'  => "4130100105163645"
  'd'  => "00204244260600"
  'e'  => "40000646 0333"
  'f'  => "400006 0333"
  'g'  => "41301001051636454323"
  'h'  => "0006 4046 0343"
  'i'  => "1030 2026 1636"
  'j'  => "4045361605"
  'k'  => "0006 4004 1346"
  'l'  => "000646"
  'm'  => "0600244046"
  'n'  => "06004640"
  'o'  => "100105163645413010"
  'p'  => "06003041423303"
  'q'  => "100105163645413010 2447"
  'r'  => "06003041423303 2346"
  's'  => "413010010213334445361605"
  't'  => "0040 2026"
  'u'  => "000516364540"
  'v'  => "002640"
  'w'  => "0016223640"
  'x'  => "0046 4006"
  'y'  => "002340 2326"
  'z'  => "00400646"
  '0'  => "100105163645413010"
  '1'  => "112026 1636"
  '2'  => "01103041420646"
  '3'  => "01103041423323 334445361605"
  '4'  => "36300444"
  '5'  => "400003324345361605"
  '6'  => "30100105163645443303"
  '7'  => "004016"
  '8'  => "13020110304142331304051636454433"
  '9'  => "16364541301001021343"
  '.'  => "2626"
  ','  => "2617"
  ':'  => "2222 2525"
  '-'  => "1333"
  '\'' => "2011"
  '%'  => "0640 0010110100 3545463635"
  else => "01103041422324 2626"
}

// `size` is a capital's height in pixels.
pub data Pen { size: F64, ink: Color }

pub fn Pen.write(self, edit page: Picture, text: Str, top_left: Point) {
  var at = top_left
  for letter in text.chars {
    for stroke in strokes(letter.lower_ascii()).words() {
      points = stroke.bytes.chunks(2).map(digits => {
        at + vectors.vec2(0.9 * F64(digits[0] - '0'), F64(digits[1] - '0')) * (@size / 6.0)
      })

      for i in 1..points.size {
        page.line(points[i - 1], points[i], 0.6 + @size / 14.0, @ink)
      }
    }

    at.x += 0.92 * @size
  }
}
