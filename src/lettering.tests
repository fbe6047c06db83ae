import ./picture { color, point }

fn written(text: Str) -> List<u8> {
  var page = Picture(16, 20, color(0xffffff))
  Pen { size: 12.0, ink: color(0) }.write(edit page, text, point(2, 2))
  page.to_ppm()
}

test "every letter looks different from the others" {
  alphabet = "abcdefghijklmnopqrstuvwxyz123456789.,:-'%? "
  expect Set.of(alphabet.char_list().map(letter => written("{letter}"))).size == alphabet.size
}

expect written("A") == written("a")
expect written("ø") == written("?")
