const black = color(0x000000)
const white = color(0xffffff)

test "a PPM has its header, and then its rows from the top" {
  var page = Picture(2, 2, color(0x616263))
  page.paste(Picture(1, 1, color(0x78797a)), 1, 0)
  expect page.to_ppm() == "P6\n2 2\n255\nabcxyzabcabc".bytes
}

test "a line inks only the pixels along it, and is cropped at the edges" {
  var page = Picture(5, 3, white)
  page.line(point(-9, 1) + 0.5, point(20, 1) + 0.5, 1.0, black)
  x = each(0..5)
  expect [0, 1, 2].map(y => page.at(x, y)) == [white.pixel(), black.pixel(), white.pixel()]
}

expect (white * 1.5).pixel() == white.pixel()
