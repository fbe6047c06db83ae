test "every format gives the same drawing" {
  files: List<List<u8>> = [
    concat(["#.\n.#\n"]),
    concat(["\u{feff}x \r\n *"]),
    concat(["P1\n# a comment\n2 2\n10\n0 1"]),
    concat(["P2 2 2 9 4 5 9 0"]),
    concat(["P3 2 2 9  9 0 0  9 9 0  9 9 9  0 0 0\n"]),
    concat(["P4 2 2\n", [0xbf, 0x40]]),
    concat(["P5 2 2 255\n", [10, 128, 255, 127]]),
    concat(["P5 2 2 65535\n", [0, 255, 255, 0, 128, 0, 127, 255]]),
    concat(["P6 2 2 255\n", [32, 0, 0, 200, 200, 200, 255, 255, 255, 0, 0, 255]]),
  ]
  expected: Drawing = [[true, false], [false, true]]
  for file in files { expect parse(file) == expected }
}

expect parse("#?") fails :strange_mark
expect parse([0x89, 'P', 'N', 'G']) fails :strange_mark
expect parse("P1 2 2 101") fails :damaged
expect parse("P1 0 2") fails :damaged
expect parse("P2 1 1 9 10") fails :damaged
expect parse("P4 99999999999 99999999999999999999999 x") fails :damaged

test "a picture is read whole or called damaged" (kind: u8, width: u8, height: u8, body: List<u8>) {
  rows = parse(concat(["P{kind % 6 + 1} {width % 10} {height % 3} 1 ", body])) catch :damaged {
    return
  }

  expect rows.size == height % 3 and rows.all(row => row.size == width % 10)
}

expect parse("P1\r# made on an old Mac\r2 1\r1 0\r") == [[true, false]]

test "any blanks and comments may part a header's numbers" (first: Gap, second: Gap, third: Gap) {
  header = "{first.bytes}2{second.bytes}1{third.bytes}"
  expect parse("P1{header}10") == [[true, false]]
  expect parse("P2{header}9 0 9") == [[true, false]]
  expect parse(concat(["P5{header}255\n", [13, 200]])) == [[true, false]]
}

table Gap       | bytes: Str {
  space         | " "
  tab           | "\t"
  lf            | "\n"
  cr            | "\r"
  cr_lf         | "\r\n"
  comment_lf    | " # 7 7\n"
  comment_cr    | " # 7 7\r"
  comment_cr_lf | "#\r\n"
  two_comments  | "#7\r#7\n "
}
