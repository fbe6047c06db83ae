import ./sketches { check_frugal, scaled_only }

expect name_from("../my.things/coffee_pot.txt") == "coffee pot"
expect name_from("cat") == "cat"
expect name_from("pets/.cat") == ".cat"

expect Thing("air", "") fails :blank
expect Thing("air", "..\n  \n") fails :blank
expect Thing("specks", "#" + ".".repeat(999) + "#") fails :too_faint

test "the village has the things that the spec names" {
  expect village_things().map(thing => thing.name).has(each("signpost", "spruce", "reindeer"))
}

test "a long row above many empty ones takes little memory" {
  foot = "#".repeat(each(1, 200))  // The longer one isn't a speck, so the empty rows stay.
  check_frugal("#".repeat(20_000) + "\n".repeat(20_000) + foot)
}

type Extent = Int where 1 <= it <= 4000

test "so does a file of any shape, whatever size it claims to be" (
  width: Extent,
  above: Extent,
  below: Extent,
  indent: Extent,
) {
  short = each("\n", ".\n", "#\n")
  long = ".".repeat(indent) + "#".repeat(width) + "\n"
  for end in ["#", "#".repeat(200) + "\n"] {
    check_frugal(end + short.repeat(above) + long + short.repeat(below) + end)
  }

  for kind in 1..=6 {
    check_frugal("P{kind} {width} {above} " + "1 ".repeat(below))
  }
}

// If the time grew as the square of the size, this would run far past a test's limit.
test "one huge patch, a long winding line and a page of specks are each read frugally" {
  (full, dots) = ("#".repeat(1000) + "\n", "#.".repeat(500) + "\n")
  winding = full + ".".repeat(999) + "#\n" + full + "#\n"
  check_frugal(full + each(full.repeat(1000), winding.repeat(250), ("\n" + dots).repeat(1000)))
}

test "a thing is named by the start of its file's name, however many dots that has" {
  file = each("a", ".", "") + each("b", ".", "") + each("c", ".") + each(".txt", "d")
  name = name_from(each("", "/", "my.things/") + file)
  expect name != "" and file.starts_with(name)
}

test "the village's own things are only scaled" {
  files = [reindeer_file, spruce_file, signpost_file, pump_file, windmill_file, coffee_pot_file]
  for i, thing in village_things() {
    crop = cropped(drawing.parse(files[i]))
    expect thing.sizes == scaled_only(crop, crop.longer_side() - 2, crop.longer_side() + 4)
  }
}
