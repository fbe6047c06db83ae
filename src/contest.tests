import ./samples

fn scoring(likenesses: List<Likeness>) -> Entry { Entry { ..samples.entry(0), likenesses } }

test "a child who is caught stays caught, even if the shadow recovers" {
  expect scoring([900, 700, 699, 900]).fate() == "caught at 00:02"
  expect scoring([10, 900]).fate() == "caught at 00:00"
  expect scoring([700, 700]).fate() == "never caught"
}

test "lasting beats looking good, and looking good breaks a tie" {
  (brief, plain, fine) = (scoring([1000, 699]), scoring([700, 700]), scoring([800, 700]))
  expect ranked([brief, plain, fine]) == [fine, plain, brief]
  expect ranked([]).is_empty()
}

test "a friend who hides along the sunbeam is given away as the sun circles" {
  pair = samples.entry(1)
  entry = judged(pair.rival, "tangle", pair.shape, pair.disguise)
  expect entry.likenesses.size == 180 and entry.likenesses[0] == 1000
  expect 10 < entry.minutes_survived() < 180
}

expect clock(125) == "02:05"
