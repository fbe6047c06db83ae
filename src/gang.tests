test "nobody shares a name, and no two rivals share a color" (seed: Int, size: GangSize) {
  rivals = gather(seed, size)
  expect Set.of(rivals.map(rival => rival.child.name) + rivals.map(rival => rival.friend.name)).size
    == 2 * size
  expect Set.of(rivals.map(rival => rival.child.looks.paint.pixel())).size == size
}

test "a seed gives the same children whatever the gang's size" (seed: Int, size: GangSize) {
  expect gather(seed, size) == gather(seed, 12)[..size]
}

expect gather(1, 3) != gather(2, 3)
