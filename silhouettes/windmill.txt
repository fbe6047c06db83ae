..#........................#..
.###......................###.
#####....................#####
.#####..................#####.
..#####................#####..
...#####..............#####...
....#####............#####....
.....#####..........#####.....
......####..........####......
.......####........####.......
.........###......###.........
..........##########..........
...........########...........
............######............
............######............
............######............
............######............
...........########...........
..........##########..........
.........############.........
.......####.######.####.......
......####.########.####......
.....#####.########.#####.....
....#####..########..#####....
...#####...########...#####...
..#####....########....#####..
.#####.....########.....#####.
#####......########......#####
.###......##########......###.
..#.......##########.......#..
..........##########..........
..........##########..........
..........##########..........
..........##########..........
..........##########..........
..........##########..........
.........############.........
.........############.........
.........############.........
.........############.........
.........############.........
.........############.........
.........############.........
