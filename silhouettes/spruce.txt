.................##.................
................####................
................####................
...............######...............
..............########..............
.............##########.............
............############............
...........##############...........
...........##############...........
..........################..........
.........##################.........
........#####..######.######........
.......#####...######..######.......
.......####....######...#####.......
......####.....######....#####......
.....####......######.....#####.....
.....###......########.....####.....
......#.......########......##......
.............##########.............
............############............
...........##############...........
..........################..........
.........#####.######.#####.........
........####...######..#####........
.......####....######....####.......
.......###.....######.....##........
..............########..............
............############............
...........##############...........
..........################..........
.........##################.........
.......######################.......
......########.######.########......
.....########..######..########.....
....#######....######....#######....
..#######......######......#######..
.#######.......######.......#######.
######.........######.........######
.###...........######...........###.
..#............######............#..
...............######...............
...............######...............
...............######...............
...............######...............
...............######...............
...............######...............
