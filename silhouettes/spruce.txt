.................##.................
................####................
...............######...............
...............######...............
..............########..............
.............##########.............
............############............
............############............
...........##############...........
..........################..........
.........##################.........
.........#####........#####.........
........#####..######..#####........
.......#####...######...#####.......
......#####....######....#####......
.....#####.....######.....####......
.......##......######......##.......
...............######...............
...............######...............
..............########..............
..............########..............
.............##########.............
............############............
...........##############...........
..........################..........
.........#####.######.#####.........
........####...######..#####........
.......####....######....####.......
.......###.....######.....##........
..............########..............
............############............
...........##############...........
..........################..........
.........##################.........
.......######################.......
......########.######.########......
.....########..######..########.....
....#######....######....#######....
..#######......######......#######..
.#######.......######.......#######.
######.........######.........######
.###...........######...........###.
..#............######............#..
...............######...............
...............######...............
...............######...............
...............######...............
...............######...............
...............######...............
