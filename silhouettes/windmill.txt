.##....................##.
####..................####
.####................####.
.#####..............#####.
..#####............#####..
...#####..........#####...
....#####........#####....
.....####........####.....
........##......##........
.........########.........
..........######..........
..........######..........
..........######..........
..........######..........
..........######..........
.........########.........
........##########........
......###.######.###......
.....####.######.####.....
....####..######..####....
...#####..######..#####...
..#####..########..#####..
.#####...########...#####.
#####....########....#####
.###.....########.....###.
.........########.........
.........########.........
.........########.........
........##########........
........##########........
........##########........
........##########........
........##########........
........##########........
........##########........
........##########........
.......############.......
