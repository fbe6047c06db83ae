...............................##....
...............................#.....
.................#.............#.....
.................#....#....#...#.##..
..................#..##....##.####...
..............###.#..#......#.##.....
................####.#......#.#......
...................###.......##......
....................##.......#...##..
....................##.......#.##....
................###..#......###......
...................####.....##.......
......................#.....#........
......................##.####........
.......................########......
.......................##########....
.......................#############.
.......................##############
.......................##############
......................######....####.
......................#####..........
.....................######..........
.....................######..........
....................######...........
##..................######...........
###.######################...........
.########################............
..#######################............
..#######################............
..#######################............
..######################.............
..######################.............
..######..........###.###............
..##..###.........###.###............
.###..###.........###.###............
.###..###.........##...##............
.###..###.........##...##............
.##...###.........##...##............
.##....##.........##...###...........
.##....##.........##....##...........
.##....##.........##....##...........
