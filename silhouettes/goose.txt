....................#####.....
...................#######....
...................##########.
....................##########
....................##........
....................###.......
....................###.......
....................###.......
....................###.......
....................###.......
....................###.......
....................###.......
....................###.......
...................####.......
###...............#####.......
.######...############........
..####################........
...###################........
...##################.........
....#################.........
.....################.........
......###############.........
......###############.........
.........###########..........
..........##...###............
..........##...##.............
..........##...###............
..........##....##............
..........##....##............
..........##....##............
..........##....##............
..........##....##............
.........###....###...........
