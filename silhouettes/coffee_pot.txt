..............##..................
.............####.................
.............####.................
.............####.................
............######................
...........########...............
...........########..............#
..........##########...........###
..........##########.........#####
....################.........###..
..##################........###...
.#####....##########........###...
.##......############.......##....
.##......############.......##....
.##......############......###....
###......############......###....
##.......############......##.....
##.......############....####.....
###......############...####......
.###....##############.####.......
..###...##################........
...###..##################........
....###.#################.........
.....###################..........
......#################...........
........##############............
.......################...........
.......################...........
.......################...........
.......################...........
