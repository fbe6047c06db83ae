.............##.................
............####................
.............##.................
............####................
...........######...............
..........########..............
..........########............##
.........##########.........####
.........##########........###..
..#################........##...
.##################.......###...
.##......##########.......##....
.##......##########.......##....
.##......##########......###....
##......############.....###....
##......############.....##.....
##......############...####.....
.##.....############..####......
..##....############.####.......
...##...################........
....##..###############.........
.....#################..........
......###############...........
.......##############...........
.......##############...........
.......##############...........
.......##############...........
.......##############...........
