.............##.............
.............##.............
............####............
............####............
............####............
...........######...........
...........######...........
..........########..........
..........########..........
.........##########.........
.........##########.........
........############........
........############........
.......##############.......
.......##############.......
..........########..........
..........########..........
.........##########.........
........############........
........############........
.......##############.......
......################......
.....##################.....
.....##################.....
....####################....
...######################...
.........##########.........
.........##########.........
........############........
.......##############.......
......################......
.....##################.....
.....##################.....
....####################....
...######################...
..########################..
..########################..
.##########################.
############################
............####............
............####............
............####............
............####............
............####............
