.................##..............
.................##..............
.................##..............
................####.............
...............######............
..........###..######............
..........############...........
.........##..########............
........##.....######............
.......###.....######............
.......##......######............
......##.......######............
.....###.......################..
.....##........################..
....##.........######.......###..
...##..........######........##..
...##..........######........##..
..##...........######........##..
.##............######........##..
###............######......######
##.............######......######
#..............######......######
...............######......######
...............######......######
...............######......######
...............######......#####.
...............######............
...............######............
...............######............
...............######............
...............######............
...............######............
