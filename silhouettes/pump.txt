..................##...............
..................##...............
..................##...............
.................####..............
................######.............
...........##..########............
..........#############............
..........##.##########............
.........##.....######.............
........###.....######.............
........##......######.............
.......##.......######.............
......##........################...
......##........################...
.....##.........################...
....##..........######........##...
...###..........######........##...
...##...........######........###..
..##............######........###..
.###............######.............
.##.............######......#######
##..............######......#######
................######......#######
................######......######.
................######.......#####.
................######.......#####.
................######.............
................######.............
................######.............
................######.............
................######.............
................######.............
................######.............
