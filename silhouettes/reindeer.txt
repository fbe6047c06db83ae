................................##....
.................#....#.........##....
.................##..##.....#...#.....
..................#..#......##.##.....
..................####.......####.....
...................##.........##......
...................##.........##......
....................#.........##..###.
...............#######........#####...
..................####........##......
.....................##......##.......
.....................##......##.......
......................##....##........
.......................##...##........
........................##..#.........
.........................####.........
.........................#######......
.........................#########....
........................#############.
........................##############
........................##############
.......................######....####.
.......................#####..........
......................######..........
#.....................######..........
###..................######...........
.##########################...........
..#########################...........
...#######################............
...#######################............
...#######################............
...#######################............
...######################.............
...######..........###.##.............
...######..........###.###............
...##..###.........###.###............
..###..###.........###.###............
..###..###.........##...##............
..###..###.........##...##............
..##...###.........##...##............
..##....##.........##...###...........
..##....##.........##....##...........
..##....##.........##....##...........
