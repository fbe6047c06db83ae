..#...#.........
..##.##.........
..#####.........
..#####.........
...###..........
...####.......#.
...#####.......#
...######......#
...######......#
...#######.....#
...#######....#.
...#######..##..
..##########....
