...............####..............
...............####..............
...............####..............
...........####################..
...........#####################.
...........######################
...........######################
...........#####################.
...........####################..
...............####..............
...............####..............
...............####..............
...............####..............
...............####..............
...##################............
..###################............
#####################............
..###################............
...##################............
...............####..............
...............####..............
...............####..............
...............####..............
...............####..............
...............####..............
...............####..............
...............####..............
...............####..............
...............####..............
...............####..............
...............####..............
...............####..............
...............####..............
...............####..............
...............####..............
...............####..............
...............####..............
...............####..............
...............####..............
...............####..............
...............####..............
...............####..............
..............######.............
..............######.............
