.................##.................
................####................
...............######...............
...............######...............
...............######...............
...............######...............
...............######...............
...............####################.
...............#####################
...............#####################
...............####################.
...............######...............
...............######...............
...............######...............
...............######...............
.####################...............
#####################...............
#####################...............
.####################...............
...............######...............
...............######...............
...............######...............
...............######...............
...............######...............
...............######...............
...............######...............
...............######...............
...............######...............
...............######...............
...............######...............
...............######...............
...............######...............
...............######...............
...............######...............
...............######...............
...............######...............
...............######...............
...............######...............
...............######...............
...............######...............
...............######...............
...............######...............
...............######...............
