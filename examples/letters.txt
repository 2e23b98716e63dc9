// Three letters of a bold monospace face, each without ink traps and with two depths of them.
// A # is ink and a . is white. A + is white that has to stay open, as between the stems of the m.
em 40

letter m plain
#####.#####...######...
#####################..
######################.
#######################
#######################
#####....#####....#####
#####....#####....#####
#####.++.#####.++.#####
#####....#####....#####
#####....#####....#####
#####....#####....#####
#####....#####....#####
#####....#####....#####
#####....#####....#####
#####....#####....#####
#####....#####....#####
#####....#####....#####
#####....#####....#####
#####....#####....#####
#####....#####....#####
#####....#####....#####

letter m notched
#####.#####...######...
#####################..
######################.
#######################
####..##..###..##..####
####......###......####
#####....#####....#####
#####.++.#####.++.#####
#####....#####....#####
#####....#####....#####
#####....#####....#####
#####....#####....#####
#####....#####....#####
#####....#####....#####
#####....#####....#####
#####....#####....#####
#####....#####....#####
#####....#####....#####
#####....#####....#####
#####....#####....#####
#####....#####....#####

letter m deep
#####.#####...######...
#####################..
######################.
####.####.###.####.####
####......###......####
####......###......####
####......###......####
#####.++.#####.++.#####
#####....#####....#####
#####....#####....#####
#####....#####....#####
#####....#####....#####
#####....#####....#####
#####....#####....#####
#####....#####....#####
#####....#####....#####
#####....#####....#####
#####....#####....#####
#####....#####....#####
#####....#####....#####
#####....#####....#####

letter e plain
.......########.......
....##############....
...################...
..##################..
.####################.
.#######......#######.
#######........#######
#######........#######
#######........#######
######################
######################
######################
######################
#######...............
#######....++.........
#######....++.........
.#######..............
.###################..
..##################..
...#################..
....###############...
.......#########......

letter e notched
.......########.......
....##############....
...################...
..##################..
.####################.
.#######......#######.
#######........#######
#######........#######
######..........######
######..######..######
######################
######################
######################
#######...............
#######....++.........
#######....++.........
.#######..............
.###################..
..##################..
...#################..
....###############...
.......#########......

letter e deep
.......########.......
....##############....
...################...
..##################..
.####################.
.#######......#######.
#######........#######
######..........######
#####............#####
#####....####....#####
#####..########..#####
######################
######################
#######...............
#######....++.........
#######....++.........
.#######..............
.###################..
..##################..
...#################..
....###############...
.......#########......

letter ñ plain
....######........###.
..##########.....####.
.####################.
.####.....##########..
.###........######....
......................
......................
......................
######...########.....
######.############...
#####################.
#####################.
######################
########......########
#######........#######
######..........######
######..........######
######..........######
######....++....######
######..........######
######..........######
######..........######
######..........######
######..........######
######..........######
######..........######
######..........######
######..........######
######..........######

letter ñ notched
....######........###.
..##########.....####.
.####################.
.###......##########..
..............####....
......................
......................
......................
#####....########.....
######.############...
#####################.
#####################.
######################
########......########
#######........#######
######..........######
######..........######
######..........######
######....++....######
######..........######
######..........######
######..........######
######..........######
######..........######
######..........######
######..........######
######..........######
######..........######
######..........######

letter ñ deep
....######........###.
..##########.....####.
.####################.
.###......##########..
......................
......................
......................
......................
####.....######.......
######.############...
#####################.
#####################.
######################
########......########
#######........#######
######..........######
######..........######
######..........######
######....++....######
######..........######
######..........######
######..........######
######..........######
######..........######
######..........######
######..........######
######..........######
######..........######
######..........######
