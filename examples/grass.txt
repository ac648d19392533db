# Blades of grass that cross, a seed head on its stem, and a pebble.
A near blade: creased #7cc242
B far blade: creased #4f9e3a
C right blade: creased #68b044
D left blade: creased #3f8a3c
S stem: round #b4b858
H seed head: round #dcb860
P pebble: round #9aa0aa 70%
G ground: flat #8a6240

A in front of B
B in front of S, D
S in front of C
H in front of S
G in front of A
P in front of G

grid
......................................................
.................................HHH..................
................................HHHHH.................
................................hHHHh.................
................................HhHhH.................
.....AA........................HHHhHHH................
......AAA......................HHHHHHH................
.......AAAA....................HhHHHhH................
........AAAAA..................HHhHhHH................
.........AAAAA.................HHHhHHH................
..........AAAAA.................HHHHH.................
...........AAAAA................hHHHh.................
...........AAAAAA...............HHHHH.................
............AAAAAA.............SSHHH.BBBBBBBBBBB......
.............AAAAAA............SSSBBBBBBBBBBB.........
.............AAAAAAA...........SBBBBBBBBBB............
..............AAAAAAA.........BBBBBBBBBB..............
..............AAAAAAAA......BBBBBBBBBB................
...............AAAAAAA.....BBBBBBBBBB.................
...............AAAAAAAA...BBBBBBBBB...................
................AAAAAAA..BBBBBBBBB....................
................AAAAAAAABBBBBBBBB.....................
.................AAAAAAABBBBBBBB......................
.................AAAAAAAABBBBBB.......................
.DDDD............AAAAAAAABBBBBB.......................
..DDDDD...........AAAAAAAABBBBS.......................
...DDDDDD.........AAAAAAAABBBSS.......................
....DDDDDD........AAAAAAAABBBSS..........CCCCCCCCCC...
.....DDDDDD........AAAAAAAABSSS........CCCCCCCCCCCCCC.
......DDDDDD.......AAAAAAAABSSS......CCCCCCCCCCCC.....
.......DDDDDD......AAAAAAAA.SS......CCCCCCCCCC........
.......DDDDDDD....BAAAAAAAAASS.....CCCCCCCCC..........
........DDDDDD....BBAAAAAAAASS....CCCCCCCCC...........
........DDDDDDD..BBBAAAAAAAASS....CCCCCCCC............
.........DDDDDD..BBBAAAAAAAASS...CCCCCCCC.............
.........DDDDDDD.BBBAAAAAAAASS..CCCCCCCC..............
.........DDDDDDD.BBBAAAAAAAAAS..CCCCCCCC..............
..........DDDDDDBBBBBAAAAAAAAS..CCCCCCC...............
..........DDDDDDBBBBBAAAAAAAAS.CCCCC..PPPPPPP.........
..........DDDDDDBBBBBAAAAAAAAS.CCCC.PPPPPPPPPPP.......
..........DDDDDDBBBBBAAAAAAAAS.CCC.PPPPPPPPPPPPP......
..........DDDDDBBBBBBAAAAAAAAS.CC.PPPPPPPPPPPPPPP.....
...........DDDDBBBBBBAAAAAAAASCCC.PPPPPPPPPPPPPPP.....
...........DDDDBBBBBBAAAAAAAASCCC.PPPPPPPPPPPPPPP.....
...........DDDGGGGGGGGGGGGGGGGGGGGGPPPPPPPPPPPPP......
........GGGGGGGGGGGGGGGGGGGGGGGGGGGGPPPPPPPPPPP.......
....GGGGGGGGGGGGGGGGGGGGGGGGGGGGGGGGGGPPPPPPPGGGG.....
..GGGGGGGGGGGGGGGGGGGGGGGGGGGGGGGGGGGGGGGGGGGGGGGGG...
.GGGGGGGGGGGGGGGGGGGGGGGGGGGGGGGGGGGGGGGGGGGGGGGGGGG..
