# A seven-spot ladybird on a ribbed leaf. The seam of her wings runs on through a spot, as a small s.
W wing cases: round crimson 80%
S spots: painted on W black
H head: round #282428
E eye patches: painted on H ivory
G legs: round #282428
L leaf: flat #4f9e3a 150%
R midrib: raised on L 150% #a8cc58
V side ribs: raised on L #68b044

W in front of H, G
H G in front of L

grid
.................................................
........................L........................
.......................LLL.......................
......................LLLLL......................
.....................LLLRLLL.....................
....................LLVLRLVLL....................
...................LLLLVRVLLLL...................
..................LLLLLLRLLLLLL..................
.................LLLLLLLRLLLLLLL.................
................LLLLLLLLRLLLLLLLL................
...............LLVLLLLLLRLLLLLLVLL...............
..............LLLLVLLLLLRLLLLLVLLLL..............
.............LLLLLLVVLLLRLLLVVLLLLLL.............
............LLLLLLLLLVLLRLLVLLLLLLLLL............
...........LLLLLLLLLLLVHHHVLLLLLLLLLLL...........
..........LLVLLLLLLLLHHHHHHHLLLLLLLLVLL..........
.........LLLLVLLLLLLHEEHHHEEHLLLLLLVLLLL.........
........LLLLLLVLLLLHHEEHHHEEHHLLLLVLLLLLL........
.......LLLLLGGLVVLLHHHHHHHHHHHLLVVLGGLLLLL.......
.......LLLLLGGLLLVLHHHHHHHHHHHLVLLLGGLLLLL.......
......LLLLLLGGLLLLVHHWWWwWWWHHVLLLLGGLLLLLL......
.....LLVVLLLLGGLLLLWWWWSsSWWWWLLLLGGLLLLVVLL.....
.....LLLLVLLLLGGLLWWWWSSsSSWWWWLLGGLLLLVLLLL.....
....LLLLLLVLLLLGGWWWWWSSsSSWWWWWGGLLLLVLLLLLL....
....LLLLLLLVVLLLWWWWWWWSsSWWWWWWWLLLVVLLLLLLL....
...LLLLLLLLLLVLWWSSSWWWWwWWWWSSSWWLVLLLLLLLLLL...
...LLLLLLLLLLLVWWSSSWWWWwWWWWSSSWWVLLLLLLLLLLL...
..LLVLLLLLLLLLLWWSSSWWWWwWWWWSSSWWLLLLLLLLLLVLL..
..LLLVLLLLLLLLWWWWWWWWWWwWWWWWWWWWWLLLLLLLLVLLL..
..LLLLVLLLLLLLWWWWWWWWWWwWWWWWWWWWWLLLLLLLVLLLL..
..LLLLLVVLGGGGWWWWWSSWWWwWWWSSWWWWWGGGGLVVLLLLL..
..LLLLLLLGGLLLWWWWSSSSWWwWWSSSSWWWWLLLGGLLLLLLL..
..LLLLLLGGVLLLWWWWSSSSWWwWWSSSSWWWWLLLVGGLLLLLL..
..LLLLLLLLLVVLWWWWWSSWWWwWWWSSWWWWWLVVLLLLLLLLL..
..LLLLLLLLLLLVWWWWWWWWWWwWWWWWWWWWWVLLLLLLLLLLL..
..LLLLLLLLLLLLVWWWWWWWWWwWWWWWWWWWVLLLLLLLLLLLL..
..LLVLLLLLLLLLLWWWWWSWWWwWWWSWWWWWLLLLLLLLLLVLL..
...LLVLLLLLLLLLWWWWSSSWWwWWSSSWWWWLLLLLLLLLVLL...
...LLLVLLLLLLLGGWWWSSSWWwWWSSSWWWGGLLLLLLLVLLL...
....LLLVVLLLLGGLLWWWSWWWwWWWSWWWLLGGLLLLVVLLL....
....LLLLLVLLGGLLLLWWWWWWwWWWWWWLLLLGGLLVLLLLL....
.....LLLLLVLGGLLLLLWWWWWwWWWWWLLLLLGGLVLLLLL.....
......LLLLLVGGLLLLLLLWWWwWWWLLLLLLLGGVLLLLL......
.......LLLLLLVLLLLLLLLLRRRLLLLLLLLLVLLLLLL.......
........LLLLLLVLLLLLLLLRRRLLLLLLLLVLLLLLL........
.........LLLLLLVVLLLLLLRRRLLLLLLVVLLLLLL.........
..........LLLLLLLVLLLLLRRRLLLLLVLLLLLLL..........
...........LLLLLLLVLLLLRRRLLLLVLLLLLLL...........
............LLLLLLLVVLLRRRLLVVLLLLLLL............
..............LLLLLLLVLRRRLVLLLLLLL..............
...............LLLLLLLVRRRVLLLLLLL...............
.................LLLLLLRRRLLLLLL.................
..................LLLLLRRRLLLLL..................
....................LLLRRRLLL....................
......................LRRRL......................
.......................RRR.......................
.......................RRR.......................
.......................RRR.......................
.......................RRR.......................
.......................RRR.......................
.......................RRR.......................
.................................................
