# A jewel beetle, seen from above. Each small w is a crease in the wing cases.
W wing cases: round #1f9d6b 80%
T thorax: round #d08a28
H head: round #a8641e
E eyes: round #30284a
J jaws: creased #e0c890
L legs: round #7a5a48

E in front of H
T in front of H, W
H in front of J
W in front of L

grid
.....................JJ...JJ.....................
...................JJJJ...JJJJ...................
...................JJJJ...JJJJ...................
..................JJJ.......JJJ..................
..................JJ.........JJ..................
..................JJJ.......JJJ..................
.....LL............JJJ.....JJJ............LL.....
.....LLL............JJ.HHH.JJ............LLL.....
......LLL...........JHHHHHHHJ...........LLL......
.......LLL........EEEHHHHHHHEEE........LLL.......
........LL........EEEHHHHHHHEEE........LL........
........LLL.......EEEHHHHHHHEEE.......LLL........
........LLL.......EEEHHHHHHHEEE.......LLL........
........LLL........HHHHTTTHHHH........LLL........
.........LLL.......TTTTTTTTTTT.......LLL.........
.........LLLLL...TTTTTTTTTTTTTTT...LLLLL.........
.........LLLLLLLTTTTTTTTTTTTTTTTTLLLLLLL.........
...........LLLLTTTTTTTTTTTTTTTTTTTLLLL...........
.............LLTTTTTTTTTTTTTTTTTTTLL.............
...............TTTTTTTTTTTTTTTTTTT...............
...............TTTTTTTTTTTTTTTTTTT...............
...............WTTTTTTTTTTTTTTTTTW...............
...............WWTTTTTTTTTTTTTTTWW...............
..............WWWWWWWWWWwWWWWWWWWWW..............
.....LLL.....WWWWWWWWWWWwWWWWWWWWWWW.....LLL.....
.....LLLLLLL.WWWWWWWWWWWwWWWWWWWWWWW.LLLLLLL.....
....LLLLLLLLWWWWWwWWWWWWwWWWWWWwWWWWWLLLLLLLL....
....LLL.LLLLWWWWWwWWWWWWwWWWWWWwWWWWWLLLL.LLL....
...LLL.....LWWWWWwWWWWWWwWWWWWWwWWWWWL.....LLL...
...LLL......WWWWWwWWWWWWwWWWWWWwWWWWW......LLL...
..LLL......WWWWWWwWWWWWWwWWWWWWwWWWWWW......LLL..
..LL.......WWWWWWwWWWWWWwWWWWWWwWWWWWW.......LL..
..LL.......WWWWWWwWWWWWWwWWWWWWwWWWWWW.......LL..
.LL........WWWWWWwWWWWWWwWWWWWWwWWWWWW........LL.
.LL........WWWWWWwWWWWWWwWWWWWWwWWWWWW........LL.
...........WWWWWWwWWWWWWwWWWWWWwWWWWWW...........
...........WWWWWWwWWWWWWwWWWWWWwWWWWWW...........
.........LLLWWWWWwWWWWWWwWWWWWWwWWWWWLLL.........
......LLLLLLWWWWWwWWWWWWwWWWWWWwWWWWWLLLLLL......
......LLLLLLWWWWWwWWWWWWwWWWWWWwWWWWWLLLLLL......
......LLL...WWWWWWwWWWWWwWWWWWwWWWWWW...LLL......
......LLL....WWWWWwWWWWWwWWWWWwWWWWW....LLL......
......LL.....WWWWWwWWWWWwWWWWWwWWWWW.....LL......
......LL......WWWWWwWWWWwWWWWwWWWWW......LL......
......LL.......WWWWWWWWWwWWWWWWWWW.......LL......
.....LLL.......WWWWWWWWWwWWWWWWWWW.......LLL.....
.....LLL........WWWWWWWWwWWWWWWWW........LLL.....
....LLL...........WWWWWWwWWWWWW...........LLL....
....LL.............WWWWWwWWWWW.............LL....
...LLL................WWwWW................LLL...
...LL.......................................LL...
.................................................
