# A ladybird on a leaf
W wing cases: round crimson
H head: round #403838 80%
L leaf: creased yellowgreen
S spots: painted on W black

W in front of H, L
H in front of L

grid
......LLLL......
....LLLHHLLL....
..LLLLHHHHLLLL..
.LLLLWWWwWWWLLL.
LLLLWSSWwWSSWLLL
.LLLWWWWwWWWWLL.
..LLLWWWwWWWLL..
....LLWWwWWL....
