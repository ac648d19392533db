# Reviews

Bugs 1 to 5 below have since been fixed. The questions for the owner stand as built.

## 2027-01-07, at 2963dc5

I found three bugs, all in the shape of a part that's behind another. Each run exits with 0 and gives
no warning. Pixels are (x, y), counted from 0 at the top left.

### Bugs, worst first

The first two use a square leaf with a stem across it. `leaf SHAPE ROW` types it, with every row alike:

    leaf() { printf 'L: %s\nS: round\nS in front of L\ngrid\n' $1; yes $2 | head -${#2}; }

**1. A round part that's crossed off its middle sinks on the smaller side.**

    leaf round LLLLSSLLLLLLLLLLLLLLL > in.txt
    tmp/main in.txt out --gray 0.1

README.md says that the part behind "keeps its fullness, as if it ran on underneath". So both sides
should be about as high as they are with every S typed as L. The right side is, but the left loses
up to a third of its height, though less than half of its outline is behind the stem. The leaf comes
out as two domes that don't line up. Here's row 10 of height.ppm:

| x | 0 | 1 | 2 | 3 | 4, 5 | 6 | 7 |
|-|-|-|-|-|-|-|-|
| With no stem | 53 | 72 | 85 | 95 | 102, 108 | 112 | 116 |
| With the stem | **39** | **52** | **59** | **62** | the stem | 113 | 116 |

A disc does the same. One that's 31 across, with a stem down x = 6, is gray 75 at (5, 15), and not 121.

**2. A stem that's one letter wide digs a trench along the creased or flat part behind it.**

    leaf creased LLLLSLLLLLLLLLLLLLLLL > in.txt
    tmp/main in.txt out --scale 4 --gray 0.2

The leaf should rise steadily toward its middle, facing left, by the same sentence and by rule 5 in
NOTES.md, since no crease was put there. It drops just before the stem, and has a ridge just after
it. Two pixels before the stem face almost straight right, so a light from the left draws a dark line
on the side that it should brighten. In that preview, (15, 42) has a red of 56, against 221 with no
stem. Here's row 42:

| x | 13 | 14 | 15 | 20 | 21 | 22 |
|-|-|-|-|-|-|-|
| Gray with no stem | 59 | 63 | 66 | 82 | 85 | 88 |
| Gray with the stem | 61 | 61 | **39** | 81 | **106** | **104** |
| Normal's red with no stem | 55 | 56 | 57 | 62 | 63 | 64 |
| Normal's red with the stem | 56 | **241** | **253** | **2** | **20** | **218** |

It shows at scale 1 too, where the normal's red at (3, 10) is 234, against 56 with no stem.

A flat part isn't level there either. With `leaf flat LLSLLLLLLLLLLLLLLLLLL` and `--scale 4 --gray 0.1`,
(7, 42) should be gray 41 with a normal's red of 128, as it is with no stem, or one that's two wide.
It's gray 35, with a red of 231.

**3. Just before it goes behind a part, a stem is bent by more of its letter across a gap.**

    { printf 'A: round\nC: round\nG: flat\nG in front of A, C\ngrid\n'
      yes A.AAAAAAAAAAAAAAAAAAAAAAAAAAAAAA | head -30
      echo GGGGGGGGGGGGGGGGGGGGGGGGGGGGGGGG; } > in.txt
    tmp/main in.txt out --scale 8

README.md says that nothing across a gap bends a shape. So the stem's right edge at (7, 239) should
face right, with a normal's red of 185, as it does when the slab is typed as C. It faces left, with
111. This one is small, and fades within about a letter of the part in front.

### For the owner to decide

The first five are gaps that README.md or NOTES.md names. I tried each, and it could hurt a user.
- **Should `--gray` refuse a drawing whose overlap is cut off?** The ticket says to cut and exit with
  0, and this is the open question in NOTES.md. It's easy to meet: at the ticket's own
  `--scale 4 --gray 0.1`, the beetle and the grass in examples/ both exit with 1. Both are saved at 0.2.
- **Should a letter's separate pieces be lifted together?** At `--gray 0.1`, a flat plate that touches
  nothing goes from gray 11 to 93 when one other cell of its letter is in front of a ball. So legs
  that share a letter can still flicker between frames.
- **Should a coarse gray change the previews?** One plate in front of another casts no shadow at
  `--gray 0.1`, one of 6 pixels at 5, and one over all 23 pixels of the plate behind at 1000.
- **Should a near miss of an overlap be refused?** `B horn (in front of A): flat`,
  `B In front of A: flat` and `B behind A: flat` are all taken as names, so there's no overlap and no
  message. The same goes for `B in front of A: flat` with a no-break space before the A.
- **Should the four pictures be replaced together?** If normal.ppm can't be saved, the run exits with
  3, but has already saved height.ppm. Two runs into one folder at once left a mix of both drawings'
  pictures in 4 of 30 tries, with no message.
- **Should a narrow flat part be a full letter thick?** At `--scale 4 --gray 0.1`, strips that are 1, 2
  and 3 letters wide reach grays 29, 39 and 41, since the first two are all rim.

### What else I tried, and found sound

- `--gray` on 600 plates with raised or sunken markings, against exact fractions, including heights
  at a whole step and at the cut. Also its least and greatest values, and malformed ones.
- 800 random drawings with overlaps, creases and markings. None panicked, and each gave the same
  height map when turned. With `--gray`, each kept its normals, or was refused with no folder made.
- Circles of 26 parts, and names that are very long, not ASCII or hold control characters. Also CR LF,
  a byte-order mark, UTF-16, an empty file, a drawing typed twice, a row that spells `grid` and odd
  colors. A file that's cut short at the end of a row is read as a shorter drawing.
- A drawing from a pipe or a link, a linked folder, and pictures that are hard or soft links to the
  drawing. It was never overwritten.
- Time: a full grid of 1024 by 1024 took 12 s. A winding seam and a checkerboard of 512 by 512, a row
  of 300,000 letters and the beetle at `--scale 32` each took about a second or less.

## 2027-01-07, a second review, at d400ab9

I looked where the first review didn't: wide parts in front, holes and slits, markings, shadows, colors
and the options. I found two more bugs. Each run exits with 0 and gives no warning. The numbers go on
from the first review's three, which are still open, and `leaf` is as it is there.

### Bugs, worst first

**4. A creased leaf swells into a wall, or a ring of spikes, beside a wide part in front of it.**

    leaf creased SSSSLLLLLLLLLLLLLLLLLLLLLLLLLLL > in.txt
    tmp/main in.txt out --scale 4 --gray 0.4

NOTES.md says that a part behind "is never fuller than if it filled all the room under the parts in
front of it", and rule 5 puts creases only where they were drawn. So the leaf should be no higher than
with every S in the grid typed as L, and should face left. It's gray 64 against 36, nearly three letters
too high, and faces right, so a light from the left draws a dark band there. Here's row 62:

| x | 16 | 18 | 20 | 22 |
|-|-|-|-|-|
| Gray with nothing in front | 36 | 40 | 43 | 47 |
| Gray with S in front | **64** | **53** | **46** | 47 |
| Normal's red with nothing in front | 53 | 54 | 55 | 57 |
| Normal's red with S in front | **240** | **242** | **199** | 57 |

Unlike bug 2, it needs no thin stem, and no leaf on the far side. So a beetle on a creased leaf meets it:

    leaf creased LLLLLLLLLLLLLLLLLLLLLLLLLLLLLLL | sed '18,22s/^LLLLLLLLL/LLLLSSSSS/' > in.txt
    tmp/main in.txt out --scale 4 --gray 0.4

The leaf has a spike at (36, 59), with gray 85 against 68, and a pit at (17, 51), with 22 against 38.
Around a beetle drawn as a disc, they make a ring of puckers in all nine previews. Both the wall and the
spikes show at scale 1 too. A round leaf is dented there instead, to gray 89 against 124 at (15, 59), so
bug 1's loss of height doesn't need the leaf to be cut in two.

**5. A creased or flat part curls up into teeth along a slanting gap that's one letter wide.**

    slant() { echo grid; python3 -c "for y in range(21): print('L' * y + '$1' + '$2' * (20 - y))"; }
    { printf 'L: creased\nM: creased\n'; slant . L; } > in.txt
    tmp/main in.txt out --scale 8 --gray 0.2

This is a torn leaf, with no overlap at all. Each half should come down to the tear and face it, as the
left one does with `slant . M`. README.md says that nothing across a gap bends a shape. The halves do
meet at corners, but that's no reason for either to climb toward an empty cell. Each climbs at every
step of the tear, and faces away from it. Here's row 80, where the gap starts at x = 80:

| x | 74 | 75 | 76 | 77 | 78 | 79 |
|-|-|-|-|-|-|-|
| Gray with M across the gap | 21 | 19 | 18 | 16 | 15 | 14 |
| Gray with L across the gap | 26 | 26 | **28** | **32** | **37** | **47** |
| Normal's red with M | 167 | 164 | 161 | 159 | 157 | 156 |
| Normal's red with L | 126 | **102** | **75** | **55** | **44** | **41** |

With `flat` for `creased`, the rim dips to gray 32 and climbs back to 40 at (79, 80), against 20 with M.
At scale 1 neither climbs.

### For the owner to decide

The first three are gaps that README.md or NOTES.md names.
- **Should an ordinary marking cast a shadow?** The ticket for markings asked for "light and shadows,
  even for a single letter", and NOTES.md gives one only where the edge is steeper than the light. On a
  flat plate at `--scale 8`, lit from the left, a single raised letter showed none at 400%, and a block
  of 5 by 5 none at 200%. They did at 500% and 300%. Sunken ones showed none, even at 1000%.
- **Should paint that's drawn on a bump stay raised, whatever its host?** Take `P: flat`,
  `B: raised on P 400%` and `S: painted on P`. A spot of S that's 3 by 3, in the middle of B, is a pit down
  to the plate: gray 11 in a bump of 31, at `--gray 0.1`. That follows the ticket's rule for retyping,
  but a stripe that's painted across a rib cuts into it, though "paint never changes the relief".
- **Should tiny parts behind a large one cost so much time?** A round part that nearly fills 1024 by 1024,
  with 25 parts of 12 letters each along its edge, took 17 s and 140 MB. With the large one declared in
  front of them, it took 171 s and 730 MB. At 512 by 512, that's 2 s against 18 s.
- **Should light pass between the corners of a thin, slanting stem?** Take `L: flat white`,
  `S: flat 600%`, `S in front of L` and `slant S L`, at scale 1. Lit from the top right or the bottom
  left, the stem's shadow is a checkerboard, with a lit line beside the stem. From the sides it's solid.

### What else I tried, and found sound

- 300 random drawings of one part with holes, creases and markings, at `--scale 16`. None panicked,
  and color.ppm had each letter's color, with black and a host's color among them. From one letter to the
  next across a row, the step in height was within about a pixel of what the normals gave. In the 163
  with pieces that don't meet even at a corner, a piece kept its normals when the rest were erased.
- Mistakes in hosts, percentages, colors, overlaps and the grid, such as `A in front of B in front of C`,
  `grid:` and a comment after the grid. Each was refused with a line, and made no folder.
- `--scale` out of range, malformed and given twice, a missing value and an extra argument.
- A file given as the folder, a folder given as the drawing, a full standard output, normal.ppm as a link
  to height.ppm, and the drawing's own folder reached through a missing one and `..`. None exited with 0.
