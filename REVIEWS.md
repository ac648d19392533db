# Reviews

## 2027-01-07, at 2963dc5

I found three bugs, all in the shape of a part that's behind another. Each run exits with 0 and gives
no warning. Pixels are (x, y), counted from 0 at the top left.

### Bugs, worst first

The first two use a square leaf with a stem across it. `leaf SHAPE ROW` types it, with every row alike:

    leaf() { printf 'L: %s\nS: round\nS in front of L\ngrid\n' $1; yes $2 | head -${#2}; }

**1. A round part that's crossed off its middle sinks on the smaller side.**

    leaf round LLLLSSLLLLLLLLLLLLLLL > in.txt
    tmp/main in.txt out --gray 0.1

README.md says that the part behind "keeps its fullness, as if it ran on underneath". So both sides
should be about as high as they are with every S typed as L. The right side is, but the left loses
up to a third of its height, though less than half of its outline is behind the stem. The leaf comes
out as two domes that don't line up. Here's row 10 of height.ppm:

| x | 0 | 1 | 2 | 3 | 4, 5 | 6 | 7 |
|-|-|-|-|-|-|-|-|
| With no stem | 53 | 72 | 85 | 95 | 102, 108 | 112 | 116 |
| With the stem | **39** | **52** | **59** | **62** | the stem | 113 | 116 |

A disc does the same. One that's 31 across, with a stem down x = 6, is gray 75 at (5, 15), and not 121.

**2. A stem that's one letter wide digs a trench along the creased or flat part behind it.**

    leaf creased LLLLSLLLLLLLLLLLLLLLL > in.txt
    tmp/main in.txt out --scale 4 --gray 0.2

The leaf should rise steadily toward its middle, facing left, by the same sentence and by rule 5 in
NOTES.md, since no crease was put there. It drops just before the stem, and has a ridge just after
it. Two pixels before the stem face almost straight right, so a light from the left draws a dark line
on the side that it should brighten. In that preview, (15, 42) has a red of 56, against 221 with no
stem. Here's row 42:

| x | 13 | 14 | 15 | 20 | 21 | 22 |
|-|-|-|-|-|-|-|
| Gray with no stem | 59 | 63 | 66 | 82 | 85 | 88 |
| Gray with the stem | 61 | 61 | **39** | 81 | **106** | **104** |
| Normal's red with no stem | 55 | 56 | 57 | 62 | 63 | 64 |
| Normal's red with the stem | 56 | **241** | **253** | **2** | **20** | **218** |

It shows at scale 1 too, where the normal's red at (3, 10) is 234, against 56 with no stem.

A flat part isn't level there either. With `leaf flat LLSLLLLLLLLLLLLLLLLLL` and `--scale 4 --gray 0.1`,
(7, 42) should be gray 41 with a normal's red of 128, as it is with no stem, or one that's two wide.
It's gray 35, with a red of 231.

**3. Just before it goes behind a part, a stem is bent by more of its letter across a gap.**

    { printf 'A: round\nC: round\nG: flat\nG in front of A, C\ngrid\n'
      yes A.AAAAAAAAAAAAAAAAAAAAAAAAAAAAAA | head -30
      echo GGGGGGGGGGGGGGGGGGGGGGGGGGGGGGGG; } > in.txt
    tmp/main in.txt out --scale 8

README.md says that nothing across a gap bends a shape. So the stem's right edge at (7, 239) should
face right, with a normal's red of 185, as it does when the slab is typed as C. It faces left, with
111. This one is small, and fades within about a letter of the part in front.

### For the owner to decide

The first five are gaps that README.md or NOTES.md names. I tried each, and it could hurt a user.
- **Should `--gray` refuse a drawing whose overlap is cut off?** The ticket says to cut and exit with
  0, and this is the open question in NOTES.md. It's easy to meet: at the ticket's own
  `--scale 4 --gray 0.1`, the beetle and the grass in examples/ both exit with 1. Both are saved at 0.2.
- **Should a letter's separate pieces be lifted together?** At `--gray 0.1`, a flat plate that touches
  nothing goes from gray 11 to 93 when one other cell of its letter is in front of a ball. So legs
  that share a letter can still flicker between frames.
- **Should a coarse gray change the previews?** One plate in front of another casts no shadow at
  `--gray 0.1`, one of 6 pixels at 5, and one over all 23 pixels of the plate behind at 1000.
- **Should a near miss of an overlap be refused?** `B horn (in front of A): flat`,
  `B In front of A: flat` and `B behind A: flat` are all taken as names, so there's no overlap and no
  message. The same goes for `B in front of A: flat` with a no-break space before the A.
- **Should the four pictures be replaced together?** If normal.ppm can't be saved, the run exits with
  3, but has already saved height.ppm. Two runs into one folder at once left a mix of both drawings'
  pictures in 4 of 30 tries, with no message.
- **Should a narrow flat part be a full letter thick?** At `--scale 4 --gray 0.1`, strips that are 1, 2
  and 3 letters wide reach grays 29, 39 and 41, since the first two are all rim.

### What else I tried, and found sound

- `--gray` on 600 plates with raised or sunken markings, against exact fractions, including heights
  at a whole step and at the cut. Also its least and greatest values, and malformed ones.
- 800 random drawings with overlaps, creases and markings. None panicked, and each gave the same
  height map when turned. With `--gray`, each kept its normals, or was refused with no folder made.
- Circles of 26 parts, and names that are very long, not ASCII or hold control characters. Also CR LF,
  a byte-order mark, UTF-16, an empty file, a drawing typed twice, a row that spells `grid` and odd
  colors. A file that's cut short at the end of a row is read as a shorter drawing.
- A drawing from a pipe or a link, a linked folder, and pictures that are hard or soft links to the
  drawing. It was never overwritten.
- Time: a full grid of 1024 by 1024 took 12 s. A winding seam and a checkerboard of 512 by 512, a row
  of 300,000 letters and the beetle at `--scale 32` each took about a second or less.
