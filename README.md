# puff

Puffs up a flat drawing, typed as a grid of letters, into rounded relief, and saves the maps that
let a game light it. It's written in Stet.

    stet build -o tmp/puff
    tmp/puff examples/beetle.txt tmp/beetle --scale 8
    tmp/puff examples/grass.txt tmp/grass
    tmp/puff examples/ladybird.txt tmp/ladybird --scale 8 --gray 0.5

Each letter is one pixel, or with `--scale N` a square of N by N, with a smooth surface across them.
The folder gets four PPM pictures. Each is pure black where nothing was drawn, and nowhere else.

| File | What it holds |
|-|-|
| height.ppm | Heights as grays, from 1 at the ground up to 255. The command prints how many pixels of height one gray stands for, which `--gray` can set. |
| normal.ppm | The way that the surface faces: red is right, green is up and blue is toward the viewer, as in OpenGL. Each is 128 + 127 × that part of the unit normal. |
| preview.ppm | Nine panels, with shadows. Each is lit from its own side of the sheet, and the middle one from the front. |
| color.ppm | The sprite for a game to light: each letter's exact color, unlit, except that pure black is saved as 1, 1, 1. |

It exits with 1 if the drawing is refused, 2 for a wrong option or an unreadable file, and 3 if a
picture can't be saved.

## Choosing the height of a gray

By itself, each run fits the grays to its own drawing. To make sprites or frames match, give them all
the same `--scale` and `--gray H`. H is how many pixels of height one gray stands for, at that scale.
It's a plain decimal such as `2` or `0.25`, above 0 and at most 1000, with at most five decimal places.

A pixel's gray is then 1 plus the number of whole steps of H in its height above the ground, with
lifts and markings counted. A flat part is one letter thick, so at `--scale 4 --gray 0.1` its level
middle is gray 41. The normal map and the colors never change.

- **What's too tall** is cut off flat at 255, in the height map alone. The run still exits with 0, and
  prints a second line, such as `pixels too tall for the grays: 9`.
- **A part in front** is lifted at least one gray clear of the part behind. So a gray that's more than
  a quarter of a letter lifts it further, and lengthens its shadow in the previews.
- **If the cut would hide an overlap,** the run is refused with exit code 1, and no file is touched.
  That's when a part reaches 255 where it touches a part in front of it, which then couldn't be any
  higher. The message names both parts and the place. Choose a larger H, or a smaller puff.

## Typing a drawing

    # A ladybird on a leaf
    W wing cases: round crimson
    H head: round #403838 80%
    L leaf: creased yellowgreen
    S spots: painted on W black

    W in front of H, L
    H in front of L

    grid
    ......LLLL......
    ....LLLHHLLL....
    ..LLLLHHHHLLLL..
    .LLLLWWWwWWWLLL.
    LLLLWSSWwWSSWLLL
    .LLLWWWWwWWWWLL.
    ..LLLWWWwWWWLL..
    ....LLWWwWWL....

- **A part** has a capital letter, a name if you like, a colon and a shape. After that it may have a
  color (a CSS name or `#rrggbb`), and a puff from 1% to 1000% that scales its height.
  - `round` swells like a balloon, so a disc becomes half a ball.
  - `flat` is a level plate with a narrow rounded rim.
  - `creased` is folded along its middle, like a blade of grass.
- **A marking** has a letter and a name as a part does. In place of a shape it has `painted on`,
  `raised on` or `sunken on`, and the letter of its host, which is a part or another marking. It may
  have a color, and else takes its host's. Its cells belong to the part at the end of its chain of
  hosts, and are inflated and lifted with it. So an overlap has to name that part, and markings that
  lie on one another in a circle are refused.
  - `painted` changes only the color.
  - `raised` and `sunken` follow the host's curve, half a letter's width above or below it, with
    sloping edges. A percentage from 1% to 1000% scales that, as in `R midrib: raised on L 150%`.
    A sunken marking takes at most half of its host's thickness.
  - Paint on a bump stays raised, and a bump on a bump adds to it.
- **An overlap** says which parts are in front of which. The part behind runs on underneath, as the
  next section says, and the part in front is lifted clear of it. Claims that go round in a circle
  are refused, as in `the overlaps go round in a circle: H (head) in front of L (leaf) in front of
  H (head)`.
- **The grid** comes last, and its rows are all the same width. A dot is empty, and a capital belongs
  to that part or marking. A small letter belongs to it too, and presses a crease line into it.
  Spaces aren't cells. So a row is refused unless its leading white space is exactly the first
  row's, and so is a blank line between two rows. Trailing spaces are fine, and so are blank lines
  before the first row or after the last.

## Where a part runs on underneath

What's hidden is a guess, and the part is puffed up as if you had drawn that guess. The rule is a
mirror's: **along each row and column, a part runs on under the parts in front for as far again as it
has already come from its outline.** It fills in the corners between those runs, and stops wherever
the parts in front do. Pieces whose runs meet head on are one piece, and a piece runs right under
anything that it shows on both sides of.

So a leaf is whole under a beetle that sits on it, or a stem that crosses it. A leg that goes straight
in runs on at its own width, and half a head is puffed up as a whole one.

**The limit** is that two pieces join only if, in some row or column, no more is hidden between them
than the two have come. A leaf that's cut in two by a band wider than both halves together becomes
two leaves. It works the other way too: legs that lie along both sides of a body that's no wider
than they are together become one broad part, and so do two legs with a bit of body poking out
between them. Give those different letters.

A mirror also takes a thin part that lies along the edge of a part in front to be half hidden, and so
fuller. A leg that slants in has some of that in its last letter or two. At 45°, a thin round one is
about a fifth higher there, and a creased one a third.

## What's proved and what's tested

These rules are proved, at any scale, with or without `--gray`, whenever the run finishes:
- If a drawing is accepted, its grid, its overlaps and its markings' hosts are just those that were
  typed. An overlap is the exact words "in front of" between capitals that stand alone, so
  `B horn (in front of A): flat` has none. src/notation.stet has the details.
- A grid is accepted only if its rows are all indented alike, with no blank line between them.
- The height map, the normal map, the colors and all nine previews have the typed silhouette, pixel
  for pixel.
- In the height map, a part in front is a lighter gray wherever it touches the part behind, even at a
  corner or on a marking. That carries through a chain of overlaps.
- Overlaps that go round in a circle are always refused, and no others are refused as a circle. The
  message names each part of a real circle, in order, and no other.
- Markings that lie on one another in a circle are never accepted, and a circle that's found is a
  real one.
- Paint doesn't change the relief: retyping a painted marking in its host's letter, with small letters
  kept small, leaves the height map, the normal map and the height of a gray as they were.
- `--gray` changes neither the normal map nor the colors. Without it, no pixel is cut off, and no
  overlap is refused as hidden.
- No file is written until the drawing has been read and its overlaps accepted.
- Each picture is saved under its own name, as a PPM file with its size and its pixels in order. Apart
  from `--help`, a run with sound options exits with 0 only if all four were saved.
- No picture is saved over the drawing itself, unless another program moves files during the run.

The next rules are proved of how parts are lifted and their heights turned into grays. They take each
part's own height, before it's lifted, as given. That height is only tested. So it's only tested that
a flat part is one letter thick, or that a plate is the same gray alone and beside a ball.
- A part in front clears the part behind by at least a quarter of a letter, or by one gray if that's
  more, before the heights are rounded to grays. To allow for rounding, a chosen gray counts here as
  up to 2/4096 of a letter more than it is.
- A lift moves all the pieces of a part by one amount, and no further than the typed overlaps need
  for that clearance.
- Without `--gray`, every height fits in the grays from 1 to 255, and the height map shows its gray.
- With `--gray H`, each pixel's gray is 1 plus the whole steps of H in its lifted height, up to 255.
  The count of pixels that are too tall is exact.
- An overlap is refused as hidden only if the part behind does reach 255 beside the part in front.

Only tested:
- That a sound drawing is accepted, and that a mistake is refused with its line and column.
- Reading the options, names, shapes, colors and percentages, and telling `painted` from `raised` and
  `sunken`.
- What's printed: the height of a gray, the count of pixels that are too tall, and every message.
  Only the wording for a circle of overlaps is proved.
- Whether a run that fails exits with 1, 2 or 3, and joining each picture's name to the folder.
- The shapes: how round, level and smooth they are, where creases fall, that they turn and mirror
  with the drawing, that nothing across a gap bends them, and that the solver settles.
- Where a part runs on underneath, that a leaf keeps its shape beside what's in front of it, with no
  wall, spike or trench, and that legs and heads don't swell, within the limit above.
- Raised and sunken markings: their heights, their slopes, that they never cut through, and that they
  leave other parts and pieces alone.
- That color.ppm has each letter's color, and that a marking takes its host's.
- The normals: their direction, and that their slopes add up to the height map for each shape, at
  several puffs and scales.
- The previews' colors, light and shadows. The shadows are compared with rays that are followed one
  by one, at several scales.
- That the previews still show the whole of a shell that's cut off in the height map.
- That a full disk is reported, and leaves each picture whole, either the earlier one or the new.

Checked as it runs: that indexes are in range, that heights are finite and not below the ground, and
that each letter in use has a part.

There's no limit on a grid's size. On four cores the beetle takes 1 s at `--scale 32`, and a full
grid of 512 by 512 letters takes 1 s, or of 1024 by 1024, 12 s. It needs about 120 bytes of memory
for each pixel of the height map, and 60 for each letter. What runs on underneath adds to both: a grid
of 512 by 512 with all 26 parts stacked, each hiding most of the last, takes 6 s, and 1500 bytes
for each letter. Bumps on bumps add time: 25 deep, all over a grid of 64 by 64, they take 7 s at
`--scale 32`.
