# puff

Puffs up a flat drawing, typed as a grid of letters, into rounded relief, and saves the maps that
let a game light it. It's written in Stet.

    stet build -o tmp/puff
    tmp/puff examples/beetle.txt tmp/beetle --scale 8
    tmp/puff examples/grass.txt tmp/grass

Each letter is one pixel, or with `--scale N` a square of N by N, with a smooth surface across them.
The folder gets three PPM pictures. Each is pure black where nothing was drawn, and nowhere else.

| File | What it holds |
|-|-|
| height.ppm | Heights as grays, from 1 at the ground up to 255. The command prints how many pixels of height one gray stands for. |
| normal.ppm | The way that the surface faces: red is right, green is up and blue is toward the viewer, as in OpenGL. Each is 128 + 127 × that part of the unit normal. |
| preview.ppm | Nine panels, with shadows. Each is lit from its own side of the sheet, and the middle one from the front. |

It exits with 1 if the drawing is refused, 2 for a wrong option or an unreadable file, and 3 if a
picture can't be saved.

## Typing a drawing

    # A ladybird on a leaf
    W wing cases: round crimson
    H head: round #403838 80%
    L leaf: creased yellowgreen

    W in front of H, L
    H in front of L

    grid
    ......LLLL......
    ....LLLHHLLL....
    ..LLLLHHHHLLLL..
    .LLLLWWWwWWWLLL.
    LLLLWWWWwWWWWLLL
    .LLLWWWWwWWWWLL.
    ..LLLWWWwWWWLL..
    ....LLWWwWWL....

- **A part** has a capital letter, a name if you like, a colon and a shape. After that it may have a
  color for the previews (a CSS name or `#rrggbb`), and a puff from 1% to 1000% that scales its
  height.
  - `round` swells like a balloon, so a disc becomes half a ball.
  - `flat` is a level plate with a narrow rounded rim.
  - `creased` is folded along its middle, like a blade of grass.
- **An overlap** says which parts are in front of which. The part behind keeps its fullness, as if it
  ran on underneath, and the part in front is lifted clear of it. Claims that go round in a circle
  are refused, as in `the overlaps go round in a circle: H (head) in front of L (leaf) in front of
  H (head)`.
- **The grid** comes last, and its rows are all the same width. A dot is empty, and a capital belongs
  to that part. A small letter belongs to the part too, and presses a crease line into it.

## What's proved and what's tested

Proved, for any drawing as it was read, at any scale, whenever the run finishes:
- The height map, the normal map and all nine previews have the drawing's silhouette, pixel for pixel.
- In the height map, a part that's declared to be in front is a lighter gray wherever it touches the
  part behind, even at a corner.
- Circular claims are always refused. The circle that's found is a real one, made of the declared
  claims, so claims with no circle aren't refused as one.
- The bytes of a PPM file hold its picture's pixels, in order.
- No file is written until the drawing has been read and its overlaps accepted.

Only tested:
- Reading the typed text, the wording of messages and PPM headers, and which picture is saved under which name.
- The shapes: how round, level and smooth they are, where creases fall, and that the solver settles.
- The direction of the normals, and the previews' light and shadows.
- That a lift keeps a part's shape, and is no higher than it has to be.

Checked as it runs: that indexes are in range, heights are finite and grays fit in a byte.

There's no limit on a grid's size. On four cores the beetle takes 1.5 s at `--scale 32`, and a full
grid of 512 by 512 letters takes 3 s, or of 1024 by 1024, 30 s. It needs about 120 bytes of memory
for each pixel of the height map.
