# puff

puff is for an artist who wants a flat drawing to catch a moving light. You type the drawing as a grid
of letters, and say which parts are round, flat, creased or in front of others. puff inflates it into
rounded relief, and saves the maps that let a game light it. It's written in Stet.

## A first drawing

This is the file examples/first.txt:

    # A ladybird on a leaf
    W wing cases: round crimson
    H head: round #403838 80%
    L leaf: creased yellowgreen
    S spots: painted on W black

    W in front of H, L
    H in front of L

    grid
    ......LLLL......
    ....LLLHHLLL....
    ..LLLLHHHHLLLL..
    .LLLLWWWwWWWLLL.
    LLLLWSSWwWSSWLLL
    .LLLWWWWwWWWWLL.
    ..LLLWWWwWWWLL..
    ....LLWWwWWL....

From the top of the project, build the program and run it on that file:

    stet build -o tmp/puff
    tmp/puff examples/first.txt tmp/first --scale 8

puff prints the size of the maps, and how much height one gray of the height map stands for:

    128 by 64 pixels, with 0.14844 pixels of height to a gray

Each letter or dot in the grid is a *cell*, and a cell's width is the unit for lengths and heights on
this page. `--scale 8` makes each cell 8 by 8 pixels. The scale may be from 1 to 32, and is 1 if you
leave it out.

The folder tmp/first now has four PPM pictures. Open preview.ppm first, to see the ladybird lit.

| File | What it holds |
|-|-|
| preview.ppm | It has nine panels, with shadows. Each is lit from its own side of the picture, and the middle one from the front. |
| height.ppm | It shows heights as grays, from 1 at the ground up to 255. |
| normal.ppm | It shows the way that the surface faces: red is right, green is up and blue is toward the viewer, as in OpenGL. Each is 128 + 127 × that part of the unit normal. |
| color.ppm | It's the sprite for a game to light, with each cell's exact color, except that pure black is saved as 1, 1, 1. |

puff exits with 1 if the drawing is refused, with 2 for a wrong option or an unreadable file, and with
3 if a picture can't be saved. There are larger drawings to try in examples/.

## Three promises

These are proved for every drawing, at any scale, with or without `--gray`, whenever the run finishes.

1. **The silhouette stays the same, pixel for pixel.** Each picture, and each panel of the preview, is
   pure black where nothing was drawn, and nowhere else.
2. **A part in front is higher all along the shared border.** In the height map, it's a lighter gray
   wherever it touches the part behind, even at a corner or on a marking. That carries through, so if
   A is in front of B and B is in front of C, then A is also higher than C where those two meet.
3. **Overlaps that go round in a circle are refused, and the parts in the circle are named.** The
   message names them in order, and no others, as in `the overlaps go round in a circle: H (head) in
   front of L (leaf) in front of H (head)`. Overlaps with no circle are never refused as one.

The shapes themselves, and the light on them, are only tested.
[What's proved and what's only tested](#whats-proved-and-whats-only-tested) has the rest.

## Typing a drawing

**A part** has a capital letter, a name if you like, a colon and a shape. After that it may have a
color (a CSS name or `#rrggbb`), and a puff from 1% to 1000% that scales its height.
- A `round` part swells like a balloon, so a disc becomes half a ball.
- A `flat` part is a level plate, one cell thick, with a narrow rounded rim.
- A `creased` part is folded along its middle, like a blade of grass.

**An overlap** says which parts are in front of which. It's the exact words "in front of" between
capitals that stand alone, so `B horn (in front of A): flat` has none. The part behind runs on
underneath, as the next section says. The part in front is lifted until it clears that one by a quarter
of a cell, or by one gray if that's more.

**A marking** has a letter and a name as a part does. In place of a shape it has `painted on`,
`raised on` or `sunken on`, and the letter of its host, which is a part or another marking. It may
have a color, and otherwise takes its host's. Its cells belong to the part at the end of its chain of
hosts, and are inflated and lifted with it. So an overlap has to name that part, and markings that
lie on one another in a circle are refused.
- A `painted` marking changes only the color.
- A `raised` or `sunken` marking follows its host's curve, half a cell above or below it, with sloping
  edges. A percentage from 1% to 1000% scales that, as in `R midrib: raised on L 150%`. A sunken
  marking takes at most half of its host's thickness.
- Paint on a bump stays raised, and a bump on a bump adds to it.

**The grid** comes last, and its rows are all the same width. A dot is empty, and a capital belongs
to that part or marking. A small letter belongs to it too, and presses a crease line into it.
Spaces aren't cells. So a row is refused unless its leading white space is exactly the first row's,
and so is a blank line between two rows. Trailing spaces are fine, and so are blank lines before the
first row or after the last.

## Where a part runs on underneath

What's hidden is a guess, and the part is puffed up as if you had drawn that guess. The rule is a
mirror's: **along each row and column, a part runs on under the parts in front for as far again as it
has already come from its outline.** It fills in the corners between those runs, and stops wherever
the parts in front do. Pieces whose runs meet head on are one piece, and a piece runs right under
anything that it shows on both sides of.

So a leaf is whole under a beetle that sits on it, or a stem that crosses it. A leg that goes straight
in runs on at its own width, and half a head is puffed up as a whole one.

**The limit** is that two pieces join only if, in some row or column, no more is hidden between them
than the two have come. A leaf that's cut in two by a band wider than both halves together becomes
two leaves. It works the other way too: legs that lie along both sides of a body that's no wider
than they are together become one broad part, and so do two legs with a bit of body poking out
between them. Give those different letters.

A mirror also takes a thin part that lies along the edge of a part in front to be half hidden, and so
fuller. A leg that slants in has some of that in its last cell or two. At 45°, a thin round one is
about a fifth higher there, and a creased one a third.

## Making sprites match

By itself, each run fits the grays to its own drawing. To make sprites or frames match, give them all
the same `--scale` and `--gray H`. H is how many pixels of height one gray stands for, at that scale.
It's a plain decimal such as `2` or `0.25`, above 0 and at most 1000, with at most five decimal places.

    tmp/puff examples/first.txt tmp/first --scale 8 --gray 0.1

The ladybird doesn't fit in grays that fine, so puff prints a second line:

    128 by 64 pixels, with 0.10000 pixels of height to a gray
    pixels too tall for the grays: 2082

A pixel's gray is 1 plus the number of whole steps of H in its height above the ground, with lifts
and markings counted. So at `--scale 4 --gray 0.1`, the level middle of a flat part is gray 41.

- **What's too tall** is cut off flat at 255, in the height map alone. The run still exits with 0.
- **A coarse gray,** of more than a quarter of a cell, lifts a part in front further, and so lengthens
  its shadow in the previews.
- **If the cut would hide an overlap,** the run is refused with exit code 1, and no file is touched.
  That's when a part reaches 255 where it touches a part in front of it, which then couldn't be any
  higher. The message names both parts, and the first such place in the grid. Choose a larger H, or a
  smaller puff.

## What's proved and what's only tested

`stet prove --thorough` checks the proofs, and `stet test --thorough --scripts` runs the tests. Like the
three promises, each proof covers every run that finishes.

**Reading a drawing.** It's proved that an accepted drawing has just the grid, the overlaps and the
markings' hosts that were typed, as src/notation.stet defines them, and that its rows are all indented
alike, with no blank line between them. It's also proved that markings that lie on one another in a
circle are never accepted, and that a circle that's found is a real one.

It's only tested that a sound drawing is accepted, and that a mistake is refused with its line and
column. So is reading the options, names, shapes, colors and percentages, and telling `painted` from
`raised` and `sunken`.

**Shapes.** It's proved that paint doesn't change the relief. If you retype a painted marking in its
host's letter, and keep small letters small, the height map, the normal map and the height of a gray
stay the same.

All else about a part's own height, before it's lifted, is only tested. The tests check how round,
level and smooth the shapes are, where creases fall, that shapes turn and mirror with the drawing,
that nothing across a gap bends them, and that the solver settles. They check where a part runs on
underneath, that a leaf has no wall, spike or trench beside what's in front of it, and that legs and
heads don't swell, within the limit above. They also check the heights and slopes of raised and sunken
markings, that those never cut through, and that they leave other parts and pieces alone.

**Lifts and grays.** These are proved, taking each part's own height as given:
- A part in front has its clearance before the heights are rounded to grays. To allow for rounding, a
  chosen gray counts there as up to 2/4096 of a cell more than it is.
- A lift moves all the pieces of a part by one amount, and no further than the typed overlaps need.
- Without `--gray`, every height fits in the grays from 1 to 255, and the height map shows its gray.
  So no pixel is cut off, and no overlap is refused as hidden.
- With `--gray H`, each pixel's gray is 1 plus the whole steps of H in its lifted height, up to 255,
  and the count of pixels that are too tall is exact. An overlap is refused as hidden only if the part
  behind does reach 255 beside the part in front.
- `--gray` changes neither the normal map nor the colors.

It's only tested that a flat part is one cell thick, and that a plate is the same gray alone and
beside a ball.

**Normals, colors and light.** Apart from what's said above, these are only tested. The tests check
the normals' direction, and that their slopes add up to the height map for each shape, at several puffs
and scales. They check that color.ppm has each cell's color, and that a marking takes its host's. They
check the previews' colors and light, compare their shadows with rays that are followed one by one,
and check that they show the whole of a shell that's cut off in the height map.

**Files and messages.** These are proved:
- No file is written until the drawing has been read and its overlaps accepted.
- Each picture is saved under its own name, as a PPM file with its size and its pixels in order. Apart
  from `--help`, a run with sound options exits with 0 only if all four were saved.
- No picture is saved over the drawing itself, unless another program moves files during the run.

All that's printed is only tested, except the wording for a circle of overlaps. So is whether a run that
fails exits with 1, 2 or 3, and the joining of each picture's name to the folder. It's also only tested
that a full disk is reported, and leaves each picture whole, either the earlier one or the new.

As it runs, puff checks that indexes are in range, that heights are finite and not below the ground,
and that each letter in use has a part.

## Time and memory

There's no limit on a grid's size. On four cores, examples/beetle.txt takes 1 to 2 s at `--scale 32`.
So does a full grid of 512 by 512 cells, and one of 1024 by 1024 takes 12 to 20 s. puff needs about 120
bytes of memory for each pixel of the height map, and 60 for each cell. What runs on underneath adds
to both: a grid of 512 by 512 with all 26 parts stacked, each hiding most of the last, takes 6 s, and
1500 bytes for each cell. Bumps on bumps add time: 25 deep, all over a grid of 64 by 64, they take 7 s
at `--scale 32`.

## Finding your way in the code

NOTES.md has the rules that must always hold, and the smaller ones that this page leaves out. A drawing
goes through the modules in src/ in this order, and `make` in maps.stet runs steps 2 to 5.

1. parse reads the text, with the help of lines and markings.
2. layers puts the parts in order, and sheets works out where each runs on underneath.
3. membrane inflates each part, and surface samples it with patch, spline, profile and bumps.
4. lift raises the parts in front, relief measures them in grays, and cut checks what's lost at 255.
5. maps and preview draw the pictures, which main then saves.

Most tests are beside their module. gaps.tests and hidden.tests each follow one rule through several
modules, and samples.tests has the drawings that the tests share.
