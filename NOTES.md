# Notes

## Rules that must always hold
1. My silhouette stays the same, pixel for pixel, in all four pictures. It's the one that I see in my
   typing, or the drawing is refused.
2. A part that I put in front is higher all along the shared border, in the height map as it's
   saved, whatever is raised or sunken on either side.
3. If my claims about what's in front go round in a circle, they're refused, and I'm told the parts
   in that circle. Claims with no circle are never refused as one.
4. Lifting a part doesn't change its shape, and lifts it no further than it has to go.
5. Round parts come out round and smooth, flat parts level, and creases where I put them, apart from
   what I raise or sink on them. So a part in front puts no wall, spike or trench into the part behind
   it, and nothing across an empty gap bends a shape.
6. The normal map faces the way that the surface does, so the side nearest a light is the bright one.
7. A drawing with a mistake in it is refused with the place of the mistake, and no file is touched.
8. Paint never changes the relief.
9. With `--gray`, a gray stands for the height that I asked for, whatever else is in the drawing. What's
   too tall is cut off at 255, in the height map alone, and I'm told how many pixels that is. Only that
   cut may flatten a shape, and `--gray` never changes the normal map or the colors.

## Other rules

### Reading a drawing
- Above the grid, blank lines and indentation are ignored. Comments are whole lines that begin with
  `#`, and come before `grid`. A grid with no letters is refused.
- A line with a colon declares a part or a marking. If its name has "in front of" and then a capital
  letter as a word, as in `B in front of A: flat`, it's refused, since that overlap would be lost.
- Parts and markings share the 26 letters, and each letter is declared at most once.
- A part with no color is the color of clay.
- A part that's declared but not drawn is allowed, and so is an overlap between parts that never
  touch. Both count toward a chain or a circle. A part in front of itself is a circle of one.
- If there are several circles, one is named, and a circle of markings comes before one of overlaps.
- If the rows don't line up, that's reported before any other mistake in the grid.

### Shapes and overlaps
- Cells of one part that meet only at a corner are shaped apart, as the halves of a tear are. So a
  slanting line of single cells is a row of beads.
- Parts that touch with no overlap between them each come down at the border, and neither is
  promised to be higher.
- One part can't weave over and under another. Give its pieces different letters.
- A part behind is never fuller than if it filled all the room under the parts in front of it.
  A creased one can still be a little higher in places, since its fold is somewhere else.
- The mirror looks for a part's outline under the parts in front too. So a part that only peeps
  through a hole runs on as a cross, and is fuller than the hole alone would be.

### Markings
- A marking's cells may be drawn anywhere. They take the height and color that their own chain of
  hosts gives them, whatever other marking is drawn around them.
- A raised or sunken marking is smoothed as a crease is. So a single cell gets 4/9 of the full amount,
  and a line of them 2/3. It tapers at its part's outline, but runs on under a part in front.
- Where markings meet, the surface slopes from one's height to the other's, whichever was declared
  first.
- A marking's edge casts a shadow only where it's steeper than the light, as any slope does.

### Choosing a gray
- The value of `--gray` is digits, with a point and one to five more if you like. So `.5`, `2.`, `+2`,
  `1e2` and `0.500000` are all wrong options.
- A height of just so many steps gets all of them, so `flat 20%` at `--gray 0.1` is gray 3. A pixel
  whose gray comes to just 255 isn't too tall.

### Files
- A file that isn't UTF-8 is unreadable, so it exits with 2, and the message has no line.
- The folder is made if it's missing, and its four pictures are replaced one after another, with
  color.ppm last. So a run that's stopped, or a disk that fills partway, can leave new pictures beside
  old ones, though each is whole.
- If the closing line can't be printed, the exit code isn't 0, though the pictures were saved.
