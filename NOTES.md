# Notes

## Open questions about the spec
None.

## Rules that must always hold
1. My silhouette stays the same, pixel for pixel, in all four pictures. It's the one that I see in my
   typing, or the drawing is refused.
2. A part that I put in front is higher all along the shared border, in the height map as it's
   saved, whatever is raised or sunken on either side.
3. If my claims about what's in front go round in a circle, they're refused, and I'm told the parts
   in that circle. Claims with no circle are never refused as one.
4. Lifting a part doesn't change its shape, and lifts it no further than it has to go.
5. Round parts come out round and smooth, flat parts level, and creases where I put them, apart from
   what I raise or sink on them. Only the height map's cut at 255, with `--gray`, may flatten one.
6. The normal map faces the way that the surface does, so the side nearest a light is the bright one.
7. A drawing with a mistake in it is refused with the place of the mistake, and no file is touched.
8. Paint never changes the relief.
9. With `--gray`, a gray stands for the height that I asked for, whatever else is in the drawing. What's
   too tall is cut off at 255, in the height map alone, and I'm told how many pixels that is.
10. `--gray` never changes the normal map or the colors.
11. A part in front puts no wall, spike or trench into the part behind it.
12. Nothing across an empty gap bends a shape.

## Other rules
- "In front" carries through. If A is in front of B and B is in front of C, then A is also higher
  than C wherever those two meet.
- Parts that meet only at a corner share a border. But cells of one part that meet only at a corner
  are shaped apart, as the halves of a tear are. So a slanting line of single letters is a row of beads.
- Parts that touch with no overlap between them each come down at the border, and neither is
  promised to be higher.
- A letter is lifted as a whole, even if it's drawn in several pieces. So one part can't weave over
  and under another. Give its pieces different letters.
- A part in front clears the part behind by at least a quarter of a letter's width, or by one gray if
  that's more. That goes for a gray that's chosen too, so `--gray` can change how far a part is
  lifted, and with that its shadow in the previews.
- With `--gray`, if a part reaches gray 255 where it touches a part in front of it, the run exits with
  1 and touches no file. The message names both parts, and the first such place in the grid.
- The value of `--gray` is digits, with a point and one to five more if you like. So `.5`, `2.`, `+2`,
  `1e2` and `0.500000` are all wrong options.
- A height of just so many steps of `--gray` gets all of them, so `flat 20%` at `--gray 0.1` is gray 3.
  A pixel whose gray comes to just 255 isn't too tall.
- A part behind is never fuller than if it filled all the room under the parts in front of it.
  A creased one can still be a little higher in places, since its fold is somewhere else.
- The mirror looks for a part's outline under the parts in front too. So a part that only peeps
  through a hole runs on as a cross, and is fuller than the hole alone would be.
- A part that's declared but not drawn is allowed, and so is an overlap between parts that never
  touch. Both count toward a circle. A part in front of itself is a circle of one.
- If there are several circles, one is named, and a circle of markings comes before one of overlaps.
- Above the grid, blank lines and indentation are ignored. Comments are whole lines that begin with
  `#`, and come before `grid`. A grid with no letters is refused.
- If the rows don't line up, that's reported before any other mistake in the grid.
- A line with a colon declares a part or a marking. If its name has "in front of" and then a capital
  letter as a word, as in `B in front of A: flat`, it's refused, since that overlap would be lost.
- Parts and markings share the 26 letters, and each letter is declared at most once.
- A raised or sunken marking is smoothed as a crease is. So a single letter gets 4/9 of the full
  amount, and a line of them 2/3. It tapers at its part's outline, but not beside a part in front.
- A marking's slope runs on under a part in front.
- A marking's edge casts a shadow only where it's steeper than the light, as any slope does.
- Where markings meet, the surface slopes from one's height to the other's, whichever was declared
  first. Sunken markings never cut through their part, however many lie on one another.
- A marking's cells may be drawn anywhere. They take the height and color that their own chain of
  hosts gives them, whatever other marking is drawn around them.
- A part with no color is the color of clay.
- A file that isn't UTF-8 is unreadable, so it exits with 2, and the message has no line.
- The folder is made if it's missing, and its four pictures are replaced, unless one is the drawing
  itself. Each is saved whole, one after another, with color.ppm last. So a run that's stopped, or a
  disk that fills partway, can leave new pictures beside old ones.
- If the closing line can't be printed, the exit code isn't 0, though the pictures were saved.
