# Notes

## Open questions about the spec
- **What is "creased"?** It could be a part that's folded, like a blade of grass, or a line that's
  pressed into a part, like the seam of a beetle's wings. Both are offered.
- **Does "in front" carry through?** Here it does. If A is in front of B and B is in front of C,
  then A is also higher than C wherever those two meet.
- **Do parts that meet only at a corner share a border?** Here they do, which is the stricter
  reading.
- **Is a file that isn't UTF-8 a drawing with a mistake in it?** Here it's an unreadable file, so it
  exits with 2, and the message has no line or column. It could instead exit with 1 and give the line
  of the first bad byte.
- **Should the three pictures be replaced all together or not at all?** Here each is saved whole,
  one after another. So a run that's stopped, or a disk that fills partway, can leave a new height
  map beside an old preview. All or nothing would take a journal in the folder, or a new folder
  for each run.
- **Should a very large job be refused before it starts?** Here there's no limit. A grid of 128 by
  128 at `--scale 32` takes 2 GB, so one of 512 by 512 would take about 30 GB, and could run out of
  memory. A limit on the pixels would refuse that with a message, but also on a machine with room.

## Rules that must always hold
1. My silhouette stays the same, pixel for pixel, in every picture.
2. A part that I put in front is higher all along the shared border, in the height map as it's
   saved.
3. If my claims about what's in front go round in a circle, they're refused, and I'm told the parts
   in that circle. Claims with no circle are never refused as one.
4. Lifting a part doesn't change its shape, and lifts it no further than it has to go.
5. Round parts come out round and smooth, flat parts level, and creases where I put them.
6. The normal map faces the way that the surface does, so the side nearest a light is the bright one.
7. A drawing with a mistake in it is refused with the place of the mistake, and no file is touched.

## Other rules
- Parts that touch with no overlap between them each come down at the border, and neither is
  promised to be higher.
- A letter is lifted as a whole, even if it's drawn in several pieces. So one part can't weave over
  and under another. Give its pieces different letters.
- A part in front clears the part behind by at least a quarter of a letter's width, or by one gray if
  that's more.
- A part behind is never fuller than if it filled all the room under the parts in front of it.
- A piece whose outline is nearly all behind other parts still curves down gently toward them.
- A part that's declared but not drawn is allowed, and so is an overlap between parts that never
  touch. Both count toward a circle. A part in front of itself is a circle of one.
- If there are several circles, one is named.
- Blank lines and indentation are ignored. Comments are whole lines that begin with `#`, and come
  before `grid`. A grid with no letters is refused.
- A line with a colon declares a part. If it also has "in front of" and then a capital letter as a
  word, as in `B in front of A: flat`, it's refused, since that overlap would be lost in the name.
- A part with no color is the color of clay.
- The folder is made if it's missing, and its three pictures are replaced, unless one is the drawing
  itself.
- If the closing line can't be printed, the exit code isn't 0, though the pictures were saved.
