# Notes

## Open questions about the spec
- **What is "creased"?** It could be a part that's folded, like a blade of grass, or a line that's
  pressed into a part, like the seam of a beetle's wings. Both are offered.
- **Does "in front" carry through?** Here it does. If A is in front of B and B is in front of C,
  then A is also higher than C wherever those two meet.
- **Do parts that meet only at a corner share a border?** Here they do, which is the stricter
  reading.

## Rules that must always hold
1. My silhouette stays the same, pixel for pixel, in every picture.
2. A part that I put in front is higher all along the shared border, in the height map as it's
   saved.
3. If my claims about what's in front go round in a circle, they're refused, and I'm told the parts
   in that circle. Claims with no circle are never refused as one.
4. Lifting a part doesn't change its shape, and lifts it no further than it has to go.
5. Round parts come out round and smooth, flat parts level, and creases where I put them.
6. The normal map faces the way that the surface does, so the side nearest a light is the bright one.
7. A drawing with a mistake in it is refused with the place of the mistake, and no file is touched.
