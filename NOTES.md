# Notes

## Open questions
- SPEC.md doesn't say whether a shell has thickness. Here it's one sheet, so a jeweler has to thicken
  it in a modeling program before printing it.
- SPEC.md doesn't say what happens if the opening reaches past the point that it turns about, where
  its rim would have to grow backward. Here that part is pressed flat just short of the point, and
  becomes the pillar that a snail has down its middle. Where two sides of the opening are pressed
  together, they make a fin of two sheets back to back, which can flicker if their colors differ. The
  alternative is to refuse such a recipe, or to keep just one of the sheets.
- SPEC.md doesn't say whether a mesh has to be watertight. Here a cut face touches the older surface
  without being welded to it, since welding would mean splitting faces that are already laid. A
  printer may need a separate step that welds a finished mesh.
- SPEC.md gives no largest age or detail. Here there's none, so a huge one runs out of time or memory,
  and a `detail` near the largest Int panics. The alternative is a limit that refuses it with a reason.

## Rules that must always hold
1. Growing further never changes a vertex, a color or a face that's already there.
2. The mesh for an age is the same however I got there: at once, bit by bit, or looking back later.
3. Every face records the step that made it, and uses only vertices that existed by then.
4. Where turns overlap, the older surface stays, and no newer face lies inside it or flat on it.
5. Nothing else is trimmed, so the shell has no holes.
6. Pigment comes only from where I put it. Spreading neither makes nor loses any, and fading never
   adds any.
7. A recipe that can't be grown is refused with a reason. I never get a mesh with broken numbers.

## Other rules
- Ages are whole steps. Part of a step would need vertices that later move.
- The opening always stands upright, and turns about the vertical. It never shrinks overall, and a
  step turns it by at most 90 degrees, even in a spurt.
- A point that repeats the one before it, or closes the drawing, is ignored, even if it's off by up to
  a ten-billionth of the drawing's size.
- A step that lies wholly in or on older turns adds no faces.
- A ring is trimmed against all older steps, but not against itself. Spines that cross each other, or
  a fast twist against the pillar, can make one ring pass through itself.
- An old spine stays whole, and pierces the turns that grow over it.
- A spine's tip is on the rim point that's nearest its place. A gland always colors the nearest point,
  or both if it's halfway between two, and it colors a point that's right on its edge.
- Rhythms and pigment count steps, so a spurt stretches ribs and patterns.
- Pigment spreads, and waves run, from point to point. With more detail, they cover less of the rim.
- A shell stops with `too_large` before any coordinate passes 1e30, and with `too_fine` before its
  opening or its advance is under a ten-millionth of its size. It stops one step early, since a ring's
  normals depend on the next ring.
