# Notes

## Rules that must always hold
1. Growing further never changes a vertex, a color or a face that's already there, and making a solid
   never changes the shell.
2. A recipe has one mesh for each age, however I got there: at once, bit by bit, or looking back later.
   With the same settings, it has one solid for that age too, however far the shell has grown since.
3. Every face records the step that made it, and uses only vertices that existed by then.
4. Where turns overlap, the older surface stays, and no newer face lies inside it or flat on it. Nothing
   else is trimmed, so the shell has no gaps.
5. My opening keeps its drawn shape, except where it would move backward, or nearly, and no rim moves
   backward. A point stays as drawn if it reaches under nine tenths of the way to where it would move
   backward in that step. Step 0 counts as an ordinary step, even in a spurt. The pillar is pressed flat
   at those nine tenths, or if that's farther in, at 95% of the way to the point that the opening turns
   about, divided by what the longest step widens by.
6. Pigment comes only from where I put it. Spreading neither makes nor loses any, and fading never
   adds any.
7. A recipe that can't be grown is refused with a reason. I never get a mesh with broken numbers.
8. Every solid is closed and in one piece, with no sealed pocket, so it prints without repair. Its faces
   point outward, have an area and don't cross, and each edge belongs to two that run along it in
   opposite directions. That holds for its STL file too.
9. No part of a solid is thinner than the wall that I asked for. The joint between two parts that barely
   touch can be, but no part of a drilled solid hangs by such a joint.
10. A cord of the width that I asked for fits all along the hole.

## Other rules
These are the ones that neither SPEC.md nor README.md gives.

### Drawing
- A point that repeats the one before it, or closes the drawing, is ignored, even if it's off by up to
  a ten-billionth of the drawing's size.
- The size of a drawing that's nearly on a line is its length. If it also touches itself, that's the
  reason for refusing it, but three points never count as touching.

### Growing
- The opening always stands upright, and turns about the vertical. It never shrinks overall, and a
  step turns it by at most 90 degrees, even in a spurt.
- Two sides that the pillar presses together make a fin of two sheets back to back, which can flicker
  if their colors differ.
- A ring is trimmed against all older steps, but not against itself. Spines that cross each other, or
  a fast twist against the pillar, can make one ring pass through itself.
- A step that lies wholly in or on older turns adds no faces.
- An old spine stays whole, and pierces the turns that grow over it.
- A spine's tip is on the rim point that's nearest its place. A gland always colors the nearest point,
  or both if it's halfway between two, and it colors a point that's right on its edge.
- Rhythms and pigment count steps, so a spurt stretches ribs and patterns.
- Pigment spreads, and waves run, from point to point. With more detail, they cover less of the rim.
- A shell stops with `too_large` before any coordinate passes 1e30, and with `too_fine` before its
  opening or its advance is under a ten-millionth of its size. It stops one step early, since a ring's
  normals depend on the next ring.
- A huge age or `detail` runs out of time or memory, and a `detail` near the largest Int panics.
- Growing leaves out each face that's under a ten-billionth of the shell's size wide, which can be a
  whole ring. That's how a mesh can be empty or in pieces. Its solid is then refused, with or without a
  hole.

### Solids and holes
- A wall that misses a hundredth of the size only by rounding is accepted.
- A filled solid reaches as far beyond the space that the rim has swept as it does beyond the surface.
  Its lid has the colors of the nearest points of the surface.
- A thin floor, skin or bridge is never cut away to make a hole possible, since that could leave a notch
  that holds no cord.
- A hole needs 1.125 walls of metal between it and any surface that faces straight away from it, since
  its side may take a tenth. So one that only dents a hollow solid's wall is refused.
- A hole is refused as leaving a thin part if rounding its edge would move the surface by over a
  twentieth of a wall, more than a wall from it. That starts about 70 degrees from straight in.
- A hole is refused for a part that hangs by thin joints even if that part hung so before.
- A hole that grazes the solid by under about a twentieth of a wall may count as missing it.
