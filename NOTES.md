# Notes

## Open questions
None.

## Rules that must always hold
1. Growing further never changes a vertex, a color or a face that's already there.
2. The mesh for an age is the same however I got there: at once, bit by bit, or looking back later.
3. Every face records the step that made it, and uses only vertices that existed by then.
4. Where turns overlap, the older surface stays, and no newer face lies inside it or flat on it.
5. Nothing else is trimmed, so the shell has no holes.
6. Pigment comes only from where I put it. Spreading neither makes nor loses any, and fading never
   adds any.
7. A recipe that can't be grown is refused with a reason. I never get a mesh with broken numbers.
8. Every solid is closed and in one piece, with no sealed pocket, so it prints without repair.
9. No part of a solid is thinner than the wall that I asked for.
10. Making a solid never changes the shell, and the same recipe, age and settings always give the same
    solid, however far the shell has grown since.
11. A cord of the width that I asked for fits all along the hole.
12. A solid that I ask for without a hole is exactly as it was before there were holes, unless its
    opening was then pressed flat where rule 13 keeps it as drawn.
13. My opening keeps its drawn shape, except where it would move backward, or nearly. No rim moves
    backward.
14. The seven specimens keep their rims, surfaces and colors.
15. No part of a drilled solid hangs by a joint that's thinner than the wall.

## Other rules
- Ages are whole steps. Part of a step would need vertices that later move.
- Age and detail have no limit, so a huge one runs out of time or memory, and a `detail` near the
  largest Int panics.
- The growing mesh is one unwelded sheet. Only a solid has a thickness, and is watertight.
- A point of the opening stays as drawn if it reaches under nine tenths of the way to where it would
  move backward in that step. Step 0 counts as an ordinary step, even in a spurt.
- What reaches farther is pressed flat, and becomes the pillar. It's pressed to those nine tenths, or if
  that's farther in, to 95% of the way to the point that it turns about, divided by what the longest
  step widens by. Two sides that are pressed together make a fin of two sheets back to back, which can
  flicker if their colors differ.
- The opening always stands upright, and turns about the vertical. It never shrinks overall, and a
  step turns it by at most 90 degrees, even in a spurt.
- A point that repeats the one before it, or closes the drawing, is ignored, even if it's off by up to
  a ten-billionth of the drawing's size.
- The size of a drawing that's nearly on a line is its length. If it also touches itself, that's the
  reason for refusing it, but three points never count as touching.
- A step that lies wholly in or on older turns adds no faces.
- A ring is trimmed against all older steps, but not against itself. Spines that cross each other, or
  a fast twist against the pillar, can make one ring pass through itself.
- An old spine stays whole, and pierces the turns that grow over it.
- A spine's tip is on the rim point that's nearest its place. A gland always colors the nearest point,
  or both if it's halfway between two, and it colors a point that's right on its edge.
- Rhythms and pigment count steps, so a spurt stretches ribs and patterns.
- Pigment spreads, and waves run, from point to point. With more detail, they cover less of the rim.
- A shell stops with `too_large` before any coordinate passes 1e30, and with `too_fine` before its
  opening or its advance is under a ten-millionth of its size. It stops one step early, since a ring's
  normals depend on the next ring.
- A solid's size is from 1 to 1,000 mm, and its wall from a hundredth to a quarter of the size, ends
  included. Any other, or an age that the shell hasn't reached, is refused with a reason. A wall that
  misses a hundredth only by rounding is accepted.
- A solid's surface is the mesh for its age, scaled so that the longest side of its box plus one wall
  is the size, and centered on the origin.
- A solid holds every point within half a wall of that surface, and reaches at most six tenths of a
  wall from it, or a whole wall in a crease or a narrow gap.
- A hollow with no way out is filled. A way out that's over two walls wide, between the shell's surfaces,
  always keeps it empty. A narrower one may be closed, and all behind it filled.
- Growing leaves out each face that's under a ten-billionth of the shell's size wide, which can be a
  whole ring. A shell whose mesh is then empty or in pieces has its solid refused, with or without a hole.
- A filled solid also holds the space that the rim has swept, and reaches as far beyond that.
- A solid's faces point outward, have an area and don't cross, and each edge belongs to two that run
  along it in opposite directions. That holds for its STL file too.
- A solid's vertex has the color of the nearest point of the surface, even on a filled one's lid. A
  face has the step that laid the point nearest to one of its corners.
- At 30 mm with a 0.8 mm wall, each adult specimen's solid has under a million faces, and takes under
  10 seconds, with or without a hole.
- A solid can have one hole, which is all that's within half its width of the line between its ends.
  The solid holds none of it, and its side is at most a tenth of a wall farther out.
- A hole's width is from one wall to a quarter of the size, and each coordinate of an end is from minus
  the size to the size, limits included. Any other is refused with a reason, and so are equal ends.
- A hole is drilled through the finished solid, so what was filled stays filled around it, and a hollow
  stays empty. Its edges are rounded off, and more than a wall from it the solid is as it was.
- The volume is that of the drilled solid. A hole's side has normals, colors and steps like the rest.
- A hole is refused with a reason if it misses the solid, has no way out, leaves the solid in pieces or
  leaves none of it, or would leave a part thinner than the wall. A thin floor, skin or bridge is never
  cut away instead, since that could leave a notch that holds no cord.
- A hole is refused as leaving a thin part if some part would then hang only by joints that a ball a
  wall wide can't pass through, even if it hung so before. A joint within a tenth of a wall of that may
  go either way. A thin joint that nothing hangs by is no reason to refuse.
- A hole needs 1.125 walls of metal between it and any surface that faces straight away from it, since
  its side may take a tenth. So one that only dents a hollow solid's wall is refused.
- A hole is also refused as leaving a thin part if rounding its edge would move the surface by over a
  twentieth of a wall, more than a wall from it. That starts about 70 degrees from straight in.
- A hole that grazes the solid by under about a twentieth of a wall may count as missing it.
