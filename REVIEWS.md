# Reviews
The four bugs below are fixed, and the owner has settled the questions. README.md and NOTES.md say what
holds now.

## 2027-01-09, at 8b38259

### Bugs
1. **A hole can leave two halves hanging by a joint that's under half a wall thick.**
   - Input: a ring of wire whose tip just touches its lid, and a hole through the far side of the ring.
     ```stet
     var ring = Shell(Recipe {
       opening: Opening.ellipse(1.0, 1.0),
       growth: Growth.coil(100, widening: 1.0, radius: 10.0),
     })
     ring.grow_to(98)
     hole = Hole { from: vec3(-25.0, 0.0, 0.0), to: vec3(-5.0, 0.0, 0.0), width: 4.0 }
     solid = ring.solid_at(98, size: 30.0, wall: 0.8, fill: :filled, hole: hole)
     ```
   - Right answer: a refusal, as `hole_cuts_apart` or `hole_leaves_thin_part`. Rule 9 says that no part
     is thinner than the wall, and README.md says that a hole which would leave a thinner bridge is
     refused. The same hole gets `hole_cuts_apart` at age 97, at size 31, or with `:hollow`.
   - What it did: it returned a solid of 332.028 cubic mm, with no warning. The hole cuts right through
     the wire, and all that joins the two halves is a neck near (13.95, -0.1, -1.1). Slicing the STL
     file shows that it's under 0.4 mm across, where the wall is 0.8. A print would likely snap there.
     The undrilled ring has that neck too, but nothing hangs by it. The judges in tests/model pass
     this solid, and I found no such case among the specimens.

### For the owner to decide
- **Should a way out that the wall could leave open always stay open?** README.md and NOTES.md say
  that any way out keeps a hollow empty, however narrow. But a neck up to about 1.4 walls wide may be
  closed, depending on where it lies, and then all behind it is filled with no warning. Take
  `Opening.ellipse(10.0, 10.0)`, `Growth { advance: 1.0, turn: 0.3 }` and ribs of height -0.86 that
  start at step 11 and last 9 steps in every 100, hollow, at age 35, size 41 and wall 1. Its neck is
  1.4 mm wide, and it holds (0, 0, -10) and takes 1,978 cubic mm. At -0.85 it takes 1,223. With a turn
  of 0.5, even a 1.2 mm neck (-0.88) stays open. The rule for narrow gaps allows this, so I don't
  count it as a bug, but it costs 60% more metal.
- **Is it acceptable that most holes placed by eye are refused as thin?** Of 1,350 random holes aimed
  at a specimen, of any width and often slanted, 792 were. That reason is also given for a hole that
  dents a hollow wall by 0.02 mm, and for some that would cut the solid in two. This is the open
  question in NOTES.md.
- **Should `Opening.rounded` refuse a drawing that doesn't cross itself?** The thin L (0, 0), (10, 0),
  (10, 1), (2, 1), (1, 1), (1, 2), (1, 10), (0, 10) fails with `crosses_itself`, since its rounded curve
  does. A test expects that, but README.md says that a drawing is refused only if it crosses itself,
  has no area or is out of range.

### What I tried
- Those 1,350 holes, in all seven specimens, young and adult, hollow and filled, at sizes of 10 to 30
  and three walls. The judges of holes and of closed meshes passed all 524 that were made.
- 2,400 more, mostly wide, in the ram, the murex and the wentletrap. A voxel check of my own read back
  about 1,000 of the STL files from both runs, and found no part that hangs by a thin neck.
- Holes in the tube: ends 5e-324 apart, swapped ends, twice the scale, through a corner, along the
  axis, along a wall, grazing, and 1 to 7 wide at up to 65 degrees from straight.
- The widest hole along four lines through each adult specimen. The slowest took 5.6 s on a busy
  machine. Each specimen at six times its adult age, with its solid, took under 6 s.
- README.md's three examples, from another project, and some odd drawings.
- I read growing, trimming and pigment, but ran no new generated shells against their models.

## 2027-01-09, at cae0a1c

This one looked at growing, trimming, pigment and the files. No code has changed since the last, so its
bug and its questions still stand.

### Bugs
1. **A ribbed coil with many steps to a turn takes minutes to grow three turns.**
   - Input: the snail's coil in fine steps, with a rim of only 24 points.
     ```stet
     recipe = Recipe {
       opening: Opening.ellipse(2.2, 2.0, 24),
       growth: Growth.coil(5000, widening: 1.75, radius: 1.0, drop: 1.25),
       ribs: [Ribs { rhythm: Rhythm { period: 3 }, height: 0.1 }],
     }
     mesh = shells.grow(recipe, 15000)
     ```
   - Right answer: its 725,704 faces in a few seconds. README.md says that growing takes about a
     microsecond a face, and names three things that cost more. This is none of them: the coil widens
     and drops, a ring has at most three older turns, the age is under 50,000, and the drawing is small.
   - What it did: it took 85 s, and 106 s in a second run, nearly all in the third turn. Without the
     ribs it takes 5 s. Three turns take 0.8 s at 1,000 steps a turn, and 7 s at 2,500. At 10,000 it
     had reached step 22,500 after 326 s, and I stopped it unfinished at 580 s. Ribs that last 10 steps
     in 20 still take 44 s there. With the default 96 points, the recipe above takes 52 to 69 s.
   - A large `detail` does it too. At 100 steps a turn, with ribs of height 0.3, 300 steps take 1.7 s
     with 1,000 points, 21 s with 4,000 and 123 s with 10,000. Without ribs, 4,000 take 4 s.
2. **An opening that's well clear of the point that it turns about can be pressed flat.**
   - Input: a round horn that widens quickly, with a spurt that starts at step 25.
     ```stet
     recipe = Recipe {
       opening: Opening.ellipse(10.0, 10.0),
       growth: Growth { advance: 1.0, widening: 1.1, turn: 5.0 },
       spurts: Spurts { rhythm: Rhythm { period: 30, start: 25 }, pace: 10.0 },
     }
     rim = recipe.rim_at(0)
     ```
   - Right answer: the circle that was drawn, out to x = -5, as it is without the spurts. NOTES.md says
     that what's pressed is the part that "reaches past the point that it turns about", and that it's
     pressed "just short of that point". That point is at x = -11.46, over twice as far. Nor would the
     rim move backward: even in the spurt, any point out to x = -7.1 still moves forward.
   - What it did: 17 of the 96 points lie on a flat at x = -4.197, with no warning, 25 steps before the
     first spurt. The mesh has that flat too.
   - It needs no spurt. A clam of `Opening.ellipse(2.0, 2.0)` and `Growth.coil(16, widening: 10000.0,
     radius: 1.5)` is flat at x = -0.80, which is a tenth of its width. At 48 steps a turn it's round.
   - The model in tests/model/rims.stet has the same rule, so it may be meant. If so, NOTES.md is wrong.
3. **A drawing of three points on a line can be accepted.** This one is minor.
   - Input: `Opening.polygon([vec2(0.1, 0.2), vec2(0.4, 0.5), vec2(0.7, 0.8)])`.
   - Right answer: `no_area`. README.md says that a drawing with no area fails with `BadOpening`. Only
     the rounding of the decimals takes these points off their line.
   - What it did: it returned an Opening. Growing that then fails with `too_fine`, so a caller that
     checks a user's drawing gets the refusal late, and for another reason.

### What I tried
- 3,000 random recipes of up to four turns, with C-shaped, star-shaped and rounded openings, widenings
  of 1 to 100 a turn, twists of up to 180 degrees a step, and mixed ribs, spines, spurts and pigments.
  216 were refused as turning too fast. The judges of trimming, looks and color passed the rest, but
  for 27 with a rim point at the drawing's middle, where the judge mistakes the tip for that point.
- 933 solids of such recipes, and 1,388 holes in about 350 more. The judges passed each solid, and the
  540 holes that were made. 845 of the others were refused as thin. My own check that a filled solid
  holds the middle of its rims found no leak.
- Times, changing one setting at once: points, steps a turn, ribs, twist, a deep pillar, and turns
  that miss each other by about a ten-billionth. Solids of young shells with up to 10,000 points.
- Each specimen, grown until it's refused as too large, and then its solid. The cone was the slowest,
  at 30 s and 36 s for 12.5 million faces.
- The demo on all seven specimens. I read its PLY and STL files back in Python, and their counts,
  normals' lengths and volumes were right. No face of a specimen has all its normals pointing inward.
