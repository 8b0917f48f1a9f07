# Reviews

## 2027-01-09, at 8b38259

### Bugs
1. **A hole can leave two halves hanging by a joint that's under half a wall thick.**
   - Input: a ring of wire whose tip just touches its lid, and a hole through the far side of the ring.
     ```stet
     var ring = Shell(Recipe {
       opening: Opening.ellipse(1.0, 1.0),
       growth: Growth.coil(100, widening: 1.0, radius: 10.0),
     })
     ring.grow_to(98)
     hole = Hole { from: vec3(-25.0, 0.0, 0.0), to: vec3(-5.0, 0.0, 0.0), width: 4.0 }
     solid = ring.solid_at(98, size: 30.0, wall: 0.8, fill: :filled, hole: hole)
     ```
   - Right answer: a refusal, as `hole_cuts_apart` or `hole_leaves_thin_part`. Rule 9 says that no part
     is thinner than the wall, and README.md says that a hole which would leave a thinner bridge is
     refused. The same hole gets `hole_cuts_apart` at age 97, at size 31, or with `:hollow`.
   - What it did: it returned a solid of 332.028 cubic mm, with no warning. The hole cuts right through
     the wire, and all that joins the two halves is a neck near (13.95, -0.1, -1.1). Slicing the STL
     file shows that it's under 0.4 mm across, where the wall is 0.8. A print would likely snap there.
     The undrilled ring has that neck too, but nothing hangs by it. The judges in tests/model pass
     this solid, and I found no such case among the specimens.

### For the owner to decide
- **Should a way out that the wall could leave open always stay open?** README.md and NOTES.md say
  that any way out keeps a hollow empty, however narrow. But a neck up to about 1.4 walls wide may be
  closed, depending on where it lies, and then all behind it is filled with no warning. Take
  `Opening.ellipse(10.0, 10.0)`, `Growth { advance: 1.0, turn: 0.3 }` and ribs of height -0.86 that
  start at step 11 and last 9 steps in every 100, hollow, at age 35, size 41 and wall 1. Its neck is
  1.4 mm wide, and it holds (0, 0, -10) and takes 1,978 cubic mm. At -0.85 it takes 1,223. With a turn
  of 0.5, even a 1.2 mm neck (-0.88) stays open. The rule for narrow gaps allows this, so I don't
  count it as a bug, but it costs 60% more metal.
- **Is it acceptable that most holes placed by eye are refused as thin?** Of 1,350 random holes aimed
  at a specimen, of any width and often slanted, 792 were. That reason is also given for a hole that
  dents a hollow wall by 0.02 mm, and for some that would cut the solid in two. This is the open
  question in NOTES.md.
- **Should `Opening.rounded` refuse a drawing that doesn't cross itself?** The thin L (0, 0), (10, 0),
  (10, 1), (2, 1), (1, 1), (1, 2), (1, 10), (0, 10) fails with `crosses_itself`, since its rounded curve
  does. A test expects that, but README.md says that a drawing is refused only if it crosses itself,
  has no area or is out of range.

### What I tried
- Those 1,350 holes, in all seven specimens, young and adult, hollow and filled, at sizes of 10 to 30
  and three walls. The judges of holes and of closed meshes passed all 524 that were made.
- 2,400 more, mostly wide, in the ram, the murex and the wentletrap. A voxel check of my own read back
  about 1,000 of the STL files from both runs, and found no part that hangs by a thin neck.
- Holes in the tube: ends 5e-324 apart, swapped ends, twice the scale, through a corner, along the
  axis, along a wall, grazing, and 1 to 7 wide at up to 65 degrees from straight.
- The widest hole along four lines through each adult specimen. The slowest took 5.6 s on a busy
  machine. Each specimen at six times its adult age, with its solid, took under 6 s.
- README.md's three examples, from another project, and some odd drawings.
- I read growing, trimming and pigment, but ran no new generated shells against their models.
