# shells
A Stet package that grows shells, horns and tusks. You draw an opening and say how it widens, turns
and advances. The package adds ring after ring, with ribs, spines, growth spurts and pigment, trims
whatever would lie inside an older turn, and returns a colored mesh for any age. It can also turn that
into a solid for a 3D printer, with a hole for a cord.

## Start here
Add it to your program with `stet add DIR scope/shells`, where DIR is this folder.

```stet
import scope/shells { Color, Gland, Growth, Opening, Pigment, Recipe, Rhythm, Ribs, Shell }
import vectors { vec2 }

fn main() {
  drawing = [vec2(1.4, 0.6), vec2(-0.2, 1.5), vec2(-1.2, 0.2), vec2(-0.9, -2.2), vec2(0.9, -0.9)]
  recipe = Recipe {
    opening: Opening.rounded(drawing),
    growth: Growth.coil(steps_per_turn: 96, widening: 1.6, radius: 1.0, drop: 2.2),
    ribs: [Ribs { rhythm: Rhythm { period: 8, lasts: 5 }, height: 0.1 }],
    pigments: [Pigment {
      color: Color.hex(0x7a3414),
      glands: [Gland { width: 0.02, copies: 12, rhythm: Rhythm { period: 8, start: 2 } }],
      spread: 0.6,
      fade: 0.2,
    }],
  }

  // Grow it all at once,
  adult = shells.grow(recipe, 500)
  Console.print("{adult.faces.size} faces, or {shells.to_ply(adult).size} bytes as a PLY file")

  // or bit by bit, and look back at any age.
  var shell = Shell(recipe)
  shell.grow_to(200)
  shell.grow()
  if shell.mesh_at(100) is some(young) {
    Console.print("{young.faces.size} faces at age 100, and {shell.faces().size} at {shell.age()}")
  }
}
```

`import scope/shells/specimens { Specimen }` gives seven finished recipes, such as
`Specimen.snail.recipe()`: snail, nautilus, wentletrap, murex, cone, ram and tusk. The demo saves a PLY
mesh and a PNG picture of each one that you name, or of them all:

    stet build demo/main.stet -o tmp/demo
    cd tmp && ./demo murex ram

## Printing a shell
Grow a Shell, and ask it for a solid at any age that it has reached. The size and the wall are in
millimeters.

```stet
import io
import scope/shells { Shell }
import scope/shells/specimens { Specimen }

fn main() {
  var snail = Shell(Specimen.snail.recipe())
  snail.grow_to(520)

  solid = snail.solid_at(520, size: 30.0, wall: 0.8, fill: :hollow)  // or :filled
  io.save("snail.stl", shells.to_stl(solid.mesh))  // `to_ply` keeps the colors and steps too.

  grams = solid.volume * 0.0104  // That's what a cubic millimeter of sterling silver weighs.
  Console.print("It takes {grams.to_fixed(1)} g of silver.")
}
```

If your package.stet has limits, add `may edit snail.stl` to them. `./demo --solid snail` makes the same
solid, and saves snail-solid.stl and snail-solid.png.

- **Size,** from 1 to 1,000. The shell's mesh is centered on the origin, and scaled so that its longest
  side plus one wall is the size. The solid can be up to a fifth of a wall longer.
- **Wall,** from a hundredth to a quarter of the size. The solid holds all that's within half a wall of
  that surface, and reaches at most six tenths of a wall from it, or a whole wall in a crease or a
  narrow gap. So a plain wall comes out about a tenth thicker than you asked for, and never thinner.
- **Hollow** leaves a hollow empty if it has a way out that's over two walls wide, between the shell's
  surfaces. A narrower way may be closed, and then all behind it is filled, as a hollow with no way out is.
- **Filled** also holds all the space that the rim has swept, so the opening has a flat lid.
- The mesh is closed and in one piece. A vertex has the color of the nearest point of the surface, and
  a face has the step that laid the point nearest to one of its corners.

You can pass a user's numbers straight in. Any that are out of range fail with `CannotMakeSolid`, which
prints its reason. So does a shell that's so fine that its mesh is empty or in pieces (see NOTES.md).

At 30 mm with a 0.8 mm wall, a specimen takes up to 2.5 s and has up to 610,000 faces. Both grow with
the square of size over wall, so at the thinnest wall the snail takes 14 s and 750 MB, for 4.6 million
faces. A very large `detail` is slow too: a filled tube with 10,000 points takes 30 s.

## Making a pendant
Pass `solid_at` a `Hole`, with its two ends and its width in the solid's own millimeters and axes. This
one goes through the snail's wall, about 4 mm back from its lip.

```stet
import io
import scope/shells { Hole, Shell }
import scope/shells/specimens { Specimen }
import vectors { vec3 }

fn main() {
  var snail = Shell(Specimen.snail.recipe())
  snail.grow_to(520)

  hole = Hole { from: vec3(5.3, -2.2, 11.0), to: vec3(7.5, -2.2, 14.4), width: 2.0 }
  pendant = snail.solid_at(520, size: 30.0, wall: 0.8, hole: hole)
  io.save("pendant.stl", shells.to_stl(pendant.mesh))
}
```

To place your own, make the solid without a hole, pick a vertex, and put an end on each side of it
along its normal.

- **The hole** is all that's within half its width of the line between its ends, so one that stops in
  the metal has a round bottom. The solid holds none of it, and its side is at most a tenth of a wall
  farther out.
- **Its width** is from one wall to a quarter of the size. Its ends must differ, and each of their
  coordinates is from minus the size to the size.
- It's drilled through the finished solid, so what was filled stays filled around it, and a hollow stays
  empty. The volume is that of the drilled solid, and the side has normals, colors and steps like the rest.
- Its edges are rounded off. More than a wall from it, the solid keeps its shape, though a face that
  lies across that limit may move by a twentieth of a wall.

A hole that can't be made fails with `CannotMakeSolid` too:

| Reason | The hole |
|-|-|
| `bad_hole_width`, `bad_hole_ends` | Has a number that's out of range, or equal ends |
| `hole_misses` | Doesn't touch the solid, or barely grazes it |
| `hole_is_sealed` | Is wholly inside the metal |
| `hole_cuts_apart` | Would leave the solid in pieces, or leave none of it |
| `hole_leaves_thin_part` | Would leave a floor, a skin or a bridge that's thinner than the wall, or an edge that can't be rounded off within a wall. Leave 1.2 walls of metal beside and below it, go right through any wall or rib that it touches, and keep within 65 degrees of straight in |

A hole also fails with `hole_leaves_thin_part` if some part would then hang only by joints that a ball a
wall wide can't pass through, as when it cuts a ring whose ends barely touch. A joint within a tenth of
a wall of that may go either way, and a thin one that nothing hangs by is no reason.

At 30 mm with a 0.8 mm wall, a drilled specimen takes up to 5.5 s. At the thinnest wall, the snail with
the widest hole takes 45 s and 1.9 GB.

## A recipe
| Part | What it sets |
|-|-|
| `Opening` | The outline: a `polygon` with sharp corners, a `rounded` drawing or an `ellipse`. `detail` is how many points the rim has. x points away from the coil, y points up, and the middle of the drawing follows the path |
| `Growth` | What each step does: `advance`, `widening`, `turn`, `drop` and `twist`, and whether it `is_left_handed`. `Growth.coil` sets them by whole turns. A small turn makes a horn, and none makes a straight tusk |
| `Ribs` | The whole rim swells by `height` on each beat, or narrows if that's negative |
| `Spines` | The rim reaches out by `length` on each beat, over a `width` around a `place` |
| `Spurts` | On each beat, growth goes `pace` times as fast, and the rim can `flare` into a lip |
| `Pigment` | A color that's put on the rim by `Gland`s (stripes, spots and bands) or `Waves` (zigzags and tents), and can then `spread` and `fade`. Later pigments cover earlier ones |

A `Rhythm` beats for `lasts` steps in every `period`. A place or a width on the rim is a fraction of
the way around it, from the first point that you drew. Lengths are in the drawing's units, and grow
as the opening does. The comments in parts/ describe each field.

On the inside of a tight turn, part of the opening would move backward, so it's pressed flat into a
pillar. A point stays as drawn if it reaches under nine tenths of the way to where that would happen in
its step.

A drawing that crosses or touches itself, or has no area, fails with `BadOpening`. One that lies within
a ten-billionth of its size of a straight line counts as having no area. A `rounded` drawing also fails
if its rounded curve would, as when the curve of a thin L crosses itself.

A shell that floats can't hold fails with `CannotGrow`. A setting outside its type's range is a bug in
the caller, so test one that comes from a user first, as in `Fraction.of(x)`.

## A mesh
A `Vertex` has a position, a normal and an sRGB color. A `Face` has three corners, counterclockwise
from outside, and the `step` that made it. Space is right-handed, with y up. Step 0 makes a pointed
tip, and a shell's age is the number of its latest step.

- `shell.vertices()` and `shell.faces()` copy nothing and only get longer, so a game need only upload
  their new ends.
- `recipe.rim_at(step)` returns the whole opening at any step, untrimmed.
- The shell is a single sheet, so draw both sides of its faces. To print it, make a solid.
- Where a turn meets an older one, its faces are cut to fit. They touch the older surface but aren't
  welded to it, and the pieces of a cut face can meet in T-junctions.

Growing takes about a microsecond a face: 80 ms for the snail, and a second and 400 MB for a million
faces. Ribs often double that. These things cost more, and nothing limits them, so bound an age, a
`detail` or the steps to a turn that come from a user:

- A ring is cut against every older turn that it reaches. In a coil that neither widens nor drops,
  that's all of them, so time grows with the square of the turns or faster. With 48 points and about 50
  steps a turn, 8 turns take up to 0.4 s, and 32 take 1 to 12 s.
- In a coil that widens, a ring reaches more of the last turn's rings the finer they are, so time grows
  with the square of the steps to a turn. With 24 points, three turns of 5,000 steps take 3 to 5 s, and
  of 10,000 take 19 s. Ribs of height 0.1 make that up to twice as long.
- In such a coil, tall ribs can cross hundreds of older ones, which makes many more faces, at over 10
  microseconds each. With ribs of height 0.4, those turns of 5,000 steps take 55 s for 3.5 million.
- Where a turn lies flat on an older one, as in a coil that doesn't widen, time grows with the square
  of `detail`. With 8,000 points, 50 steps take up to 35 s.
- Past some 50,000 steps, time grows with the square of the age. 320,000 steps take at least 6 s.
- Checking a drawing takes time in the square of its points, and 2 s for 40,000.

## What's proved
These hold for every call that returns. Only `rim_at` is proved never to panic. Elsewhere, indexes and
the ranges of settings are checked at run time, where they aren't proved.

- No method of a Shell changes or removes a vertex, a color or a face that's already there, or
  changes the mesh for an earlier age. So an older surface is always kept.
- A recipe has one mesh for each age, whether you get it from `shells.grow`, grow a Shell bit by bit
  or look back with `mesh_at`. Each younger mesh is the start of that one. Its shape is only tested.
- `mesh_at` answers for every age up to the shell's own, with all the faces of that step and the
  earlier ones, and no others. Its faces, and those of `shells.grow`, use only their own mesh's vertices.
- Each face that `Shell.grow` adds records the step that it was added in. If that call fails, nothing
  changes.
- Growing to an age is refused just when `rim_at` refuses some step up to the one after that age.
  `rim_at` either refuses, or gives a point for each of the opening's, with no coordinate past 1e30
  and no NaN. Which recipes it refuses, and with what reason, is only tested.
- However long the shell is, trimming's quick search finds each nearby old ring that checking them one
  by one would, unless a ring's bounds hold a NaN. What counts as nearby, the search among
  a ring's faces, and the cutting that follows, are only tested.
- Spreading keeps a pigment's total over the rim's points. It evens out each point with its two
  neighbors, and a clean point between clean ones stays clean. Fading never adds any.
- If a pigment has no waves, a step in which none of its glands is on a beat makes none of it, and with
  a `fade` of 0 loses none. When a rhythm beats, where glands and waves put pigment, how fast it
  spreads and fades, and how it becomes color, are only tested.
- If two shells of one recipe both give a solid for the same age, settings and hole, it's the same
  solid, however far each has grown. No face of a solid has a step after its age, and making one never
  changes the shell.
- A solid is refused for its age or its size just when that's out of range. A wall that's in range is
  never the reason, and one that's out of range by more than rounding never gives a solid.
- A hole's width and ends are never the reason if they're in range, and never give a solid if they
  aren't. A solid with no hole is never refused for a reason that's about one.

Nothing about a solid's shape is proved. Three things are checked on every call:

- It's in one piece.
- If it has a hole, a ball that's about a wall wide can roll between all the places in it where one
  fits. Those are looked for at points about a third of a wall apart.
- Just over a wall from a hole, its surface has moved by at most a twentieth of a wall. That's measured
  at seven points in each face.

The rest is only tested, including that the cord fits, that the wall is thick enough, and that an
ordinary shell or hole gives a solid at all.

## What's only tested
The geometry and the colors are compared with slow, plain models in tests/model. They take an
opening's points as given, and share no other geometry with the package, except that the judges of
walls and holes use the same library to find nearest points.

| What | How it's tested |
|-|-|
| The path, twist, pillar, ribs, spines and spurts are where the recipe says | `rim_at` against a model that walks the path in small moves, on generated recipes |
| No rim moves backward, and a point stays as drawn unless it nearly would | Each point against the plane of the rim before, on generated growths and spurts |
| No new face lies inside an older turn or flat on its surface, and nothing else is trimmed | Three sample points in each face, judged by solid angles, on generated and chosen shells and on every 23rd ring of each adult specimen. So a sliver could be missed. Against a straight tube and a fin, trimming is also checked by exact areas |
| Fine ribs take at most four times as long as none, and keep their surface | Timed on four coils of up to 5,000 steps a turn or 10,000 points, whose areas are recorded, and by the face on four random ones. The search among a fine rim's faces is compared with a plain one, on generated triangles |
| Each face, whole or cut, faces outward, has the normals and colors of the untrimmed surface, and covers no other piece | Against a model, on the same generated shells and specimens. It reads each ring's colors from a straight tube that the package grows |
| A left-handed shell's surface is the mirror image of the right-handed one's. Where it's cut, the pieces may differ | Each step's area, direction and middle, on generated shells, and face by face on a horn |
| Glands, waves, spreading and fading give the colors that the recipe says | That tube against a model, on generated pigments. Glands on a tie are compared with whole numbers |
| A drawing is refused just when it crosses or touches itself, has no area or is out of range | Against a model on a small grid, on generated slivers on each side of the limit, and by examples |
| A recipe is either refused or gives finite positions and unit normals | Generated settings from the whole of each type's range, and openings of extreme sizes |
| A solid is closed and in one piece, and its faces point outward, have an area and don't cross | Every edge and face, on generated shells. Also as read back from STL, on wild shells, each adult specimen and two solids with the thinnest wall |
| A solid's wall is within its limits, pockets and lids are right, and so are its volume, normals, colors and steps | Seven points in every third face of generated solids, and in every 101st of the large ones, and by examples. Between those points the limits of half a wall and a whole one rest on an argument in parts/solid.stet, whose arithmetic is tested. A crease or a narrow gap is where a ball two walls wide can't touch the surface |
| A way out that's over two walls wide keeps its hollow empty | A necked tube, and generated tunnels in any direction. For any other, it rests on an argument in parts/solid.tests, whose arithmetic is tested |
| A cord fits the hole, its side is within its limit, no thin part is left, and the rest keeps its shape | Every face near the hole against the undrilled solid, on generated holes and one in each adult specimen, and by examples. A new vertex needs a ball a wall wide within a tenth of a wall of it. Necks aren't judged in a crease, nor the side on a rounded edge. That the cord fits any other hole rests on an argument in parts/drill.tests, whose arithmetic is tested |
| No part of a drilled solid hangs by a thin joint | A ball is moved through each of those solids on a grid, which is sure to see a joint under 0.7 walls wide, and under 0.8 in generated rings that are cut open. The package's own check is tried on joints 0.9 and 1.1 walls wide, in generated places and directions |
| Which holes can't be made, and why | By examples, on each side of the limits |
| The specimens don't change, and nor does a solid with no hole | Checksums of each adult's mesh, and of the tube's solids and the snail's |
| The PLY text and the STL bytes | One example each. No other program has read them, and nothing has been printed |

The demo and its pictures have no test.
