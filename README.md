# shells
This Stet package grows shells, horns and tusks for games, teaching and jewelry. You draw an opening and
say how it widens, turns and advances. The package adds ring after ring, with ribs, spines and pigment,
trims whatever would lie inside an older turn, and returns a colored mesh for any age. It can also turn
a shell into a solid for a 3D printer, and drill it for a cord.

## Grow a shell
Add the package to your program with `stet add DIR scope/shells`, where DIR is this folder. Then write a
recipe, and grow it for as many steps as you like.

```stet
import scope/shells { Color, Gland, Growth, Opening, Pigment, Recipe, Rhythm, Ribs, Shell }
import vectors { vec2 }

fn main() {
  drawing = [vec2(1.4, 0.6), vec2(-0.2, 1.5), vec2(-1.2, 0.2), vec2(-0.9, -2.2), vec2(0.9, -0.9)]
  recipe = Recipe {
    opening: Opening.rounded(drawing),
    growth: Growth.coil(steps_per_turn: 96, widening: 1.6, radius: 1.0, drop: 2.2),
    ribs: [Ribs { rhythm: Rhythm { period: 8, lasts: 5 }, height: 0.1 }],
    pigments: [Pigment { color: Color.hex(0x7a3414), glands: [Gland { width: 0.02, copies: 12 }] }],
  }

  // Grow it all at once,
  adult = shells.grow(recipe, 500)
  Console.print("The adult has {adult.faces.size} faces.")

  // or bit by bit, and look back at any age.
  var shell = Shell(recipe)
  shell.grow_to(200)
  if shell.mesh_at(100) is some(young) {
    Console.print("At age 100 it had {young.faces.size}.")
  }
}
```

It prints:

```text
The adult has 82798 faces.
At age 100 it had 18798.
```

`shells.to_ply(adult)` returns the mesh as a PLY file, with its colors.

Seven finished recipes come with the package: snail, nautilus, wentletrap, murex, cone, ram and tusk. To
see them, run the demo from this folder. It saves a PLY mesh and a PNG picture of each one that you name,
or of them all. With `--solid`, it also saves an STL file to print, and a picture of that.

```sh
stet build demo/main.stet -o tmp/demo
cd tmp && ./demo ram
```

That prints `ram: 300 steps, 28848 faces`.

## Print a shell
A grown mesh is a sheet with no thickness. To print it, ask the Shell for a solid at any age that it has
reached, with a size and a wall in millimeters. This example saves a file, so add the line
`may edit snail.stl` to the `limits` block in your package.stet.

```stet
import io
import scope/shells { Shell }
import scope/shells/specimens { Specimen }

fn main() {
  var snail = Shell(Specimen.snail.recipe())
  snail.grow_to(520)

  solid = snail.solid_at(520, size: 30.0, wall: 0.8, fill: :hollow)  // or :filled
  io.save("snail.stl", shells.to_stl(solid.mesh))

  grams = solid.volume * 0.0104  // That's what a cubic millimeter of sterling silver weighs.
  Console.print("It takes {grams.to_fixed(1)} g of silver.")
}
```

It prints:

```text
It takes 19.9 g of silver.
```

The solid is closed and in one piece. But a solid with no hole can have a joint that's thinner than the
wall, where two parts barely touch, as the ends of a ring may.

## Drill a hole
To make a pendant, pass a `Hole` with its two ends and its width, in the solid's own millimeters and
axes. This one goes through the snail's wall, about 4 mm back from its lip. Add the line
`may edit pendant.stl` to your limits for it.

```stet
import io
import scope/shells { Hole, Shell }
import scope/shells/specimens { Specimen }
import vectors { vec3 }

fn main() {
  var snail = Shell(Specimen.snail.recipe())
  snail.grow_to(520)

  hole = Hole { from: vec3(5.3, -2.2, 11.0), to: vec3(7.5, -2.2, 14.4), width: 2.0 }
  pendant = snail.solid_at(520, size: 30.0, wall: 0.8, hole: hole)
  io.save("pendant.stl", shells.to_stl(pendant.mesh))
  Console.print("The pendant has a volume of {pendant.volume.to_fixed(1)} cubic mm.")
}
```

It prints:

```text
The pendant has a volume of 1913.6 cubic mm.
```

To place your own hole, make the solid without one, pick a vertex, and put an end on each side of it
along its normal. A hole that would leave thin metal is refused. So leave 1.2 walls of metal beside and
below it, go right through any wall or rib that it touches, and keep within 65 degrees of straight in.

## What's proved
The compiler proves these for every call that returns. Of the functions that you call, only `rim_at` is
proved never to panic.

- No method of a Shell changes or removes a vertex, a color or a face that's already there. So an older
  surface is always kept.
- A recipe has one mesh for each age, whether you grow it at once, grow it bit by bit or look back. That
  mesh is the start of every older shell's, and has just the faces of its own step and the earlier ones.
- Each face records the step that added it, and uses only its own mesh's vertices. A step that fails
  changes nothing.
- Growing to an age is refused just when `rim_at` refuses some step up to the one after that age. A rim
  that isn't refused has no NaN, and no coordinate past 1e30.
- Trimming's quick search finds each nearby old ring that checking them one by one would, unless a
  ring's bounds hold a NaN.
- Spreading evens out a pigment between neighboring points, and keeps its total. Fading never adds any.
  A pigment with no waves gains none in a step when none of its glands is on a beat.
- If two shells of one recipe both give a solid for the same age, settings and hole, it's the same
  solid. No face of a solid has a step after its age, and making one never changes the shell.
- A solid's age, size and wall, and a hole's width and ends, are never the reason for a refusal if
  they're in range. They never give a solid if they're out of range by more than rounding. A solid with
  no hole is never refused for a reason that's about one.

## What's only tested
Nothing about a shape is proved. Three things are checked on every call: that a solid is in one piece,
that no part of a drilled one hangs by a thin joint, and that a hole hasn't moved the surface just over
a wall from it. The last two are measured at sample points.

All the rest is only tested, mostly against the slow, plain models in tests/model, on generated recipes
and on the seven specimens. That includes:

- where the rims, the pillar, ribs, spines and spurts are, and that a left-handed shell is a mirror image
- that trimming removes just what's in or on an older turn
- the normals, where pigment goes, how fast it spreads and fades, and how it becomes color
- which drawings, recipes and holes are refused, and that an ordinary one isn't
- that a solid is closed, and has the right wall, hollows, volume, colors and steps
- that a cord fits its hole, and that the hole leaves no thin part

The models look at sample points, so they could miss a sliver. Checksums guard the specimens' meshes and
a few solids. The PLY and STL formats are tested by one example each, and nothing has been printed. The
demo has no test.

## Reference
The comments in parts/ describe each field, and NOTES.md has the finer rules.

### Recipes
| Part | What it does |
|-|-|
| `Opening` | It's a `polygon`, a `rounded` drawing or an `ellipse`, with `detail` points on its rim. x points away from the coil, y points up, and the drawing's middle follows the path. |
| `Growth` | It sets each step's `advance`, `widening`, `turn`, `drop` and `twist`, and whether the shell `is_left_handed`. `Growth.coil` goes by whole turns. A small turn makes a horn, and none makes a tusk. |
| `Ribs` | The whole rim swells by `height` on each beat, or narrows if that's negative. |
| `Spines` | The rim reaches out by `length` on each beat, over a `width` around a `place`. |
| `Spurts` | On each beat, growth goes `pace` times as fast, and the rim can `flare` into a lip. |
| `Pigment` | `Gland`s lay its color in stripes, spots and bands, or `Waves` lay it in zigzags. It can then `spread` and `fade`. Later pigments cover earlier ones. |

A `Rhythm` beats for `lasts` steps in every `period`. A place or a width on the rim is a fraction of the
way around it, from the first point that you drew. Lengths are in the drawing's units, and grow as the
opening does.

On the inside of a tight turn, the part of the opening that would move backward, or nearly, is pressed
flat into a pillar.

A drawing fails with `BadOpening` if it crosses or touches itself, or has no area. One that lies within
a ten-billionth of its size of a straight line has no area. A `rounded` drawing also fails if its rounded
curve would, as when the curve of a thin L crosses itself. A shell that floats can't hold fails with
`CannotGrow`. A setting outside its type's range is a bug in the caller, so test one that comes from a
user first, as in `Fraction.of(x)`.

### Meshes
A `Vertex` has a position, a normal and an sRGB color. A `Face` has three corners, counterclockwise from
outside, and the `step` that made it. Space is right-handed, with y up. Step 0 makes a pointed tip, and
a shell's age is the number of its latest step.

The shell is a single sheet, so draw both sides of its faces. Where a turn meets an older one, its faces
are cut to fit, but aren't welded, and can meet in T-junctions.

`shell.grow()` adds one step. `shell.vertices()` and `shell.faces()` copy nothing and only get longer,
so a game need only upload their new ends. `recipe.rim_at(step)` returns the whole opening at any step.

### Solids
You can pass a user's numbers straight to `solid_at`. Each range below includes its ends. A number
that's out of range fails with `CannotMakeSolid`, which prints its reason. So does an age that the shell
hasn't reached, or a shell so fine that its mesh is empty or in pieces.

- **The size** is from 1 to 1,000. The mesh is centered on the origin, and scaled so that its longest
  side plus one wall is the size. The solid can be up to a fifth of a wall longer.
- **The wall** is from a hundredth to a quarter of the size. The solid holds all that's within half a
  wall of the mesh, and reaches at most six tenths of a wall from it, or a whole wall in a crease or a
  narrow gap. So a plain wall comes out about a tenth thicker than you asked for.
- **A hollow solid** leaves a hollow empty if it has a way out that's over two walls wide, between the
  shell's surfaces. A narrower way may be closed, and then all behind it is filled, as a hollow with
  no way out is.
- **A filled solid** also holds all the space that the rim has swept, so its opening has a flat lid.
- A vertex has the color of the nearest point of the mesh, and a face has the step that laid the point
  nearest to one of its corners.

### Holes
A solid can have one hole, which is all that's within half its width of the line between its ends. So
one that stops in the metal has a round bottom. The solid holds none of it, and its side is at most a
tenth of a wall farther out.

It's drilled through the finished solid, so what was filled stays filled, and a hollow stays empty. Its
edges are rounded off. More than a wall from it the solid keeps its shape, though a face that lies across
that limit may move by a twentieth of a wall. The volume is that of the drilled solid, and the hole's
side has normals, colors and steps like the rest.

| Reason for refusing it | What it means |
|-|-|
| `bad_hole_width` | The width isn't from one wall to a quarter of the size. |
| `bad_hole_ends` | The ends are equal, or a coordinate isn't from minus the size to the size. |
| `hole_misses` | It doesn't touch the solid, or barely grazes it. |
| `hole_is_sealed` | It's wholly inside the metal. |
| `hole_cuts_apart` | It would leave the solid in pieces, or leave none of it. |
| `hole_leaves_thin_part` | It would leave a floor, a skin or a bridge that's thinner than the wall, or an edge too sharp to round off. Or some part would hang only by joints that a ball a wall wide can't pass through. |

A joint within a tenth of a wall of that may go either way. A thin joint that nothing hangs by is no
reason to refuse a hole.

### Speed
Growing takes about a microsecond a face, and a million faces take 400 MB. Ribs often double the time.
On the snail's coil, fine, low ribs take at most four times as long as none.

At 30 mm with a 0.8 mm wall, each specimen's solid has under a million faces and takes under 10 seconds,
with or without a hole. Both grow with the square of size over wall. At the thinnest wall, the snail
takes 14 s and 750 MB, or 45 s and 1.9 GB with the widest hole.

The cases below are still slow, and nothing limits them. So bound any age, `detail` or number of steps
to a turn that comes from a user.

| What's slow | Time grows with | Example |
|-|-|-|
| Many turns of a coil that neither widens nor drops | The square of the turns, or faster | 32 turns take 1 to 12 s. |
| Thousands of steps to a turn | The square of those steps | Three turns of 10,000 take 19 s. |
| Tall ribs that cross hundreds of older ones | The extra faces, at over 10 microseconds each | At height 0.4, three turns of 5,000 steps take 55 s. |
| A fine rim that lies flat on an older turn | The square of `detail` | 50 steps of 8,000 points take up to 35 s. |
| An age past some 50,000 | The square of the age | 320,000 steps take at least 6 s. |
| Checking a very fine drawing | The square of its points | 40,000 points take 2 s. |
| The solid of a very fine rim | `detail` | A filled tube of 10,000 points takes 30 s. |
