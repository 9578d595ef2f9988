# meshpack
meshpack turns a Wavefront OBJ model into a binary file that a renderer can use as it is.

A modeling tool lists positions, normals and texture coordinates separately, while a renderer wants one
record for each corner, and triangles that index those records. So meshpack cuts the faces into
triangles, merges the corners that are identical, and groups the triangles by material. If a group has
too many vertices for the chosen index width, it's divided into parts. [FORMAT.md](FORMAT.md) describes
the file, in which every buffer is aligned to 16 bytes.

## Packing a model
From the top of this project, these commands build the program, pack a sample crate and look at the
result.

    $ stet build -o tmp/meshpack
    $ tmp/meshpack pack examples/crate.obj -o tmp/crate.mesh
    $ tmp/meshpack validate tmp/crate.mesh
    valid: 2 parts, 24 vertices, 12 triangles, 16-bit indices
    $ tmp/meshpack bounds tmp/crate.mesh
    min -1 0 -1
    max 1 1.5 1
    $ tmp/meshpack print tmp/crate.mesh > tmp/crate.obj

`validate` checks a packed file and counts what it holds, and `bounds` gives its least and greatest x, y
and z. `print` writes it out as an OBJ model again, with an object for each part. To use pipes, name
/dev/stdin or /dev/stdout. [NOTES.md](NOTES.md) says which OBJ statements are read.

`pack` has three options besides `-o` or `--out`, which names the file to write:
- `--index-bits` sets the width of an index to 8, 16 or 32 bits. The default is 16.
- `--concave` also packs concave faces, and faces with holes. A face is usually cut from its first
  corner, and this option *recuts* it along its outline if that would turn a triangle over. A model that
  packs without the option also packs with it.
- `--scale` resizes or mirrors the model. `--scale 0.001` turns millimeters into meters, and
  `--scale -1,1,1` turns a left door into a right one.

The exit code is 1 for a bad model or packed file, and the message names the line or the byte. It's 2 for
a wrong command line, or for a file that can't be read or written. A pack that fails leaves the old output
as it was.

A 440 MB model of 5 million triangles packs in about 4.5 seconds and 360 MB of memory.

## If a face is refused
`pack` stops at a face whose shape it can't keep, and names its line. There are three such messages.

**"This face isn't convex."** The face has a notch or a hole, or is sharply bent, so its usual cut would
turn a triangle over. Pack again with `--concave`, or cut the face into triangles in your modeling tool.

**"This face crosses itself or is too bent."** Even `--concave` couldn't cut the face. Check that its
outline doesn't cross or touch itself, and that each hole runs the opposite way round from the outside.
If it's bent, give it as triangles. If it's far from the origin, move the model nearer, since rounding
can close a narrow gap.

**"Rounding would spoil a triangle of this face."** The file stores 32-bit floats, which keep about seven
digits. In map coordinates, that can flatten a small triangle or turn it, which *spoils* it. Move the
model nearer the origin, and have your renderer move it back. `pack` never moves it for you.

Any other message about a face is about how its line is written, and says what to correct. Not every flaw
in a model is caught: [the exact limits](#the-exact-limits), at the end, say what can slip through.

## What's proved
The proofs hold for every input. They compare the code with two descriptions that aren't part of the
built program. [src/obj_spec.stet](src/obj_spec.stet) says what a model's lines mean, and
[src/format_spec.stet](src/format_spec.stet) says what a mesh's file holds.

If `pack` accepts a model, these hold of the mesh that it makes:
- The mesh draws each face's triangles exactly once, and nothing else, under the material that was
  last named.
- Each corner has the position, normal and texture coordinate that its face names, as they're stored.
  So corners merge only if all of those match.
- A face of n corners gives n − 2 triangles of its own corners, which keep each of its sides. Without
  `--concave`, they're always cut from its first corner. For a recut face, the count and the sides are
  checked on every call, and a face that fails isn't recut.
- With a scale other than 1, each position is the model's, multiplied by the factors in 64-bit floats
  and then rounded. Texture coordinates aren't changed.
- Each side runs the way that it does in the face, unless one or three factors are negative. Then
  every triangle's last two corners are swapped.
- No part has the same vertex twice, or a vertex that no triangle uses.

These proofs say nothing of geometry. That the triangles face the way that their face does, and leave
its holes and notches open, is only tested, and holds only within the limits below.

These hold of every mesh, whether it was just packed or read from a file:
- No index reaches beyond its own part's vertices, and no part has more vertices than its index
  width allows. That limit is all that the width can number, less the "restart" index.
- There's a group, no group or part is empty, and the groups are in order with no repeats.
- The bounds can be found without a crash. No vertex lies outside them, and each side touches one.

These hold of writing a mesh to a file, and reading it back:
- The encoder's bytes are just those that the format gives for the mesh. Every index fits the width
  that it's written in, and every buffer starts at a multiple of 16.
- Those bytes are always accepted, and read back as the same mesh.
- The decoder accepts nothing else: only the exact file of a valid mesh, checksum included. No file
  can crash it, short of running out of memory. Damage that leaves another valid file with a
  matching CRC-32 can't be noticed.
- `pack` doesn't start to write until it has read the whole model, and has been told by the system
  that the output is another file. Nothing else in the program changes a file.

## What's only tested
The tests check the rest on chosen and random inputs. `stet prove` runs the proofs, and
`stet test --scripts` runs the tests.

The proofs rest on these, which are only tested:
- The two descriptions agree with NOTES.md and FORMAT.md, as on where a comment starts and which lines
  are continued. test/model.py checks large models with a reader of its own.
- The helpers that the descriptions and claims share with the code are right. They turn a number's text
  into a float and store it, and say which floats and material names are allowed, how groups are ordered,
  and which of two coordinates is the greater.
- The model's file reaches the reader as its lines, and the encoder's bytes reach the output.
- `pack` uses the `--scale`, `--concave` and `--index-bits` that the command line gives, and refuses an
  option's second value.

These are only tested of the shapes of faces:
- The right bent and concave faces are refused. Drawn faces, near the origin and far from it, with holes
  and without, are compared with a model in integers. The limits on a face's direction, on slivers and on
  what counts as no area are tried just inside and just outside.
- The right faces are recut, and their triangles cover the outline exactly once, face forward and have
  some area. Every outline of five corners on a small grid, and drawn ones with holes, repeats and
  crossings, go to a slow judge in integers. test/concave.py checks and times faces of 20,000 corners.
- No model packs with a spoiled triangle, but for the exception in `--concave`, and none whose bounds
  hold the origin is refused for one. Drawn models are compared with a model in integers, and each limit
  is tried from both sides.
- A model that packs without `--concave` also packs with it.
- A scaled normal keeps its length and points the way that its surface faces, and swapping corners
  leaves a mirrored solid facing outward.
- A scaled model is refused like one that's written with the products, and `--scale 1` gives the same
  bytes or refusal as no `--scale`.

These are only tested of the commands:
- The right models are accepted, and each mistake in a model or fault in a file gets its message.
- A part is divided only when the next triangle doesn't fit. The largest part that a test packs has 1.1
  million vertices, so the 32-bit limit itself is tried only on the decoder.
- `validate`, `bounds` and `print` write what they should. Printing a file that `pack` made, and packing
  that with the same `--index-bits`, gives the same file again, with or without `--concave`.
- A pack recognizes its model under another name, and leaves the old output or the whole new one after a
  mistake, a crash or a power cut.

One rule is checked on every call: the packer stops the program if it's given a triangle whose
corners don't have its group's attributes. The reader refuses such a face first, which is tested.

## The exact limits
A triangle's *width* is twice its area over its longest side. The *size* of a face, or of a model, is the
longest side of the bounds of its positions. Those are the stored ones, except when a face is tested as
it's written.

### Files and the command line
- Giving `--out`, `--index-bits` or `--scale` twice exits with 2, even if both values are the same. A
  repeated `--concave` is the same as one.
- A model's last line needs no ending. So a model that's cut short in its last face can pack with no
  warning: `f 1 2 3 4` becomes one triangle if the 4 is lost.
- /dev/stdin is refused, with exit code 2, if it's a socket. Some programs give a child a socket in place
  of a pipe. From those, name a file.
- A model that's overwritten while it's read, without first being emptied, packs silently as a mix of the
  old and the new. To replace one safely, write a new file and rename it over the old.
- Ctrl-C while the output is being written keeps the old output, but leaves a hidden file beside it, whose
  name ends with `.saving~`. It's safe to delete.

### Scaling with `--scale`
`--scale` takes one factor for all axes, or three for x, y and z. A factor may be negative. Without its
sign, it's from 1e-9 to 1e9.

- Each coordinate of a position is multiplied by its factor, in 64-bit floats. Below, that product is
  the coordinate *as written*, so a face is judged in the shape that scaling gives it.
- Each coordinate of a normal is divided by its factor. The normal is then brought back to the length
  that it had, and rounded. One of no length stays so.
- If one or three factors are negative, each triangle's last two corners are swapped, so that what
  faced outward still does.
- Texture coordinates aren't changed.

If a position or a normal becomes too large to store, `pack` exits with 1 and names its line.
`--scale 1` is the same as no `--scale`.

### Models far from the origin
Each triangle as written, in 64-bit floats, is compared with the same triangle as stored, in 32-bit ones.
It's *spoiled* if both of these hold:
- Rounding leaves it no area, or turns it by more than 45°.
- As written, it's wider than a millionth of the whole model's size, and than 1e-40. Thinner ones are
  too small to see, and are kept.

`pack` then exits with 1, names the line of a face that has a spoiled triangle, and says to move the
model nearer the origin. It never moves the model itself, and it reports any other mistake first. A
model whose bounds hold the origin is never refused for this. Nor is a recut face that would pack without
`--concave`. So one face near the origin can hide a flattened triangle in a model in map coordinates, by
making the model so large that the triangle is too thin to count.

`print` writes the fewest digits that give each stored number. Far from the origin, those can describe
a spoiled triangle. If they would, it writes every position of that file with the fewest digits that
read back as the same 64-bit float, so `pack` accepts the text. Normals, texture coordinates and `bounds`
never get those extra digits.

### Bent and concave faces
Unless `--concave` recuts it, a face is cut into triangles from its first corner. It needn't be flat.
Add up the normals of its triangles, each as long as its triangle's area. That sum is the face's
direction. The face is accepted if both of these hold:
- No triangle faces against that direction.
- The sum's length is at least a quarter of the triangles' total area. This is the *rule of the quarter*.
  Below that, as in a slightly bent bow tie, the face has no clear direction.

A face is also accepted if none of its triangles faces against the largest of them. Either way, there's
an allowance for slivers. Backward triangles don't count if none is wider than 1/500 of the face's size,
and they add up to at most 0.1% of its area. A face gets no such allowance if it comes back to a position
that it has left, other than by ending on its first. So a hole, whose seam does that, isn't taken for
slivers, though 64-bit arithmetic can lose one that's under about 1e-16 of the face's size.

A face is accepted too if it counts as having no area, which is when both of these hold of its usual
triangles:
- None is wider than 1/10,000 of the face's size.
- Their areas, all counted as positive, add up to at most 1/1,000 of its size squared.

So a very long, thin face can pack with its notch filled in, even with `--concave`.

These tests are put to a face twice: as it's stored, and as it's written, in 64-bit floats. If it fails
both times, it stops the pack, and its line is named. That includes a flat concave face whose cut would
turn a triangle over, however far from the origin it is. A dent that passes for a sliver is filled in.

Whether a face comes back to a position goes by the stored positions in the test as stored, and by the
written ones in the test as written. So a small hole can still pass for slivers, if every position on its
seam is written a little differently on the way back.

A convex face that's only dented by being stored is accepted. But there's no allowance for rounding, so a
dent that the modeling tool's own rounding left counts like any other. A small face that's far from the
origin, or printed with few digits, can be refused for that. `--concave` recuts such a face.

A face that winds around twice, with no triangle turned over, is packed as written, even with `--concave`.
So a hole that runs the wrong way round can pack, filled in, if the face starts on a corner of that hole.

A square of a height map is accepted if its corners' heights differ by at most twice its side. A steeper
one may be refused even though its triangles face up. Give such a face as two triangles. `--concave`
doesn't help a face that fails only the rule of the quarter, such as a unit square with two opposite
corners raised by 2.75.

### Recutting with `--concave`
A face's *outline* is its stored positions, in order, as seen along its direction. With `--concave`, a
face is recut if any of its usual triangles faces against that direction, even a sliver, or one that
only rounding turned over. A face that counts as having no area as it's stored isn't.

A recut face of n corners still gives n − 2 triangles, made of its own corners, which keep each of its
sides and its winding. They cover the outline's inside exactly once, and none faces backward. If the
outline never touches itself, each has some area. The same model always gives the same bytes.

An outline may touch itself in these ways:
- It may repeat a position straight away, or end by repeating its first.
- It may have any number of holes. Each is reached along a seam through the face's inside, runs the
  opposite way round, and is left back along the seam, by the same corners.
- A seam may bend, start from another hole, or share a corner with others. Those can be written in any
  order, unless the normal or texture coordinate at that position changes between them. Then they have
  to be in their order around it.

A face isn't recut if:
- It has no direction, its outline crosses itself, or a hole runs the same way round as the outside.
- A corner lies partway along another side, the outline doubles back outside the face, or it touches
  itself so as to divide the inside.
- Its new triangles fail the rule of the quarter. Only one cut is tried, and it may have long, thin
  triangles, so a very rough face can fail though another cut would pass.

Such a face gets the verdict that it would without the option. If that's a refusal, `pack` exits with 1,
names its line, and says that it crosses itself or is too bent.

A model that packs without `--concave` also packs with it. So a recut face is refused only if its new cut
has a spoiled triangle, and the face would also be refused without the option, as not convex or as
spoiled. Otherwise its new cut is stored. That's the one way that a spoiled triangle can be packed.

A face of 20,000 corners is packed or refused within 10 seconds, whatever its shape. The slowest that
was tried takes a quarter of a second, though a jagged one of a million corners can take two minutes.
Convex faces pack about as fast as without the option. A small face that's recut takes about six times
as long as one that isn't.
