# meshpack
Packs a Wavefront OBJ model into vertex and index buffers that a renderer can use as they are. It
cuts faces into triangles, merges identical corners, groups the triangles by material, and
divides any part that has too many vertices for the index width. [FORMAT.md](FORMAT.md) describes
the file, in which every buffer is aligned to 16 bytes.

    stet build -o tmp/meshpack

    $ tmp/meshpack pack examples/crate.obj -o tmp/crate.mesh --index-bits 16
    $ tmp/meshpack validate tmp/crate.mesh
    valid: 2 parts, 24 vertices, 12 triangles, 16-bit indices
    $ tmp/meshpack bounds tmp/crate.mesh
    min -1 0 -1
    max 1 1.5 1
    $ tmp/meshpack print tmp/crate.mesh > tmp/crate.obj

`--index-bits` is 8, 16 (the default) or 32. `--concave` also packs concave faces, and faces with holes.
`--scale` resizes or mirrors the model. `print` writes an OBJ model, with an object for each part. To use
pipes, name /dev/stdin or /dev/stdout. [NOTES.md](NOTES.md) says which OBJ statements are read.

The exit code is 1 for a bad model or packed file, whose line or byte is named. It's 2 for a wrong
command line, such as one that gives `--out`, `--index-bits` or `--scale` twice, or for a file that can't
be read or written.

A 440 MB model of 5 million triangles packs in about 4.5 seconds and 360 MB of memory.

## Scaling with `--scale`
`--scale 0.001` turns millimeters into meters, and `--scale -1,1,1` turns a left door into a right one.
It takes one factor for all axes, or three for x, y and z. A factor may be negative. Without its sign,
it's from 1e-9 to 1e9.

- Each coordinate of a position is multiplied by its factor, in 64-bit floats. Below, that product is
  the coordinate *as written*, so a face is judged in the shape that scaling gives it.
- Each coordinate of a normal is divided by its factor. The normal is then brought back to the length
  that it had, and rounded. One of no length stays so.
- If one or three factors are negative, each triangle's last two corners are swapped, so that what
  faced outward still does.
- Texture coordinates aren't changed.

If a position or a normal becomes too large to store, `pack` exits with 1 and names its line.
`--scale 1` is the same as no `--scale`.

## Models far from the origin
Here and below, a triangle's *width* is twice its area over its longest side. The *size* of a face, or
of a model, is the longest side of the bounds of its positions. Those are the stored ones, except when a
face is tested as it's written.

Numbers are stored as 32-bit floats, which keep about seven digits. That can be too few for a small
triangle in map coordinates. So each triangle as written, in 64-bit floats, is compared with the same
triangle as stored. It's *spoiled* if both of these hold:
- Rounding leaves it no area, or turns it by more than 45°.
- As written, it's wider than a millionth of the whole model's size, and than 1e-40. Thinner ones are
  too small to see, and are kept.

`pack` then exits with 1, names the line of a face that has a spoiled triangle, and says to move the
model nearer the origin. It never moves the model itself, and it reports any other mistake first. A
model whose bounds hold the origin is never refused for this. Nor is a recut face that would pack without
`--concave`.

`print` writes the fewest digits that give each stored number. Far from the origin, those can describe
a spoiled triangle. If they would, it writes every position of that file with the fewest digits that
read back as the same 64-bit float, so `pack` accepts the text.

## Bent and concave faces
Unless `--concave` recuts it, a face is cut into triangles from its first corner. It needn't be flat.
Add up the normals of its triangles, each as long as its triangle's area. That sum is the face's
direction. The face is accepted if both of these hold:
- No triangle faces against that direction.
- The sum's length is at least a quarter of the triangles' total area. Below that, as in a slightly
  bent bow tie, the face has no clear direction.

A face is also accepted if none of its triangles faces against the largest of them. Either way, there's
an allowance for slivers. Backward triangles don't count if none is wider than 1/500 of the face's size,
and they add up to at most 0.1% of its area. A face gets no such allowance if it comes back to a position
that it has left, other than by ending on its first. So a hole, whose seam does that, isn't taken for
slivers, though 64-bit arithmetic can lose one that's under about 1e-16 of the face's size.

A face is accepted too if it counts as having no area, which is when both of these hold of its usual
triangles:
- None is wider than 1/10,000 of the face's size.
- Their areas, all counted as positive, add up to at most 1/1,000 of its size squared.

These tests are put to a face twice: as it's stored, and as it's written, in 64-bit floats. If it fails
both times, it stops the pack, and its line is named. That includes a flat concave face whose cut would
turn a triangle over, however far from the origin it is. A dent that passes for a sliver is filled in.

Whether a face comes back to a position goes by the stored positions in the test as stored, and by the
written ones in the test as written. So a small hole can still pass for slivers, if every position on its
seam is written a little differently on the way back.

A convex face that's only dented by being stored is accepted. But there's no allowance for rounding, so a
dent that the modeling tool's own rounding left counts like any other. A small face that's far from the
origin, or printed with few digits, can be refused for that. `--concave` recuts such a face.

A square of a height map is accepted if its corners' heights differ by at most twice its side. A steeper
one may be refused even though its triangles face up. Give such a face as two triangles.

## Recutting with `--concave`
A face's *outline* is its stored positions, in order, as seen along its direction. With `--concave`, a
face is recut if any of its usual triangles faces against that direction, even a sliver, or one that
only rounding turned over. A face that counts as having no area as it's stored isn't.

A recut face of n corners still gives n − 2 triangles, made of its own corners, which keep each of its
sides and its winding. They cover the outline's inside exactly once, and none faces backward. If the
outline never touches itself, each has some area. The same model always gives the same bytes.

An outline may touch itself in these ways:
- It may repeat a position straight away, or end by repeating its first.
- It may have any number of holes. Each is reached along a seam through the face's inside, runs the
  opposite way round, and is left back along the seam, by the same corners.
- A seam may bend, start from another hole, or share a corner with others. Those can be written in any
  order, unless the normal or texture coordinate at that position changes between them. Then they have
  to be in their order around it.

A face isn't recut if:
- It has no direction, its outline crosses itself, or a hole runs the same way round as the outside.
- A corner lies partway along another side, the outline doubles back outside the face, or it touches
  itself so as to divide the inside.
- Its new triangles fail the rule of the quarter. Only one cut is tried, and it may have long, thin
  triangles, so a very rough face can fail though another cut would pass.

Such a face gets the verdict that it would without the option. If that's a refusal, `pack` exits with 1,
names its line, and says that it crosses itself or is too bent.

A model that packs without `--concave` also packs with it. So a recut face is refused only if its new cut
has a spoiled triangle, and the face would also be refused without the option, as not convex or as
spoiled. Otherwise its new cut is stored. That's the one way that a spoiled triangle can be packed.

A face of 20,000 corners is packed or refused within 10 seconds, whatever its shape. The slowest that
was tried takes a quarter of a second, though a jagged one of a million corners can take two minutes.
Convex faces pack about as fast as without the option. A small face that's recut takes about six times
as long as one that isn't.

## What's proved
The proofs are against two descriptions that aren't part of the built program.
[src/obj_spec.stet](src/obj_spec.stet) says what a model's lines mean, and
[src/format_spec.stet](src/format_spec.stet) says what a mesh's file holds.

From the model to the mesh, if `pack` accepts the model:
- The mesh draws each face's triangles exactly once, and nothing else, under the material that was
  last named.
- Each corner has the position, normal and texture coordinate that its face names, as they're stored.
  So corners merge only if all of those match.
- A face of n corners gives n − 2 triangles of its own corners, which keep each of its sides. Without
  `--concave`, they're always cut from its first corner. For a recut face, the count and the sides are
  checked on every call, and a face that fails isn't recut.
- With a scale other than 1, each position is the model's, multiplied by the factors in 64-bit floats
  and then rounded. Texture coordinates aren't changed.
- Each side runs the way that it does in the face, unless one or three factors are negative. Then
  every triangle's last two corners are swapped.
- No part has the same vertex twice, or a vertex that no triangle uses.

These proofs say nothing of geometry. That the triangles face the way that their face does, and leave
its holes and notches open, is only tested, and holds only within the limits above.

In every mesh, whether it was just packed or read from a file:
- No index reaches beyond its own part's vertices, and no part has more vertices than its index
  width allows. That limit is all that the width can number, less the "restart" index.
- There's a group, no group or part is empty, and the groups are in order with no repeats.
- The bounds can be found without a crash. No vertex lies outside them, and each side touches one.

From the mesh to the file, and back:
- The encoder's bytes are just those that the format gives for the mesh. Every index fits the width
  that it's written in, and every buffer starts at a multiple of 16.
- Those bytes are always accepted, and read back as the same mesh.
- The decoder accepts nothing else: only the exact file of a valid mesh, checksum included. No file
  can crash it, short of running out of memory. Damage that leaves another valid file with a
  matching CRC-32 can't be noticed.
- `pack` doesn't start to write until it has read the whole model, and has been told by the system
  that the output is another file. Nothing else in the program changes a file.

## What's only tested
- That those two descriptions agree with NOTES.md and FORMAT.md, as on where a comment starts and
  which lines are continued. test/model.py checks large models with a reader of its own.
- The helpers that the descriptions and claims share with the code: turning a number's text into a
  float and storing it, which floats and material names are allowed, the order of groups, and which
  of two coordinates is the greater.
- That a scaled normal keeps its length and points the way that its surface faces, and that swapping
  corners leaves a mirrored solid facing outward.
- That `pack` uses the `--scale`, `--concave` and `--index-bits` that the command line gives, and refuses
  an option's second value.
- That a scaled model is refused like one that's written with the products, and that `--scale 1` gives
  the same bytes or refusal as no `--scale`.
- The two ends of `pack`: that the model's file reaches the reader as its lines, and that the
  encoder's bytes reach the output.
- Which models are accepted, and the message for each mistake in a model or fault in a file.
- Which bent and concave faces are refused. Drawn faces, near the origin and far from it, with holes and
  without, are compared with a model in integers. The quarter, the allowance for slivers, and what counts
  as no area are tested just inside and just outside their limits.
- Which faces are recut, and that their triangles cover the outline exactly once, face forward and have
  some area. Every outline of five corners on a small grid, and drawn ones with holes, repeats and
  crossings, go to a slow judge in integers. test/concave.py checks and times faces of 20,000 corners.
- That no model packs with a spoiled triangle, but for the exception in `--concave`, and that none whose
  bounds hold the origin is refused for one. Drawn models are compared with a model in integers, and each
  limit is tried from both sides.
- That a model which packs without `--concave` also packs with it.
- That a part is divided only when the next triangle doesn't fit. The largest part that a test
  packs has 1.1 million vertices, so the 32-bit limit itself is tried only on the decoder.
- What `validate`, `bounds` and `print` write, and that printing a file which `pack` made, and packing
  that with the same `--index-bits`, gives the same file again, with or without `--concave`.
- That a pack recognizes its model under another name, and leaves the old output or the whole new
  one after a mistake, a crash or a power cut.

One rule is checked on every call: the packer stops the program if it's given a triangle whose
corners don't have its group's attributes. The reader refuses such a face first, which is tested.
