# meshpack
Packs a Wavefront OBJ model into vertex and index buffers that a renderer can use as they are. It
cuts convex faces into triangles, merges identical corners, groups the triangles by material, and
divides any part that has too many vertices for the index width. [FORMAT.md](FORMAT.md) describes
the file, in which every buffer is aligned to 16 bytes.

    stet build -o tmp/meshpack

    $ tmp/meshpack pack examples/crate.obj -o tmp/crate.mesh --index-bits 16
    $ tmp/meshpack validate tmp/crate.mesh
    valid: 2 parts, 24 vertices, 12 triangles, 16-bit indices
    $ tmp/meshpack bounds tmp/crate.mesh
    min -1 0 -1
    max 1 1.5 1
    $ tmp/meshpack print tmp/crate.mesh > tmp/crate.obj

`--index-bits` is 8, 16 (the default) or 32. `print` writes an OBJ model, with an object for each
part. To use pipes, name /dev/stdin or /dev/stdout. [NOTES.md](NOTES.md) says which OBJ statements
are read.

The exit code is 1 for a bad model or packed file, whose line or byte is named. It's 2 for a wrong
command line, or a file that can't be read or written.

A 425 MB model of 5 million triangles packs in about 2.5 seconds and 320 MB of memory.

## What's proved
- A face of n corners is cut into n − 2 triangles, which keep each of its sides and its winding.
- The packed mesh draws every triangle that the packer was given exactly once, under its material,
  with the same corners in the same order. So corners merge only if all their attributes match.
- No part that the packer makes has the same vertex twice.
- In every mesh, whether it was just packed or read from a file, no index reaches beyond its own
  part's vertices, and no part has more vertices than its index width allows.
- Every index fits the width that it's written in, and every buffer is written at a multiple of 16.
- No file can crash the decoder, short of running out of memory. It accepts none whose checksum is wrong.
- No vertex lies outside the bounds, when coordinates are compared by an integer rank. That ranks
  compare as the numbers do is only tested.

## What's only tested
- Reading OBJ text, and handing each face's triangles and material to the packer.
- Refusing a face that would have a triangle turned over.
- That the file's bytes follow FORMAT.md and read back as the same mesh, and that `validate` finds
  each kind of fault. test/model.py checks large models with a reader of its own.
- That a part is divided only when the next triangle doesn't fit, and that the bounds are tight.
- That packing what `print` writes gives the same file again.
- That a pack never overwrites its model, and leaves the old output or the whole new one after a
  mistake, a crash or a power cut.
