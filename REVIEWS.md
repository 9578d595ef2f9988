# Reviews
The bugs below have since been fixed, and so have cases 3, 6, 7 and 8 for the owner. The other cases stay.

## 2027-01-07, at b75d9ea
One bug was found.

### Bug: far from the origin, a concave face with short sides packs with its notch filled in
This prints a flat U, 30 m across, in map coordinates. Its courtyard is 10 m by 20 m, and it has a corner
at every meter, as an outline that's traced from a grid does.

    C = [(0,0), (30,0), (30,30), (20,30), (20,10), (10,10), (10,30), (0,30)]
    P = []
    for (x, y), (X, Y) in zip(C, C[1:] + C[:1]):
        n = abs(X - x) + abs(Y - y)
        P += [(x + (X - x) // n * i, y + (Y - y) // n * i) for i in range(n)]
    for x, y in P: print("v", 500000 + x, 5000000 + y, 0)
    print("f", *range(1, len(P) + 1))

**Input:** `meshpack pack u.obj -o u.mesh`, on what that prints.

**Right answer:** exit 1, "this face isn't convex". That's what the same face gets at the origin, and in
the same place with only its 8 real corners. SPEC.md keeps each triangle's facing direction, and the last
ticket calls it wrong that a finely drawn lake "packs silently with its bays filled in".

**What it did:** exit 0, with no warning. Of the 158 triangles, 20 face backward, each 10 m² in a face of
700 m². Forward ones cover about 125 m² of the courtyard's 200.

Each backward triangle is within the letter of NOTES.md's allowance for rounding. I count it as a bug all
the same: every coordinate here is stored exactly, and no rounding could explain a notch 20 m deep.

The same was seen with:
- The ticket's own smooth lake (40,000 corners, radius 1000 + 150 cos 4θ), centered on (100000, 100000),
  in a model that also has a ground triangle 10 km wide. It packs with 5,044 backward triangles.
- That lake snapped to whole meters (8,992 corners), alone at (500000, 5000000): 2,158 backward.
- `--concave`, if the face can't be recut. Give the U a 10 m square that touches it only at (30, 30). At
  the origin that's refused, and at (500000, 5000000) it packs with 40 backward triangles. The other
  faces above are recut correctly.

### For the owner to decide
Each of these was seen, and could hurt a user. All but the last follow README.md or NOTES.md.
1. One face near the origin turns off the check for spoiled triangles in a model in map coordinates. The
   triangle (500000, 5000000), (500004, 5000000), (500000, 5000000.2) is then silently stored with no area.
2. A long, thin face counts as having no area, even with `--concave`. A strip of 10,000 by 0.9, with a
   notch of 2,000 by 0.8, packs with a backward triangle a third of its area.
3. Without `--concave`, a small hole is silently filled, such as one of 1 by 1 in a floor of 1,000 by 1,000.
4. A model that's cut short in its last face packs with no warning: `f 1 2 3 4` becomes one triangle.
5. With `--concave`, a jagged face of a million corners took 34 s. A coastline of that many took 5 s.
6. A second `--scale` silently replaces the first, so `--scale 0.001 --scale -1,1,1` mirrors a door and
   leaves it in millimeters.

### What was tried, and held
- About 175,000 flat outlines with holes, seams, repeats and crossings, on tilted planes and mirrored,
  with `--concave`. A separate judge checked that the good ones pack, and the cover and facing of each cut.
- About 39,000 scaled models, near and far from the origin, each compared with one that's written with the
  products. Those that packed were printed and packed again.
- The spellings and limits of `--scale`, and the largest and smallest positions and normals.
- 20,000 garbled models, a packed file cut at every length, and 6,000 damaged ones with a mended checksum.
- Links, pipes, a full disk, a write that fails, other names for the model, eight packs to one output at
  once, a file given twice over, and piping the program into itself.

## 2027-01-07, a second review, at 0ae308b
No unrelated bug was found. The one above is still there, and reaches further than was seen: `--concave`
doesn't always avoid it, even for a good outline, and it doesn't need a finely drawn face.

### Bug: far from the origin, `--concave` fills in the courtyard of a good outline
This prints a flat building, 30 m across, with a corner about every half meter. A slot 0.2 m wide leads
to its courtyard of 10 m by 10 m. As written, the outline never touches itself.

    C = [(0,0), (30,0), (30,15), (20,15), (20,10), (10,10), (10,20), (20.25,20), (20.25,15.2),
         (29.25,15.2), (29.25,30), (0,30)]
    P = []
    for (x, y), (X, Y) in zip(C, C[1:] + C[:1]):
        n = round(2 * (abs(X - x) + abs(Y - y)))
        P += [(x + (X - x) * i / n, y + (Y - y) * i / n) for i in range(n)]
    for x, y in P: print("v", 500000 + x, 5000000 + y, 0)
    print("f", *range(1, len(P) + 1))

**Input:** `meshpack pack c.obj -o c.mesh --concave`, on what that prints.

**Right answer:** a cut that leaves the courtyard open, as it gets at the origin, or else exit 1. The slot
is too narrow to store out there, but the courtyard isn't, and SPEC.md keeps each triangle's facing direction.

**What it did:** exit 0, with no warning. Of the 354 triangles, 58 face backward, 271 m² in all in a face
of 788 m². Forward ones cover the whole courtyard. Like the bug above, this is within the letter of
README.md and NOTES.md.

### The bug above, with only eight corners
A house of 12 m by 8 m has a porch 2 m wide and 1 m deep. Every coordinate is stored exactly.

    v 500000 5000000 0
    v 500012 5000000 0
    v 500012 5000008 0
    v 500007 5000008 0
    v 500007 5000007 0
    v 500005 5000007 0
    v 500005 5000008 0
    v 500000 5000008 0
    f 1 2 3 4 5 6 7 8

**Right answer:** without `--concave`, exit 1, "this face isn't convex", as at the origin.

**What it did:** exit 0, with a backward triangle of 3.5 m² in a face of 94 m². With `--concave` it's right.

### For the owner to decide
These go on from the list above. The first two follow README.md.

7. `--concave` can refuse a face that packs without it, so it isn't safe to leave on for every model. One
   is this 2 m square, which has a corner partway along two sides: (300, 300), (299.0118, 299.8471),
   (298.0235, 299.6942), (298.1764, 298.706), (298.3293, 297.7177), (300.3058, 298.0235). It's told to
   move nearer the origin.
8. Even with `--concave`, a small hole that runs the wrong way round is silently filled, such as one of
   1 by 1 in a floor of 1,000 by 1,000. A large one is refused.
9. `/dev/stdin` is refused, with exit 2, if it's a socket. Some callers give a child a socket for a pipe.
10. A model that's overwritten while it's read, without first being emptied, packs silently as a mix of the
    old and the new. One that was emptied first was refused as busy, and one renamed over packed as the old.
11. Ctrl-C while the output is being written keeps the old output, but leaves a hidden `.saving~` file.

### What was tried, and held
- About 69,000 outlines, mostly bent, with steps, seams and repeats, each with and without `--concave`. A
  judge in integers checked each new cut's sides, facing and quarter, and that no other face changed.
  It didn't check why 42 bent outlines that never touch themselves were refused.
- Roads over hills, spiral ramps, curved walls, and about 2,000 flat faces, turned at random and printed
  with few digits, at several distances from the origin.
- A million floats drawn from the whole range, at each index width, read by a separate reader, and then
  printed and packed again.
- A model of 421 MiB and 5 million triangles: 6 s and 339 MiB, near README.md's figures. Also a million
  materials, a line of 300 MB, a face continued over a million lines, and an output of 2.2 GB.
- Odd references and numbers, names in other encodings, UTF-16, and input that arrives a byte at a time.
- Non-blocking and closed streams, long and non-UTF-8 file names, and the output's owner and permissions.
