# Reviews

## 2027-01-07, at b75d9ea
One bug was found.

### Bug: far from the origin, a concave face with short sides packs with its notch filled in
This prints a flat U, 30 m across, in map coordinates. Its courtyard is 10 m by 20 m, and it has a corner
at every meter, as an outline that's traced from a grid does.

    C = [(0,0), (30,0), (30,30), (20,30), (20,10), (10,10), (10,30), (0,30)]
    P = []
    for (x, y), (X, Y) in zip(C, C[1:] + C[:1]):
        n = abs(X - x) + abs(Y - y)
        P += [(x + (X - x) // n * i, y + (Y - y) // n * i) for i in range(n)]
    for x, y in P: print("v", 500000 + x, 5000000 + y, 0)
    print("f", *range(1, len(P) + 1))

**Input:** `meshpack pack u.obj -o u.mesh`, on what that prints.

**Right answer:** exit 1, "this face isn't convex". That's what the same face gets at the origin, and in
the same place with only its 8 real corners. SPEC.md keeps each triangle's facing direction, and the last
ticket calls it wrong that a finely drawn lake "packs silently with its bays filled in".

**What it did:** exit 0, with no warning. Of the 158 triangles, 20 face backward, each 10 m² in a face of
700 m². Forward ones cover about 125 m² of the courtyard's 200.

Each backward triangle is within the letter of NOTES.md's allowance for rounding. I count it as a bug all
the same: every coordinate here is stored exactly, and no rounding could explain a notch 20 m deep.

The same was seen with:
- The ticket's own smooth lake (40,000 corners, radius 1000 + 150 cos 4θ), centered on (100000, 100000),
  in a model that also has a ground triangle 10 km wide. It packs with 5,044 backward triangles.
- That lake snapped to whole meters (8,992 corners), alone at (500000, 5000000): 2,158 backward.
- `--concave`, if the face can't be recut. Give the U a 10 m square that touches it only at (30, 30). At
  the origin that's refused, and at (500000, 5000000) it packs with 40 backward triangles. The other
  faces above are recut correctly.

### For the owner to decide
Each of these was seen, and could hurt a user. All but the last follow README.md or NOTES.md.
1. One face near the origin turns off the check for spoiled triangles in a model in map coordinates. The
   triangle (500000, 5000000), (500004, 5000000), (500000, 5000000.2) is then silently stored with no area.
2. A long, thin face counts as having no area, even with `--concave`. A strip of 10,000 by 0.9, with a
   notch of 2,000 by 0.8, packs with a backward triangle a third of its area.
3. Without `--concave`, a small hole is silently filled, such as one of 1 by 1 in a floor of 1,000 by 1,000.
4. A model that's cut short in its last face packs with no warning: `f 1 2 3 4` becomes one triangle.
5. With `--concave`, a jagged face of a million corners took 34 s. A coastline of that many took 5 s.
6. A second `--scale` silently replaces the first, so `--scale 0.001 --scale -1,1,1` mirrors a door and
   leaves it in millimeters.

### What was tried, and held
- About 175,000 flat outlines with holes, seams, repeats and crossings, on tilted planes and mirrored,
  with `--concave`. A separate judge checked that the good ones pack, and the cover and facing of each cut.
- About 39,000 scaled models, near and far from the origin, each compared with one that's written with the
  products. Those that packed were printed and packed again.
- The spellings and limits of `--scale`, and the largest and smallest positions and normals.
- 20,000 garbled models, a packed file cut at every length, and 6,000 damaged ones with a mended checksum.
- Links, pipes, a full disk, a write that fails, other names for the model, eight packs to one output at
  once, a file given twice over, and piping the program into itself.
