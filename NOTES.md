# Notes

## Open questions
- **Which text format?** The spec doesn't name one. It describes Wavefront OBJ, so that's what is read.
- **What about a face that isn't convex?** A face is cut into a fan from its first corner. If that
  would turn a triangle over, the model is refused. Any other face is accepted, convex or not.

## Rules that must always hold
1. Every triangle appears exactly once, with its material and facing direction unchanged.
2. Corners merge only when all their stored attributes match, so sharp edges and texture seams
   survive. Within a part, corners that do match are always merged.
3. No index ever reaches beyond its own part's vertices.
4. No part has more vertices than the chosen index width can number.
5. Every buffer starts at an aligned offset in the file.
6. A damaged file is reported, and never crashes the program or passes as a good one.
7. A pack that fails leaves the old output as it was, and a pack never overwrites its own input.
