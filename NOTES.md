# Notes

## Rules that must always hold
1. Every triangle appears exactly once, with its material and facing direction unchanged, within
   README.md's limits. In a mirrored model, what faced outward still does.
2. Corners merge only when all their stored attributes match, so sharp edges and texture seams
   survive. Within a part, corners that do match are always merged.
3. No index ever reaches beyond its own part's vertices, and no part has more vertices than the chosen
   index width can number.
4. Every buffer starts at an aligned offset in the file.
5. A damaged file is reported, and never crashes the program or passes as a good one.
6. A pack that fails leaves the old output as it was, and a pack never overwrites its own input. It can't
   know what file is behind a pipe, so `cat a | meshpack pack /dev/stdin -o a` does replace `a`.
7. No model packs with a spoiled triangle, and none whose bounds hold the origin is refused for one. A
   model that packs without `--concave` also packs with it, so the one exception is a spoiled triangle
   in a recut face that would pack without the option.
8. A face that's too concave both as written and as stored never packs with its usual cut, however far
   from the origin it is, and however finely it's drawn. In each of those two tests:
   - It never counts as having no area if its usual triangles' areas add up to more than 1/1,000 of its
     size squared. If it does count as having none, it's kept.
   - It has no allowance for slivers if it comes back to a position that it has left, other than by
     ending on its first.
9. Only `--concave` recuts a face, and a face that it doesn't recut is cut or refused just as it is
   without. A recut face's triangles cover its outline exactly once, with none facing backward and no
   hole or notch filled.
10. Only `--scale` moves a model. The stored positions are then the model's own, multiplied by the
    factors and rounded, and `--scale 1` gives the same bytes, or the same refusal, as no `--scale`.
11. Printing a file that `pack` made, and packing that with the same `--index-bits`, always gives the
    same file, with or without `--concave`.

## Other rules
- `v`, `vt`, `vn`, `f` and `usemtl` are read. `o`, `g`, `s`, `mg`, `mtllib`, `maplib` and `usemap` are
  ignored, so no material file is opened and no normals are made up.
- Lines and points (`l`, `p`) are left out with a warning. They may only hold digits, signs and
  slashes, but what those name isn't checked. Any other statement is refused.
- A position's weight or color and a texture coordinate's depth aren't stored. A missing v is 0.
- Numbers are rounded to 32-bit floats before corners are compared, and -0 becomes 0. Normals aren't
  normalized. An infinity, a NaN or a number that's too large is refused.
- With `--scale`, a position or a normal only has to fit 32-bit floats once it's scaled, but it has to
  even if no face uses it. A weight or a color isn't scaled, and has to fit as it's written.
- Only a scale of 1 on all three axes is rounded from the text. With any other, even an axis whose factor
  is 1 is rounded from the 64-bit product, which can be one step away, as for 16777217.000000000001.
- A mirrored face is cut and judged with its corners in the model's order. Only then are its triangles
  reversed.
- A `#` starts a comment, but not between a decimal point and a capital letter. That's an infinity or
  a NaN as Visual C++ prints it, such as `1.#INF` or `-1.#IND00`.
- A corner can only name what's defined above it. All of a face's corners need the same attributes.
- A material's name is the rest of its line, byte for byte, even if that has a `#`. Faces before any
  `usemtl`, or after one with no name, have no material.
- Names stay bytes, in any encoding. So a control character outside ASCII is kept, and `print` writes it.
- Lines end with LF or CR LF. A UTF-8 byte-order mark at the start is skipped.
- A backslash continues only `v`, `vt`, `vn`, `f`, `l` and `p`.
- In README.md's limits on bent and concave faces, areas are as seen along the direction that the
  triangles are compared with, but widths are their own. If two triangles are the largest, the earlier
  one counts.
- With `--concave`, whether a triangle faces backward and whether an outline touches itself are judged
  exactly, on the stored positions. A triangle at right angles to the face's direction isn't backward.
- In a recut face, each position that's repeated straight away gives one triangle of no area. The last
  corner of the run is the one whose normal and texture coordinate show.
- Repeated triangles and those that are written with no area are kept. Positions that no face uses are
  dropped, and don't count toward the bounds or the model's size. A model with no faces is refused.
- Of the faces that are refused for a spoiled triangle, the one with the widest is named. In a recut face,
  that's the widest in its new cut.
- Faces of one material that have different attributes go in separate parts.
- Within a group, triangles keep the model's order. Where a group is divided, a corner that two parts
  use is stored in both.
- `bounds` and `print` refuse any file that `validate` does.
