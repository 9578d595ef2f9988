# The packed file
Numbers are little-endian. The file is a series of sections. Each one starts at a multiple of 16
bytes, and is followed by zeros up to the next multiple, so a buffer can be used where it lies.

    file header
    for each group:
        group header
        for each of its parts:
            part header
            vertex buffer
            index buffer
    checksum

| Section | What it holds, in order |
|-|-|
| File header | `IMPK`; u16 version, which is 1; u16 bits in an index, which is 8, 16 or 32; u64 number of groups |
| Group header | u64 number of parts; u64 bytes in the name; u32 attributes, which is 1 for normals plus 2 for texture coordinates; the material's name |
| Part header | u64 number of vertices; u64 number of triangles |
| Vertex buffer | For each vertex, as 32-bit floats: its position x, y, z; its normal x, y, z, if the group has normals; its u, v, if the group has texture coordinates |
| Index buffer | Three indices for each triangle, in the order of the model's corners, with the last two swapped if `--scale` mirrored it. Index 0 is the part's first vertex |
| Checksum | u32 CRC-32 (as in gzip) of all the bytes before it. This ends the file, with no padding |

In a valid file, also:
- There's at least one group, each group has a part, and each part has a triangle.
- Every index is less than its part's number of vertices.
- A part has at most 255, 65,535 or 4,294,967,295 vertices, by the index width. So no index has all
  its bits set, which graphics APIs take to mean "restart".
- No float is infinite, NaN or negative zero.
- Groups are sorted by the bytes of the name, then with normals last, and then with texture
  coordinates last. No two have the same name and attributes.
- A name has no ASCII control character but a tab, and doesn't start or end with a space or a tab.
  The empty name is for faces that have no material.
