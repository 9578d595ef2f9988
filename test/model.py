#!/usr/bin/env python3
# Packs large models with the built program, $PROGRAM, and compares each file with the faces that
# went in. The reader here follows FORMAT.md, and shares no code with the program.
import itertools
import math
import os
import random
import struct
import subprocess
import zlib
from collections import defaultdict


def run(*arguments):
    return subprocess.run([os.environ["PROGRAM"], *arguments], check=True, stdout=subprocess.PIPE).stdout


# Returns the vertices and indices of each part, by (material, has normals, has texture coordinates).
def read_packed(data, bits):
    assert data[-4:] == struct.pack("<I", zlib.crc32(data[:-4]))
    at = 0

    def section(layout):
        nonlocal at
        values = struct.unpack_from("<" + layout, data, at)
        end = at + struct.calcsize("<" + layout)
        at = end + -end % 16
        assert not any(data[end:at])
        return values

    *header, group_count = section("4sHHQ")
    assert header == [b"IMPK", 1, bits]
    groups = {}
    for _ in range(group_count):
        (name_size,) = struct.unpack_from("<Q", data, at + 8)
        part_count, _, flags, name = section(f"QQI{name_size}s")
        key = (name.decode(), bool(flags & 1), bool(flags & 2))
        assert all(earlier < key for earlier in groups)
        stride = 3 + 3 * key[1] + 2 * key[2]
        groups[key] = []
        for _ in range(part_count):
            vertex_count, triangle_count = section("QQ")
            floats = section(f"{vertex_count * stride}f")
            indices = section(f"{3 * triangle_count}" + {8: "B", 16: "H", 32: "I"}[bits])
            groups[key].append(([floats[i : i + stride] for i in range(0, len(floats), stride)], indices))

    assert at == len(data) - 4
    return groups


# A face is a material and its corners, and a corner is (position, normal, uv), where an attribute
# that it lacks is (). Each corner gets lines of its own, so only its values can show that it's shared.
def write_model(faces):
    with open("model.obj", "w") as model:
        for material, corners in faces:
            lines, references = [f"usemtl {material}"], []
            for i, (position, normal, uv) in enumerate(corners):
                for keyword, values in ("v", position), ("vn", normal), ("vt", uv):
                    if values:
                        lines.append(" ".join([keyword, *map(str, values)]))
                back = i - len(corners)
                references.append(f"{back}/{back if uv else ''}/{back if normal else ''}")
            print(*lines, "f " + " ".join(references), sep="\n", file=model)


def stored(numbers):
    return struct.unpack(f"{len(numbers)}f", struct.pack(f"{len(numbers)}f", *numbers))


# What a corner's vertex holds.
def scaled(corner, factors):
    position, normal, uv = corner
    turned = [number / factor for number, factor in zip(normal, factors)]
    normal = [number * math.hypot(*normal) / math.hypot(*turned) for number in turned]
    return stored([number * factor for number, factor in zip(position, factors)] + normal) + uv


def check(faces, widths, factors=None):
    write_model(faces)
    options = ["--scale", ",".join(map(str, factors))] if factors else []
    is_mirror = factors and math.prod(factors) < 0
    expected = defaultdict(list)
    for material, corners in faces:
        _, normal, uv = corners[0]
        first, *others = [scaled(corner, factors) if factors else sum(corner, ()) for corner in corners]
        for second, third in zip(others, others[1:]):
            expected[material, bool(normal), bool(uv)] += [first, third, second] if is_mirror else [first, second, third]

    for bits in widths:
        run("pack", "model.obj", "-o", "model.mesh", "--index-bits", str(bits), *options)
        packed = open("model.mesh", "rb").read()
        groups = read_packed(packed, bits)
        assert groups.keys() == expected.keys()
        for key, parts in groups.items():
            assert [vertices[i] for vertices, indices in parts for i in indices] == expected[key]
            for vertices, indices in parts:
                assert len(vertices) == len(set(vertices)) == len(set(indices)) < 2**bits
            # A part ends only when the next triangle doesn't fit.
            for (full, _), (vertices, indices) in zip(parts, parts[1:]):
                assert len(set(full) | {vertices[i] for i in indices[:3]}) >= 2**bits

        with open("printed.obj", "wb") as printed:
            printed.write(run("print", "model.mesh"))
        assert run("pack", "printed.obj", "-o", "/dev/stdout", "--index-bits", str(bits)) == packed


def square(x, y):
    return [(x, y, 0), (x + 1, y, 0), (x + 1, y + 1, 0), (x, y + 1, 0)]


# Materials and layouts are interleaved. With so few values, many corners match, and many differ in
# just one attribute.
def patchwork(rng):
    for _ in range(20_000):
        positions = square(rng.randrange(12), rng.randrange(12))[: rng.choice([3, 4])]
        normals = rng.choice([[()], [(0, 0, 1), (0, 0.5, 1)]])
        uvs = rng.choice([[()], [(0, 0.25), (0.25, 0)]])
        corners = [(each, rng.choice(normals), rng.choice(uvs)) for each in positions]
        yield rng.choice(["", "wood", "Stone #2", "étain"]), corners[:: rng.choice([1, -1])]


# One material, with more corners than 16 bits can number.
def terrain():
    for x, y in itertools.product(range(300), repeat=2):
        yield "grass", [(each, (0, 0, 1), (each[0] / 512, each[1] / 512)) for each in square(x, y)]


# A height map in which many squares are sharply bent, though all their triangles face up.
def rough_terrain(rng):
    heights = {place: rng.randrange(129) / 64 for place in itertools.product(range(257), repeat=2)}
    for place in itertools.product(range(256), repeat=2):
        yield "rock", [((x, y, heights[x, y]), (), ()) for x, y, _ in square(*place)]


# A strip with more corners than 20 bits can number stays in one part with 32-bit indices. Its
# corners are all different, so the buffers are known exactly.
def check_long_strip(count):
    positions = [(i // 2, i % 2, 0) for i in range(count)]
    with open("strip.obj", "w") as model:
        model.writelines(f"v {x} {y} {z}\n" for x, y, z in positions)
        model.writelines(f"f {i + 1} {i + 2} {i + 3}\n" for i in range(count - 2))

    run("pack", "strip.obj", "-o", "strip.mesh", "--index-bits", "32")
    indices = tuple(i + corner for i in range(count - 2) for corner in range(3))
    assert read_packed(open("strip.mesh", "rb").read(), 32) == {("", False, False): [(positions, indices)]}
    summary = f"valid: 1 part, {count:,} vertices, {count - 2:,} triangles, 32-bit indices\n"
    assert run("validate", "strip.mesh").decode() == summary


check(list(patchwork(random.Random(1))), [8, 16, 32])
check(list(patchwork(random.Random(2))), [8], factors=(-1e9, -1e9, -1e-9))
check(list(patchwork(random.Random(3))), [32], factors=(-0.3048, 25.4, -7))
check(list(terrain()), [16, 32])
check(list(terrain()), [16], factors=(0.001, -0.003, 1))
check(list(rough_terrain(random.Random(1))), [16])
check_long_strip(1_100_000)
