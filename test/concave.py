#!/usr/bin/env python3
# Packs faces of about 20,000 corners with the built program, $PROGRAM, and checks each cut in exact
# integers. Each pack has the 10 seconds that README.md promises.
import math
import os
import random
import struct
import subprocess
from collections import Counter

COUNT = 20_000


def run(*arguments):
    return subprocess.run([os.environ["PROGRAM"], *arguments], capture_output=True, timeout=10)


def stored(number):
    return struct.unpack("f", struct.pack("f", number))[0]


# A corner's texture coordinate is its place in the face.
def pack(points):
    with open("face.obj", "w") as model:
        for i, point in enumerate(points):
            print("v", *map(stored, point), f"\nvt {i}", file=model)
        print("f", *(f"{i + 1}/{i + 1}" for i in range(len(points))), file=model)
    return run("pack", "face.obj", "-o", "face.mesh", "--concave", "--index-bits", "8")


def normal(a, b, c):
    u, v = [[to[axis] - a[axis] for axis in range(3)] for to in (b, c)]
    return [u[1] * v[2] - u[2] * v[1], u[2] * v[0] - u[0] * v[2], u[0] * v[1] - u[1] * v[0]]


# If triangles all face forward and their sides add up to the outline, they cover each spot as many
# times as the outline goes around it.
def check(points):
    outcome = pack(points)
    assert outcome.returncode == 0, outcome.stderr
    printed = run("print", "face.mesh").stdout
    lines = [line.split() for line in printed.decode().splitlines() if line]
    places = [int(line[1]) for line in lines if line[0] == "vt"]
    positions = [[stored(float(word)) for word in line[1:]] for line in lines if line[0] == "v"]
    assert positions == [list(map(stored, points[place])) for place in places]

    triangles = [[places[int(word.split("/")[0]) - 1] for word in line[1:]] for line in lines if line[0] == "f"]
    assert len(triangles) == len(points) - 2
    edges = Counter((each[i - 1], each[i]) for each in triangles for i in range(3))
    unpaired = edges - Counter((b, a) for a, b in edges.elements())
    assert unpaired == Counter((i, (i + 1) % len(points)) for i in range(len(points)))

    exact = [[int(math.ldexp(stored(number), 149)) for number in point] for point in points]
    normals = [normal(*(exact[place] for place in each)) for each in triangles]
    direction = [sum(column) for column in zip(*normals)]
    assert all(sum(a * b for a, b in zip(each, direction)) > 0 for each in normals)

    open("printed.obj", "wb").write(printed)
    again = run("pack", "printed.obj", "-o", "/dev/stdout", "--index-bits", "8")
    assert again.stdout == open("face.mesh", "rb").read()


def polar(radius, angle):
    return radius * math.cos(angle), radius * math.sin(angle)


def lake(rng):
    return [polar(rng.uniform(100, 1000), math.tau * i / COUNT) for i in range(COUNT)]


def spiral():
    angles = [i / 20 for i in range(COUNT // 2)]
    return [polar(13 + angle, angle) for angle in angles] + [polar(10 + angle, angle) for angle in angles[::-1]]


def comb(length):
    teeth = [spot for y in range(0, COUNT // 2, 2) for spot in [(1, y), (length, y), (length, y + 1), (1, y + 1)]]
    return teeth + [(0, COUNT // 2), (0, 0)]


# Nearly all of this L's corners are in a line.
def long_side():
    return [(COUNT, 9), (9, 9), (9, COUNT), (0, COUNT)] + [(x, 0) for x in range(COUNT)]


# Each window's seam starts from the wall's first corner.
def windows():
    holes = [[(0, 0), (x, 900), (x + 1, 901), (x + 2, 900), (x, 900)] for x in range(20, 4 * COUNT, 20)]
    return [spot for hole in holes for spot in hole] + [(0, 0), (5 * COUNT, 0), (5 * COUNT, 999), (0, 999)]


shore = lake(random.Random(1))
for shape in shore, spiral(), comb(9), comb(COUNT), long_side(), windows():
    check([(x, y, 0) for x, y in shape])
    check([(-0.8 * x + 0.1 * y, 0.3 * x + 0.2 * y, 0.9 * y) for x, y in shape[::-1]])

# The largest and smallest numbers together make exact arithmetic as slow as it gets.
check([(x * 1e35, y * 1e35, 1e-45 if i % 2 else 1e30) for i, (x, y) in enumerate(shore)])

crossed = pack([(x, y, 0) for x, y in shore + [(1100, -0.1), (1200, 9), (1200, -9), (1100, 0.1)]])
assert crossed.returncode == 1 and b"crosses itself" in crossed.stderr

# Each side of this lake is under 1/10,000 of its size. A round pond that's as finely drawn is convex.
angles = [math.tau * i / (2 * COUNT) for i in range(2 * COUNT)]
smooth = [(*polar(1000 + 150 * math.cos(4 * angle), angle), 0) for angle in angles]
assert max(map(math.dist, smooth, smooth[1:])) < 2300 / 10_000
check(smooth)
refused = run("pack", "face.obj", "-o", "face.mesh")
assert refused.returncode == 1 and b"isn't convex" in refused.stderr

# Far from the origin, each backward triangle of the lake is thinner than the step between two floats.
check([(x + 100_000, y + 100_000, 0) for x, y, _ in smooth])
refused = run("pack", "face.obj", "-o", "face.mesh")
assert refused.returncode == 1 and b"isn't convex" in refused.stderr

assert pack([(*polar(1000, angle), 0) for angle in angles]).returncode == 0
assert run("pack", "face.obj", "-o", "face.mesh").returncode == 0
