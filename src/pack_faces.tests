// Which bent and concave faces `pack` accepts, and which need `--concave`.
import server/scenarios { CommandResult, run_command }
import ./main { not_convex_at, pack_text, with_tool }
import ./obj_text { on_map, saddle }

test "a sharply bent face is packed, with its corners in order" with scenarios {
  height = each("1", "2.7")
  with_tool(() => {
    expect pack_text(saddle(height)) == CommandResult {}
    expect run_command("print out") == CommandResult {
      stdout: """
        # 1 part, 4 vertices, 2 triangles, 16-bit indices

        o part_1
        v 0 0 0
        v 1 0 {height}
        v 1 1 0
        v 0 1 {height}
        f 1 2 3
        f 1 3 4

        """,
    }
  })
}

test "bent faces of two materials are packed" with scenarios {
  positions = "v 0 0 0\nv 0 1.5 1\nv 1 0 1\nv 1 1 0\nv 2 0 1\nv 2 1 0\n"
  with_tool(() => {
    expect pack_text(positions + "usemtl rock\nf 1 2 3 4\nusemtl grass\nf 4 3 5 6\n")
      == CommandResult {}
    expect run_command("validate out")
      == CommandResult { stdout: "valid: 2 parts, 8 vertices, 4 triangles, 16-bit indices\n" }
  })
}

test "a bent face with no clear direction, or a triangle against it, is refused" with scenarios {
  bow_tie = "v 0 0 0\nv 1 0 0\nv 0 1 0\nv 1 1 0.1\nf 1 2 3 4\n"
  dart = "v 0 0 0\nv 2 1 0.5\nv 4 0 0\nv 2 3 0\nf 1 2 3 4\n"
  model = each(saddle("2.75"), bow_tie, dart)
  with_tool(() => { expect pack_text(model) == not_convex_at(5) })
}

test "a large floor with a small notch is refused" with scenarios {
  notch = "v 0 0 0\nv 1 0 0\nv 1 1 0\nv 2 1 0\nv 2 0 0\n"
  floor = notch + "v 100 0 0\nv 100 100 0\nv 0 100 0\nf 1 2 3 4 5 6 7 8\n"
  with_tool(() => { expect pack_text(floor) == not_convex_at(9) })
}

test "a face whose corners are in a line, to six decimals, is cut as usual" with scenarios {
  last = each("2.5 0.833333", "0.25 0.083333")
  positions = "v 0 0 0\nv 1 0.333333 0\nv 3 1 0\nv {last} 0\n"
  heading = "# 1 part, 4 vertices, 2 triangles, 16-bit indices\n\no part_1\n"
  wider = "v 0 0 0\nv 1 0.332 0\nv 3 1 0\nv 2.5 0.832 0\n"
  with_tool(() => {
    expect pack_text(positions + "f 1 2 3 4\n") == CommandResult {}
    expect run_command("print out")
      == CommandResult { stdout: heading + positions + "f 1 2 3\nf 1 3 4\n" }
    expect pack_text(wider + "f 1 2 3 4\n") == not_convex_at(5)
  })
}

test "a face is refused if its thin triangles add up to some area" with scenarios {
  start = "v 0 0 0\nv 10000 0 0\nv 10000 0.875 0\nf 1 2"
  with_tool(() => {
    expect pack_text(start + " 3 2".repeat(11)) == CommandResult {}
    expect pack_text(start + " 3 2".repeat(12)) == not_convex_at(4)
  })
}

test "a face that winds around twice is packed as written, and so is a name's U+009B"
    with scenarios {
  square = "v 0 0 0\nv 1 0 0\nv 1 1 0\nv 0 1 0\n"
  triangles = "f 1 2 3\nf 1 3 4\nf 1 4 1\nf 1 1 2\nf 1 2 3\nf 1 3 4\n"
  material = "usemtl a\u{9b}b\n"
  with_tool(() => {
    expect pack_text(square + material + "f 1 2 3 4 1 2 3 4\n") == CommandResult {}
    expect run_command("print out").stdout.ends_with("{material}\no part_1\n{square}{triangles}")
  })
}

test "far from the origin, a house with a porch is refused as not convex" with scenarios {
  porch = [(7.0, 8.0), (7.0, 7.0), (5.0, 7.0), (5.0, 8.0)]
  house = on_map([(0.0, 0.0), (12.0, 0.0), (12.0, 8.0)] + porch + [(0.0, 8.0)])
  with_tool(() => {
    expect pack_text(house) == not_convex_at(9)
    expect pack_text(house, "--concave") == CommandResult {}
  })
}

test "a convex face that only rounding dents is packed" with scenarios {
  model = on_map([(0.0, 0.0), (2.0, 0.3), (4.0, 0.6), (4.0, 4.0), (0.0, 4.0)])
  with_tool(() => { expect pack_text(model) == CommandResult {} })
}

test "a dent that the modeling tool's own rounding left is refused, or recut" with scenarios {
  model = on_map([(0.0, 0.0), (2.0, 0.5), (4.0, 0.5), (4.0, 4.0), (0.0, 4.0)])
  with_tool(() => {
    expect pack_text(model) == not_convex_at(6)
    expect pack_text(model, "--concave") == CommandResult {}
  })
}
