// What `print` writes, and that packing it gives the same file again.
import random
import server/scenarios { CommandResult, read_file_bytes, run_command, write_file }
import ./encoder
import ./main { pack_text, with_tool }
import ./mesh { Mesh, Surface }
import ./obj_text { triangle_of }
import ./parts
import ./samples { numbered, packed, with_one_layout, xyz }
import ./vertex { Triangle, Vertex }

test "print writes an OBJ model, with an object for each part" with scenarios {
  model = """
    v 0.1 -0 1e30
    vt 0.5 1
    vn 0 0 1
    usemtl Oak #2
    f 1/1/1 1/1/1 1/1/1
    f 1//1 1//1 1//1
    usemtl
    f 1/1 1/1 1/1
    """

  with_tool(() => {
    expect pack_text(model) == CommandResult {}
    expect run_command("print out") == CommandResult {
      stdout: """
        # 3 parts, 3 vertices, 3 triangles, 16-bit indices

        o part_1
        v 0.1 0 1e+30
        vt 0.5 1
        f 1/1 1/1 1/1

        usemtl Oak #2

        o part_2
        v 0.1 0 1e+30
        vn 0 0 1
        f 2//1 2//1 2//1

        usemtl Oak #2

        o part_3
        v 0.1 0 1e+30
        vt 0.5 1
        vn 0 0 1
        f 3/2/2 3/2/2 3/2/2

        """,
    }
  })
}

test "packing what print writes gives the same file" (first: Triangle, others: List<(u8, Triangle)>)
    with scenarios {
  triangles = (others + [(0, first)]).map(((n, each)) => ("m".repeat(n % 3), with_one_layout(each)))
  file = encoder.encode(packed(triangles, :short))
  with_tool(() => {
    write_file("first", file)
    write_file("printed", run_command("print first").stdout)
    expect run_command("pack printed -o second") == CommandResult {}
    expect read_file_bytes("second") == file
  })
}

// The corners are in a line, but not in the digits that are enough for 32-bit floats.
const far_line = triangle_of("500000 0 0", "500000.03125 1 0", "500000.09375 3 0")

test "print writes more digits if its short numbers would make a spoiled triangle" with scenarios {
  with_tool(() => {
    expect pack_text(far_line) == CommandResult {}
    file = read_file_bytes("out")
    printed = run_command("print out").stdout
    expect printed == """
      # 1 part, 3 vertices, 1 triangle, 16-bit indices

      o part_1
      v 500000 0 0
      v 500000.03125 1 0
      v 500000.09375 3 0
      f 1 2 3

      """
    expect pack_text(printed) == CommandResult {}
    expect read_file_bytes("out") == file
  })
}

test "then every position gets more digits, and nothing else does" with scenarios {
  other = "usemtl a\nv 500000 0.1 0\nvt 0.1 0.2\nvn 0.1 0.2 0.3\nf 4/1/1 4/1/1 4/1/1\n"
  with_tool(() => {
    expect pack_text(far_line + other) == CommandResult {}
    printed = run_command("print out").stdout
    expect printed.contains("v 500000 0.10000000149011612 0\nvt 0.1 0.2\nvn 0.1 0.2 0.3\n")
    expect run_command("bounds out").stdout == "min 500000 0 0\nmax 500000.1 3 0\n"
  })
}

test "print keeps its short numbers if the triangle is too thin to see" with scenarios {
  with_tool(() => {
    expect pack_text(far_line + "v 400000 0 0\nf 4 4 4\n") == CommandResult {}
    expect run_command("print out").stdout.contains("v 500000.03 1 0\nv 500000.1 3 0\n")
  })
}

test "a vertex that no triangle uses can't hide a spoiled triangle from print" with scenarios {
  places = [xyz(500000.0, 0.0, 0.0), xyz(500000.03125, 1.0, 0.0), xyz(500000.09375, 3.0, 0.0)]
  vertices = places.map(position => Vertex { position }) + [numbered(0)]
  part = parts.Part.checked(vertices, [parts.Indices { a: 0, b: 1, c: 2 }]) else panic("they fit")
  surface = Surface { material: [], layout: numbered(0).layout() }
  with_tool(() => {
    write_file("out", encoder.encode(Mesh.new(:short, [mesh.Group { surface, parts: [part] }])))
    expect run_command("print out").stdout.contains("v 500000.09375 3 0\n")
  })
}

test "at any distance, print keeps its short numbers just if they pack, and the file comes back" (
  seed: u32,
) with scenarios {
  var rng = random.new(seed)
  with_tool(() => {
    for _ in 0..20 {
      // Along each axis, the corners are within a few floats of each other.
      spread = 4 << rng.below(4)
      starts = List.filled_by(3, _ => rng.below(0x7f00_0000) + rng.below(2) * 0x8000_0000)
      corners =
        List.filled_by(3, _ => starts.map(bits => F32.from_bits(u32(bits + rng.below(spread)))))
      short = corners.map(at => "v {at[0]} {at[1]} {at[2]}\n").join("") + "f 1 2 3\n"
      long = corners.map(at => "v {F64(at[0])} {F64(at[1])} {F64(at[2])}\n").join("") + "f 1 2 3\n"
      wanted = if pack_text(short) == CommandResult {} { short } else { long }

      expect pack_text(long) == CommandResult {}
      file = read_file_bytes("out")
      printed = run_command("print out").stdout
      expect printed.lines().all(line => not line.starts_with("v ") or wanted.lines().has(line))
      expect pack_text(printed) == CommandResult {}
      expect read_file_bytes("out") == file
      expect pack_text(printed, "--concave") == CommandResult {}
      expect read_file_bytes("out") == file
    }
  })
}
