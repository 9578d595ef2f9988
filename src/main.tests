// These tests run the real main on a simulated machine.
import random
import server/scenarios {
  CommandResult, check_all_or_nothing, read_file, read_file_bytes, run_command, write_file,
}
import ./obj_text { building, saddle, triangle_of, turned_over }
import ./samples { numbered, packed, triangle, with_one_layout, xyz }
import ./vertex { Triangle, Vertex }

pub const crate: [u8] = embed "../examples/crate.obj"
pub const one_face = "v 1 0 0\nv 2 0 0\nv 3 0 0\nf 1 2 3\n"

pub fn with_tool(scene: fn()) {
  scenarios.run(main, autostart: false, files: [("one.obj", one_face), ("out", "old")], () => {
    write_file("crate.obj", crate)
    scene()
  })
}

// Packs the model from the file `in` to the file `out`.
pub fn pack_text(model: Str, options: Str = "") -> CommandResult {
  write_file("in", model)
  run_command("pack in -o out {options}")
}

pub fn failed(exit_code: u8, message: Str) -> CommandResult {
  CommandResult { exit_code, stderr: "meshpack: {message}\n" }
}

pub fn not_convex_at(line: Int) -> CommandResult {
  harm = "cutting it would turn a triangle over"
  failed(1, "in:{line}: this face isn't convex, and {harm}, so try --concave")
}

pub fn cannot_recut_at(line: Int) -> CommandResult {
  failed(1, "in:{line}: this face crosses itself or is too bent")
}

pub fn spoiled_at(line: Int) -> CommandResult {
  harm = "rounding would spoil a triangle of this face"
  failed(1, "in:{line}: {harm}, so move the model nearer the origin")
}

test "pack writes the model with the chosen index width, or 16 bits" with scenarios {
  width = each(IndexWidth.all)
  with_tool(() => {
    expect run_command("pack one.obj -o out --index-bits {width.bits}") == CommandResult {}
    expect read_file_bytes("out") == encoder.encode(packed([("", triangle(1, 2, 3))], width))
    expect run_command("pack one.obj -o out") == CommandResult {}
    expect read_file_bytes("out") == encoder.encode(packed([("", triangle(1, 2, 3))], :short))
  })
}

test "a model may have a byte-order mark, CR LF, and no ending on its last line" with scenarios {
  model =
    each("", "\u{feff}") + one_face.trim().replace("\n", each("\n", "\r\n")) + each("", "\r\n")
  with_tool(() => {
    expect pack_text(model) == CommandResult {}
    expect read_file_bytes("out") == encoder.encode(packed([("", triangle(1, 2, 3))], :short))
  })
}

test "pack warns of what it leaves out" with scenarios {
  with_tool(() => {
    expect pack_text(one_face + "l 1 2\np 3\n")
      == CommandResult { stderr: "meshpack: in: warning: left out 2 line or point statements\n" }
  })
}

test "faces are grouped by material, and only corners that match are merged" with scenarios {
  positions = "v 0 0 0\nv 2 0 0\nv 2 1 0\nv 0 1 -0\nv 99 99 99\nvn 0 0 1\nvn 0 1 0\n"
  wood = "usemtl wood\nf 1//1 2//1 \\\n 3//1\n"
  oak = "usemtl Oak #2\nf -5 -4 -2\n"
  more_wood = "usemtl wood\nf 1//1 3//2 4//1\n"
  with_tool(() => {
    expect pack_text(positions + wood + oak + more_wood + "l 1 5\n")
      == CommandResult { stderr: "meshpack: in: warning: left out 1 line or point statement\n" }
    expect run_command("bounds out") == CommandResult { stdout: "min 0 0 0\nmax 2 1 0\n" }
    expect run_command("print out") == CommandResult {
      stdout: """
        # 2 parts, 8 vertices, 3 triangles, 16-bit indices

        usemtl Oak #2

        o part_1
        v 0 0 0
        v 2 0 0
        v 0 1 0
        f 1 2 3

        usemtl wood

        o part_2
        v 0 0 0
        vn 0 0 1
        v 2 0 0
        vn 0 0 1
        v 2 1 0
        vn 0 0 1
        v 2 1 0
        vn 0 1 0
        v 0 1 0
        vn 0 0 1
        f 4//1 5//2 6//3
        f 4//1 7//4 8//5

        """,
    }
  })
}

test "a strip of 256 corners is divided for 8-bit indices" with scenarios {
  positions = List.filled_by(256, i => "v {i / 2} {i % 2} 0\n")
  squares = List.filled_by(127, i => "f {2 * i + 1} {2 * i + 3} {2 * i + 4} {2 * i + 2}\n")
  with_tool(() => {
    expect pack_text((positions + squares).join(""), "--index-bits 8") == CommandResult {}
    expect run_command("validate out")
      == CommandResult { stdout: "valid: 2 parts, 258 vertices, 254 triangles, 8-bit indices\n" }
  })
}

test "a pack that's refused leaves the files as they were" with scenarios {
  with_tool(() => {
    write_file("bad", one_face + "f 1 2\n")
    write_file("empty", "v 1 2 3\n")
    expect run_command("pack bad -o out") == failed(1, "bad:5: a face needs at least three corners")
    expect run_command("pack empty -o out") == failed(1, "empty: the model has no faces")
    expect run_command("pack lost -o out") == failed(2, "lost: no such file or folder")
    expect run_command("pack one.obj -o ./one.obj") == failed(2, "--out is the model itself")
    expect run_command("pack one.obj -o out --index-bits 12").exit_code == 2
    expect run_command("pack one.obj").exit_code == 2
    expect read_file("out") == "old" and read_file("one.obj") == one_face
  })
}

test "an infinity or a NaN is refused as Visual C++ prints it, too" with scenarios {
  line = each("v 0 0 1.#INF00", "vt -1.#IND00 -1.#IND00", "vn 0 0 1.#QNAN0")
  with_tool(() => {
    expect pack_text(one_face + line)
      == failed(1, "in:5: expected a number that fits a 32-bit float")
  })
}

test "a backslash after a line or a point can't hide the next statement" with scenarios {
  rest = each("l 1 2 \\\nf 3 2 1\n", "p 1 \\\nv 4 0 0\nv 5 0 0\nf 1 2 4\n")
  with_tool(() => {
    expect pack_text(one_face + rest)
      == failed(1, "in:6: a line or a point can only list vertices, by number")
  })
}

// The corners are in a line, but not in the digits that are enough for 32-bit floats.
const far_line = triangle_of("500000 0 0", "500000.03125 1 0", "500000.09375 3 0")

test "print writes more digits if its short numbers would make a spoiled triangle" with scenarios {
  with_tool(() => {
    expect pack_text(far_line) == CommandResult {}
    file = read_file_bytes("out")
    printed = run_command("print out").stdout
    expect printed == """
      # 1 part, 3 vertices, 1 triangle, 16-bit indices

      o part_1
      v 500000 0 0
      v 500000.03125 1 0
      v 500000.09375 3 0
      f 1 2 3

      """
    expect pack_text(printed) == CommandResult {}
    expect read_file_bytes("out") == file
  })
}

test "then every position gets more digits, and nothing else does" with scenarios {
  other = "usemtl a\nv 500000 0.1 0\nvt 0.1 0.2\nvn 0.1 0.2 0.3\nf 4/1/1 4/1/1 4/1/1\n"
  with_tool(() => {
    expect pack_text(far_line + other) == CommandResult {}
    printed = run_command("print out").stdout
    expect printed.contains("v 500000 0.10000000149011612 0\nvt 0.1 0.2\nvn 0.1 0.2 0.3\n")
    expect run_command("bounds out").stdout == "min 500000 0 0\nmax 500000.1 3 0\n"
  })
}

test "print keeps its short numbers if the triangle is too thin to see" with scenarios {
  with_tool(() => {
    expect pack_text(far_line + "v 400000 0 0\nf 4 4 4\n") == CommandResult {}
    expect run_command("print out").stdout.contains("v 500000.03 1 0\nv 500000.1 3 0\n")
  })
}

test "a vertex that no triangle uses can't hide a spoiled triangle from print" with scenarios {
  places = [xyz(500000.0, 0.0, 0.0), xyz(500000.03125, 1.0, 0.0), xyz(500000.09375, 3.0, 0.0)]
  vertices = places.map(position => Vertex { position }) + [numbered(0)]
  part = parts.Part.checked(vertices, [parts.Indices { a: 0, b: 1, c: 2 }]) else panic("they fit")
  surface = Surface { material: [], layout: numbered(0).layout() }
  with_tool(() => {
    write_file("out", encoder.encode(Mesh.new(:short, [mesh.Group { surface, parts: [part] }])))
    expect run_command("print out").stdout.contains("v 500000.09375 3 0\n")
  })
}

test "at any distance, print keeps its short numbers just if they pack, and the file comes back" (
  seed: u32,
) with scenarios {
  var rng = random.new(seed)
  with_tool(() => {
    for _ in 0..20 {
      // Along each axis, the corners are within a few floats of each other.
      spread = 4 << rng.below(4)
      starts = List.filled_by(3, _ => rng.below(0x7f00_0000) + rng.below(2) * 0x8000_0000)
      corners =
        List.filled_by(3, _ => starts.map(bits => F32.from_bits(u32(bits + rng.below(spread)))))
      short = corners.map(at => "v {at[0]} {at[1]} {at[2]}\n").join("") + "f 1 2 3\n"
      long = corners.map(at => "v {F64(at[0])} {F64(at[1])} {F64(at[2])}\n").join("") + "f 1 2 3\n"
      wanted = if pack_text(short) == CommandResult {} { short } else { long }

      expect pack_text(long) == CommandResult {}
      file = read_file_bytes("out")
      printed = run_command("print out").stdout
      expect printed.lines().all(line => not line.starts_with("v ") or wanted.lines().has(line))
      expect pack_text(printed) == CommandResult {}
      expect read_file_bytes("out") == file
      expect pack_text(printed, "--concave") == CommandResult {}
      expect read_file_bytes("out") == file
    }
  })
}

test "a door in millimeters is packed in meters" with scenarios {
  positions = "v 0 0 40\nv 900 0 40\nv 900 2100 40\nv 0 2100 40\n"
  door = positions + "vt 0 0\nvt 1 0\nvt 1 2\nvt 0 2\nvn 0 0 2\nf 1/1/1 2/2/1 3/3/1 4/4/1\n"
  with_tool(() => {
    expect pack_text(door, "--scale 0.001") == CommandResult {}
    expect run_command("print out") == CommandResult {
      stdout: """
        # 1 part, 4 vertices, 2 triangles, 16-bit indices

        o part_1
        v 0 0 0.04
        vt 0 0
        vn 0 0 2
        v 0.9 0 0.04
        vt 1 0
        vn 0 0 2
        v 0.9 2.1 0.04
        vt 1 2
        vn 0 0 2
        v 0 2.1 0.04
        vt 0 2
        vn 0 0 2
        f 1/1/1 2/2/2 3/3/3
        f 1/1/1 3/3/3 4/4/4

        """,
    }
  })
}

test "--scale takes a factor for each axis, and works with the other options" with scenarios {
  model = "v 4 0 0\nv 0 3 0\nv 0 3 1\nvn 3 4 0\nvn 0 0 0\nf 1//1 2//1 3//2\n"
  with_tool(() => {
    expect pack_text(model, "--scale -9,16,-1 --index-bits 8 --concave") == CommandResult {}
    expect run_command("print out") == CommandResult {
      stdout: """
        # 1 part, 3 vertices, 1 triangle, 8-bit indices

        o part_1
        v -36 0 0
        vn -4 3 0
        v 0 48 0
        vn -4 3 0
        v 0 48 -1
        vn 0 0 0
        f 1//1 2//2 3//3

        """,
    }
  })
}

test "a mirrored square's triangles are reversed, and keep their texture coordinates"
    with scenarios {
  positions = "v 0 0 0\nv 1 0 0\nv 1 2 0\nv 0 2 0\n"
  square = positions + "vt 0 0\nvt 1 0\nvt 1 1\nvt 0 1\nf 1/1 2/2 3/3 4/4\n"
  with_tool(() => {
    expect pack_text(square, "--scale -1,1,1") == CommandResult {}
    expect run_command("print out") == CommandResult {
      stdout: """
        # 1 part, 4 vertices, 2 triangles, 16-bit indices

        o part_1
        v 0 0 0
        vt 0 0
        v -1 2 0
        vt 1 1
        v -1 0 0
        vt 1 0
        v 0 2 0
        vt 0 1
        f 1/1 2/2 3/3
        f 1/1 4/4 2/2

        """,
    }
  })
}

test "a wrong scale exits with 2, and a position that grows too large with 1" with scenarios {
  with_tool(() => {
    for wrong in ["1,0,1", "2,2", "-1e10", "half"] {
      outcome = pack_text(one_face, "--scale {wrong}")
      expect outcome.exit_code == 2 and outcome.stdout == "" and outcome.stderr.contains("--scale")
    }

    expect pack_text("v 0 0 0\nv 1e38 0 0\nv 0 1 0\nf 1 2 3\n", "--scale 10")
      == failed(1, "in:2: once it's scaled, a number here is too large for a 32-bit float")
    expect read_file("out") == "old"
  })
}

test "an option that's given twice exits with 2, is named, and writes nothing" with scenarios {
  door = "v 0 0 0\nv 900 0 0\nv 900 2100 0\nv 0 2100 0\nf 1 2 3 4\n"
  (options, name) = each(
    ("--scale 0.001 --scale -1,1,1", "--scale"),
    ("--scale=2 --concave --scale 2", "--scale"),
    ("--index-bits 8 --index-bits 32", "--index-bits"),
    ("--out other", "--out"),
    ("-o other", "--out"),
  )

  with_tool(() => {
    outcome = pack_text(door, options)
    expect outcome.exit_code == 2 and outcome.stdout == ""
    expect outcome.stderr.contains("{name} was given twice")
    expect read_file("out") == "old" and read_file("other") is none
  })
}

test "a repeated --concave is the same as one" with scenarios {
  with_tool(() => {
    expect pack_text(building, "--concave --concave") == CommandResult {}
  })
}

// What pack says, and the file that it leaves in place of an empty one.
fn result_of(model: Str, options: Str) -> (CommandResult, List<u8>?) {
  write_file("out", "")
  (pack_text(model, options), read_file_bytes("out"))
}

test "--scale 1 gives the same bytes, or the same refusal, as no --scale" with scenarios {
  above_a_tie = "v 16777217.000000000001 0 0\nvn 16777217.000000000001 1 0\nf 1//1 1//1 1//1\n"
  model = each(crate.utf8_lossy(), above_a_tie, building, turned_over, "v 1e39 0 0", "vn 1e39 0")
  concave = each("", " --concave")
  with_tool(() => {
    wanted = result_of(model, "--index-bits 8{concave}")
    for one in ["1", "1.0,+1,10e-1"] {
      expect result_of(model, "--index-bits 8 --scale {one}{concave}") == wanted
    }
  })
}

test "rounding is judged on the products" with scenarios {
  exact = triangle_of("0 0 16777215", "1 0 16777215", "0 0 16777216")
  with_tool(() => {
    expect pack_text(turned_over, "--scale -2,2,2") == spoiled_at(4)
    expect pack_text(exact, "--scale 1,1,2") == CommandResult {}

    // Both heights are then nearest to 16,777,216.
    expect pack_text(exact, "--scale 1,1,1.00000005") == spoiled_at(4)
  })
}

// The faces are near the origin or far from it, and many are concave or cross themselves.
test "a scaled model is packed or refused like one that's written with the products" (seed: u32)
    with scenarios {
  var rng = random.new(seed)
  with_tool(() => {
    for _ in 0..10 {
      (x_sign, y_sign) = (F64(2 * rng.below(2) - 1), F64(2 * rng.below(2) - 1))
      factors = [x_sign, y_sign, x_sign * y_sign].map(sign => sign * (0.001 + rng.float()).powi(3))
      start = F64(10).powi(rng.below(9))
      points = List.filled_by(rng.between(3, 6), _ => {
        [start + rng.float(), start + rng.float(), rng.float() / 10.0]
      })

      face = "f {List.filled_by(points.size, i => "{i + 1}").join(" ")}\n"
      model = points.map(at => "v {at[0]} {at[1]} {at[2]}\n").join("") + face
      products = points.map(at => {
        "v {at[0] * factors[0]} {at[1] * factors[1]} {at[2] * factors[2]}\n"
      })

      options = if rng.chance(0.5) { "--concave" } else { "--index-bits 8" }
      expect result_of(model, "{options} --scale {factors[0]},{factors[1]},{factors[2]}")
        == result_of(products.join("") + face, options)
    }
  })
}

test "a bent face is judged as it's stretched" with scenarios {
  with_tool(() => {
    expect pack_text(saddle("2.75"), "--scale 1,1,0.5") == CommandResult {}
    expect pack_text(building, "--concave --scale -0.3,0.1,0.7") == cannot_recut_at(22)
  })
}

test "what's printed of a mirrored building packs to the same file" with scenarios {
  with_tool(() => {
    expect pack_text(building, "--concave --scale -0.3,0.7,0.1") == CommandResult {}
    file = read_file_bytes("out")
    expect pack_text(run_command("print out").stdout) == CommandResult {}
    expect read_file_bytes("out") == file
  })
}

test "whatever fails, the output is the old file or the new one" with scenarios {
  with_tool(() => check_all_or_nothing("pack crate.obj -o out"))
}

test "validate counts what a good file holds, and says where a bad one is wrong" with scenarios {
  with_tool(() => {
    expect run_command("pack crate.obj -o out") == CommandResult {}
    expect run_command("validate out")
      == CommandResult { stdout: "valid: 2 parts, 24 vertices, 12 triangles, 16-bit indices\n" }
    expect run_command("validate crate.obj")
      == failed(1, "crate.obj: byte 0: this isn't a packed mesh")
    expect run_command("validate one.obj") == failed(1, "one.obj: byte 0: this isn't a packed mesh")
    expect run_command("validate lost") == failed(2, "lost: no such file or folder")
  })
}

test "bounds covers the faces, and not a position that none of them uses" with scenarios {
  with_tool(() => {
    expect pack_text(crate.utf8_lossy() + "v 99 99 99\n") == CommandResult {}
    expect run_command("bounds out") == CommandResult { stdout: "min -1 0 -1\nmax 1 1.5 1\n" }
    expect run_command("bounds in") == failed(1, "in: byte 0: this isn't a packed mesh")
  })
}

test "print writes an OBJ model, with an object for each part" with scenarios {
  with_tool(() => {
    write_file(
      "in",
      """
        v 0.1 -0 1e30
        vt 0.5 1
        vn 0 0 1
        usemtl Oak #2
        f 1/1/1 1/1/1 1/1/1
        f 1//1 1//1 1//1
        usemtl
        f 1/1 1/1 1/1
        """,
    )

    expect run_command("pack in -o out") == CommandResult {}
    expect run_command("print out") == CommandResult {
      stdout: """
        # 3 parts, 3 vertices, 3 triangles, 16-bit indices

        o part_1
        v 0.1 0 1e+30
        vt 0.5 1
        f 1/1 1/1 1/1

        usemtl Oak #2

        o part_2
        v 0.1 0 1e+30
        vn 0 0 1
        f 2//1 2//1 2//1

        usemtl Oak #2

        o part_3
        v 0.1 0 1e+30
        vt 0.5 1
        vn 0 0 1
        f 3/2/2 3/2/2 3/2/2

        """,
    }
  })
}

test "packing what print writes gives the same file" (first: Triangle, others: List<(u8, Triangle)>)
    with scenarios {
  triangles = (others + [(0, first)]).map(((n, each)) => ("m".repeat(n % 3), with_one_layout(each)))
  file = encoder.encode(packed(triangles, :short))
  with_tool(() => {
    write_file("first", file)
    write_file("printed", run_command("print first").stdout)
    expect run_command("pack printed -o second") == CommandResult {}
    expect read_file_bytes("second") == file
  })
}
