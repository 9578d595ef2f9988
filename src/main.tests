// These tests run the real main on a simulated machine. Those of `print`, and of each rule that
// `pack` has for faces, are in print.tests and pack_*.tests, which use the helpers here.
import server/scenarios {
  CommandResult, check_all_or_nothing, read_file, read_file_bytes, run_command, write_file,
}
import ./obj_text { building }
import ./samples { packed, triangle }

pub const crate: [u8] = embed "../examples/crate.obj"
pub const one_face = "v 1 0 0\nv 2 0 0\nv 3 0 0\nf 1 2 3\n"

pub fn with_tool(scene: fn()) {
  scenarios.run(main, autostart: false, files: [("one.obj", one_face), ("out", "old")], () => {
    write_file("crate.obj", crate)
    scene()
  })
}

// Packs the model from the file `in` to the file `out`.
pub fn pack_text(model: Str, options: Str = "") -> CommandResult {
  write_file("in", model)
  run_command("pack in -o out {options}")
}

pub fn failed(exit_code: u8, message: Str) -> CommandResult {
  CommandResult { exit_code, stderr: "meshpack: {message}\n" }
}

pub fn not_convex_at(line: Int) -> CommandResult {
  harm = "cutting it would turn a triangle over"
  failed(1, "in:{line}: this face isn't convex, and {harm}, so try --concave")
}

pub fn cannot_recut_at(line: Int) -> CommandResult {
  failed(1, "in:{line}: this face crosses itself or is too bent")
}

pub fn spoiled_at(line: Int) -> CommandResult {
  harm = "rounding would spoil a triangle of this face"
  failed(1, "in:{line}: {harm}, so move the model nearer the origin")
}

test "pack writes the model with the chosen index width, or 16 bits" with scenarios {
  width = each(IndexWidth.all)
  with_tool(() => {
    expect run_command("pack one.obj -o out --index-bits {width.bits}") == CommandResult {}
    expect read_file_bytes("out") == encoder.encode(packed([("", triangle(1, 2, 3))], width))
    expect run_command("pack one.obj -o out") == CommandResult {}
    expect read_file_bytes("out") == encoder.encode(packed([("", triangle(1, 2, 3))], :short))
  })
}

test "faces are grouped by material, and only corners that match are merged" with scenarios {
  positions = "v 0 0 0\nv 2 0 0\nv 2 1 0\nv 0 1 -0\nv 99 99 99\nvn 0 0 1\nvn 0 1 0\n"
  wood = "usemtl wood\nf 1//1 2//1 \\\n 3//1\n"
  oak = "usemtl Oak #2\nf -5 -4 -2\n"
  more_wood = "usemtl wood\nf 1//1 3//2 4//1\n"
  with_tool(() => {
    expect pack_text(positions + wood + oak + more_wood + "l 1 5\n")
      == CommandResult { stderr: "meshpack: in: warning: left out 1 line or point statement\n" }
    expect run_command("bounds out") == CommandResult { stdout: "min 0 0 0\nmax 2 1 0\n" }
    expect run_command("print out") == CommandResult {
      stdout: """
        # 2 parts, 8 vertices, 3 triangles, 16-bit indices

        usemtl Oak #2

        o part_1
        v 0 0 0
        v 2 0 0
        v 0 1 0
        f 1 2 3

        usemtl wood

        o part_2
        v 0 0 0
        vn 0 0 1
        v 2 0 0
        vn 0 0 1
        v 2 1 0
        vn 0 0 1
        v 2 1 0
        vn 0 1 0
        v 0 1 0
        vn 0 0 1
        f 4//1 5//2 6//3
        f 4//1 7//4 8//5

        """,
    }
  })
}

test "a strip of 256 corners is divided for 8-bit indices" with scenarios {
  positions = List.filled_by(256, i => "v {i / 2} {i % 2} 0\n")
  squares = List.filled_by(127, i => "f {2 * i + 1} {2 * i + 3} {2 * i + 4} {2 * i + 2}\n")
  with_tool(() => {
    expect pack_text((positions + squares).join(""), "--index-bits 8") == CommandResult {}
    expect run_command("validate out")
      == CommandResult { stdout: "valid: 2 parts, 258 vertices, 254 triangles, 8-bit indices\n" }
  })
}

test "a model may have a byte-order mark, CR LF, and no ending on its last line" with scenarios {
  model =
    each("", "\u{feff}") + one_face.trim().replace("\n", each("\n", "\r\n")) + each("", "\r\n")
  with_tool(() => {
    expect pack_text(model) == CommandResult {}
    expect read_file_bytes("out") == encoder.encode(packed([("", triangle(1, 2, 3))], :short))
  })
}

test "pack warns of what it leaves out" with scenarios {
  with_tool(() => {
    expect pack_text(one_face + "l 1 2\np 3\n")
      == CommandResult { stderr: "meshpack: in: warning: left out 2 line or point statements\n" }
  })
}

test "an infinity or a NaN is refused as Visual C++ prints it, too" with scenarios {
  line = each("v 0 0 1.#INF00", "vt -1.#IND00 -1.#IND00", "vn 0 0 1.#QNAN0")
  with_tool(() => {
    expect pack_text(one_face + line)
      == failed(1, "in:5: expected a number that fits a 32-bit float")
  })
}

test "a backslash after a line or a point can't hide the next statement" with scenarios {
  rest = each("l 1 2 \\\nf 3 2 1\n", "p 1 \\\nv 4 0 0\nv 5 0 0\nf 1 2 4\n")
  with_tool(() => {
    expect pack_text(one_face + rest)
      == failed(1, "in:6: a line or a point can only list vertices, by number")
  })
}

test "an option that's given twice exits with 2, is named, and writes nothing" with scenarios {
  door = "v 0 0 0\nv 900 0 0\nv 900 2100 0\nv 0 2100 0\nf 1 2 3 4\n"
  (options, name) = each(
    ("--scale 0.001 --scale -1,1,1", "--scale"),
    ("--scale=2 --concave --scale 2", "--scale"),
    ("--index-bits 8 --index-bits 32", "--index-bits"),
    ("--out other", "--out"),
    ("-o other", "--out"),
  )

  with_tool(() => {
    outcome = pack_text(door, options)
    expect outcome.exit_code == 2 and outcome.stdout == ""
    expect outcome.stderr.contains("{name} was given twice")
    expect read_file("out") == "old" and read_file("other") is none
  })
}

test "a repeated --concave is the same as one" with scenarios {
  with_tool(() => {
    expect pack_text(building, "--concave --concave") == CommandResult {}
  })
}

test "a pack that's refused leaves the files as they were" with scenarios {
  with_tool(() => {
    write_file("bad", one_face + "f 1 2\n")
    write_file("empty", "v 1 2 3\n")
    expect run_command("pack bad -o out") == failed(1, "bad:5: a face needs at least three corners")
    expect run_command("pack empty -o out") == failed(1, "empty: the model has no faces")
    expect run_command("pack lost -o out") == failed(2, "lost: no such file or folder")
    expect run_command("pack one.obj -o ./one.obj") == failed(2, "--out is the model itself")
    expect run_command("pack one.obj -o out --index-bits 12").exit_code == 2
    expect run_command("pack one.obj").exit_code == 2
    expect read_file("out") == "old" and read_file("one.obj") == one_face
  })
}

test "whatever fails, the output is the old file or the new one" with scenarios {
  with_tool(() => check_all_or_nothing("pack crate.obj -o out"))
}

test "validate counts what a good file holds, and says where a bad one is wrong" with scenarios {
  with_tool(() => {
    expect run_command("pack crate.obj -o out") == CommandResult {}
    expect run_command("validate out")
      == CommandResult { stdout: "valid: 2 parts, 24 vertices, 12 triangles, 16-bit indices\n" }
    expect run_command("validate crate.obj")
      == failed(1, "crate.obj: byte 0: this isn't a packed mesh")
    expect run_command("validate one.obj") == failed(1, "one.obj: byte 0: this isn't a packed mesh")
    expect run_command("validate lost") == failed(2, "lost: no such file or folder")
  })
}

test "bounds covers the faces, and not a position that none of them uses" with scenarios {
  with_tool(() => {
    expect pack_text(crate.utf8_lossy() + "v 99 99 99\n") == CommandResult {}
    expect run_command("bounds out") == CommandResult { stdout: "min -1 0 -1\nmax 1 1.5 1\n" }
    expect run_command("bounds in") == failed(1, "in: byte 0: this isn't a packed mesh")
  })
}
