// What `pack --scale` stores, and how it changes what's refused.
import random
import server/scenarios { CommandResult, read_file, read_file_bytes, run_command, write_file }
import ./main { cannot_recut_at, crate, failed, one_face, pack_text, spoiled_at, with_tool }
import ./obj_text { building, saddle, triangle_of, turned_over }

test "a door in millimeters is packed in meters" with scenarios {
  positions = "v 0 0 40\nv 900 0 40\nv 900 2100 40\nv 0 2100 40\n"
  door = positions + "vt 0 0\nvt 1 0\nvt 1 2\nvt 0 2\nvn 0 0 2\nf 1/1/1 2/2/1 3/3/1 4/4/1\n"
  with_tool(() => {
    expect pack_text(door, "--scale 0.001") == CommandResult {}
    expect run_command("print out") == CommandResult {
      stdout: """
        # 1 part, 4 vertices, 2 triangles, 16-bit indices

        o part_1
        v 0 0 0.04
        vt 0 0
        vn 0 0 2
        v 0.9 0 0.04
        vt 1 0
        vn 0 0 2
        v 0.9 2.1 0.04
        vt 1 2
        vn 0 0 2
        v 0 2.1 0.04
        vt 0 2
        vn 0 0 2
        f 1/1/1 2/2/2 3/3/3
        f 1/1/1 3/3/3 4/4/4

        """,
    }
  })
}

test "--scale takes a factor for each axis, and works with the other options" with scenarios {
  model = "v 4 0 0\nv 0 3 0\nv 0 3 1\nvn 3 4 0\nvn 0 0 0\nf 1//1 2//1 3//2\n"
  with_tool(() => {
    expect pack_text(model, "--scale -9,16,-1 --index-bits 8 --concave") == CommandResult {}
    expect run_command("print out") == CommandResult {
      stdout: """
        # 1 part, 3 vertices, 1 triangle, 8-bit indices

        o part_1
        v -36 0 0
        vn -4 3 0
        v 0 48 0
        vn -4 3 0
        v 0 48 -1
        vn 0 0 0
        f 1//1 2//2 3//3

        """,
    }
  })
}

test "a mirrored square's triangles are reversed, and keep their texture coordinates"
    with scenarios {
  positions = "v 0 0 0\nv 1 0 0\nv 1 2 0\nv 0 2 0\n"
  square = positions + "vt 0 0\nvt 1 0\nvt 1 1\nvt 0 1\nf 1/1 2/2 3/3 4/4\n"
  with_tool(() => {
    expect pack_text(square, "--scale -1,1,1") == CommandResult {}
    expect run_command("print out") == CommandResult {
      stdout: """
        # 1 part, 4 vertices, 2 triangles, 16-bit indices

        o part_1
        v 0 0 0
        vt 0 0
        v -1 2 0
        vt 1 1
        v -1 0 0
        vt 1 0
        v 0 2 0
        vt 0 1
        f 1/1 2/2 3/3
        f 1/1 4/4 2/2

        """,
    }
  })
}

test "what's printed of a mirrored building packs to the same file" with scenarios {
  with_tool(() => {
    expect pack_text(building, "--concave --scale -0.3,0.7,0.1") == CommandResult {}
    file = read_file_bytes("out")
    expect pack_text(run_command("print out").stdout) == CommandResult {}
    expect read_file_bytes("out") == file
  })
}

test "a wrong scale exits with 2, and a position that grows too large with 1" with scenarios {
  with_tool(() => {
    for wrong in ["1,0,1", "2,2", "-1e10", "half"] {
      outcome = pack_text(one_face, "--scale {wrong}")
      expect outcome.exit_code == 2 and outcome.stdout == "" and outcome.stderr.contains("--scale")
    }

    expect pack_text("v 0 0 0\nv 1e38 0 0\nv 0 1 0\nf 1 2 3\n", "--scale 10")
      == failed(1, "in:2: once it's scaled, a number here is too large for a 32-bit float")
    expect read_file("out") == "old"
  })
}

test "rounding is judged on the products" with scenarios {
  exact = triangle_of("0 0 16777215", "1 0 16777215", "0 0 16777216")
  with_tool(() => {
    expect pack_text(turned_over, "--scale -2,2,2") == spoiled_at(4)
    expect pack_text(exact, "--scale 1,1,2") == CommandResult {}

    // Both heights are then nearest to 16,777,216.
    expect pack_text(exact, "--scale 1,1,1.00000005") == spoiled_at(4)
  })
}

test "a bent face is judged as it's stretched" with scenarios {
  with_tool(() => {
    expect pack_text(saddle("2.75"), "--scale 1,1,0.5") == CommandResult {}
    expect pack_text(building, "--concave --scale -0.3,0.1,0.7") == cannot_recut_at(22)
  })
}

// What pack says, and the file that it leaves in place of an empty one.
fn result_of(model: Str, options: Str) -> (CommandResult, List<u8>?) {
  write_file("out", "")
  (pack_text(model, options), read_file_bytes("out"))
}

test "--scale 1 gives the same bytes, or the same refusal, as no --scale" with scenarios {
  above_a_tie = "v 16777217.000000000001 0 0\nvn 16777217.000000000001 1 0\nf 1//1 1//1 1//1\n"
  model = each(crate.utf8_lossy(), above_a_tie, building, turned_over, "v 1e39 0 0", "vn 1e39 0")
  concave = each("", " --concave")
  with_tool(() => {
    wanted = result_of(model, "--index-bits 8{concave}")
    for one in ["1", "1.0,+1,10e-1"] {
      expect result_of(model, "--index-bits 8 --scale {one}{concave}") == wanted
    }
  })
}

// The faces are near the origin or far from it, and many are concave or cross themselves.
test "a scaled model is packed or refused like one that's written with the products" (seed: u32)
    with scenarios {
  var rng = random.new(seed)
  with_tool(() => {
    for _ in 0..10 {
      (x_sign, y_sign) = (F64(2 * rng.below(2) - 1), F64(2 * rng.below(2) - 1))
      factors = [x_sign, y_sign, x_sign * y_sign].map(sign => sign * (0.001 + rng.float()).powi(3))
      start = F64(10).powi(rng.below(9))
      points = List.filled_by(rng.between(3, 6), _ => {
        [start + rng.float(), start + rng.float(), rng.float() / 10.0]
      })

      face = "f {List.filled_by(points.size, i => "{i + 1}").join(" ")}\n"
      model = points.map(at => "v {at[0]} {at[1]} {at[2]}\n").join("") + face
      products = points.map(at => {
        "v {at[0] * factors[0]} {at[1] * factors[1]} {at[2] * factors[2]}\n"
      })

      options = if rng.chance(0.5) { "--concave" } else { "--index-bits 8" }
      expect result_of(model, "{options} --scale {factors[0]},{factors[1]},{factors[2]}")
        == result_of(products.join("") + face, options)
    }
  })
}
