// What `pack --concave` recuts, leaves alone and refuses.
import server/scenarios { CommandResult, read_file, read_file_bytes, run_command }
import ./main { cannot_recut_at, crate, not_convex_at, pack_text, with_tool }
import ./obj_text { building, on_map, saddle }

test "a building needs --concave, and what it prints doesn't" with scenarios {
  with_tool(() => {
    expect pack_text(building) == not_convex_at(8)
    expect pack_text(building, "--concave") == CommandResult {}
    expect run_command("validate out")
      == CommandResult { stdout: "valid: 3 parts, 18 vertices, 14 triangles, 16-bit indices\n" }

    file = read_file_bytes("out")
    expect pack_text(run_command("print out").stdout) == CommandResult {}
    expect read_file_bytes("out") == file
  })
}

// Whether the first model, with --concave, gives the file that the second does without.
fn packs_like(model: Str, plain: Str) -> Bool {
  expect pack_text(plain) == CommandResult {}
  wanted = read_file_bytes("out")
  pack_text(model, "--concave") == CommandResult {} and read_file_bytes("out") == wanted
}

test "a recut face's triangles take its place, with their corners' attributes" with scenarios {
  start = "v 0 0 0\nv 2 1 0\nv 4 0 0\nv 2 3 0\nvt 1\nvt 2\nvt 3\nvt 4\nf 4/4 4/1 4/2\n"
  (dart, halves) = ("f 1/1 2/2 3/3 4/4\n", "f 4/4 1/1 2/2\nf 4/4 2/2 3/3\n")
  end = "f 3/3 3/1 3/2\n"
  with_tool(() => {
    expect packs_like(start + dart + end, plain: start + halves + end)
  })
}

test "a face that isn't recut packs as it does without --concave" with scenarios {
  tiny_loop = "v 0 0 0\nv 2 1 0\nv 1 1 0\nv 3 0 0\nv 999 0 0\nv 0 999 0\nf 1 2 3 4 5 6\n"
  twice_around = "v 0 0 0\nv 1 0 0\nv 1 1 0\nf 1 2 3 1 2 3\n"
  in_a_line = "v 0 0 0\nv 1 0.333333 0\nv 3 1 0\nv 0.25 0.083333 0\nf 1 2 3 4\n"
  model = each(crate.utf8_lossy(), saddle("2.7"), tiny_loop, twice_around, in_a_line)
  with_tool(() => { expect packs_like(model, plain: model) })
}

test "--concave refuses a crossing, a hole that runs the wrong way, and a face that's too bent"
    with scenarios {
  crossed = "v 0 0 0\nv 4 0 0\nv 1 3 0\nv 2 3 0\nf 1 2 3 4\n"
  no_direction = "v 0 0 0\nv 1 0 0\nv 0 1 0\nv 1 1 0\nf 1 2 3 4\n"
  bent_dart = "v -1 -1 4\nv 0 0 0\nv 1 -1 4\nv 0 1 0\nf 1 2 3 4\n"
  squares = "v 0 0 0\nv 4 0 0\nv 4 4 0\nv 0 4 0\nv 1 1 0\nv 3 1 0\nv 3 3 0\nv 1 3 0\n"
  model =
    each(crossed, no_direction, bent_dart, saddle("2.75"), squares + "f 2 3 4 1 5 6 7 8 5 1\n")
  with_tool(() => {
    line = model.count("\n")
    expect pack_text(model, "--concave") == cannot_recut_at(line)
    expect read_file("out") == "old"
  })
}

const floor_and_hole = "v 0 0 0\nv 1000 0 0\nv 1000 1000 0\nv 0 1000 0\n"
  + "v 500 400 0\nv 500 401 0\nv 501 401 0\nv 501 400 0\n"

test "a large floor with a small hole needs --concave" with scenarios {
  model = floor_and_hole + "f 1 5 6 7 8 5 1 2 3 4\n"
  with_tool(() => {
    expect pack_text(model) == not_convex_at(9)
    expect pack_text(model, "--concave") == CommandResult {}
  })
}

test "--concave refuses a small hole that runs the wrong way" with scenarios {
  with_tool(() => {
    expect pack_text(floor_and_hole + "f 1 5 8 7 6 5 1 2 3 4\n", "--concave") == cannot_recut_at(9)
  })
}

// The same outline, with a corner about every half meter.
fn finely_drawn(corners: [(F64, F64)]) -> List<(F64, F64)> {
  var drawn = List<(F64, F64)>()
  for i, (x, y) in corners {
    next = corners[(i + 1) % corners.size]
    (across, up) = (next.0 - x, next.1 - y)
    steps = (2.0 * (across.abs() + up.abs()) - 0.5).ceil()
    for step in 0..(steps.to_int() else panic("it's finite")) {
      drawn.push((x + across * F64(step) / steps, y + up * F64(step) / steps))
    }
  }

  drawn
}

test "a courtyard is refused even with --concave, if rounding closes the slot that leads to it"
    with scenarios {
  slot_in = [(0.0, 0.0), (30.0, 0.0), (30.0, 15.0), (20.0, 15.0)]
  courtyard = [(20.0, 10.0), (10.0, 10.0), (10.0, 20.0), (20.25, 20.0)]
  slot_out = [(20.25, 15.2), (29.25, 15.2), (29.25, 30.0), (0.0, 30.0)]
  model = on_map(finely_drawn(slot_in[..] + courtyard + slot_out))
  with_tool(() => {
    expect pack_text(model, "--concave") == cannot_recut_at(357)
    expect pack_text(model) == not_convex_at(357)
  })
}
