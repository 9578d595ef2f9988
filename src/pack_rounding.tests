// Which models `pack` refuses for a spoiled triangle, without `--concave` and with it.
import random
import server/scenarios { CommandResult, read_file, read_file_bytes, run_command }
import ./convexity_model { refuses_flat, size_of }
import ./cuts { Piece }
import ./decoder
import ./exact { Vector, minus }
import ./faces { recut }
import ./flat_judge { Spot, usual_cut }
import ./main { failed, pack_text, spoiled_at, with_tool }
import ./obj_text { face_text, triangle_of, turned_over }
import ./rounding_model { Place, is_spoiled, rounded, widest_spoiled }
import ./samples { triangles_of, xyz }
import ./shapes { Placed, with_halved_sides }
import ./vertex { Vertex }

test "a model in map coordinates is refused if rounding spoils a triangle" with scenarios {
  site = "v 500000 5000000 0\nv 500010 5000000 0\nv 500000 5000010 0\nv 500000 5000000.2 0.05\n"
  coarse = "v 500000.01 5000000.2 0\nv 500010.01 5000000.3 0\nv 500000.01 5000010.7 1\nf 1 2 3\n"
  with_tool(() => {
    expect pack_text(turned_over) == spoiled_at(4)
    expect pack_text(site + "f 1 2 3\nf 1 2 4\nf 3 2 1\n") == spoiled_at(6)
    expect read_file("out") == "old"
    expect pack_text(coarse) == CommandResult {}
  })
}

test "a triangle that's too thin to see is kept, though rounding turns it over" with scenarios {
  model = "v 0 100.000003 0\nv 1 100.000004 0\nv 2 100.000011 0\nf 1 2 3\nv 0 0 0\nf 4 3 1\n"
  with_tool(() => { expect pack_text(model) == CommandResult {} })
}

test "rounding may turn a triangle by 45°, and no more" with scenarios {
  (a, b) = ("0 0 8388608", "0.3125 0 8388608.1875")
  with_tool(() => {
    expect pack_text(triangle_of(a, b, "0 0.3125 8388608.25")) == CommandResult {}
    expect pack_text(triangle_of(a, b, "0 0.3125 8388608.25000001")) == spoiled_at(4)
  })
}

test "rounding may flatten a triangle up to a millionth of the model's size, or 1e-40"
    with scenarios {
  (a, b, kept, too_wide) = each(
    ("0 1e7 0", "250000 1e7 0", "9 10000000.25 0", "9 10000000.250001 0"),
    ("0 1e-30 0", "1e-38 1e-30 0", "0 1.000000000099e-30 0", "0 1.000000000101e-30 0"),
    ("0 3e38 0", "1e36 3e38 0", "0 3.0000000099e38 0", "0 3.0000000101e38 0"),
  )

  with_tool(() => {
    expect pack_text(triangle_of(a, b, kept)) == CommandResult {}
    expect pack_text(triangle_of(a, b, too_wide)) == spoiled_at(4)
  })
}

test "rounding is judged in the largest model, and in one that it shrinks to a point"
    with scenarios {
  largest = triangle_of("-3e38 -3e38 3e38", "3e38 -3e38 -3e38", "1e-999 3e38 -3e38")
  with_tool(() => {
    expect pack_text(largest) == CommandResult {}
    expect pack_text(triangle_of("1e9 1e9 0", "1000000001 1e9 0", "1e9 1000000001 0"))
      == spoiled_at(4)
  })
}

test "any other mistake is reported before a spoiled triangle" with scenarios {
  with_tool(() => {
    expect pack_text(turned_over + "f 1 2")
      == failed(1, "in:5: a face needs at least three corners")
    expect pack_text(turned_over + "f 1 \\")
      == failed(1, "in:5: the model ends in the middle of a statement")
  })
}

fn position_line(point: [Int], places: [Place]) -> Text {
  numbers = List.filled_by(3, i => "{places[i].start + places[i].step * F64(point[i])}")
  "v {numbers.join(" ")}\n"
}

// Repeated corners put the triangle at each place in a fan, and can't make the face concave.
const last_triangle: List<Text> = ["f -3 -2 -1", "f -3 -2 -2 -1", "f -3 -3 -2 -1 -1"]

test "a model is refused just if rounding spoils a triangle, and that face is named" (seed: u32)
    with scenarios {
  var rng = random.new(seed)
  with_tool(() => {
    for _ in 0..20 {
      places = List.filled_by(3, _ => Place.all[rng.below(3)])
      spread = rng.between(4, 64)
      var faces = List.filled_by(rng.between(1, 3), _ => {
        List.filled_by(3, _ => [rng.below(spread), rng.below(spread), rng.below(spread)])
      })

      // A face that's only a point can make the model so large that the others don't show.
      var outlier: Vector = [0, 0, 0]
      outlier[rng.below(3)] = rng.below(1 << rng.between(16, 25))
      if rng.chance(0.7) {
        faces.insert(rng.below(faces.size + 1), List.filled(3, outlier))
      }

      stored = faces.map(face => face.map(point => rounded(point, places)))
      points = stored.flat_map(face => face)
      size = points.flat_map(a => points.flat_map(b => minus(a, b).list())).max()
        else panic("it has one")
      var model = "v 1e30 0 0\n", refusals = List<CommandResult>()  // No face uses that position.
      for i, face in faces {
        for point in face { model.add(position_line(point, places)) }
        model.add("{last_triangle[rng.below(3)]}\n")
        if is_spoiled(face, stored[i], size) { refusals.push(spoiled_at(5 + 4 * i)) }
      }

      outcome = pack_text(model)
      expect if refusals.is_empty() { outcome == CommandResult {} } else { refusals.has(outcome) }
    }
  })
}

// Rounding does the most harm to thin triangles, in the corner that's farthest from the origin.
test "rounding never refuses a model whose bounds hold the origin" (seed: u32) with scenarios {
  var rng = random.new(seed), model = "v 0 0 0\nf 1 1 1\n"
  size = F64(2).powi(rng.between(-150, 126))
  for _ in 0..100 {
    spread = size / F64(2).powi(if rng.chance(0.8) { rng.between(17, 23) } else { rng.below(17) })
    for _ in 0..3 {
      model.add("v {List.filled_by(3, _ => "{size + spread * rng.float()}").join(" ")}\n")
    }

    model.add("f -3 -2 -1\n")
  }

  with_tool(() => { expect pack_text(model) == CommandResult {} })
}

test "a concave face is refused if its new cut is spoiled, but not if only its usual one is"
    with scenarios {
  dart = "v 500003 5000010 0\nv 500001 5000000.3 0\nv 500002 5000000.7 0\nv 500000 5000000.2 0\n"
  with_tool(() => {
    expect pack_text(dart + "f 1 2 3 4\n", "--concave") == spoiled_at(5)

    // Here rounding turns the fan's first triangle over, and the new cut leaves that one out.
    floor = dart + "v 500000 5000010 0\nf 4 2 3 1 5\n"
    expect pack_text(floor) == spoiled_at(6)
    expect pack_text(floor, "--concave") == CommandResult {}
  })
}

// A 2 m square with a corner partway along two sides. Its new cut has a sliver that rounding
// spoils.
const divided_square =
  "v 300 300 0\nv 299.0118 299.8471 0\nv 298.0235 299.6942 0\nv 298.1764 298.706 0\n"
    + "v 298.3293 297.7177 0\nv 300.3058 298.0235 0\nf 1 2 3 4 5 6\n"

test "a square that packs without --concave packs with it, and no triangle is backward"
    with scenarios {
  with_tool(() => {
    expect pack_text(divided_square) == CommandResult {}
    expect pack_text(divided_square, "--concave") == CommandResult {}
    expect run_command("validate out")
      == CommandResult { stdout: "valid: 1 part, 6 vertices, 4 triangles, 16-bit indices\n" }

    file = read_file_bytes("out") else panic("it was just written")
    for each in triangles_of(decoder.decode(file).groups[0].parts[0]) {
      expect each.facet().normal().z > 0.0
    }

    expect pack_text(run_command("print out").stdout) == CommandResult {}
    expect read_file_bytes("out") == file
  })
}

fn new_cut(face: Placed) -> List<Piece>? {
  corners = face.stored.map(((x, y)) => Vertex { position: xyz(0.0, F32(x) / 8.0, F32(y) / 8.0) })
  recut(corners)
}

// Few faces have a new cut that rounding could spoil, so this has several tries at finding one.
fn face_at_risk(edit rng: random.Rng, start: Spot) -> Placed {
  loop {
    face = Placed.at(start, with_halved_sides(edit rng, size: 64 << rng.below(8)))
    is_at_risk = new_cut(face) is some(cut) and widest_spoiled(face, cut, model_size: 0) is not none
    if is_at_risk or rng.chance(0.02) { return face }
  }
}

test "--concave finds a face spoiled just if its cut is, and it'd be refused without the option" (
  seed: u32,
) with scenarios {
  var rng = random.new(seed)
  with_tool(() => {
    for _ in 0..20 {
      start = (8 << rng.between(22, 24), -(8 << rng.between(23, 24)))
      drawn = List.filled_by(rng.between(1, 3), _ => face_at_risk(edit rng, start))

      // A face that's only a point can make the model so large that some triangles don't show.
      outlier = Placed.at(start, List.filled(3, (rng.below(1 << rng.between(12, 22)), 0)))
      faces = drawn.filter(face => not refuses_flat(face) or new_cut(face) is not none) + [outlier]
      size = size_of(faces.flat_map(face => face.stored))
      var model = "", refusals = List<(F64, CommandResult)>()
      for face in faces {
        model.add(face_text(face, plane: 0))
        usual = usual_cut(face.stored)
        packs_without = not refuses_flat(face) and widest_spoiled(face, usual, size) is none
        width = widest_spoiled(face, new_cut(face) else usual, size) else continue
        if not packs_without { refusals.push((width, spoiled_at(model.count("\n")))) }
      }

      outcome = pack_text(model, "--concave")
      if refusals.max_by(each => each.0) is some((widest, _)) {
        expect refusals.has((widest, outcome))
        expect pack_text(model).exit_code == 1
      } else {
        expect outcome == CommandResult {}
      }
    }
  })
}
